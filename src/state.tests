// These tests break each rule in `State.rules` on purpose, which the commands never do.
import ./commands { send }

const first: EditionKey = (1, 1)

// A proposal that suzuki has opened, and has then answered with these requests.
fn state_after(requests: [Str]) -> State {
  var state = State {}
  _ = send(edit state, "tanaka", "SUBMIT 5 - Pens")
  _ = send(edit state, "suzuki", "OPEN 1")
  for request in requests { _ = send(edit state, "suzuki", request) }

  state
}

fn State.first_circular(self) -> Circular { @history(1)[0] }

fn is_allowed(before: State, make_edit: fn(edit State) fails Refusal) -> Bool {
  var after = copy before, tx = saved_state.fake_tx("", Moment.epoch())
  make_edit(edit after)
  saved_state.run_rules(before, after, edit tx)
  tx.broken_rule is none
}

test "a wording can't be edited" {
  expect not is_allowed(state_after([]), state => {
    _ = state.wordings.update(first, wording => { wording.cost = 6 })
  })
}

test "a seal can't be removed or replaced" {
  before = state_after([each("APPROVE 1.1", "RETURN 1.1 No")])
  other = if each(true, false) { state_after([]) } else { state_after(["REJECT 1.1 No"]) }
  expect not is_allowed(before, state => state.circulars.put(first, other.first_circular()))
  expect not is_allowed(before, state => state.circulars.remove(first))
}

test "a follow-up can't be removed, edited or left off its circular" {
  approved = state_after(["APPROVE 1.1 IF Red"])
  var before = copy approved
  _ = send(edit before, "tanaka", "REPORT 1.1 suzuki They're red")
  if each(true, false) { _ = send(edit before, "suzuki", "WAIVE 1.1 suzuki No need") }
  expect not is_allowed(before, state => state.circulars.put(first, approved.first_circular()))
  expect not is_allowed(before, state => state.followups.remove((1, 1, 1)))
  expect not is_allowed(before, state => {
    _ = state.followups.update((1, 1, 1), followup => { followup.giver = "ito" })
  })
}

test "a settled condition can't be reopened, even while another is outstanding" {
  var before = State {}
  _ = send(edit before, "tanaka", "SUBMIT 5 it Pens")
  for request in ["OPEN 1", "AGREE 1.1 IF Red"] { _ = send(edit before, "ueda", request) }
  for request in ["OPEN 1", "APPROVE 1.1 IF Cheap"] { _ = send(edit before, "suzuki", request) }

  var other = copy before
  _ = send(edit before, "ueda", "WAIVE 1.1 ueda No need")
  _ = send(edit other, "tanaka", "REPORT 1.1 ueda They're red")
  expect not is_allowed(before, state => state.circulars.put(first, other.first_circular()))
}

test "while it circulates, its seals, its openings and its route stay as they are" {
  (submit, open, agree) = ("SUBMIT 200000 - Pens", "OPEN 1", "AGREE 1.1 IF Red")
  requests: List<Str> = each(
    [submit, open, agree],
    [submit, open, "AGREE 1.1"],
    [submit, open],
    [submit],
    ["SUBMIT 200000 it Pens", open],
  )
  var before = State {}, other = State {}
  for at, request in requests {
    _ = send(edit other, if at == 0 { "tanaka" } else { "suzuki" }, request)
  }

  so_far: List<Str> = each([submit, open], [submit, open, agree])
  for at, request in so_far {
    _ = send(edit before, if at == 0 { "tanaka" } else { "suzuki" }, request)
  }

  expect is_allowed(before, state => state.circulars.put(first, other.first_circular()))
    == (requests.first_items(so_far.size) == so_far)
}

test "a circular can't be saved with another wording" {
  sheet = state_after([]).first_circular()
  title = each("Pens", "Pencils")
  expect (title == "Pens") == is_allowed(State {}, state => {
    state.wordings.insert(first, Wording { cost: 5, departments: [], title, body: "Red.\n" })
    state.circulars.insert(first, sheet)
  })
}

test "a revision can't circulate beside the one that it replaces" {
  before = state_after([])
  expect is_allowed(before, state => { _ = send(edit state, "tanaka", "REVISE 1.1 6 - Pens") })
  expect not is_allowed(before, state => {
    _ = send(edit state, "tanaka", "REVISE 1.1 6 - Pens")
    state.circulars.put(first, before.first_circular())
  })
}
