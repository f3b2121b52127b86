// The requests that write. Each edits a draft of the State, which is discarded if it's refused.
import ./attendance { Mandate }
import ./chart { Chart }
import ./circular { Circular }
import ./protocol { Command }
import ./queries
import ./refusal { Refusal }
import ./replies
import ./state { key_of, State }
import ./terms { Edition, Name }
import ./wording { Wording }

// Nothing is ever removed, so each author has a share of the room. A revision counts as the size of
// its text, plus an allowance for its title and its circular, and one for each stop on its route.
const max_bytes_per_author = 64 << 20
const bytes_per_circular = 2_048
const bytes_per_stop = 256

// Returns the reply.
pub fn run(edit state: State, chart: Chart, user: Name, command: Command, now: Moment) -> Text {
  match command {
    :submit(wording) => {
      state.proposal_count += 1
      edition = Edition { proposal: state.proposal_count, revision: 1 }
      circulate(edit state, Circular(chart, edition, user, wording), wording)
    }
    :revise(edition, wording) => {
      var sheet = state.visible_circular(user, edition.reference())
      next = sheet.revise(chart, user, wording)
      _ = save(edit state, sheet)
      circulate(edit state, next, wording)
    }
    :withdraw(edition) => {
      var sheet = state.visible_circular(user, edition.reference())
      sheet.withdraw(user)
      save(edit state, sheet)
    }
    :open(wanted) => {
      sheet = state.visible_circular(user, wanted)
      open(edit state, sheet, mandate_for(state, chart, user, sheet.holder_served_by(user)))
    }
    :open_for(wanted, holder) => {
      mandate = mandate_for(state, chart, user, holder)
      open(edit state, state.circular_to_open(mandate, wanted), mandate)
    }
    :seal(edition, opinion) => {
      var sheet = state.visible_circular(user, edition.reference())
      mandate = mandate_for(state, chart, user, sheet.holder_served_by(user))
      sheet.seal(chart, mandate, opinion, now)
      save(edit state, sheet)
    }
    :away(person) => {
      state.attendance.mark_away(chart, user, person else user, now)
      "OK"
    }
    :back(person) => {
      state.attendance.mark_back(chart, user, person else user)
      "OK"
    }
  }
}

fn mandate_for(state: State, chart: Chart, user: Name, holder: Name) -> Mandate {
  state.attendance.mandate(chart, user, holder) else fail Refusal.not_deputy
}

fn open(edit state: State, take sheet: Circular, mandate: Mandate) -> Text {
  sheet.open(mandate)
  _ = save(edit state, sheet)
  replies.listing(queries.describe(state, sheet))
}

fn circulate(edit state: State, sheet: Circular, wording: Wording) -> Text {
  size = wording.body.size + bytes_per_circular + bytes_per_stop * sheet.route.stops().size
  used = (state.bytes_by_author.get(sheet.author) else 0) + size
  if used > max_bytes_per_author { fail Refusal.quota }
  state.bytes_by_author.put(sheet.author, used)
  state.wordings.insert(key_of(sheet.edition), wording)
  save(edit state, sheet)
}

// Returns the usual reply, which says how the proposal now stands.
fn save(edit state: State, sheet: Circular) -> Text {
  state.circulars.put(key_of(sheet.edition), sheet)
  "OK {sheet.edition.label()} {sheet.status().name}"
}
