// The stored data, and the rules that every change to it has to follow.
part proofs/state

import server/saved_state
import server/store
import ./attendance { Attendance, Mandate }
import ./chart { Chart }
import ./circular { Circular, Followup }
import ./indexes { CircularIndexes }
import ./refusal { Refusal }
import ./terms { Edition, Name, Number, Reference }
import ./wording { Wording }

// A proposal's number, and a revision's.
pub type EditionKey = (Number, Number)

// The same, and then a follow-up's.
pub type FollowupKey = (Number, Number, Size)

// A revision's key, and then a position among its seals.
pub type SealKey = (Number, Number, Size)

pub type State {
  // Wordings and follow-ups are long, so they're kept apart from the circulars, which change often.
  pub wordings: store.Table<EditionKey, Wording> = store.Table(),
  pub followups: store.Table<FollowupKey, Followup> = store.Table(),
  pub circulars: store.Table<EditionKey, Circular, store.InMemory, CircularIndexes> = store.Table(),
  pub proposal_count: Size = 0,
  pub bytes_by_author: store.Table<Name, Int> = store.Table(),
  pub attendance: Attendance = Attendance.new(),
}

pub State is store.Tables

pub const database = saved_state.Database<State>.new()

pub State is saved_state.Stored {
  // This runs after every change, and nothing is saved if a rule is broken.
  fn rules(before: State, after: State, edit tx: saved_state.Tx) {
    wordings_are_fixed = after.wordings.all_old_rows(before.wordings, _ => false)
    tx.guard_rule("a wording is never changed or removed", wordings_are_fixed)

    followups_are_fixed = after.followups.all_old_rows(before.followups, _ => false)
    tx.guard_rule("a follow-up is never changed or removed", followups_are_fixed)

    only_grows = after.circulars.all_changes(before.circulars, (_, earlier, later) => {
      earlier is none or (earlier is some(was) and later is some(now) and continues(was, now))
    })

    tx.guard_rule(
      "a seal is never changed or removed, and a decision or a settlement is final",
      only_grows,
    )

    fits_wording = after.circulars.all_changes(before.circulars, (key, earlier, later) => {
      earlier is not none or (later is some(sheet) and after.has_wording_for(key, sheet))
    })

    tx.guard_rule("a circular has the cost and fingerprint of its saved wording", fits_wording)

    one_is_current = after.circulars.all_changes(before.circulars, ((proposal, revision), _, _) => {
      after.is_linked(proposal, revision)
        and (revision == 1 or after.is_linked(proposal, revision - 1))
    })

    tx.guard_rule("a proposal's last revision is its only current one", one_is_current)

    // No change that the server makes can break those rules. Only tests skip this proof.
    if not tx.skips_proof {
      proved require if before.is_valid() { after.is_valid() }
      proved require wordings_are_fixed
      proved require followups_are_fixed
      proved require if before.is_valid() { only_grows }
      proved require if before.is_valid() { fits_wording }
      proved require if before.is_valid() { one_is_current }
    }
  }
}

// What's true of a new store, and stays true after every change.
pub spec fn State.is_valid(self) -> Bool {
  every key: EditionKey {
    if @circulars.row(key) is some(sheet) {
      @is_filed_at(key, sheet) and @matches_wording(key, sheet)
    }
  }
}

pub proof fn new_state_is_valid() { claim State {}.is_valid() }

// It's saved under its own number, in a run of revisions from 1 of which only the last is current.
spec fn State.is_filed_at(self, key: EditionKey, sheet: Circular) -> Bool {
  (proposal, revision) = key
  key == key_of(sheet.edition)
    and proposal <= @proposal_count
    and revision <= circular.max_revisions
    and sheet.is_superseded == (@circulars.row((proposal, revision + 1)) is not none)
    and (revision == 1 or @circulars.row((proposal, revision - 1)) is not none)
}

spec fn State.matches_wording(self, key: EditionKey, sheet: Circular) -> Bool {
  wording = @wordings.row(key) else return false
  sheet.cost == wording.cost
    and if wording.fingerprint(sheet.edition, sheet.author) returns hash {
      hash == sheet.fingerprint
    }
}

pub fn continues(was: Circular, now: Circular) -> Bool {
  is_same_sheet = (now.edition, now.author, now.cost, now.fingerprint, now.route)
    == (was.edition, was.author, was.cost, was.fingerprint, was.route)
  keeps_marks = now.seals.first_items(was.seals.size) == was.seals
    and now.openings.first_items(was.openings.size) == was.openings
    and now.followup_count >= was.followup_count
    and was.progress.all(it => not it.standing.is_settled or now.progress.has(it))
  match was.status() {
    :circulating => is_same_sheet and keeps_marks
    :returned | :approved_with_conditions =>
      is_same_sheet and keeps_marks and now.seals.size == was.seals.size
    :approved | :approved_conditions_settled | :rejected | :withdrawn | :superseded => now == was
  }
}

fn State.has_wording_for(self, key: EditionKey, sheet: Circular) -> Bool {
  wording = @wordings.get(key) else return false
  key == key_of(sheet.edition)
    and sheet.cost == wording.cost
    and sheet.fingerprint == wording.fingerprint(sheet.edition, sheet.author)
}

// Whether this revision exists, and is superseded exactly if another follows it.
fn State.is_linked(self, proposal: Number, revision: Number) -> Bool {
  sheet = @circulars.get((proposal, revision)) else return false
  sheet.is_superseded == @circulars.has((proposal, revision + 1))
}

pub fn key_of(edition: Edition) -> EditionKey { (edition.proposal, edition.revision) }

pub fn State.circular_at(self, key: EditionKey) -> Circular {
  @circulars.get(key) else panic("the key came from one of this table's indexes")
}

pub fn State.wording_of(self, sheet: Circular) -> Wording {
  @wordings.get(key_of(sheet.edition)) else panic("every circular has its wording")
}

// Returns them in the order made.
pub fn State.followups_of(self, sheet: Circular) -> List<Followup> {
  claim result.size == sheet.followup_count
  claim every i in 0..result.size {
    @followups.row((sheet.edition.proposal, sheet.edition.revision, i + 1)) == result[i]
  }

  (proposal, revision) = key_of(sheet.edition)
  List.filled_by(sheet.followup_count, i => {
    @followups.get((proposal, revision, i + 1))
      else panic("every follow-up is saved as it's counted")
  })
}

// Returns a proposal's circulars, from its first revision to its current one.
pub fn State.history(self, proposal: Number) -> List<Circular> {
  claim every i in 0..result.size { @circulars.row((proposal, i + 1)) == result[i] }
  claim @circulars.row((proposal, result.size + 1)) is none
  claim if @is_valid() {
    every revision: Number {
      @circulars.row((proposal, revision)) == result.get(revision - 1)
    }
  }

  var sheets = List<Circular>()
  while @circulars.get((proposal, sheets.size + 1)) is some(sheet) { sheets.push(sheet) }

  prove every revision: Number {
    if @is_valid() and revision > sheets.size { @circulars.row((proposal, revision)) is none }
  } by {
    revisions_have_no_gap(self, proposal, sheets.size + 1, revision)
  }

  sheets
}

pub fn State.current(self, proposal: Number) -> Circular? {
  claim if @is_valid() {
    every revision: Number {
      if @circulars.row((proposal, revision)) is some(sheet) and not sheet.is_superseded {
        result == sheet
      }
    }
  }

  claim if @is_valid() and result is some(sheet) {
    @circulars.row((proposal, sheet.edition.revision)) == sheet
      and not sheet.is_superseded
      and every earlier in 1..sheet.edition.revision {
        @circulars.row((proposal, earlier))?.is_superseded == true
      }
  }

  var last: Number = 1
  while @circulars.has((proposal, last + 1)) { last += 1 }

  prove every revision: Number {
    if @is_valid() and revision > last { @circulars.row((proposal, revision)) is none }
  } by {
    revisions_have_no_gap(self, proposal, last + 1, revision)
  }

  @circulars.get((proposal, last))
}

// Returns the approvers who aren't in the chart. It reads just one circular of each approver's.
pub fn State.departed_approvers(self, chart: Chart) -> List<Name> {
  claim every key: EditionKey {
    if @circulars.row(key) is some(sheet) {
      chart.has(sheet.route.approver.holder) or result.has(sheet.route.approver.holder)
    }
  }

  var departed = List<Name>(), previous = ""
  while @first_after_approver(previous) is some(first) {
    invariant every key: EditionKey {
      if @circulars.row(key) is some(sheet) and sheet.route.approver.holder <= previous {
        chart.has(sheet.route.approver.holder) or departed.has(sheet.route.approver.holder)
      }
    }

    name = @circulars.read(first, sheet => sheet.route.approver.holder)
      else panic("the key came from one of this table's indexes")
    if not chart.has(name) { departed.push(name) }
    previous = name
  }

  departed
}

// Returns a circular of the approver whose name comes next in order.
fn State.first_after_approver(self, previous: Text) -> EditionKey? {
  claim every key: EditionKey {
    if @circulars.row(key) is some(sheet) and sheet.route.approver.holder > previous {
      result is some(first)
        and @circulars.row(first) is some(least)
        and least.route.approver.holder <= sheet.route.approver.holder
    }
  }

  keys = @circulars.all_by(it => it.approver).after(previous).limit(1).keys()
  prove every key: EditionKey {
    if @circulars.row(key) is some(sheet) and sheet.route.approver.holder > previous {
      keys.size > 0
        and @circulars.row(keys[0]) is some(least)
        and least.route.approver.holder <= sheet.route.approver.holder
    }
  }

  keys.first()
}

pub spec fn State.has_objected(self, department: Name, proposal: Number) -> Bool {
  any revision: Number {
    @circulars.row((proposal, revision)) is some(sheet) and sheet.has_objection_from(department)
  }
}

// Returns the departments that have objected to any revision. The last route alone wouldn't tell,
// since it skips one that was out of the chart at the time.
pub fn State.objectors(self, proposal: Number) -> Set<Name> {
  claim if @is_valid() {
    every name: Name { result.has(name) == @has_objected(name, proposal) }
  }

  Set.of(@history(proposal).flat_map(sheet => sheet.objectors()))
}

// The rule for who may see a revision: it or a later one admits them, and they aren't the approver
// who's still waiting.
pub spec fn State.shows(self, viewer: Name, proposal: Number, revision: Number) -> Bool {
  is_admitted = any later: Number {
    later >= revision and @circulars.row((proposal, later)) is some(sheet) and sheet.admits(viewer)
  }

  is_admitted and every other: Number {
    if @circulars.row((proposal, other)) is some(sheet) { not sheet.keeps_waiting(viewer) }
  }
}

// Whether this is the revision that's wanted, and the viewer may see it.
pub spec fn State.finds(self, viewer: Name, wanted: Reference, revision: Number) -> Bool {
  sheet = @circulars.row((wanted.proposal, revision)) else return false
  is_wanted = if wanted.revision is some(named) {
    named == revision
  } else {
    not sheet.is_superseded
  }

  is_wanted and @shows(viewer, wanted.proposal, revision)
}

// To someone who may not see it, a proposal looks the same as one that doesn't exist.
pub fn State.visible_circular(self, viewer: Name, wanted: Reference) -> Circular fails Refusal {
  claim if @is_valid() and succeeds {
    @circulars.row((wanted.proposal, result.edition.revision)) == result
      and @finds(viewer, wanted, result.edition.revision)
  }

  claim if fails { fails Refusal.not_found }
  claim if @is_valid() and fails {
    every revision: Number { not @finds(viewer, wanted, revision) }
  }

  history = @history(wanted.proposal)
  position = history.find_last_where(it => wanted.matches(it.edition)) else fail Refusal.not_found
  if not circular.may_see(viewer, history[position..]) { fail Refusal.not_found }
  history[position]
}

// Returns what the holder of a mandate sees or keeps as a successor, for its actor to open.
pub fn State.circular_to_open(self, chart: Chart, mandate: Mandate, wanted: Reference) -> Circular
    fails Refusal {
  current = @current(wanted.proposal) else fail Refusal.not_found
  if not (current.is_visible_to(mandate.holder) or current.is_successor(chart, mandate.holder)) {
    fail Refusal.not_found
  }

  // Any other refusal would tell a deputy about a proposal that they can neither see nor open.
  if not (current.is_visible_to(mandate.actor) or current.may_open(chart, mandate)) {
    fail Refusal.not_found
  }

  revision = wanted.revision else current.edition.revision
  if revision > current.edition.revision { fail Refusal.not_found }
  if revision < current.edition.revision { fail Refusal.stale }
  current
}
