// The requests that write. Each edits a draft of the State, which is discarded if it's refused.
import ./attendance { Mandate }
import ./chart { Chart }
import ./circular { Circular, Opening, Seal, Update, Verdict }
import ./protocol { Command }
import ./queries
import ./refusal { Refusal }
import ./replies
import ./route
import ./state { continues, EditionKey, key_of, State }
import ./terms { Edition, Name }
import ./wording { Wording }

// Nothing is ever removed, so each author has a share of the room. A revision counts as the size of
// its text, plus an allowance for its title and its circular, and one for each stop on its route.
const max_bytes_per_author = 64 << 20
const bytes_per_circular = 2_048
const bytes_per_stop = 256

// Returns the reply.
pub fn run(edit state: State, chart: Chart, user: Name, command: Command, now: Moment) -> Text {
  // These speak of every saved circular, so a new kind of command has to keep them too.
  claim if succeeds and (old state).is_valid() {
    every key: EditionKey { has_fair_seals(old state, state, key, user, command, now) }
  }

  claim if succeeds and (old state).is_valid() {
    every key: EditionKey {
      has_fair_openings(old state, state, key, chart, user, command)
    }
  }

  claim if succeeds and (old state).is_valid() {
    every key: EditionKey {
      is_authors_doing(old state, state, key, chart, user, command)
    }
  }

  // A seal is accepted exactly if it's the user's to give.
  claim if (old state).is_valid() and command is :seal(edition, opinion) {
    succeeds == may_seal(old state, chart, user, edition, opinion.verdict)
  }

  // An opening is recorded only for the circular that's in the reply.
  claim if succeeds and (old state).is_valid() {
    every key: EditionKey {
      if state.circulars.row(key) is some(sheet) and sheet.openings != openings_at(old state, key) {
        result == replies.listing(queries.describe(old state, sheet))
      }
    }
  }

  // Nobody is told that a revision has been replaced unless it has.
  claim if (old state).is_valid() and fails Refusal.stale { names_replaced(old state, command) }

  // Nobody gains the right to act for another by a request of their own.
  claim every holder: Name {
    state.attendance.may_act(chart, user, holder)
      == (old state).attendance.may_act(chart, user, holder)
  }

  // An absence names whoever sent the AWAY that began it, for as long as it lasts.
  claim every name: Name {
    if state.attendance.declarer(name) is some(declarer) {
      if (old state).attendance.declarer(name) is some(earlier) {
        declarer == earlier
      } else {
        declarer == user and command is :away(person) and name == (person else user)
      }
    }
  }

  match command {
    :submit(wording) => {
      state.proposal_count += 1
      edition = Edition { proposal: state.proposal_count, revision: 1 }
      prove if (old state).is_valid() {
        every name: Name { not (old state).has_objected(name, edition.proposal) }
      }

      circulate(edit state, Circular(chart, edition, user, wording, objectors: Set()), wording)
    }
    :revise(edition, wording) => {
      var sheet = state.visible_circular(user, edition.reference())
      next = sheet.revise(chart, user, wording, state.objectors(edition.proposal))
      _ = save(edit state, sheet)
      circulate(edit state, next, wording)
    }
    :withdraw(edition) => {
      var sheet = state.visible_circular(user, edition.reference())
      sheet.withdraw(user)
      save(edit state, sheet)
    }
    :open(wanted) => {
      sheet = state.visible_circular(user, wanted)
      open(edit state, chart, sheet, mandate_for(state, chart, user, sheet.holder_served_by(user)))
    }
    :open_for(wanted, holder) => {
      mandate = mandate_for(state, chart, user, holder)
      open(edit state, chart, state.circular_to_open(chart, mandate, wanted), mandate)
    }
    :seal(edition, opinion) => {
      var sheet = state.visible_circular(user, edition.reference())
      mandate = mandate_for(state, chart, user, sheet.holder_served_by(user))
      sheet.seal(chart, mandate, opinion, now)
      save(edit state, sheet)
    }
    :follow_up(edition, update) => follow_up(edit state, chart, user, edition, update, now)
    :away(person) => {
      state.attendance.mark_away(chart, user, person else user, now)
      "OK"
    }
    :back(person) => {
      state.attendance.mark_back(chart, user, person else user)
      "OK"
    }
  }
}

fn mandate_for(state: State, chart: Chart, user: Name, holder: Name) -> Mandate {
  state.attendance.mandate(chart, user, holder) else fail Refusal.not_deputy
}

fn open(edit state: State, chart: Chart, take sheet: Circular, mandate: Mandate) -> Text {
  sheet.open(chart, mandate)
  reply = replies.listing(queries.describe(state, sheet))
  _ = save(edit state, sheet)
  reply
}

fn follow_up(
  edit state: State,
  chart: Chart,
  user: Name,
  edition: Edition,
  update: Update,
  now: Moment,
) -> Text {
  claim if succeeds and (old state).is_valid() { state.is_valid() }
  claim if succeeds and (old state).is_valid() {
    every key: EditionKey {
      if (old state).circulars.row(key) is some(was) {
        state.circulars.row(key) is some(sheet) and continues(was, sheet)
      }
    }
  }

  var sheet = state.visible_circular(user, edition.reference())
  followup = sheet.follow_up(chart, state.attendance, user, update, now)
  state.followups.insert((edition.proposal, edition.revision, sheet.followup_count), followup)
  save(edit state, sheet)
}

fn circulate(edit state: State, sheet: Circular, wording: Wording) -> Text {
  size = wording.body.size + bytes_per_circular + bytes_per_stop * sheet.route.stops().size
  used = (state.bytes_by_author.get(sheet.author) else 0) + size
  if used > max_bytes_per_author { fail Refusal.quota }
  state.bytes_by_author.put(sheet.author, used)
  state.wordings.insert(key_of(sheet.edition), wording)
  save(edit state, sheet)
}

// Returns the usual reply, which says how the proposal now stands.
fn save(edit state: State, sheet: Circular) -> Text {
  state.circulars.put(key_of(sheet.edition), sheet)
  "OK {sheet.edition.label()} {sheet.status().name}"
}

// ## What a request may do to a saved circular

spec fn seals_at(state: State, key: EditionKey) -> [Seal] {
  state.circulars.row(key)?.seals else []
}

spec fn openings_at(state: State, key: EditionKey) -> [Opening] {
  state.circulars.row(key)?.openings else []
}

// A seal request adds the user's own seal to the revision that it names. Nothing else changes one.
spec fn has_fair_seals(
  before: State,
  after: State,
  key: EditionKey,
  user: Name,
  command: Command,
  now: Moment,
) -> Bool {
  if command is :seal(edition, opinion) and key == key_of(edition) {
    sheet = before.circulars.row(key) else return false
    holder = sheet.holder_served_by(user)
    away_by = if user == holder { none } else { before.attendance.declarer(holder) }
    seal = Seal { giver: user, holder, opinion, at: now, fingerprint: sheet.fingerprint, away_by }
    return seals_at(after, key) == sheet.seals + [seal]
  }

  seals_at(after, key) == seals_at(before, key)
}

spec fn may_seal(
  state: State,
  chart: Chart,
  user: Name,
  edition: Edition,
  verdict: Verdict,
) -> Bool {
  sheet = state.circulars.row(key_of(edition)) else return false
  holder = sheet.holder_served_by(user)
  state.attendance.may_act(chart, user, holder) and sheet.accepts(chart, user, holder, verdict)
}

spec fn names_replaced(state: State, command: Command) -> Bool {
  wanted = match command {
    :revise(edition, _) | :withdraw(edition) | :seal(edition, _) | :follow_up(edition, _) =>
      edition.reference()
    :open(reference) | :open_for(reference, _) => reference
    :submit(_) | :away(_) | :back(_) => return false
  }

  wanted.revision is some(revision)
    and state.circulars.row((wanted.proposal, revision)) is some(sheet)
    and sheet.is_superseded
}

// A new opening is the user's own, by OPEN, for someone whom they may act for, and whose stop is
// due or whom a report awaits.
spec fn has_fair_openings(
  before: State,
  after: State,
  key: EditionKey,
  chart: Chart,
  user: Name,
  command: Command,
) -> Bool {
  every opening in openings_at(after, key) {
    openings_at(before, key).has(opening)
      or (command is :open(_) | :open_for(_, _)
        and opening.reader == user
        and before.attendance.may_act(chart, user, opening.holder)
        and before.circulars.row(key) is some(sheet)
        and sheet.offers(chart, user, opening.holder))
  }
}

// Only its author begins, replaces or withdraws a circular. A new one has the wording that they
// sent, and the route that the wording and the earlier objections call for.
spec fn is_authors_doing(
  before: State,
  after: State,
  key: EditionKey,
  chart: Chart,
  user: Name,
  command: Command,
) -> Bool {
  sheet = after.circulars.row(key) else return before.circulars.row(key) is none
  if before.circulars.row(key) is some(was) {
    return was.author == user
      or (sheet.is_withdrawn == was.is_withdrawn and sheet.is_superseded == was.is_superseded)
  }

  command is :submit(wording) | :revise(_, wording)
    and sheet.author == user
    and after.wordings.row(key) == wording
    and route.is_adequate(
      sheet.route,
      chart,
      user,
      wording.cost,
      wording.departments,
      name => before.has_objected(name, key.0),
    )
}
