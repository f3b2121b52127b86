// The requests that write. Each edits a draft of the State, which is discarded if it's refused.
part proofs/commands

import ./attendance { Mandate }
import ./chart { Chart }
import ./circular { Bookmark, Circular, Followup, Opening, Seal, Update, Verdict }
import ./protocol { Command }
import ./queries
import ./refusal { Refusal }
import ./replies
import ./route
import ./state { continues, current_is_shown, EditionKey, FollowupKey, key_of, State }
import ./terms { Edition, Name, Number, Reference }
import ./wording { Wording }

// Nothing is ever removed, so each author has a share of the room. A revision counts as the size of
// its text, plus an allowance for its title and its circular, and one for each stop on its route.
const max_bytes_per_author = 64 << 20
const bytes_per_circular = 2_048
const bytes_per_stop = 256

// Returns the reply.
pub fn run(edit state: State, chart: Chart, user: Name, command: Command, now: Moment) -> Text {
  // These speak of every saved circular, so a new kind of command has to keep them too.
  claim if succeeds and (old state).is_valid() {
    every key: EditionKey { has_fair_seals(old state, state, key, user, command, now) }
  }

  claim if succeeds and (old state).is_valid() {
    every key: EditionKey {
      has_fair_openings(old state, state, key, chart, user, command)
    }
  }

  claim if succeeds and (old state).is_valid() {
    every key: EditionKey {
      is_authors_doing(old state, state, key, chart, user, command)
    }
  }

  // A seal is accepted exactly if it's the user's to give.
  claim if (old state).is_valid() and command is :seal(edition, opinion) {
    succeeds == may_seal(old state, chart, user, edition, opinion.verdict)
  }

  // An opening is recorded only for the circular that's in the reply.
  claim if succeeds and (old state).is_valid() {
    every key: EditionKey {
      if state.circulars.row(key) is some(sheet) and sheet.openings != openings_at(old state, key) {
        result == replies.listing(queries.describe(old state, sheet))
      }
    }
  }

  // An OPEN that's accepted shows a circular that now has the user's opening on it.
  claim if succeeds and (old state).is_valid() and command is :open(wanted, _) {
    (old state).current(wanted.proposal) is some(was)
      and state.circulars.row(key_of(was.edition)) is some(sheet)
      and (any opening in sheet.openings { opening.reader == user })
      and result == replies.listing(queries.describe(old state, sheet))
  }

  // Nothing bars a successor from opening it.
  claim if (old state).is_valid()
      and command is :open(wanted, none)
      and wanted.revision is none
      and (old state).current(wanted.proposal) is some(sheet)
      and sheet.is_successor(chart, user) {
    succeeds
  }

  // A follow-up is accepted exactly if it's the user's to make, and is then saved as they sent it.
  claim if (old state).is_valid() and command is :follow_up(edition, update) {
    succeeds == may_follow_up(old state, chart, user, edition, update)
  }

  claim if succeeds and (old state).is_valid() {
    every key: FollowupKey {
      is_fair_followup(old state, state, key, chart, user, command, now)
    }
  }

  claim if succeeds and (old state).is_valid() {
    every key: EditionKey { has_fair_progress(old state, state, key, command) }
  }

  claim if succeeds and (old state).is_valid() {
    every key: EditionKey { has_fair_settlements(old state, state, key, chart, user) }
  }

  // Someone counts as having read a circular's follow-ups only if it's in the reply to them.
  claim if succeeds and (old state).is_valid() {
    every key: EditionKey {
      every bookmark in bookmarks_at(state, key) {
        if not bookmarks_at(old state, key).has(bookmark) {
          bookmark.reader == user
            and state.circulars.row(key) is some(sheet)
            and result == replies.listing(queries.describe(old state, sheet))
        }
      }
    }
  }

  // Nobody is told that a revision has been replaced unless it has.
  claim if (old state).is_valid() and fails Refusal.stale { names_replaced(old state, command) }

  // Nobody gains the right to act for another by a request of their own.
  claim every holder: Name {
    state.attendance.may_act(chart, user, holder)
      == (old state).attendance.may_act(chart, user, holder)
  }

  // An absence names whoever sent the AWAY that began it, for as long as it lasts.
  claim every name: Name {
    if state.attendance.declarer(name) is some(declarer) {
      if (old state).attendance.declarer(name) is some(earlier) {
        declarer == earlier
      } else {
        declarer == user and command is :away(person) and name == (person else user)
      }
    }
  }

  // The proofs of the store's rules start from these.
  claim if succeeds and (old state).is_valid() { state.is_valid() }
  claim if succeeds and (old state).is_valid() {
    every key: EditionKey { is_continued(old state, state, key) }
  }

  match command {
    :submit(wording) => {
      state.proposal_count += 1
      edition = Edition { proposal: state.proposal_count, revision: 1 }
      prove if (old state).is_valid() {
        every name: Name { not (old state).has_objected(name, edition.proposal) }
      }

      objectors = Set<Name>()
      sheet = Circular(chart, edition, user, wording, objectors)
      prove if (old state).is_valid() {
        is_routed_for(old state, chart, edition.proposal, sheet, wording)
      } by {
        routed_by_objectors(old state, chart, edition.proposal, sheet, wording, objectors)
      }

      circulate(edit state, sheet, wording)
    }
    :revise(edition, wording) => {
      var sheet = state.visible_circular(user, edition.reference())
      objectors = state.objectors(edition.proposal)
      next = sheet.revise(chart, user, wording, objectors)
      prove if (old state).is_valid() {
        is_routed_for(old state, chart, edition.proposal, next, wording)
      } by {
        routed_by_objectors(old state, chart, edition.proposal, next, wording, objectors)
      }

      _ = save(edit state, sheet)
      circulate(edit state, next, wording)
    }
    :withdraw(edition) => {
      var sheet = state.visible_circular(user, edition.reference())
      sheet.withdraw(user)
      save(edit state, sheet)
    }
    :open(wanted, named) => open(edit state, chart, user, wanted, named)
    :seal(edition, opinion) => {
      var sheet = state.visible_circular(user, edition.reference())
      mandate = mandate_for(state, chart, user, sheet.holder_served_by(user))
      sheet.seal(chart, mandate, opinion, now)
      save(edit state, sheet)
    }
    :follow_up(edition, update) => follow_up(edit state, chart, user, edition, update, now)
    :away(person) => {
      state.attendance.mark_away(chart, user, person else user, now)
      "OK"
    }
    :back(person) => {
      state.attendance.mark_back(chart, user, person else user)
      "OK"
    }
  }
}

fn mandate_for(state: State, chart: Chart, user: Name, holder: Name) -> Mandate {
  state.attendance.mandate(chart, user, holder) else fail Refusal.not_deputy
}

// opening.stet says who may open a circular. This finds it, and settles for whom it's being opened.
fn open(edit state: State, chart: Chart, user: Name, wanted: Reference, named: Name?) -> Text {
  // Without FOR, someone who already sees it opens it for the stop that they serve.
  if named is none and state.current(wanted.proposal)?.is_successor(chart, user) != true {
    sheet = state.visible_circular(user, wanted)
    mandate = mandate_for(state, chart, user, sheet.holder_served_by(user))
    return open_and_show(edit state, chart, sheet, mandate)
  }

  // A deputy or a successor may not see it until they've opened it.
  mandate = mandate_for(state, chart, user, named else user)
  open_and_show(edit state, chart, state.circular_to_open(chart, mandate, wanted), mandate)
}

fn open_and_show(edit state: State, chart: Chart, take sheet: Circular, mandate: Mandate) -> Text {
  sheet.open(chart, mandate)
  reply = replies.listing(queries.describe(state, sheet))
  _ = save(edit state, sheet)
  reply
}

fn follow_up(
  edit state: State,
  chart: Chart,
  user: Name,
  edition: Edition,
  update: Update,
  now: Moment,
) -> Text {
  // These are what `run` needs to know.
  claim if succeeds and (old state).is_valid() { state.is_valid() }
  claim if succeeds and (old state).is_valid() {
    every key: EditionKey { is_continued(old state, state, key) }
  }

  claim if (old state).is_valid() {
    succeeds == may_follow_up(old state, chart, user, edition, update)
  }

  claim if succeeds and (old state).is_valid() {
    every key: FollowupKey {
      is_fair_followup(old state, state, key, chart, user, :follow_up(edition, update), now)
    }
  }

  claim if succeeds and (old state).is_valid() {
    every key: EditionKey {
      has_fair_progress(old state, state, key, :follow_up(edition, update))
    }
  }

  claim if succeeds and (old state).is_valid() {
    every key: EditionKey { has_fair_settlements(old state, state, key, chart, user) }
  }

  claim if succeeds and (old state).is_valid() {
    every key: EditionKey { differs_only_in_progress(old state, state, key) }
  }

  claim if (old state).is_valid() and fails Refusal.stale {
    names_replaced(old state, :follow_up(edition, update))
  }

  prove if state.is_valid() and may_follow_up(state, chart, user, edition, update) {
    state.finds(user, edition.reference(), edition.revision)
  } by {
    current_is_shown(state, user, key_of(edition))
  }

  var sheet = state.visible_circular(user, edition.reference())
  followup = sheet.follow_up(chart, state.attendance, user, update, now)
  state.followups.insert((edition.proposal, edition.revision, sheet.followup_count), followup)
  save(edit state, sheet)
}

fn circulate(edit state: State, sheet: Circular, wording: Wording) -> Text {
  size = wording.body.size + bytes_per_circular + bytes_per_stop * sheet.route.stops().size
  used = (state.bytes_by_author.get(sheet.author) else 0) + size
  if used > max_bytes_per_author { fail Refusal.quota }
  state.bytes_by_author.put(sheet.author, used)
  state.wordings.insert(key_of(sheet.edition), wording)
  save(edit state, sheet)
}

// Returns the usual reply, which says how the proposal now stands.
fn save(edit state: State, sheet: Circular) -> Text {
  state.circulars.put(key_of(sheet.edition), sheet)
  "OK {sheet.edition.label()} {sheet.status().name}"
}

// ## What a request may do to a saved circular

spec fn seals_at(state: State, key: EditionKey) -> [Seal] {
  state.circulars.row(key)?.seals else []
}

spec fn openings_at(state: State, key: EditionKey) -> [Opening] {
  state.circulars.row(key)?.openings else []
}

spec fn is_continued(before: State, after: State, key: EditionKey) -> Bool {
  was = before.circulars.row(key) else return true
  after.circulars.row(key) is some(sheet) and continues(was, sheet)
}

// A seal request adds the user's own seal to the revision that it names. Nothing else changes one.
spec fn has_fair_seals(
  before: State,
  after: State,
  key: EditionKey,
  user: Name,
  command: Command,
  now: Moment,
) -> Bool {
  if command is :seal(edition, opinion) and key == key_of(edition) {
    sheet = before.circulars.row(key) else return false
    holder = sheet.holder_served_by(user)
    away_by = if user == holder { none } else { before.attendance.declarer(holder) }
    seal = Seal { giver: user, holder, opinion, at: now, fingerprint: sheet.fingerprint, away_by }
    return seals_at(after, key) == sheet.seals + [seal]
  }

  seals_at(after, key) == seals_at(before, key)
}

spec fn may_seal(
  state: State,
  chart: Chart,
  user: Name,
  edition: Edition,
  verdict: Verdict,
) -> Bool {
  sheet = state.circulars.row(key_of(edition)) else return false
  holder = sheet.holder_served_by(user)
  state.attendance.may_act(chart, user, holder) and sheet.accepts(chart, user, holder, verdict)
}

spec fn names_replaced(state: State, command: Command) -> Bool {
  wanted = match command {
    :revise(edition, _) | :withdraw(edition) | :seal(edition, _) | :follow_up(edition, _) =>
      edition.reference()
    :open(reference, _) => reference
    :submit(_) | :away(_) | :back(_) => return false
  }

  wanted.revision is some(revision)
    and state.circulars.row((wanted.proposal, revision)) is some(sheet)
    and sheet.is_superseded
}

// A new opening is the user's own, by OPEN, for someone whom they may act for, and whose stop is
// due or whom a report awaits. Or else it's a successor's, in person.
spec fn has_fair_openings(
  before: State,
  after: State,
  key: EditionKey,
  chart: Chart,
  user: Name,
  command: Command,
) -> Bool {
  every opening in openings_at(after, key) {
    openings_at(before, key).has(opening)
      or (command is :open(_, _)
        and opening.reader == user
        and before.attendance.may_act(chart, user, opening.holder)
        and before.circulars.row(key) is some(sheet)
        and sheet.permits_opening(chart, user, opening.holder))
  }
}

// Only its author begins, replaces or withdraws a circular. A new one has the wording that they
// sent, and the route that the wording and the earlier objections call for.
spec fn is_authors_doing(
  before: State,
  after: State,
  key: EditionKey,
  chart: Chart,
  user: Name,
  command: Command,
) -> Bool {
  sheet = after.circulars.row(key) else return before.circulars.row(key) is none
  if before.circulars.row(key) is some(was) {
    return was.author == user
      or (sheet.is_withdrawn == was.is_withdrawn and sheet.is_superseded == was.is_superseded)
  }

  command is :submit(wording) | :revise(_, wording)
    and sheet.author == user
    and after.wordings.row(key) == wording
    and is_routed_for(before, chart, key.0, sheet, wording)
}

spec fn is_routed_for(
  before: State,
  chart: Chart,
  proposal: Number,
  sheet: Circular,
  wording: Wording,
) -> Bool {
  opaque
  route.is_adequate(
    sheet.route,
    chart,
    sheet.author,
    wording.cost,
    wording.departments,
    name => before.has_objected(name, proposal),
  )
}

// ## What a request may do to a condition

spec fn bookmarks_at(state: State, key: EditionKey) -> [Bookmark] {
  state.circulars.row(key)?.bookmarks else []
}

spec fn may_follow_up(
  state: State,
  chart: Chart,
  user: Name,
  edition: Edition,
  update: Update,
) -> Bool {
  sheet = state.circulars.row(key_of(edition)) else return false
  is_unopened_successor = sheet.is_successor(chart, user) and not sheet.admits(user)
  sheet.accepts_update(chart, state.attendance, user, update) and not is_unopened_successor
}

// An unsettled condition's keeper can waive it, or else is a successor who has yet to open it.
pub proof fn keepers_can_settle(state: State, chart: Chart, edition: Edition, waiver: Update) {
  require waiver.action is :waived
  claim if state.circulars.row(key_of(edition)) is some(sheet)
      and sheet.standing_of(waiver.condition) is some(:outstanding | :reported)
      and sheet.keeper_of(chart, waiver.condition) is some(keeper) {
    may_follow_up(state, chart, keeper, edition, waiver)
      or (sheet.is_successor(chart, keeper)
        and every opening in sheet.openings { opening.reader != keeper })
  }
}

spec fn differs_only_in_progress(before: State, after: State, key: EditionKey) -> Bool {
  was = before.circulars.row(key) else return after.circulars.row(key) is none
  after.circulars.row(key) is some(sheet)
    and sheet.seals == was.seals
    and sheet.openings == was.openings
    and sheet.bookmarks == was.bookmarks
    and sheet.is_withdrawn == was.is_withdrawn
    and sheet.is_superseded == was.is_superseded
}

// A follow-up request saves the user's own, after that revision's others. Nothing else changes one.
spec fn is_fair_followup(
  before: State,
  after: State,
  key: FollowupKey,
  chart: Chart,
  user: Name,
  command: Command,
  now: Moment,
) -> Bool {
  if command is :follow_up(edition, update)
      and before.circulars.row(key_of(edition)) is some(sheet)
      and (key.0, key.1) == key_of(edition)
      and key.2 == sheet.followup_count + 1 {
    keeper = sheet.keeper_of(chart, update.condition)
    holder = (if update.action is :reported { some(user) } else { keeper }) else return false
    away_by = if user == holder { none } else { before.attendance.declarer(holder) }
    return after.followups.row(key) == Followup { giver: user, holder, update, at: now, away_by }
  }

  after.followups.row(key) == before.followups.row(key)
}

// A condition begins outstanding, and changes only as a follow-up that names it says.
spec fn has_fair_progress(before: State, after: State, key: EditionKey, command: Command) -> Bool {
  sheet = after.circulars.row(key) else return true
  was = before.circulars.row(key)
    else return sheet.progress.is_empty() and sheet.followup_count == 0
  if command is :follow_up(edition, update) and key == key_of(edition) {
    progress = sheet.progress_of(update.condition)
    new_reports = if update.action is :reported { 1 } else { 0 }
    return sheet.followup_count == was.followup_count + 1
      and progress.last_followup == sheet.followup_count
      and progress.report_count == was.progress_of(update.condition).report_count + new_reports
      and (update.action, progress.standing) is (:reported, :reported)
        | (:cleared, :cleared)
        | (:refused, :outstanding)
        | (:waived, :waived)
      and every other: Name {
        other == update.condition or sheet.progress_of(other) == was.progress_of(other)
      }
  }

  sheet.progress == was.progress and sheet.followup_count == was.followup_count
}

// Whatever the request, a settled condition stays as it is. Any other is settled only by its
// keeper, or their deputy while they're away, and never by the author.
spec fn has_fair_settlements(
  before: State,
  after: State,
  key: EditionKey,
  chart: Chart,
  user: Name,
) -> Bool {
  was = before.circulars.row(key) else return true
  sheet = after.circulars.row(key) else return false
  every condition: Name {
    if was.progress_of(condition).standing is :cleared | :waived {
      sheet.progress_of(condition) == was.progress_of(condition)
    } else if sheet.progress_of(condition).standing is :cleared | :waived {
      user != was.author
        and was.keeper_of(chart, condition) is some(keeper)
        and before.attendance.may_act(chart, user, keeper)
    } else {
      true
    }
  }
}
