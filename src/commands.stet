// The requests that write. Each edits a draft of the State, which is discarded if it's refused.
// What each does comes first. Then comes `run`, the only way in, with what's promised of them all.
part promises, proofs/commands

import ./attendance { Mandate }
import ./chart { Chart }
import ./circular { Bookmark, Circular, Followup, Opening, Opinion, Seal, Update, Verdict }
import ./protocol { Command }
import ./queries
import ./refusal { Refusal }
import ./replies
import ./route
import ./state { continues, current_is_shown, EditionKey, FollowupKey, key_of, State }
import ./terms { Edition, Name, Number, Reference }
import ./wording { Wording }

// Nothing is ever removed, so each author has a share of the room. A revision counts as the size of
// its text, plus an allowance for its title and its circular, and one for each stop on its route.
const max_bytes_per_author = 64 << 20
const bytes_per_circular = 2_048
const bytes_per_stop = 256

// ## What each command does
// A helper is `inline` so that the proof of `run` goes through it, and can use its `prove` steps.

// Returns the reply.
inline fn dispatch(
  edit state: State,
  chart: Chart,
  user: Name,
  command: Command,
  now: Moment,
) -> Text {
  match command {
    :submit(wording) => submit(edit state, chart, user, wording)
    :revise(edition, wording) => revise(edit state, chart, user, edition, wording)
    :withdraw(edition) => withdraw(edit state, user, edition)
    :open(wanted, named) => open(edit state, chart, user, wanted, named)
    :seal(edition, opinion) => seal(edit state, chart, user, edition, opinion, now)
    :follow_up(edition, update) => follow_up(edit state, chart, user, edition, update, now)
    :away(person) => {
      state.attendance.mark_away(chart, user, person else user, now)
      "OK"
    }
    :back(person) => {
      state.attendance.mark_back(chart, user, person else user)
      "OK"
    }
  }
}

inline fn submit(edit state: State, chart: Chart, user: Name, wording: Wording) -> Text {
  state.proposal_count += 1
  edition = Edition { proposal: state.proposal_count, revision: 1 }
  prove if (old state).is_valid() {
    every name: Name { not (old state).has_objected(name, edition.proposal) }
  }

  objectors = Set<Name>()
  sheet = Circular(chart, edition, user, wording, objectors)
  prove if (old state).is_valid() {
    is_routed_for(old state, chart, edition.proposal, sheet, wording)
  } by {
    routed_by_objectors(old state, chart, edition.proposal, sheet, wording, objectors)
  }

  circulate(edit state, sheet, wording)
}

inline fn revise(
  edit state: State,
  chart: Chart,
  user: Name,
  edition: Edition,
  wording: Wording,
) -> Text {
  var sheet = state.visible_circular(user, edition.reference())
  objectors = state.objectors(edition.proposal)
  next = sheet.revise(chart, user, wording, objectors)
  prove if (old state).is_valid() {
    is_routed_for(old state, chart, edition.proposal, next, wording)
  } by {
    routed_by_objectors(old state, chart, edition.proposal, next, wording, objectors)
  }

  _ = save(edit state, sheet)
  circulate(edit state, next, wording)
}

inline fn withdraw(edit state: State, user: Name, edition: Edition) -> Text {
  var sheet = state.visible_circular(user, edition.reference())
  sheet.withdraw(user)
  save(edit state, sheet)
}

// opening.stet says who may open a circular.
inline fn open(
  edit state: State,
  chart: Chart,
  user: Name,
  wanted: Reference,
  named: Name?,
) -> Text {
  var (sheet, mandate) = find_to_open(state, chart, user, wanted, named)
  sheet.open(chart, mandate)
  reply = replies.listing(queries.describe(state, sheet))
  _ = save(edit state, sheet)
  reply
}

// Returns the circular that an OPEN asks for, and in whose name it asks.
pub fn find_to_open(
  state: State,
  chart: Chart,
  user: Name,
  wanted: Reference,
  named: Name?,
) -> (Circular, Mandate) {
  // A deputy or a successor may not see it until they've opened it.
  if named is not none or state.current(wanted.proposal)?.is_successor(chart, user) == true {
    mandate = mandate_for(state, chart, user, named else user)
    return (state.circular_to_open(chart, mandate, wanted), mandate)
  }

  sheet = state.visible_circular(user, wanted)
  mandate = mandate_for(state, chart, user, sheet.holder_served_by(user))
  (sheet, mandate)
}

inline fn seal(
  edit state: State,
  chart: Chart,
  user: Name,
  edition: Edition,
  opinion: Opinion,
  now: Moment,
) -> Text {
  var sheet = state.visible_circular(user, edition.reference())
  mandate = mandate_for(state, chart, user, sheet.holder_served_by(user))
  sheet.seal(chart, mandate, opinion, now)
  save(edit state, sheet)
}

fn follow_up(
  edit state: State,
  chart: Chart,
  user: Name,
  edition: Edition,
  update: Update,
  now: Moment,
) -> Text {
  // The proof of `run` is unsteady if it has to go through this body too, so it relies on these.
  spec command = Command.follow_up(edition, update)
  claim if (old state).is_valid() {
    succeeds == may_follow_up(old state, chart, user, edition, update)
      and if fails Refusal.stale { names_replaced(old state, command) }
  }

  claim if succeeds and (old state).is_valid() {
    has_fair_conditions(old state, state, chart, user, command, now)
      and is_sound_change(old state, state)
      and every key: EditionKey { differs_only_in_progress(old state, state, key) }
  }

  prove if state.is_valid() and may_follow_up(state, chart, user, edition, update) {
    state.finds(user, edition.reference(), edition.revision)
  } by {
    current_is_shown(state, user, key_of(edition))
  }

  var sheet = state.visible_circular(user, edition.reference())
  followup = sheet.follow_up(chart, state.attendance, user, update, now)
  state.followups.insert((edition.proposal, edition.revision, sheet.followup_count), followup)
  save(edit state, sheet)
}

fn mandate_for(state: State, chart: Chart, user: Name, holder: Name) -> Mandate {
  state.attendance.mandate(chart, user, holder) else fail Refusal.not_deputy
}

fn circulate(edit state: State, sheet: Circular, wording: Wording) -> Text {
  size = wording.body.size + bytes_per_circular + bytes_per_stop * sheet.route.stops().size
  used = (state.bytes_by_author.get(sheet.author) else 0) + size
  if used > max_bytes_per_author { fail Refusal.quota }
  state.bytes_by_author.put(sheet.author, used)
  state.wordings.insert(key_of(sheet.edition), wording)
  save(edit state, sheet)
}

// Returns the usual reply, which says how the proposal now stands.
fn save(edit state: State, sheet: Circular) -> Text {
  state.circulars.put(key_of(sheet.edition), sheet)
  "OK {sheet.edition.label()} {sheet.status().name}"
}

// ## What's promised

// Returns the reply. The claims speak of every saved circular, so a new kind of command has to keep
// them too. promises.stet defines their terms.
pub fn run(edit state: State, chart: Chart, user: Name, command: Command, now: Moment) -> Text {
  spec was_valid = (old state).is_valid()
  spec is_accepted = succeeds and was_valid

  // **Proposals.** Only its author begins, replaces or withdraws a circular, and a new one has
  // their wording and the route that it calls for.
  claim if is_accepted {
    every key: EditionKey {
      is_authors_doing(old state, state, key, chart, user, command)
    }
  }

  // Nobody is told that a revision has been replaced unless it has.
  claim if was_valid and fails Refusal.stale { names_replaced(old state, command) }

  // **Openings.** A new opening is the user's own, and one that they're permitted to make.
  claim if is_accepted {
    every key: EditionKey {
      has_fair_openings(old state, state, key, chart, user, command)
    }
  }

  // An opening is recorded only for the circular that's in the reply.
  claim if is_accepted {
    every key: EditionKey {
      if state.circulars.row(key) is some(sheet) and sheet.openings != openings_at(old state, key) {
        result == replies.listing(queries.describe(old state, sheet))
      }
    }
  }

  // Someone counts as having read a circular's follow-ups only if it's in the reply to them.
  claim if is_accepted {
    every key: EditionKey {
      every bookmark in bookmarks_at(state, key) {
        if not bookmarks_at(old state, key).has(bookmark) {
          bookmark.reader == user
            and state.circulars.row(key) is some(sheet)
            and result == replies.listing(queries.describe(old state, sheet))
        }
      }
    }
  }

  // An OPEN that's accepted shows a circular that now has the user's opening on it.
  claim if is_accepted and command is :open(wanted, _) {
    (old state).current(wanted.proposal) is some(was)
      and state.circulars.row(key_of(was.edition)) is some(sheet)
      and (any opening in sheet.openings { opening.reader == user })
      and result == replies.listing(queries.describe(old state, sheet))
  }

  // Nothing bars a successor from opening it.
  claim if was_valid
      and command is :open(wanted, none)
      and wanted.revision is none
      and (old state).current(wanted.proposal) is some(sheet)
      and sheet.is_successor(chart, user) {
    succeeds
  }

  // **Seals.** A seal is accepted exactly if it's the user's to give.
  claim if was_valid and command is :seal(edition, opinion) {
    succeeds == may_seal(old state, chart, user, edition, opinion.verdict)
  }

  // It's saved as they sent it, on the revision that they named, and no other seal changes.
  claim if is_accepted {
    every key: EditionKey { has_fair_seals(old state, state, key, user, command, now) }
  }

  // **Conditions.** A follow-up is accepted exactly if it's the user's to make.
  claim if was_valid and command is :follow_up(edition, update) {
    succeeds == may_follow_up(old state, chart, user, edition, update)
  }

  // It's saved as they sent it, and nothing else changes a condition. One is settled only by or for
  // its keeper, never by the author, and then stays as it is.
  claim if is_accepted {
    has_fair_conditions(old state, state, chart, user, command, now)
  }

  // **Absences.** Nobody gains the right to act for another by a request of their own.
  claim every holder: Name {
    state.attendance.may_act(chart, user, holder)
      == (old state).attendance.may_act(chart, user, holder)
  }

  // An absence names whoever sent the AWAY that began it, for as long as it lasts.
  claim every name: Name {
    if state.attendance.declarer(name) is some(declarer) {
      if (old state).attendance.declarer(name) is some(earlier) {
        declarer == earlier
      } else {
        declarer == user and command is :away(person) and name == (person else user)
      }
    }
  }

  // **The store.** It stays valid, and nothing that's saved is undone. The proofs of its rules
  // start from these.
  claim if is_accepted { is_sound_change(old state, state) }

  dispatch(edit state, chart, user, command, now)
}

// An unsettled condition's keeper can waive it, or else is a successor who has yet to open it.
pub proof fn keepers_can_settle(state: State, chart: Chart, edition: Edition, waiver: Update) {
  require waiver.action is :waived
  claim if state.circulars.row(key_of(edition)) is some(sheet)
      and sheet.standing_of(waiver.condition) is some(:outstanding | :reported)
      and sheet.keeper_of(chart, waiver.condition) is some(keeper) {
    may_follow_up(state, chart, keeper, edition, waiver)
      or (sheet.is_successor(chart, keeper)
        and every opening in sheet.openings { opening.reader != keeper })
  }
}
