// The requests that write. Each edits a draft of the State, which is discarded if it's refused.
part promises, proofs/commands

import ./attendance { Mandate }
import ./chart { Chart }
import ./circular { Bookmark, Circular, Followup, Opening, Seal, Update, Verdict }
import ./protocol { Command }
import ./queries
import ./refusal { Refusal }
import ./replies
import ./route
import ./state { continues, current_is_shown, EditionKey, FollowupKey, key_of, State }
import ./terms { Edition, Name, Number, Reference }
import ./wording { Wording }

// Nothing is ever removed, so each author has a share of the room. A revision counts as the size of
// its text, plus an allowance for its title and its circular, and one for each stop on its route.
const max_bytes_per_author = 64 << 20
const bytes_per_circular = 2_048
const bytes_per_stop = 256

// Returns the reply.
pub fn run(edit state: State, chart: Chart, user: Name, command: Command, now: Moment) -> Text {
  // These speak of every saved circular, so a new kind of command has to keep them too.
  claim if succeeds and (old state).is_valid() {
    every key: EditionKey { has_fair_seals(old state, state, key, user, command, now) }
  }

  claim if succeeds and (old state).is_valid() {
    every key: EditionKey {
      has_fair_openings(old state, state, key, chart, user, command)
    }
  }

  claim if succeeds and (old state).is_valid() {
    every key: EditionKey {
      is_authors_doing(old state, state, key, chart, user, command)
    }
  }

  // A seal is accepted exactly if it's the user's to give.
  claim if (old state).is_valid() and command is :seal(edition, opinion) {
    succeeds == may_seal(old state, chart, user, edition, opinion.verdict)
  }

  // An opening is recorded only for the circular that's in the reply.
  claim if succeeds and (old state).is_valid() {
    every key: EditionKey {
      if state.circulars.row(key) is some(sheet) and sheet.openings != openings_at(old state, key) {
        result == replies.listing(queries.describe(old state, sheet))
      }
    }
  }

  // An OPEN that's accepted shows a circular that now has the user's opening on it.
  claim if succeeds and (old state).is_valid() and command is :open(wanted, _) {
    (old state).current(wanted.proposal) is some(was)
      and state.circulars.row(key_of(was.edition)) is some(sheet)
      and (any opening in sheet.openings { opening.reader == user })
      and result == replies.listing(queries.describe(old state, sheet))
  }

  // Nothing bars a successor from opening it.
  claim if (old state).is_valid()
      and command is :open(wanted, none)
      and wanted.revision is none
      and (old state).current(wanted.proposal) is some(sheet)
      and sheet.is_successor(chart, user) {
    succeeds
  }

  // A follow-up is accepted exactly if it's the user's to make, and is then saved as they sent it.
  claim if (old state).is_valid() and command is :follow_up(edition, update) {
    succeeds == may_follow_up(old state, chart, user, edition, update)
  }

  claim if succeeds and (old state).is_valid() {
    every key: FollowupKey {
      is_fair_followup(old state, state, key, chart, user, command, now)
    }
  }

  claim if succeeds and (old state).is_valid() {
    every key: EditionKey { has_fair_progress(old state, state, key, command) }
  }

  claim if succeeds and (old state).is_valid() {
    every key: EditionKey { has_fair_settlements(old state, state, key, chart, user) }
  }

  // Someone counts as having read a circular's follow-ups only if it's in the reply to them.
  claim if succeeds and (old state).is_valid() {
    every key: EditionKey {
      every bookmark in bookmarks_at(state, key) {
        if not bookmarks_at(old state, key).has(bookmark) {
          bookmark.reader == user
            and state.circulars.row(key) is some(sheet)
            and result == replies.listing(queries.describe(old state, sheet))
        }
      }
    }
  }

  // Nobody is told that a revision has been replaced unless it has.
  claim if (old state).is_valid() and fails Refusal.stale { names_replaced(old state, command) }

  // Nobody gains the right to act for another by a request of their own.
  claim every holder: Name {
    state.attendance.may_act(chart, user, holder)
      == (old state).attendance.may_act(chart, user, holder)
  }

  // An absence names whoever sent the AWAY that began it, for as long as it lasts.
  claim every name: Name {
    if state.attendance.declarer(name) is some(declarer) {
      if (old state).attendance.declarer(name) is some(earlier) {
        declarer == earlier
      } else {
        declarer == user and command is :away(person) and name == (person else user)
      }
    }
  }

  // The proofs of the store's rules start from these.
  claim if succeeds and (old state).is_valid() { state.is_valid() }
  claim if succeeds and (old state).is_valid() {
    every key: EditionKey { is_continued(old state, state, key) }
  }

  match command {
    :submit(wording) => {
      state.proposal_count += 1
      edition = Edition { proposal: state.proposal_count, revision: 1 }
      prove if (old state).is_valid() {
        every name: Name { not (old state).has_objected(name, edition.proposal) }
      }

      objectors = Set<Name>()
      sheet = Circular(chart, edition, user, wording, objectors)
      prove if (old state).is_valid() {
        is_routed_for(old state, chart, edition.proposal, sheet, wording)
      } by {
        routed_by_objectors(old state, chart, edition.proposal, sheet, wording, objectors)
      }

      circulate(edit state, sheet, wording)
    }
    :revise(edition, wording) => {
      var sheet = state.visible_circular(user, edition.reference())
      objectors = state.objectors(edition.proposal)
      next = sheet.revise(chart, user, wording, objectors)
      prove if (old state).is_valid() {
        is_routed_for(old state, chart, edition.proposal, next, wording)
      } by {
        routed_by_objectors(old state, chart, edition.proposal, next, wording, objectors)
      }

      _ = save(edit state, sheet)
      circulate(edit state, next, wording)
    }
    :withdraw(edition) => {
      var sheet = state.visible_circular(user, edition.reference())
      sheet.withdraw(user)
      save(edit state, sheet)
    }
    :open(wanted, named) => open(edit state, chart, user, wanted, named)
    :seal(edition, opinion) => {
      var sheet = state.visible_circular(user, edition.reference())
      mandate = mandate_for(state, chart, user, sheet.holder_served_by(user))
      sheet.seal(chart, mandate, opinion, now)
      save(edit state, sheet)
    }
    :follow_up(edition, update) => follow_up(edit state, chart, user, edition, update, now)
    :away(person) => {
      state.attendance.mark_away(chart, user, person else user, now)
      "OK"
    }
    :back(person) => {
      state.attendance.mark_back(chart, user, person else user)
      "OK"
    }
  }
}

fn mandate_for(state: State, chart: Chart, user: Name, holder: Name) -> Mandate {
  state.attendance.mandate(chart, user, holder) else fail Refusal.not_deputy
}

// opening.stet says who may open a circular. This finds it, and settles for whom it's being opened.
fn open(edit state: State, chart: Chart, user: Name, wanted: Reference, named: Name?) -> Text {
  // Without FOR, someone who already sees it opens it for the stop that they serve.
  if named is none and state.current(wanted.proposal)?.is_successor(chart, user) != true {
    sheet = state.visible_circular(user, wanted)
    mandate = mandate_for(state, chart, user, sheet.holder_served_by(user))
    return open_and_show(edit state, chart, sheet, mandate)
  }

  // A deputy or a successor may not see it until they've opened it.
  mandate = mandate_for(state, chart, user, named else user)
  open_and_show(edit state, chart, state.circular_to_open(chart, mandate, wanted), mandate)
}

fn open_and_show(edit state: State, chart: Chart, take sheet: Circular, mandate: Mandate) -> Text {
  sheet.open(chart, mandate)
  reply = replies.listing(queries.describe(state, sheet))
  _ = save(edit state, sheet)
  reply
}

fn follow_up(
  edit state: State,
  chart: Chart,
  user: Name,
  edition: Edition,
  update: Update,
  now: Moment,
) -> Text {
  // These are what `run` needs to know.
  claim if succeeds and (old state).is_valid() { state.is_valid() }
  claim if succeeds and (old state).is_valid() {
    every key: EditionKey { is_continued(old state, state, key) }
  }

  claim if (old state).is_valid() {
    succeeds == may_follow_up(old state, chart, user, edition, update)
  }

  claim if succeeds and (old state).is_valid() {
    every key: FollowupKey {
      is_fair_followup(old state, state, key, chart, user, :follow_up(edition, update), now)
    }
  }

  claim if succeeds and (old state).is_valid() {
    every key: EditionKey {
      has_fair_progress(old state, state, key, :follow_up(edition, update))
    }
  }

  claim if succeeds and (old state).is_valid() {
    every key: EditionKey { has_fair_settlements(old state, state, key, chart, user) }
  }

  claim if succeeds and (old state).is_valid() {
    every key: EditionKey { differs_only_in_progress(old state, state, key) }
  }

  claim if (old state).is_valid() and fails Refusal.stale {
    names_replaced(old state, :follow_up(edition, update))
  }

  prove if state.is_valid() and may_follow_up(state, chart, user, edition, update) {
    state.finds(user, edition.reference(), edition.revision)
  } by {
    current_is_shown(state, user, key_of(edition))
  }

  var sheet = state.visible_circular(user, edition.reference())
  followup = sheet.follow_up(chart, state.attendance, user, update, now)
  state.followups.insert((edition.proposal, edition.revision, sheet.followup_count), followup)
  save(edit state, sheet)
}

fn circulate(edit state: State, sheet: Circular, wording: Wording) -> Text {
  size = wording.body.size + bytes_per_circular + bytes_per_stop * sheet.route.stops().size
  used = (state.bytes_by_author.get(sheet.author) else 0) + size
  if used > max_bytes_per_author { fail Refusal.quota }
  state.bytes_by_author.put(sheet.author, used)
  state.wordings.insert(key_of(sheet.edition), wording)
  save(edit state, sheet)
}

// Returns the usual reply, which says how the proposal now stands.
fn save(edit state: State, sheet: Circular) -> Text {
  state.circulars.put(key_of(sheet.edition), sheet)
  "OK {sheet.edition.label()} {sheet.status().name}"
}

// An unsettled condition's keeper can waive it, or else is a successor who has yet to open it.
pub proof fn keepers_can_settle(state: State, chart: Chart, edition: Edition, waiver: Update) {
  require waiver.action is :waived
  claim if state.circulars.row(key_of(edition)) is some(sheet)
      and sheet.standing_of(waiver.condition) is some(:outstanding | :reported)
      and sheet.keeper_of(chart, waiver.condition) is some(keeper) {
    may_follow_up(state, chart, keeper, edition, waiver)
      or (sheet.is_successor(chart, keeper)
        and every opening in sheet.openings { opening.reader != keeper })
  }
}
