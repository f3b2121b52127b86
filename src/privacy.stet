// Proves that a reply depends only on what its reader may see. Nothing calls this code.
part proofs/privacy

import ./chart { Chart }
import ./circular { Circular }
import ./commands
import ./protocol { Command, Query }
import ./queries
import ./refusal { Refusal }
import ./state { EditionKey, State }
import ./terms { Name, Number, Reference }

// Two stores that differ only in what's hidden from this viewer. A hidden revision may have any
// other title, text, cost, departments, route, seals or follow-ups, or may not be there at all.
pub spec fn look_alike(a: State, b: State, chart: Chart, viewer: Name) -> Bool {
  show_the_same(a, b, viewer)
    and offer_the_same(a, b, chart, viewer)
    and identical(a.attendance, b.attendance)
    and a.proposal_count == b.proposal_count
    and a.bytes_by_author.row(viewer) == b.bytes_by_author.row(viewer)
}

pub spec fn show_the_same(a: State, b: State, viewer: Name) -> Bool {
  a.is_valid() and b.is_valid() and every proposal: Number {
    every revision: Number {
      key = (proposal, revision)
      a.shows(viewer, proposal, revision) == b.shows(viewer, proposal, revision)
        and if a.shows(viewer, proposal, revision) {
          a.circulars.row(key) == b.circulars.row(key)
            and a.wordings.row(key) == b.wordings.row(key)
            and have_same_followups(a, b, key)
        }
    }
  }
}

spec fn have_same_followups(a: State, b: State, key: EditionKey) -> Bool {
  every number: Size {
    a.followups.row((key.0, key.1, number)) == b.followups.row((key.0, key.1, number))
  }
}

// A deputy or a successor is told the number and the author of whatever awaits their seal or their
// answer to a report, and which of the two it is.
pub spec fn offer_the_same(a: State, b: State, chart: Chart, viewer: Name) -> Bool {
  every key: EditionKey {
    every holder: Name {
      if a.attendance.may_act(chart, viewer, holder) {
        offered_author(a, chart, key, viewer, holder)
            == offered_author(b, chart, key, viewer, holder)
          and awaits_seal(a, key, viewer, holder) == awaits_seal(b, key, viewer, holder)
      }
    }
  }
}

spec fn awaits_seal(state: State, key: EditionKey, actor: Name, holder: Name) -> Bool {
  state.circulars.row(key) is some(sheet) and sheet.awaits(actor, holder)
}

spec fn offered_author(
  state: State,
  chart: Chart,
  key: EditionKey,
  actor: Name,
  holder: Name,
) -> Name? {
  if state.circulars.row(key) is some(sheet) and sheet.offers(chart, actor, holder) {
    sheet.author
  } else {
    none
  }
}

pub type Outcome<T> = replied(T) | refused(Refusal)

pub fn query_reply(state: State, chart: Chart, user: Name, query: Query) -> Outcome<List<Text>> {
  :replied(queries.run(state, chart, user, query) catch refusal { return :refused(refusal) })
}

pub proof fn queries_keep_secrets(a: State, b: State, chart: Chart, user: Name, query: Query) {
  require look_alike(a, b, chart, user)
  claim if query_reply(a, chart, user, query) returns one
      and query_reply(b, chart, user, query) returns other {
    one == other
  }

  match query {
    :show(wanted) => {
      lookups_agree(a, b, user, wanted)
      if look_up(a, user, wanted) returns some(sheet) {
        queries.descriptions_agree(a, b, user, sheet)
      }
    }
    :inbox(after) => queries.inboxes_agree(a, b, chart, user, after)
    :mine(after) => queries.own_lists_agree(a, b, user, after)
    :conditions(after) => queries.conditions_agree(a, b, chart, user, after)
    :sealed(after) => queries.sealed_lists_agree(a, b, user, after)
    :route(_, _) | :absent => {}
  }
}

pub fn command_reply(
  state: State,
  chart: Chart,
  user: Name,
  command: Command,
  now: Moment,
) -> Outcome<Text> {
  var draft = copy state

  // allow(lost-edit): only the reply is compared
  :replied(commands.run(edit draft, chart, user, command, now) catch refusal {
    return :refused(refusal)
  })
}

// Whether this is a successor's request to open a proposal that they don't see yet.
spec fn is_successors_opening(state: State, chart: Chart, user: Name, command: Command) -> Bool {
  :open(wanted, named) = command else return false
  if named is some(holder) and holder != user { return false }
  any revision: Number {
    state.circulars.row((wanted.proposal, revision)) is some(sheet)
      and sheet.is_successor(chart, user)
      and not sheet.admits(user)
  }
}

// Whether this is a deputy's request to open what's due for someone who is away.
spec fn is_due_opening(state: State, chart: Chart, user: Name, command: Command) -> Bool {
  command is :open(wanted, some(holder))
    and holder != user
    and state.attendance.may_act(chart, user, holder)
    and any revision: Number {
      offered_author(state, chart, (wanted.proposal, revision), user, holder) is not none
    }
}

// Those two requests are left out, since each shows them the proposal, and records that it did.
pub proof fn commands_keep_secrets(
  a: State,
  b: State,
  chart: Chart,
  user: Name,
  command: Command,
  now: Moment,
) {
  require look_alike(a, b, chart, user), not is_due_opening(a, chart, user, command)
  require not is_successors_opening(a, chart, user, command)
  require not is_successors_opening(b, chart, user, command)
  claim if command_reply(a, chart, user, command, now) returns one
      and command_reply(b, chart, user, command, now) returns other {
    one == other
  }

  match command {
    :revise(_, _) => revisions_agree(a, b, chart, user, command, now)
    :withdraw(edition) | :seal(edition, _) => lookups_agree(a, b, user, edition.reference())
    :follow_up(_, _) => follow_ups_agree(a, b, chart, user, command, now)
    :open(_, _) => opens_agree(a, b, chart, user, command, now)
    :submit(_) | :away(_) | :back(_) => {}
  }

  if command_reply(a, chart, user, command, now) returns one
      and command_reply(b, chart, user, command, now) returns other {
    prove if command is :withdraw(_) { one == other }
    prove if command is :seal(_, _) { one == other }
    prove if command is :submit(_) { one == other }
  }
}

// ## Who is kept out
// The claims above rest on `State.shows`. This part names the people whom a proposal must be kept
// from without using that rule, so that a slip in it would be caught here.

spec fn has_not_agreed(sheet: Circular, holder: Name) -> Bool {
  every seal in sheet.seals { seal.holder != holder or seal.opinion.verdict is not :agreed }
}

spec fn is_waiting_approver(sheet: Circular, name: Name) -> Bool {
  name == sheet.route.approver.holder
    and any stop in sheet.route.consulted { has_not_agreed(sheet, stop.holder) }
}

// They have a stop before the approver's, but it comes after one that hasn't agreed.
spec fn is_waiting_reader(sheet: Circular, name: Name) -> Bool {
  own = sheet.route.consulted.first_where(stop => stop.holder == name) else return false
  (every opening in sheet.openings { opening.reader != name })
    and any stop in sheet.route.consulted {
      stop.step < own.step and has_not_agreed(sheet, stop.holder)
    }
}

// They have no part in it, and can stand in for nobody on it, except an approver who is waiting.
// Nor are they a successor, or standing in for one.
spec fn is_bystander(state: State, chart: Chart, sheet: Circular, name: Name) -> Bool {
  name != sheet.author
    and not sheet.route.has(name)
    and (every opening in sheet.openings { opening.reader != name })
    and every holder: Name {
      if (sheet.route.has(holder) or sheet.is_successor(chart, holder))
          and not sheet.is_superseded
          and state.attendance.may_act(chart, name, holder) {
        is_waiting_approver(sheet, holder)
      }
    }
}

pub spec fn is_kept_out(state: State, chart: Chart, name: Name, proposal: Number) -> Bool {
  is_waiting = any revision: Number {
    state.circulars.row((proposal, revision)) is some(sheet)
      and not sheet.is_superseded
      and not sheet.is_withdrawn
      and is_waiting_approver(sheet, name)
  }

  is_waiting or every revision: Number {
    if state.circulars.row((proposal, revision)) is some(sheet) {
      is_bystander(state, chart, sheet, name)
        or is_waiting_reader(sheet, name)
        or is_waiting_approver(sheet, name)
    }
  }
}

// The stores are the same, apart from one proposal and the room that other authors have used.
spec fn differ_only_in(a: State, b: State, name: Name, hidden: Number) -> Bool {
  identical(a.attendance, b.attendance)
    and a.proposal_count == b.proposal_count
    and a.bytes_by_author.row(name) == b.bytes_by_author.row(name)
    and every key: EditionKey {
      key.0 == hidden
        or (a.circulars.row(key) == b.circulars.row(key)
          and a.wordings.row(key) == b.wordings.row(key)
          and have_same_followups(a, b, key))
    }
}

// To the waiting approver, their deputy, an outsider or anyone else whom no revision has reached,
// nothing about a proposal makes a difference.
pub proof fn kept_out_see_nothing(a: State, b: State, chart: Chart, name: Name, hidden: Number) {
  require a.is_valid(), b.is_valid()
  require is_kept_out(a, chart, name, hidden), is_kept_out(b, chart, name, hidden)
  require differ_only_in(a, b, name, hidden)
  claim look_alike(a, b, chart, name)

  nothing_is_shown(a, chart, name, hidden)
  nothing_is_shown(b, chart, name, hidden)
  prove every proposal: Number {
    every revision: Number {
      a.shows(name, proposal, revision) == b.shows(name, proposal, revision)
    }
  }
}

// They didn't write it, and have no stop or opening on any revision.
spec fn has_no_part(state: State, name: Name, proposal: Number) -> Bool {
  every revision: Number {
    if state.circulars.row((proposal, revision)) is some(sheet) {
      name != sheet.author
        and not sheet.route.has(name)
        and every opening in sheet.openings { opening.reader != name }
    }
  }
}

// Whatever the chart makes of someone, such as a successor, they learn no more than an inbox
// offers until their opening is on record.
pub proof fn newcomers_must_open(a: State, b: State, chart: Chart, name: Name, hidden: Number) {
  require a.is_valid(), b.is_valid()
  require has_no_part(a, name, hidden), has_no_part(b, name, hidden)
  require differ_only_in(a, b, name, hidden), offer_the_same(a, b, chart, name)
  claim look_alike(a, b, chart, name)
}
