// Lemmas about which circulars a request can find.
part of privacy

import /src/attendance { Mandate }

fn look_up(state: State, viewer: Name, wanted: Reference) -> Circular? {
  state.visible_circular(viewer, wanted) catch _ { return none }
}

proof fn lookups_agree(a: State, b: State, viewer: Name, wanted: Reference) {
  require show_the_same(a, b, viewer)
  claim if look_up(a, viewer, wanted) returns one and look_up(b, viewer, wanted) returns other {
    one == other
  }

  prove every revision: Number {
    a.finds(viewer, wanted, revision) == b.finds(viewer, wanted, revision)
  }
}

// Whoever sees the current revision sees all the earlier ones, and so every objection.
proof fn histories_agree(a: State, b: State, viewer: Name, proposal: Number, revision: Number) {
  require show_the_same(a, b, viewer)
  claim if a.finds(viewer, Reference { proposal }, revision)
      and a.history(proposal) returns one
      and b.history(proposal) returns other {
    identical(one, other)
  }
}

// These three commands have lemmas of their own, since each is much quicker to prove alone.
proof fn follow_ups_agree(
  a: State,
  b: State,
  chart: Chart,
  user: Name,
  command: Command,
  now: Moment,
) {
  require show_the_same(a, b, user), identical(a.attendance, b.attendance)
  require command is :follow_up(_, _)
  claim if command_reply(a, chart, user, command, now) returns one
      and command_reply(b, chart, user, command, now) returns other {
    one == other
  }

  if command is :follow_up(edition, _) { lookups_agree(a, b, user, edition.reference()) }
}

proof fn opens_agree(a: State, b: State, chart: Chart, user: Name, command: Command, now: Moment) {
  require look_alike(a, b, chart, user), not is_due_opening(a, chart, user, command)
  require not is_successors_opening(a, chart, user, command)
  require not is_successors_opening(b, chart, user, command)
  require command is :open(_, _)
  claim if command_reply(a, chart, user, command, now) returns one
      and command_reply(b, chart, user, command, now) returns other {
    one == other
  }

  :open(wanted, named) = command else return
  targets_agree(a, b, chart, user, wanted, named)
  if target_of(a, chart, user, wanted, named) returns :replied((sheet, _)) {
    queries.descriptions_agree(a, b, user, sheet)
  }
}

proof fn revisions_agree(
  a: State,
  b: State,
  chart: Chart,
  user: Name,
  command: Command,
  now: Moment,
) {
  require show_the_same(a, b, user), a.bytes_by_author.row(user) == b.bytes_by_author.row(user)
  require command is :revise(_, _)
  claim if command_reply(a, chart, user, command, now) returns one
      and command_reply(b, chart, user, command, now) returns other {
    one == other
  }

  :revise(edition, _) = command else return
  lookups_agree(a, b, user, edition.reference())
  histories_agree(a, b, user, edition.proposal, edition.revision)
  if command_reply(a, chart, user, command, now) returns one
      and command_reply(b, chart, user, command, now) returns other {
    is_current = a.finds(user, Reference { proposal: edition.proposal }, edition.revision)
    prove if not is_current { one == other }
    if is_current
        and a.objectors(edition.proposal) returns left
        and b.objectors(edition.proposal) returns right {
      prove identical(left, right)
    }

    prove if is_current { one == other }
  }
}

fn target_of(
  state: State,
  chart: Chart,
  user: Name,
  wanted: Reference,
  named: Name?,
) -> Outcome<(Circular, Mandate)> {
  :replied(commands.find_to_open(state, chart, user, wanted, named) catch refusal {
    return :refused(refusal)
  })
}

proof fn targets_agree(
  a: State,
  b: State,
  chart: Chart,
  user: Name,
  wanted: Reference,
  named: Name?,
) {
  require look_alike(a, b, chart, user), not is_due_opening(a, chart, user, :open(wanted, named))
  require not is_successors_opening(a, chart, user, :open(wanted, named))
  require not is_successors_opening(b, chart, user, :open(wanted, named))
  claim if target_of(a, chart, user, wanted, named) returns one
      and target_of(b, chart, user, wanted, named) returns other {
    identical(one, other)
  }

  claim if target_of(a, chart, user, wanted, named) returns :replied((sheet, _)) {
    a.circulars.row(state.key_of(sheet.edition)) == sheet
      and a.shows(user, sheet.edition.proposal, sheet.edition.revision)
  }

  currents_agree(a, b, user, wanted.proposal)
  lookups_agree(a, b, user, wanted)
  if a.attendance.mandate(chart, user, named else user) is some(mandate) {
    openings_agree(a, b, chart, mandate, wanted)
  }
}

fn look_up_for(
  state: State,
  chart: Chart,
  mandate: Mandate,
  wanted: Reference,
) -> Outcome<Circular> {
  :replied(state.circular_to_open(chart, mandate, wanted) catch refusal {
    return :refused(refusal)
  })
}

proof fn openings_agree(a: State, b: State, chart: Chart, mandate: Mandate, wanted: Reference) {
  require look_alike(a, b, chart, mandate.actor),
    a.attendance.may_act(chart, mandate.actor, mandate.holder)
  require not is_due_opening(a, chart, mandate.actor, :open(wanted, mandate.holder))
  require not is_successors_opening(a, chart, mandate.actor, :open(wanted, mandate.holder))
  require not is_successors_opening(b, chart, mandate.actor, :open(wanted, mandate.holder))
  claim if look_up_for(a, chart, mandate, wanted) returns one
      and look_up_for(b, chart, mandate, wanted) returns other {
    one == other
  }

  claim if look_up_for(a, chart, mandate, wanted) returns :replied(sheet) {
    a.circulars.row(state.key_of(sheet.edition)) == sheet
      and a.shows(mandate.actor, sheet.edition.proposal, sheet.edition.revision)
  }

  (actor, holder, proposal) = (mandate.actor, mandate.holder, wanted.proposal)
  prove every revision: Number {
    offered_author(a, chart, (proposal, revision), actor, holder)
      == offered_author(b, chart, (proposal, revision), actor, holder)
  }

  currents_agree(a, b, actor, proposal)
}

// If the viewer sees the current revision in either store, it's the same in both.
proof fn currents_agree(a: State, b: State, viewer: Name, proposal: Number) {
  require show_the_same(a, b, viewer)
  claim if a.current(proposal) returns some(sheet) and sheet.admits(viewer) {
    a.shows(viewer, proposal, sheet.edition.revision)
  }

  claim if a.current(proposal) returns one and b.current(proposal) returns other {
    if (one is some(left) and left.admits(viewer))
        or (other is some(right) and right.admits(viewer)) {
      one == other
    }
  }
}

proof fn nothing_is_shown(a: State, chart: Chart, name: Name, proposal: Number) {
  require a.is_valid(), is_kept_out(a, chart, name, proposal)
  claim every revision: Number { not a.shows(name, proposal, revision) }
  claim every key: EditionKey {
    every holder: Name {
      if key.0 == proposal and a.attendance.may_act(chart, name, holder) {
        offered_author(a, chart, key, name, holder) is none
      }
    }
  }

  prove every one: Number {
    every other: Number {
      if a.circulars.row((proposal, one))?.is_superseded == false
          and a.circulars.row((proposal, other))?.is_superseded == false {
        one == other
      }
    }
  } by {
    state.current_is_last(a, proposal, one, other)
  }
}
