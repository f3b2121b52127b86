// Lemmas about which circulars a request can find.
part of privacy

import /src/attendance { in_person, Mandate }

fn look_up(state: State, viewer: Name, wanted: Reference) -> Circular? {
  state.visible_circular(viewer, wanted) catch _ { return none }
}

proof fn lookups_agree(a: State, b: State, viewer: Name, wanted: Reference) {
  require show_the_same(a, b, viewer)
  claim if look_up(a, viewer, wanted) returns one and look_up(b, viewer, wanted) returns other {
    one == other
  }

  prove every revision: Number {
    a.finds(viewer, wanted, revision) == b.finds(viewer, wanted, revision)
  }
}

// Whoever sees the current revision sees all the earlier ones, and so every objection.
proof fn histories_agree(a: State, b: State, viewer: Name, proposal: Number, revision: Number) {
  require show_the_same(a, b, viewer)
  claim if a.finds(viewer, Reference { proposal }, revision)
      and a.history(proposal) returns one
      and b.history(proposal) returns other {
    identical(one, other)
  }
}

fn look_up_for(
  state: State,
  chart: Chart,
  mandate: Mandate,
  wanted: Reference,
) -> Outcome<Circular> {
  :replied(state.circular_to_open(chart, mandate, wanted) catch refusal {
    return :refused(refusal)
  })
}

proof fn openings_agree(a: State, b: State, chart: Chart, mandate: Mandate, wanted: Reference) {
  require look_alike(a, b, chart, mandate.actor),
    a.attendance.may_act(chart, mandate.actor, mandate.holder)
  require not is_due_opening(a, chart, mandate.actor, :open(wanted, mandate.holder))
  require not is_successors_opening(a, chart, mandate.actor, :open(wanted, mandate.holder))
  require not is_successors_opening(b, chart, mandate.actor, :open(wanted, mandate.holder))
  claim if look_up_for(a, chart, mandate, wanted) returns one
      and look_up_for(b, chart, mandate, wanted) returns other {
    one == other
  }

  claim if look_up_for(a, chart, mandate, wanted) returns :replied(sheet) {
    a.circulars.row(state.key_of(sheet.edition)) == sheet
      and a.shows(mandate.actor, sheet.edition.proposal, sheet.edition.revision)
  }

  (actor, holder, proposal) = (mandate.actor, mandate.holder, wanted.proposal)
  prove every revision: Number {
    offered_author(a, chart, (proposal, revision), actor, holder)
      == offered_author(b, chart, (proposal, revision), actor, holder)
  }

  currents_agree(a, b, actor, proposal)
}

// If the viewer sees the current revision in either store, it's the same in both.
proof fn currents_agree(a: State, b: State, viewer: Name, proposal: Number) {
  require show_the_same(a, b, viewer)
  claim if a.current(proposal) returns some(sheet) and sheet.admits(viewer) {
    a.shows(viewer, proposal, sheet.edition.revision)
  }

  claim if a.current(proposal) returns one and b.current(proposal) returns other {
    if (one is some(left) and left.admits(viewer))
        or (other is some(right) and right.admits(viewer)) {
      one == other
    }
  }
}

proof fn nothing_is_shown(a: State, chart: Chart, name: Name, proposal: Number) {
  require a.is_valid(), is_kept_out(a, chart, name, proposal)
  claim every revision: Number { not a.shows(name, proposal, revision) }
  claim every key: EditionKey {
    every holder: Name {
      if key.0 == proposal and a.attendance.may_act(chart, name, holder) {
        offered_author(a, chart, key, name, holder) is none
      }
    }
  }

  prove every one: Number {
    every other: Number {
      if a.circulars.row((proposal, one))?.is_superseded == false
          and a.circulars.row((proposal, other))?.is_superseded == false {
        one == other
      }
    }
  } by {
    state.current_is_last(a, proposal, one, other)
  }
}
