// Lemmas about the run of a proposal's revisions in a valid store.
part of state

proof fn revisions_have_no_gap(state: State, proposal: Number, low: Number, high: Number) {
  require state.is_valid(), low <= high, state.circulars.row((proposal, low)) is none
  decreases high
  claim state.circulars.row((proposal, high)) is none

  if low < high { revisions_have_no_gap(state, proposal, low, high - 1) }
}

// A current revision is shown to exactly those whom it admits.
pub proof fn current_is_shown(state: State, viewer: Name, key: EditionKey) {
  require state.is_valid()
  claim if state.circulars.row(key) is some(sheet) and not sheet.is_superseded {
    state.shows(viewer, key.0, key.1) == sheet.admits(viewer)
  }

  if state.circulars.row(key) is some(sheet) and not sheet.is_superseded {
    prove every other: Number {
      if state.circulars.row((key.0, other)) is some(it) {
        other == key.1 or (other < key.1 and it.is_superseded)
      }
    } by {
      current_is_last(state, key.0, key.1, other)
    }
  }
}

pub proof fn current_is_last(state: State, proposal: Number, current: Number, other: Number) {
  require state.is_valid()
  claim if state.circulars.row((proposal, current))?.is_superseded == false
      and state.circulars.row((proposal, other)) is some(sheet) {
    other == current or (other < current and sheet.is_superseded)
  }

  if current < other and state.circulars.row((proposal, current + 1)) is none {
    revisions_have_no_gap(state, proposal, current + 1, other)
  }

  if other < current and state.circulars.row((proposal, other + 1)) is none {
    revisions_have_no_gap(state, proposal, other + 1, current)
  }
}
