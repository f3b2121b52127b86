// The requests that only read. Each returns the lines of its reply. SHOW is here, and the listings
// that come in pages are in listings/.
part listings/inbox, listings/conditions, listings/by_chart, listings/mine, listings/sealed
part proofs/queries

import ./attendance { in_person, Mandate }
import ./chart { Chart }
import ./circular { Circular }
import ./indexes
import ./pages { accounts_for, are_all, are_rising, is_page, page_size }
import ./protocol { Query }
import ./replies
import ./route
import ./state { EditionKey, key_of, SealKey, State }
import ./terms { Name, Number }

pub fn run(state: State, chart: Chart, user: Name, query: Query) -> List<Text> {
  match query {
    :route(cost, departments) => route.derive(chart, user, cost, departments, objectors: Set())
      .stops()
      .map(stop => replies.stop_line(stop))
    :show(wanted) => describe(state, state.visible_circular(user, wanted))
    :inbox(after) => inbox(state, chart, user, after)
    :mine(after) => mine(state, user, after)
    :conditions(after) => conditions(state, chart, user, after)
    :sealed(after) => sealed(state, user, after)
    :absent => state.attendance.absentees(chart)
      .map(((name, absence)) => { "{name} by={absence.declared_by} since={absence.since}" })
  }
}

// The whole circular: its wording, how it stands, and its seals, after those on earlier revisions.
pub fn describe(state: State, sheet: Circular) -> List<Text> {
  history = state.history(sheet.edition.proposal)
  earlier = history.first_items(sheet.edition.revision - 1)
  replies.circular_lines(sheet, state.wording_of(sheet), earlier, state.followups_of(sheet))
}

// A reader is shown the wording that was saved with that circular.
pub proof fn shows_saved_wording(state: State, sheet: Circular) {
  claim if describe(state, sheet) returns lines {
    state.wordings.row((sheet.edition.proposal, sheet.edition.revision)) is some(wording)
      and wording.lines(sheet.edition, sheet.author).is_prefix_of(lines)
  }
}

// The circular ends with a line for each of its saved follow-ups, in the order made.
pub proof fn shows_saved_followups(state: State, sheet: Circular, i: Int) {
  require 0 <= i < sheet.followup_count
  claim if describe(state, sheet) returns lines {
    state.followups.row((sheet.edition.proposal, sheet.edition.revision, i + 1)) is some(followup)
      and lines.get(lines.size - sheet.followup_count + i)
        == replies.followup_line(sheet.edition, followup)
  }
}

// How most lines of a listing end.
fn summary(state: State, sheet: Circular) -> Text {
  "cost={sheet.cost} title={state.wording_of(sheet).title}"
}
