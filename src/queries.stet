// The requests that only read. Each returns the lines of a listing.
import ./chart { Chart }
import ./circular { Circular }
import ./protocol { Query }
import ./replies
import ./route
import ./state { State }
import ./terms { Name }

pub fn run(state: State, chart: Chart, user: Name, query: Query) -> List<Text> {
  match query {
    :route(cost, departments) =>
      route.derive(chart, user, cost, departments).stops().map(stop => replies.stop_line(stop))
    :show(wanted) => describe(state, state.visible_circular(user, wanted))
  }
}

// The whole circular: its wording, how it stands, and its seals, after those on earlier revisions.
pub fn describe(state: State, sheet: Circular) -> List<Text> {
  so_far = state.history(sheet.edition.proposal)
    .filter(it => it.edition.revision <= sheet.edition.revision)
  state.wording_of(sheet).lines(sheet.edition, sheet.author)
    + replies.progress_lines(sheet)
    + so_far.flat_map(it => replies.seal_lines(it))
}
