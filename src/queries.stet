// The requests that only read. Each returns the lines of a listing.
import ./chart { Chart }
import ./protocol { Query }
import ./replies
import ./route
import ./terms { Name }

pub fn run(chart: Chart, user: Name, query: Query) -> List<Text> {
  match query {
    :route(cost, departments) =>
      route.derive(chart, user, cost, departments).stops().map(stop => replies.stop_line(stop))
  }
}
