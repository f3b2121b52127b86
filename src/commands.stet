// The requests that write. Each edits a draft of the State, which is discarded if it's refused.
import ./chart { Chart }
import ./circular { Circular }
import ./protocol { Command }
import ./queries
import ./replies
import ./state { key_of, State }
import ./terms { Edition, Name }

// Returns the reply.
pub fn run(edit state: State, chart: Chart, user: Name, command: Command, now: Moment) -> Text {
  match command {
    :submit(wording) => {
      edition = Edition { proposal: state.circulars.size() + 1, revision: 1 }
      state.wordings.insert(key_of(edition), wording)
      save(edit state, Circular(chart, edition, user, wording))
    }
    :open(wanted) => {
      var sheet = state.visible_circular(user, wanted)
      sheet.open(user)
      _ = save(edit state, sheet)
      replies.listing(queries.describe(state, sheet))
    }
    :seal(edition, opinion) => {
      var sheet = state.visible_circular(user, edition.reference())
      sheet.seal(chart, user, opinion, now)
      save(edit state, sheet)
    }
  }
}

// Returns the usual reply, which says how the proposal now stands.
fn save(edit state: State, sheet: Circular) -> Text {
  state.circulars.put(sheet.edition.proposal, sheet)
  "OK {sheet.edition.label()} {sheet.status().name}"
}
