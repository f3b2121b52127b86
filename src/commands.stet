// The requests that write. Each edits a draft of the State, which is discarded if it's refused.
import ./protocol { Command }
import ./state { State }
import ./terms { Edition }

// Returns the reply.
pub fn run(edit state: State, command: Command) -> Text {
  match command {
    :submit(wording) => {
      edition = Edition { proposal: state.wordings.size() + 1, revision: 1 }
      state.wordings.insert((edition.proposal, edition.revision), wording)
      "OK {edition.label()} circulating"
    }
  }
}
