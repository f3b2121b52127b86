// The requests that write. Each edits a draft of the State, which is discarded if it's refused.
import ./chart { Chart }
import ./circular { Circular }
import ./protocol { Command }
import ./queries
import ./replies
import ./state { key_of, State }
import ./terms { Edition, Name }
import ./wording { Wording }

// Returns the reply.
pub fn run(edit state: State, chart: Chart, user: Name, command: Command, now: Moment) -> Text {
  match command {
    :submit(wording) => {
      state.proposal_count += 1
      edition = Edition { proposal: state.proposal_count, revision: 1 }
      circulate(edit state, Circular(chart, edition, user, wording), wording)
    }
    :revise(edition, wording) => {
      var sheet = state.visible_circular(user, edition.reference())
      next = sheet.revise(chart, user, wording)
      _ = save(edit state, sheet)
      circulate(edit state, next, wording)
    }
    :withdraw(edition) => {
      var sheet = state.visible_circular(user, edition.reference())
      sheet.withdraw(user)
      save(edit state, sheet)
    }
    :open(wanted) => {
      var sheet = state.visible_circular(user, wanted)
      sheet.open(user)
      _ = save(edit state, sheet)
      replies.listing(queries.describe(state, sheet))
    }
    :seal(edition, opinion) => {
      var sheet = state.visible_circular(user, edition.reference())
      sheet.seal(chart, user, opinion, now)
      save(edit state, sheet)
    }
  }
}

fn circulate(edit state: State, sheet: Circular, wording: Wording) -> Text {
  state.wordings.insert(key_of(sheet.edition), wording)
  save(edit state, sheet)
}

// Returns the usual reply, which says how the proposal now stands.
fn save(edit state: State, sheet: Circular) -> Text {
  state.circulars.put(key_of(sheet.edition), sheet)
  "OK {sheet.edition.label()} {sheet.status().name}"
}
