// Proves that a reply depends only on what its reader may see. Nothing calls this code.
import ./chart { Chart }
import ./circular { Circular }
import ./commands
import ./protocol { Command, Query }
import ./queries
import ./refusal { Refusal }
import ./state { EditionKey, State }
import ./terms { Name, Number, Reference }

// Two stores that differ only in what's hidden from this viewer. A hidden revision may have any
// other title, text, cost, departments, route or seals, or may not be there at all.
pub spec fn look_alike(a: State, b: State, chart: Chart, viewer: Name) -> Bool {
  show_the_same(a, b, viewer)
    and offer_the_same(a, b, chart, viewer)
    and identical(a.attendance, b.attendance)
    and a.proposal_count == b.proposal_count
    and a.bytes_by_author.row(viewer) == b.bytes_by_author.row(viewer)
}

pub spec fn show_the_same(a: State, b: State, viewer: Name) -> Bool {
  a.is_valid() and b.is_valid() and every proposal: Number {
    every revision: Number {
      key = (proposal, revision)
      a.shows(viewer, proposal, revision) == b.shows(viewer, proposal, revision)
        and if a.shows(viewer, proposal, revision) {
          a.circulars.row(key) == b.circulars.row(key)
            and a.wordings.row(key) == b.wordings.row(key)
        }
    }
  }
}

// A deputy is told the number and the author of whatever they could open now.
pub spec fn offer_the_same(a: State, b: State, chart: Chart, viewer: Name) -> Bool {
  every key: EditionKey {
    every holder: Name {
      if a.attendance.may_act(chart, viewer, holder) {
        offered_author(a, key, viewer, holder) == offered_author(b, key, viewer, holder)
      }
    }
  }
}

pub spec fn offered_author(state: State, key: EditionKey, actor: Name, holder: Name) -> Name? {
  if state.circulars.row(key) is some(sheet) and sheet.awaits(actor, holder) {
    sheet.author
  } else {
    none
  }
}

pub type Outcome<T> = replied(T) | refused(Refusal)

pub fn ask(state: State, chart: Chart, user: Name, query: Query) -> Outcome<List<Text>> {
  :replied(queries.run(state, chart, user, query) catch refusal { return :refused(refusal) })
}

pub proof fn queries_keep_secrets(a: State, b: State, chart: Chart, user: Name, query: Query) {
  require look_alike(a, b, chart, user)
  claim if ask(a, chart, user, query) returns one and ask(b, chart, user, query) returns other {
    one == other
  }

  match query {
    :show(wanted) => {
      lookups_agree(a, b, user, wanted)
      if look_up(a, user, wanted) returns some(sheet) {
        queries.descriptions_agree(a, b, user, sheet)
      }
    }
    :inbox(after) => queries.inboxes_agree(a, b, chart, user, after)
    :mine(after) => queries.own_lists_agree(a, b, user, after)
    :route(_, _) | :absent => {}
  }
}

pub fn look_up(state: State, viewer: Name, wanted: Reference) -> Circular? {
  state.visible_circular(viewer, wanted) catch _ { return none }
}

pub proof fn lookups_agree(a: State, b: State, viewer: Name, wanted: Reference) {
  require show_the_same(a, b, viewer)
  claim if look_up(a, viewer, wanted) returns one and look_up(b, viewer, wanted) returns other {
    one == other
  }

  prove every revision: Number {
    a.finds(viewer, wanted, revision) == b.finds(viewer, wanted, revision)
  }
}
