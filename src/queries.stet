// The requests that only read. Each returns the lines of a listing.
import ./attendance { Mandate }
import ./chart { Chart }
import ./circular { Circular }
import ./protocol { Query }
import ./replies
import ./route
import ./state { key_of, State }
import ./terms { Name, Number }

const page_size = 100

pub fn run(state: State, chart: Chart, user: Name, query: Query) -> List<Text> {
  match query {
    :route(cost, departments) =>
      route.derive(chart, user, cost, departments).stops().map(stop => replies.stop_line(stop))
    :show(wanted) => describe(state, state.visible_circular(user, wanted))
    :inbox(after) => inbox(state, chart, user, after)
    :mine(after) => mine(state, user, after)
    :absent => state.attendance.absentees()
      .map(((name, absence)) => { "{name} by={absence.declared_by} since={absence.since}" })
  }
}

// The whole circular: its wording, how it stands, and its seals, after those on earlier revisions.
pub fn describe(state: State, sheet: Circular) -> List<Text> {
  // It begins with the very lines that the fingerprint is made from.
  claim state.wordings.row(key_of(sheet.edition)) is some(wording)
    and wording.lines(sheet.edition, sheet.author).is_prefix_of(result)

  so_far = state.history(sheet.edition.proposal)
    .filter(it => it.edition.revision <= sheet.edition.revision)
  state.wording_of(sheet).lines(sheet.edition, sheet.author)
    + replies.progress_lines(sheet)
    + so_far.flat_map(it => replies.seal_lines(it))
}

fn mine(state: State, user: Name, after: Int) -> List<Text> {
  sheets = state.circulars.all_with_key(it => it.current_by, user).after(after).limit(page_size)
  sheets.values().map(sheet => {
    "{sheet.edition.label()} {sheet.status().name} {summary(state, sheet)}"
  })
}

// What's waiting for the user, and for the absent people whose deputy they are.
fn inbox(state: State, chart: Chart, user: Name, after: Int) -> List<Text> {
  var lines = Map<Number, List<Text>>()
  absent_others = state.attendance.absentees().map(it => it.0).filter(name => name != user)
  for holder in [user] + absent_others {
    mandate = state.attendance.mandate(chart, user, holder) else continue
    for sheet in waiting_for(state, mandate, after) {
      lines.get_or_insert(sheet.edition.proposal, []).push(inbox_line(state, sheet, mandate))
    }
  }

  // A page holds all of a proposal's lines, since the next one begins after its number.
  lines.entry_list().sorted_by(it => it.key).first_items(page_size).flat_map(it => it.value)
}

fn waiting_for(state: State, mandate: Mandate, after: Int) -> List<Circular> {
  var found = List<Circular>()
  for row in state.circulars.all_with_key(it => it.turn_of, mandate.holder).after(after) {
    sheet = row.value()
    if not sheet.may_open(mandate) { continue }
    found.push(sheet)
    if found.size == page_size { break }
  }

  found
}

fn inbox_line(state: State, sheet: Circular, mandate: Mandate) -> Text {
  var line = "{sheet.edition.label()} from={sheet.author}"
  if mandate.actor != mandate.holder { line.add(" for={mandate.holder}") }
  if sheet.is_visible_to(mandate.actor) { line.add(" {summary(state, sheet)}") }
  line
}

fn summary(state: State, sheet: Circular) -> Text {
  "cost={sheet.cost} title={state.wording_of(sheet).title}"
}
