// INBOX lists the work that waits for the user, and for the absent people whose deputy they are.
part of queries

fn inbox(state: State, chart: Chart, user: Name, after: Int) -> List<Text> {
  first_page(
    state.attendance.mandates(chart, user).map(mandate => inbox_lines(state, chart, mandate, after))
  )
}

// A page holds all of a proposal's lines, since the next one begins after its number.
fn first_page(lists: [List<(Number, Text)>]) -> List<Text> {
  var lines = Map<Number, List<Text>>()
  for list in lists {
    for (proposal, line) in list { lines.get_or_insert(proposal, []).push(line) }
  }

  lines.entry_list().sorted_by(it => it.key).first_items(page_size).flat_map(it => it.value)
}

// Returns each line with its proposal's number.
fn inbox_lines(state: State, chart: Chart, mandate: Mandate, after: Int) -> List<(Number, Text)> {
  page_of(state, chart, :inbox(mandate), after)
    .map(key => (key.0, inbox_line(state, chart, key, mandate)))
}

fn inbox_line(state: State, chart: Chart, key: EditionKey, mandate: Mandate) -> Text {
  sheet = state.circular_at(key)
  var line = "{sheet.edition.label()} from={sheet.author}"
  if mandate.actor != mandate.holder { line.add(" for={mandate.holder}") }
  match sheet.status() {
    :circulating if mandate.actor == sheet.author =>
      line.add(" todo=revise left={terms.list_word(sheet.leavers(chart))}")
    :returned => line.add(" todo=revise")
    :approved_with_conditions if mandate.actor == sheet.author => line.add(" todo=report")
    :approved_with_conditions => line.add(" todo=answer")
    else => {}
  }

  if sheet.is_visible_to(mandate.actor) { line.add(" {summary(state, sheet)}") }
  line
}

// A circulating proposal that needs the seal of someone who has left is listed for its author.
pub proof fn authors_hear_of_leavers(chart: Chart, sheet: Circular, leaver: Name) {
  require sheet.status() is :circulating, sheet.route.has(leaver), not chart.has(leaver)
  require every seal in sheet.seals { seal.holder != leaver }
  claim Listing.inbox(in_person(sheet.author)).has(chart, sheet)
}
