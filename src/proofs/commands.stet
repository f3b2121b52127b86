// A lemma that ties a new route to the objections in the store.
part of commands

proof fn routed_by_objectors(
  before: State,
  chart: Chart,
  proposal: Number,
  sheet: Circular,
  wording: Wording,
  objectors: Set<Name>,
) {
  require every name: Name { objectors.has(name) == before.has_objected(name, proposal) }
  require route.is_adequate(
    sheet.route,
    chart,
    sheet.author,
    wording.cost,
    wording.departments,
    name => objectors.has(name),
  )
  claim is_routed_for(before, chart, proposal, sheet, wording)
}
