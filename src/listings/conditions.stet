// CONDITIONS lists the unsettled conditions on the user's own proposals, and those that they keep.
part of queries

fn conditions(state: State, chart: Chart, user: Name, after: Int) -> List<Text> {
  page_of(state, chart, :conditions(user), after)
    .map(key => state.circular_at(key))
    .flat_map(sheet => condition_lines(sheet, chart, user))
}

fn condition_lines(sheet: Circular, chart: Chart, user: Name) -> List<Text> {
  sheet.seals.filter(seal => sheet.concerns(chart, user, seal.holder)).map(seal => {
    standing = sheet.standing_of(seal.holder) else panic("only a condition concerns anyone")
    text = seal.opinion.remark else panic("a stop has one seal, which set its condition")
    "{sheet.edition.label()} {seal.holder} {standing.name} from={sheet.author} condition={text}"
  })
}
