// MINE lists the current revision of each of the user's own proposals.
part of queries

fn mine(state: State, user: Name, after: Int) -> List<Text> {
  written_by(state, user, after).map(key => own_line(state, key))
}

spec fn is_written_by(state: State, key: EditionKey, user: Name) -> Bool {
  state.circulars.row(key) is some(sheet) and sheet.author == user and not sheet.is_superseded
}

fn written_by(state: State, user: Name, after: Int) -> List<EditionKey> {
  claim is_page(result, key => key.0 > after and is_written_by(state, key, user))

  walk = state.circulars.all_with_key(it => it.current_by, user).after(after)
  prove every key: EditionKey {
    (walk.rows_left().get(key) is not none) == (key.0 > after and is_written_by(state, key, user))
  }

  walk.limit(page_size).keys()
}

fn own_line(state: State, key: EditionKey) -> Text {
  sheet = state.circular_at(key)
  "{sheet.edition.label()} {sheet.status().name} {summary(state, sheet)}"
}
