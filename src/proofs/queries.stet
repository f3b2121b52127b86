// Lemmas for privacy.stet, which say that each listing is the same in two stores that look alike.
part of queries

import /src/privacy { look_alike, show_the_same }

pub proof fn descriptions_agree(a: State, b: State, viewer: Name, sheet: Circular) {
  require show_the_same(a, b, viewer),
    a.shows(viewer, sheet.edition.proposal, sheet.edition.revision)
  require a.circulars.row(key_of(sheet.edition)) is not none
  claim if describe(a, sheet) returns one and describe(b, sheet) returns other { one == other }

  (proposal, revision) = key_of(sheet.edition)
  prove every earlier in 1..=revision { a.shows(viewer, proposal, earlier) }
}

pub proof fn own_lists_agree(a: State, b: State, user: Name, after: Int) {
  require show_the_same(a, b, user)
  claim if mine(a, user, after) returns one and mine(b, user, after) returns other { one == other }

  prove every key: EditionKey {
    if is_written_by(a, key, user) { a.shows(user, key.0, key.1) }
  } by {
    state.current_is_shown(a, user, key)
  }

  prove every key: EditionKey {
    if is_written_by(b, key, user) { b.shows(user, key.0, key.1) }
  } by {
    state.current_is_shown(b, user, key)
  }

  prove every key: EditionKey { is_written_by(a, key, user) == is_written_by(b, key, user) }

  if written_by(a, user, after) returns left and written_by(b, user, after) returns right {
    pages.page_is_unique(left, right, key => key.0 > after and is_written_by(a, key, user))
  }
}

pub proof fn inboxes_agree(a: State, b: State, chart: Chart, user: Name, after: Int) {
  require look_alike(a, b, chart, user)
  claim if inbox(a, chart, user, after) returns one and inbox(b, chart, user, after) returns other {
    one == other
  }

  if a.attendance.mandates(chart, user) returns mandates {
    prove every mandate in mandates {
      if inbox_lines(a, chart, mandate, after) returns x
          and inbox_lines(b, chart, mandate, after) returns y {
        x == y
      }
    } by {
      inbox_lines_agree(a, b, chart, mandate, after)
    }
  }
}

proof fn inbox_lines_agree(a: State, b: State, chart: Chart, mandate: Mandate, after: Int) {
  require look_alike(a, b, chart, mandate.actor),
    a.attendance.may_act(chart, mandate.actor, mandate.holder)
  claim if inbox_lines(a, chart, mandate, after) returns one
      and inbox_lines(b, chart, mandate, after) returns other {
    one == other
  }

  (actor, holder) = (mandate.actor, mandate.holder)
  prove every key: EditionKey {
    is_waiting_for(a, chart, key, actor, holder) == is_waiting_for(b, chart, key, actor, holder)
  }

  if waiting_for(a, chart, mandate, after) returns left
      and waiting_for(b, chart, mandate, after) returns right {
    pages.page_is_unique(
      keys_of(left),
      keys_of(right),
      key => key.0 > after and is_waiting_for(a, chart, key, actor, holder),
    )
    prove left.size == right.size
    prove every i in 0..left.size {
      left[i].0 == right[i].0
        and if inbox_line(a, left[i].1, mandate) returns x
            and inbox_line(b, right[i].1, mandate) returns y {
              x == y
            }
    } by {
      key = left[i].0
      prove keys_of(left)[i] == key and keys_of(right)[i] == key
      prove is_waiting_for(a, chart, key, actor, holder)
        and is_waiting_for(b, chart, key, actor, holder)
      state.current_is_shown(a, actor, key)
      state.current_is_shown(b, actor, key)
    }
  }
}
