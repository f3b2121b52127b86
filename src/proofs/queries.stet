// Lemmas about listings. Most are for privacy.stet, and say that one is the same in two stores that
// look alike.
part of queries

import /src/privacy { look_alike, show_the_same }

pub proof fn descriptions_agree(a: State, b: State, viewer: Name, sheet: Circular) {
  require show_the_same(a, b, viewer),
    a.shows(viewer, sheet.edition.proposal, sheet.edition.revision)
  require a.circulars.row(key_of(sheet.edition)) is not none
  claim if describe(a, sheet) returns one and describe(b, sheet) returns other { one == other }

  (proposal, revision) = key_of(sheet.edition)
  prove every earlier in 1..=revision { a.shows(viewer, proposal, earlier) }
}

pub proof fn own_lists_agree(a: State, b: State, user: Name, after: Int) {
  require show_the_same(a, b, user)
  claim if mine(a, user, after) returns one and mine(b, user, after) returns other { one == other }

  prove every key: EditionKey {
    if is_written_by(a, key, user) { a.shows(user, key.0, key.1) }
  } by {
    state.current_is_shown(a, user, key)
  }

  prove every key: EditionKey {
    if is_written_by(b, key, user) { b.shows(user, key.0, key.1) }
  } by {
    state.current_is_shown(b, user, key)
  }

  prove every key: EditionKey { is_written_by(a, key, user) == is_written_by(b, key, user) }

  if written_by(a, user, after) returns left and written_by(b, user, after) returns right {
    pages.page_is_unique(left, right, key => key.0 > after and is_written_by(a, key, user))
  }
}

pub proof fn inboxes_agree(a: State, b: State, chart: Chart, user: Name, after: Int) {
  require look_alike(a, b, chart, user)
  claim if inbox(a, chart, user, after) returns one and inbox(b, chart, user, after) returns other {
    one == other
  }

  if a.attendance.mandates(chart, user) returns mandates {
    prove every mandate in mandates {
      if inbox_lines(a, chart, mandate, after) returns x
          and inbox_lines(b, chart, mandate, after) returns y {
        x == y
      }
    } by {
      inbox_lines_agree(a, b, chart, mandate, after)
    }
  }
}

proof fn inbox_lines_agree(a: State, b: State, chart: Chart, mandate: Mandate, after: Int) {
  require look_alike(a, b, chart, mandate.actor),
    a.attendance.may_act(chart, mandate.actor, mandate.holder)
  claim if inbox_lines(a, chart, mandate, after) returns one
      and inbox_lines(b, chart, mandate, after) returns other {
    one == other
  }

  listing: Listing = :inbox(mandate)
  prove every key: EditionKey {
    is_listed(a, chart, listing, key) == is_listed(b, chart, listing, key)
  } by {
    state.current_is_shown(a, mandate.actor, key)
    state.current_is_shown(b, mandate.actor, key)
  }

  if page_of(a, chart, listing, after) returns left
      and page_of(b, chart, listing, after) returns right {
    pages.page_is_unique(left, right, key => key.0 > after and is_listed(a, chart, listing, key))
    prove every key in left {
      if inbox_line(a, chart, key, mandate) returns x
          and inbox_line(b, chart, key, mandate) returns y {
        x == y
      }
    } by {
      prove is_listed(a, chart, listing, key) and is_listed(b, chart, listing, key)
      state.current_is_shown(a, mandate.actor, key)
      state.current_is_shown(b, mandate.actor, key)
      if a.circulars.row(key) is some(one) and b.circulars.row(key) is some(other) {
        prove not one.is_superseded and not other.is_superseded
        prove one.admits(mandate.actor) == other.admits(mandate.actor)
        prove one.edition == other.edition and one.author == other.author
        prove one.status() == other.status()
        prove if one.admits(mandate.actor) { identical(one, other) }
      }
    }
  }
}

pub proof fn conditions_agree(a: State, b: State, chart: Chart, user: Name, after: Int) {
  require show_the_same(a, b, user)
  claim if conditions(a, chart, user, after) returns one
      and conditions(b, chart, user, after) returns other {
    one == other
  }

  listing: Listing = :conditions(user)
  prove every key: EditionKey {
    if is_listed(a, chart, listing, key) or is_listed(b, chart, listing, key) {
      a.circulars.row(key) == b.circulars.row(key)
    }
  } by {
    state.current_is_shown(a, user, key)
    state.current_is_shown(b, user, key)
  }

  if page_of(a, chart, listing, after) returns left
      and page_of(b, chart, listing, after) returns right {
    pages.page_is_unique(left, right, key => key.0 > after and is_listed(a, chart, listing, key))
    prove every key in left { identical(a.circulars.row(key), b.circulars.row(key)) }
  }
}

pub proof fn sealed_lists_agree(a: State, b: State, user: Name, after: Int) {
  require show_the_same(a, b, user)
  claim if sealed(a, user, after) returns one and sealed(b, user, after) returns other {
    one == other
  }

  prove every key: SealKey { sees_own_seal(a, user, key) == sees_own_seal(b, user, key) }

  if sealed_proposals(a, user, after) returns page
      and sealed_proposals(b, user, after) returns same {
    pages.page_is_unique(page, same, it => it > after and sees_own_seal_on(a, user, it))
    if own_seals(a, user, after) returns left and own_seals(b, user, after) returns right {
      pages.whole_is_unique(left, right, key => page.has(key.0) and sees_own_seal(a, user, key))
      prove every key in left {
        if sealed_line(a, key) returns x and sealed_line(b, key) returns y { x == y }
      }
    }
  }
}

// Whatever is listed is in the index under its owner's name, or under an approver who has left.
proof fn listed_is_indexed(state: State, chart: Chart, listing: Listing, key: EditionKey) {
  require is_listed(state, chart, listing, key)
  claim is_indexed(state, listing, listing.owner(), key)
    or (chart.has_limit(listing.owner())
      and state.circulars.row(key) is some(sheet)
      and not chart.has(sheet.route.approver.holder)
      and is_indexed(state, listing, sheet.route.approver.holder, key))
}
