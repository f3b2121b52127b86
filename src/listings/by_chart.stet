// Finds a page of circulars for INBOX or CONDITIONS, which both depend on today's chart. An index
// has the circulars that could be listed under some chart, so each has to be tested.
part of queries

type Listing = inbox(Mandate) | conditions(Name)

fn Listing.owner(self) -> Name {
  match self {
    :inbox(mandate) => mandate.holder
    :conditions(user) => user
  }
}

spec fn Listing.has(self, chart: Chart, sheet: Circular) -> Bool {
  match self {
    :inbox(mandate) =>
      sheet.offers(chart, mandate.actor, mandate.holder) or is_authors_turn(chart, sheet, mandate)
    :conditions(user) => sheet.admits(user)
      and any seal in sheet.seals { sheet.concerns(chart, user, seal.holder) }
  }
}

fn Listing.includes(self, chart: Chart, sheet: Circular) -> Bool {
  claim result == @has(chart, sheet)

  match self {
    :inbox(mandate) => sheet.offers_work(chart, mandate) or is_authors_turn(chart, sheet, mandate)
    :conditions(user) => sheet.seals.any(seal => sheet.concerns(chart, user, seal.holder))
      and sheet.is_visible_to(user)
  }
}

// No deputy does an author's work.
fn is_authors_turn(chart: Chart, sheet: Circular, mandate: Mandate) -> Bool {
  mandate.actor == sheet.author and mandate.holder == sheet.author and sheet.needs_author(chart)
}

spec fn is_listed(state: State, chart: Chart, listing: Listing, key: EditionKey) -> Bool {
  state.circulars.row(key) is some(sheet) and listing.has(chart, sheet)
}

fn page_of(state: State, chart: Chart, listing: Listing, after: Int) -> List<EditionKey> {
  claim is_page(result, key => key.0 > after and is_listed(state, chart, listing, key))

  owner = listing.owner()
  var names: List<Name> = [owner]

  // A successor's circulars are under the approver's name. Only someone with a limit can be one.
  if chart.has_limit(owner) { names += state.departed_approvers(chart) }

  prove every key: EditionKey {
    if is_listed(state, chart, listing, key) {
      any name in names { is_indexed(state, listing, name, key) }
    }
  } by {
    listed_is_indexed(state, chart, listing, key)
  }

  var page = List<EditionKey>()
  for at, name in names {
    invariant every key in page { key.0 > after and is_listed(state, chart, listing, key) }
    invariant every key: EditionKey {
      if key.0 > after
          and is_listed(state, chart, listing, key)
          and any done in names[..at] { is_indexed(state, listing, done, key) } {
        accounts_for(page, key)
      }
    }

    fill_page(edit page, state, chart, listing, name, after)
  }

  page
}

spec fn is_indexed(state: State, listing: Listing, name: Name, key: EditionKey) -> Bool {
  opaque
  sheet = state.circulars.row(key) else return false
  match listing {
    :inbox(_) => indexes.could_have_work_for(sheet, name)
    :conditions(_) => indexes.could_concern(sheet, name)
  }
}

// Adds the listing's circulars that its index has under this name.
fn fill_page(
  edit page: List<EditionKey>,
  state: State,
  chart: Chart,
  listing: Listing,
  name: Name,
  after: Int,
) {
  proved require page.size <= page_size and are_rising(page)
  claim page.size <= page_size and are_rising(page)
  claim every key in page {
    (old page).has(key) or (key.0 > after and is_listed(state, chart, listing, key))
  }

  claim every key: EditionKey {
    if accounts_for(old page, key)
        or (key.0 > after
          and is_listed(state, chart, listing, key)
          and is_indexed(state, listing, name, key)) {
      accounts_for(page, key)
    }
  }

  indexed = match listing {
    :inbox(_) => state.circulars.all_with_key(it => it.work_for, name)
    :conditions(_) => state.circulars.all_with_key(it => it.unsettled_for, name)
  }

  prove every key: EditionKey {
    (indexed.rows_left().get(key) is not none) == is_indexed(state, listing, name, key)
  }

  candidates = indexed.after(after)
  prove every key: EditionKey {
    (candidates.rows_left().get(key) is not none)
      == (key.0 > after and is_indexed(state, listing, name, key))
  }

  for row in candidates {
    invariant page.size <= page_size and are_rising(page)
    invariant every key in page {
      (old page).has(key) or (key.0 > after and is_listed(state, chart, listing, key))
    }

    invariant every key: EditionKey {
      if accounts_for(old page, key) { accounts_for(page, key) }
    }

    invariant every key: EditionKey {
      if key.0 > after
          and is_listed(state, chart, listing, key)
          and is_indexed(state, listing, name, key) {
        accounts_for(page, key) or _rest.rows_left().get(key) is not none
      }
    }

    if page.size == page_size and page[page_size - 1] < row.key() { break }
    is_included = row.read(sheet => listing.includes(chart, sheet))
    prove is_included == is_listed(state, chart, listing, row.key())

    if is_included { pages.add(edit page, row.key()) }
  }
}
