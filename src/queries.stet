// The requests that only read. Each returns the lines of a listing.
part proofs/queries

import ./attendance { in_person, Mandate }
import ./chart { Chart }
import ./circular { Circular }
import ./indexes
import ./pages { accounts_for, are_all, are_rising, is_page, page_size }
import ./protocol { Query }
import ./replies
import ./route
import ./state { EditionKey, key_of, SealKey, State }
import ./terms { Name, Number }

pub fn run(state: State, chart: Chart, user: Name, query: Query) -> List<Text> {
  match query {
    :route(cost, departments) => route.derive(chart, user, cost, departments, objectors: Set())
      .stops()
      .map(stop => replies.stop_line(stop))
    :show(wanted) => describe(state, state.visible_circular(user, wanted))
    :inbox(after) => inbox(state, chart, user, after)
    :mine(after) => mine(state, user, after)
    :conditions(after) => conditions(state, chart, user, after)
    :sealed(after) => sealed(state, user, after)
    :absent => state.attendance.absentees(chart)
      .map(((name, absence)) => { "{name} by={absence.declared_by} since={absence.since}" })
  }
}

// The whole circular: its wording, how it stands, and its seals, after those on earlier revisions.
pub fn describe(state: State, sheet: Circular) -> List<Text> {
  history = state.history(sheet.edition.proposal)
  earlier = history.first_items(sheet.edition.revision - 1)
  replies.circular_lines(sheet, state.wording_of(sheet), earlier, state.followups_of(sheet))
}

// A reader is shown the wording that was saved with that circular.
pub proof fn shows_saved_wording(state: State, sheet: Circular) {
  claim if describe(state, sheet) returns lines {
    state.wordings.row((sheet.edition.proposal, sheet.edition.revision)) is some(wording)
      and wording.lines(sheet.edition, sheet.author).is_prefix_of(lines)
  }
}

// The circular ends with a line for each of its saved follow-ups, in the order made.
pub proof fn shows_saved_followups(state: State, sheet: Circular, i: Int) {
  require 0 <= i < sheet.followup_count
  claim if describe(state, sheet) returns lines {
    state.followups.row((sheet.edition.proposal, sheet.edition.revision, i + 1)) is some(followup)
      and lines.get(lines.size - sheet.followup_count + i)
        == replies.followup_line(sheet.edition, followup)
  }
}

fn mine(state: State, user: Name, after: Int) -> List<Text> {
  written_by(state, user, after).map(key => own_line(state, key))
}

spec fn is_written_by(state: State, key: EditionKey, user: Name) -> Bool {
  state.circulars.row(key) is some(sheet) and sheet.author == user and not sheet.is_superseded
}

fn written_by(state: State, user: Name, after: Int) -> List<EditionKey> {
  claim is_page(result, key => key.0 > after and is_written_by(state, key, user))

  walk = state.circulars.all_with_key(it => it.current_by, user).after(after)
  prove every key: EditionKey {
    (walk.rows_left().get(key) is not none) == (key.0 > after and is_written_by(state, key, user))
  }

  walk.limit(page_size).keys()
}

fn own_line(state: State, key: EditionKey) -> Text {
  sheet = state.circular_at(key)
  "{sheet.edition.label()} {sheet.status().name} {summary(state, sheet)}"
}

// What's waiting for the user, and for the absent people whose deputy they are.
fn inbox(state: State, chart: Chart, user: Name, after: Int) -> List<Text> {
  first_page(
    state.attendance.mandates(chart, user).map(mandate => inbox_lines(state, chart, mandate, after))
  )
}

// A page holds all of a proposal's lines, since the next one begins after its number.
fn first_page(lists: [List<(Number, Text)>]) -> List<Text> {
  var lines = Map<Number, List<Text>>()
  for list in lists {
    for (proposal, line) in list { lines.get_or_insert(proposal, []).push(line) }
  }

  lines.entry_list().sorted_by(it => it.key).first_items(page_size).flat_map(it => it.value)
}

// Returns each line with its proposal's number.
fn inbox_lines(state: State, chart: Chart, mandate: Mandate, after: Int) -> List<(Number, Text)> {
  page_of(state, chart, :inbox(mandate), after)
    .map(key => (key.0, inbox_line(state, chart, key, mandate)))
}

fn inbox_line(state: State, chart: Chart, key: EditionKey, mandate: Mandate) -> Text {
  sheet = state.circular_at(key)
  var line = "{sheet.edition.label()} from={sheet.author}"
  if mandate.actor != mandate.holder { line.add(" for={mandate.holder}") }
  match sheet.status() {
    :circulating if mandate.actor == sheet.author =>
      line.add(" todo=revise left={terms.list_word(sheet.leavers(chart))}")
    :returned => line.add(" todo=revise")
    :approved_with_conditions if mandate.actor == sheet.author => line.add(" todo=report")
    :approved_with_conditions => line.add(" todo=answer")
    else => {}
  }

  if sheet.is_visible_to(mandate.actor) { line.add(" {summary(state, sheet)}") }
  line
}

fn summary(state: State, sheet: Circular) -> Text {
  "cost={sheet.cost} title={state.wording_of(sheet).title}"
}

// The unsettled conditions on the user's own proposals, and those whose keeper they are.
fn conditions(state: State, chart: Chart, user: Name, after: Int) -> List<Text> {
  page_of(state, chart, :conditions(user), after)
    .map(key => state.circular_at(key))
    .flat_map(sheet => condition_lines(sheet, chart, user))
}

fn condition_lines(sheet: Circular, chart: Chart, user: Name) -> List<Text> {
  sheet.seals.filter(seal => sheet.concerns(chart, user, seal.holder)).map(seal => {
    standing = sheet.standing_of(seal.holder) else panic("only a condition concerns anyone")
    text = seal.opinion.remark else panic("a stop has one seal, which set its condition")
    "{sheet.edition.label()} {seal.holder} {standing.name} from={sheet.author} condition={text}"
  })
}

// ## The seals that someone gave, or that were given in their name

fn sealed(state: State, user: Name, after: Int) -> List<Text> {
  // There's one line for each of those seals.
  claim if own_seals(state, user, after) returns keys {
    result.size == keys.size
      and every i in 0..keys.size { result[i] == sealed_line(state, keys[i]) }
  }

  own_seals(state, user, after).map(key => sealed_line(state, key))
}

spec fn is_own_seal(state: State, user: Name, key: SealKey) -> Bool {
  state.circulars.row((key.0, key.1)) is some(sheet)
    and sheet.seals.get(key.2) is some(seal)
    and (seal.giver == user or seal.holder == user)
}

spec fn sees_own_seal(state: State, user: Name, key: SealKey) -> Bool {
  is_own_seal(state, user, key) and state.shows(user, key.0, key.1)
}

spec fn sees_own_seal_on(state: State, user: Name, proposal: Number) -> Bool {
  any key: SealKey { key.0 == proposal and sees_own_seal(state, user, key) }
}

// A seal is kept from its giver only while they're the approver who's waiting for a consent.
pub proof fn givers_see_their_seals(state: State, key: SealKey) {
  claim if state.circulars.row((key.0, key.1)) is some(sheet)
      and sheet.seals.get(key.2) is some(seal) {
    sees_own_seal(state, seal.giver, key) != any revision: Number {
      state.circulars.row((key.0, revision)) is some(current) and current.keeps_waiting(seal.giver)
    }
  }
}

fn own_seals(state: State, user: Name, after: Int) -> List<SealKey> {
  // Each is a saved seal of theirs, and none is listed twice.
  claim if state.is_valid() {
    are_rising(result) and every key in result { key.0 > after and is_own_seal(state, user, key) }
  }

  // It has all that they may see on the page's proposals.
  claim sealed_proposals(state, user, after) returns _
  claim if state.is_valid() and sealed_proposals(state, user, after) returns page {
    every key: SealKey {
      result.has(key) == (page.has(key.0) and sees_own_seal(state, user, key))
    }
  }

  proposals = sealed_proposals(state, user, after)
  var found = List<SealKey>()
  for at, proposal in proposals {
    invariant if state.is_valid() {
      are_all(found, key => proposals[..at].has(key.0) and sees_own_seal(state, user, key))
    }

    found += own_seals_on(state, user, proposal)
  }

  found
}

// A hidden proposal takes no place on the page, since a short page would give it away.
fn sealed_proposals(state: State, user: Name, after: Int) -> List<Number> {
  claim if state.is_valid() {
    is_page(result, proposal => proposal > after and sees_own_seal_on(state, user, proposal))
  }

  candidates = state.circulars.all_with_key(it => it.sealed_by, user).after(after)
  prove every key: EditionKey {
    (candidates.rows_left().get(key) is not none)
      == (key.0 > after
        and state.circulars.row(key) is some(sheet)
        and any seal in sheet.seals { seal.giver == user or seal.holder == user })
  }

  var found = List<Number>(), previous = after
  for row in candidates {
    invariant found.size < page_size and are_rising(found)
    invariant every done in found {
      after < done <= previous and if state.is_valid() { sees_own_seal_on(state, user, done) }
    }

    invariant every key: EditionKey {
      if _rest.rows_left().get(key) is not none { key.0 > after and key.0 >= previous }
    }

    invariant every key: SealKey {
      if state.is_valid() and key.0 > after and sees_own_seal(state, user, key) {
        found.has(key.0) or (key.0 > previous and _rest.rows_left().get((key.0, key.1)) is not none)
      }
    }

    (proposal, _) = row.key()
    if proposal == previous { continue }
    previous = proposal
    if own_seals_on(state, user, proposal).is_empty() { continue }
    found.push(proposal)
    if found.size == page_size { break }
  }

  found
}

// An approver who is waiting for the current revision sees no earlier one, even if they sealed it.
fn own_seals_on(state: State, user: Name, proposal: Number) -> List<SealKey> {
  claim if state.is_valid() {
    are_all(result, key => key.0 == proposal and sees_own_seal(state, user, key))
  }

  claim if state.is_valid() { result.is_empty() != sees_own_seal_on(state, user, proposal) }

  history = state.history(proposal)
  var found = List<SealKey>()
  for at, sheet in history {
    invariant if state.is_valid() {
      are_all(found, key => key.0 == proposal and key.1 <= at and sees_own_seal(state, user, key))
    }

    prove if state.is_valid() {
      circular.may_see(user, history[at..]) == state.shows(user, proposal, at + 1)
    }

    for position, seal in sheet.seals {
      invariant if state.is_valid() {
        are_all(found, key => {
          key.0 == proposal
            and (key.1, key.2) < (at + 1, position)
            and sees_own_seal(state, user, key)
        })
      }

      if (seal.giver == user or seal.holder == user) and circular.may_see(user, history[at..]) {
        found.push((proposal, at + 1, position))
      }
    }
  }

  prove if state.is_valid() and found.first() is some(key) {
    key.0 == proposal and sees_own_seal(state, user, key)
  }

  found
}

fn sealed_line(state: State, key: SealKey) -> Text {
  (proposal, revision, position) = key
  sheet = state.circular_at((proposal, revision))
  seal = sheet.seals[position]
  var line = "{sheet.edition.label()} {sheet.status().name} from={sheet.author}"
  line.add(" seal={seal.opinion.verdict.name}")
  replies.add_givers(edit line, seal.giver, seal.holder, seal.away_by)
  line.add(" at={seal.at} {summary(state, sheet)}")
  line
}

// ## Listings that depend on the chart
// An index has the circulars that could be listed under any chart, so each has to be tested.

type Listing = inbox(Mandate) | conditions(Name)

fn Listing.owner(self) -> Name {
  match self {
    :inbox(mandate) => mandate.holder
    :conditions(user) => user
  }
}

spec fn Listing.has(self, chart: Chart, sheet: Circular) -> Bool {
  match self {
    :inbox(mandate) =>
      sheet.offers(chart, mandate.actor, mandate.holder) or is_authors_turn(chart, sheet, mandate)
    :conditions(user) => sheet.admits(user)
      and any seal in sheet.seals { sheet.concerns(chart, user, seal.holder) }
  }
}

fn Listing.includes(self, chart: Chart, sheet: Circular) -> Bool {
  claim result == @has(chart, sheet)

  match self {
    :inbox(mandate) => sheet.offers_work(chart, mandate) or is_authors_turn(chart, sheet, mandate)
    :conditions(user) => sheet.seals.any(seal => sheet.concerns(chart, user, seal.holder))
      and sheet.is_visible_to(user)
  }
}

// No deputy does an author's work.
fn is_authors_turn(chart: Chart, sheet: Circular, mandate: Mandate) -> Bool {
  mandate.actor == sheet.author and mandate.holder == sheet.author and sheet.needs_author(chart)
}

spec fn is_listed(state: State, chart: Chart, listing: Listing, key: EditionKey) -> Bool {
  state.circulars.row(key) is some(sheet) and listing.has(chart, sheet)
}

fn page_of(state: State, chart: Chart, listing: Listing, after: Int) -> List<EditionKey> {
  claim is_page(result, key => key.0 > after and is_listed(state, chart, listing, key))

  owner = listing.owner()
  var names: List<Name> = [owner]

  // A successor's circulars are under the approver's name. Only someone with a limit can be one.
  if chart.has_limit(owner) { names += state.departed_approvers(chart) }

  prove every key: EditionKey {
    if is_listed(state, chart, listing, key) {
      any name in names { is_indexed(state, listing, name, key) }
    }
  } by {
    listed_is_indexed(state, chart, listing, key)
  }

  var page = List<EditionKey>()
  for at, name in names {
    invariant every key in page { key.0 > after and is_listed(state, chart, listing, key) }
    invariant every key: EditionKey {
      if key.0 > after
          and is_listed(state, chart, listing, key)
          and any done in names[..at] { is_indexed(state, listing, done, key) } {
        accounts_for(page, key)
      }
    }

    fill_page(edit page, state, chart, listing, name, after)
  }

  page
}

spec fn is_indexed(state: State, listing: Listing, name: Name, key: EditionKey) -> Bool {
  opaque
  sheet = state.circulars.row(key) else return false
  match listing {
    :inbox(_) => indexes.could_have_work_for(sheet, name)
    :conditions(_) => indexes.could_concern(sheet, name)
  }
}

// Adds the listing's circulars that its index has under this name.
fn fill_page(
  edit page: List<EditionKey>,
  state: State,
  chart: Chart,
  listing: Listing,
  name: Name,
  after: Int,
) {
  proved require page.size <= page_size and are_rising(page)
  claim page.size <= page_size and are_rising(page)
  claim every key in page {
    (old page).has(key) or (key.0 > after and is_listed(state, chart, listing, key))
  }

  claim every key: EditionKey {
    if accounts_for(old page, key)
        or (key.0 > after
          and is_listed(state, chart, listing, key)
          and is_indexed(state, listing, name, key)) {
      accounts_for(page, key)
    }
  }

  indexed = match listing {
    :inbox(_) => state.circulars.all_with_key(it => it.work_for, name)
    :conditions(_) => state.circulars.all_with_key(it => it.unsettled_for, name)
  }

  prove every key: EditionKey {
    (indexed.rows_left().get(key) is not none) == is_indexed(state, listing, name, key)
  }

  candidates = indexed.after(after)
  prove every key: EditionKey {
    (candidates.rows_left().get(key) is not none)
      == (key.0 > after and is_indexed(state, listing, name, key))
  }

  for row in candidates {
    invariant page.size <= page_size and are_rising(page)
    invariant every key in page {
      (old page).has(key) or (key.0 > after and is_listed(state, chart, listing, key))
    }

    invariant every key: EditionKey {
      if accounts_for(old page, key) { accounts_for(page, key) }
    }

    invariant every key: EditionKey {
      if key.0 > after
          and is_listed(state, chart, listing, key)
          and is_indexed(state, listing, name, key) {
        accounts_for(page, key) or _rest.rows_left().get(key) is not none
      }
    }

    if page.size == page_size and page[page_size - 1] < row.key() { break }
    is_included = row.read(sheet => listing.includes(chart, sheet))
    prove is_included == is_listed(state, chart, listing, row.key())

    if is_included { pages.add(edit page, row.key()) }
  }
}

// A circulating proposal that needs the seal of someone who has left is listed for its author.
pub proof fn authors_hear_of_leavers(chart: Chart, sheet: Circular, leaver: Name) {
  require sheet.status() is :circulating, sheet.route.has(leaver), not chart.has(leaver)
  require every seal in sheet.seals { seal.holder != leaver }
  claim Listing.inbox(in_person(sheet.author)).has(chart, sheet)
}
