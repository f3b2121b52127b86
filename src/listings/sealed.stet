// SEALED lists the seals that the user gave, and those that were given in their name.
part of queries

fn sealed(state: State, user: Name, after: Int) -> List<Text> {
  // There's one line for each of those seals.
  claim if own_seals(state, user, after) returns keys {
    result.size == keys.size
      and every i in 0..keys.size { result[i] == sealed_line(state, keys[i]) }
  }

  own_seals(state, user, after).map(key => sealed_line(state, key))
}

spec fn is_own_seal(state: State, user: Name, key: SealKey) -> Bool {
  state.circulars.row((key.0, key.1)) is some(sheet)
    and sheet.seals.get(key.2) is some(seal)
    and (seal.giver == user or seal.holder == user)
}

spec fn sees_own_seal(state: State, user: Name, key: SealKey) -> Bool {
  is_own_seal(state, user, key) and state.shows(user, key.0, key.1)
}

spec fn sees_own_seal_on(state: State, user: Name, proposal: Number) -> Bool {
  any key: SealKey { key.0 == proposal and sees_own_seal(state, user, key) }
}

// A seal is kept from its giver only while they're the approver who's waiting for a consent.
pub proof fn givers_see_their_seals(state: State, key: SealKey) {
  claim if state.circulars.row((key.0, key.1)) is some(sheet)
      and sheet.seals.get(key.2) is some(seal) {
    sees_own_seal(state, seal.giver, key) != any revision: Number {
      state.circulars.row((key.0, revision)) is some(current) and current.keeps_waiting(seal.giver)
    }
  }
}

fn own_seals(state: State, user: Name, after: Int) -> List<SealKey> {
  // Each is a saved seal of theirs, and none is listed twice.
  claim if state.is_valid() {
    are_rising(result) and every key in result { key.0 > after and is_own_seal(state, user, key) }
  }

  // It has all that they may see on the page's proposals.
  claim sealed_proposals(state, user, after) returns _
  claim if state.is_valid() and sealed_proposals(state, user, after) returns page {
    every key: SealKey {
      result.has(key) == (page.has(key.0) and sees_own_seal(state, user, key))
    }
  }

  proposals = sealed_proposals(state, user, after)
  var found = List<SealKey>()
  for at, proposal in proposals {
    invariant if state.is_valid() {
      are_all(found, key => proposals[..at].has(key.0) and sees_own_seal(state, user, key))
    }

    found += own_seals_on(state, user, proposal)
  }

  found
}

// A hidden proposal takes no place on the page, since a short page would give it away.
fn sealed_proposals(state: State, user: Name, after: Int) -> List<Number> {
  claim if state.is_valid() {
    is_page(result, proposal => proposal > after and sees_own_seal_on(state, user, proposal))
  }

  candidates = state.circulars.all_with_key(it => it.sealed_by, user).after(after)
  prove every key: EditionKey {
    (candidates.rows_left().get(key) is not none)
      == (key.0 > after
        and state.circulars.row(key) is some(sheet)
        and any seal in sheet.seals { seal.giver == user or seal.holder == user })
  }

  var found = List<Number>(), previous = after
  for row in candidates {
    invariant found.size < page_size and are_rising(found)
    invariant every done in found {
      after < done <= previous and if state.is_valid() { sees_own_seal_on(state, user, done) }
    }

    invariant every key: EditionKey {
      if _rest.rows_left().get(key) is not none { key.0 > after and key.0 >= previous }
    }

    invariant every key: SealKey {
      if state.is_valid() and key.0 > after and sees_own_seal(state, user, key) {
        found.has(key.0) or (key.0 > previous and _rest.rows_left().get((key.0, key.1)) is not none)
      }
    }

    (proposal, _) = row.key()
    if proposal == previous { continue }
    previous = proposal
    if own_seals_on(state, user, proposal).is_empty() { continue }
    found.push(proposal)
    if found.size == page_size { break }
  }

  found
}

// An approver who is waiting for the current revision sees no earlier one, even if they sealed it.
fn own_seals_on(state: State, user: Name, proposal: Number) -> List<SealKey> {
  claim if state.is_valid() {
    are_all(result, key => key.0 == proposal and sees_own_seal(state, user, key))
  }

  claim if state.is_valid() { result.is_empty() != sees_own_seal_on(state, user, proposal) }

  history = state.history(proposal)
  var found = List<SealKey>()
  for at, sheet in history {
    invariant if state.is_valid() {
      are_all(found, key => key.0 == proposal and key.1 <= at and sees_own_seal(state, user, key))
    }

    prove if state.is_valid() {
      circular.may_see(user, history[at..]) == state.shows(user, proposal, at + 1)
    }

    for position, seal in sheet.seals {
      invariant if state.is_valid() {
        are_all(found, key => {
          key.0 == proposal
            and (key.1, key.2) < (at + 1, position)
            and sees_own_seal(state, user, key)
        })
      }

      if (seal.giver == user or seal.holder == user) and circular.may_see(user, history[at..]) {
        found.push((proposal, at + 1, position))
      }
    }
  }

  prove if state.is_valid() and found.first() is some(key) {
    key.0 == proposal and sees_own_seal(state, user, key)
  }

  found
}

fn sealed_line(state: State, key: SealKey) -> Text {
  (proposal, revision, position) = key
  sheet = state.circular_at((proposal, revision))
  seal = sheet.seals[position]
  var line = "{sheet.edition.label()} {sheet.status().name} from={sheet.author}"
  line.add(" seal={seal.opinion.verdict.name}")
  replies.add_givers(edit line, seal.giver, seal.holder, seal.away_by)
  line.add(" at={seal.at} {summary(state, sheet)}")
  line
}
