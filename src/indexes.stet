// What each index of the circulars holds. An index can't depend on the chart, which may change at
// any restart. So `work_for` and `unsettled_for` have each circular that *could* be listed for a
// person under some chart, and a listing tests each against today's.
//
// A successor is known only from the chart, so their circulars are under the approver's name.
import server/store
import ./circular { Circular }
import ./state { EditionKey }
import ./terms { Name }

pub data CircularIndexes {
  work_for: store.Index<Name>,       // for INBOX: see `could_have_work_for`
  unsettled_for: store.Index<Name>,  // for CONDITIONS: see `could_concern`
  current_by: store.Index<Name>,     // for MINE: its author, until it's superseded
  sealed_by: store.Index<Name>,      // for SEALED: the giver and the holder of each of its seals
  // The holder of its last stop, for finding the approvers who have left. That walk starts after
  // the empty text, which comes before every name but isn't one, so these keys are Text.
  approver: store.Index<Text>,
}

pub CircularIndexes is store.Indexes<EditionKey, Circular> {
  // The loops are in helpers, since a proof knows what `all_by` finds only if this has none.
  fn add_keys(edit self, _key: EditionKey, sheet: Circular) {
    add_parties(edit @work_for, sheet, name => could_have_work_for(sheet, name))
    add_parties(edit @unsettled_for, sheet, name => could_concern(sheet, name))
    if not sheet.is_superseded { @current_by.add(sheet.author) }
    add_sealers(edit @sealed_by, sheet)
    @approver.add(sheet.route.approver.holder)
  }
}

// A holder's work is a seal or an answer to a report, and the author's is a revision or a report.
// Whatever circulates could need revising, since any of its readers could leave.
pub fn could_have_work_for(sheet: Circular, name: Name) -> Bool {
  if name == sheet.author {
    return sheet.status() is :circulating | :returned or sheet.has_condition(:outstanding)
  }

  if sheet.is_turn_of(name) { return true }
  if name == sheet.route.approver.holder { return sheet.has_condition(:reported) }
  sheet.standing_of(name) is some(:reported)
}

// An unsettled condition concerns the author and its keeper, who could be the approver.
pub fn could_concern(sheet: Circular, name: Name) -> Bool {
  if name == sheet.author or name == sheet.route.approver.holder { return sheet.has_unsettled() }
  sheet.is_unsettled(name)
}

// Adds those who belong, from among the author and the holders of the stops.
fn add_parties(edit index: store.Index<Name>, sheet: Circular, belongs: pure fn(Name) -> Bool) {
  claim every name: Name {
    index.has(name)
      == ((old index).has(name)
        or (belongs(name) and (name == sheet.author or sheet.route.has(name))))
  }

  consulted = sheet.route.consulted
  for at, stop in consulted {
    invariant every name: Name {
      index.has(name)
        == ((old index).has(name)
          or (belongs(name) and consulted[..at].any(it => it.holder == name)))
    }

    if belongs(stop.holder) { index.add(stop.holder) }
  }

  if belongs(sheet.route.approver.holder) { index.add(sheet.route.approver.holder) }
  if belongs(sheet.author) { index.add(sheet.author) }
}

fn add_sealers(edit index: store.Index<Name>, sheet: Circular) {
  claim every name: Name {
    index.has(name)
      == ((old index).has(name)
        or any seal in sheet.seals { seal.giver == name or seal.holder == name })
  }

  for at, seal in sheet.seals {
    invariant every name: Name {
      index.has(name)
        == ((old index).has(name)
          or sheet.seals[..at].any(it => it.giver == name or it.holder == name))
    }

    index.add(seal.giver)
    if seal.holder != seal.giver { index.add(seal.holder) }
  }
}
