// The terms that the claims on `commands.run` use, by subject. They're written apart from the code
// that they judge, and none of them runs.
part of commands

// ## Proposals

// Only its author begins, replaces or withdraws a circular. A new one has the wording that they
// sent, and the route that the wording and the earlier objections call for.
spec fn is_authors_doing(
  before: State,
  after: State,
  key: EditionKey,
  chart: Chart,
  user: Name,
  command: Command,
) -> Bool {
  sheet = after.circulars.row(key) else return before.circulars.row(key) is none
  if before.circulars.row(key) is some(was) {
    return was.author == user
      or (sheet.is_withdrawn == was.is_withdrawn and sheet.is_superseded == was.is_superseded)
  }

  command is :submit(wording) | :revise(_, wording)
    and sheet.author == user
    and after.wordings.row(key) == wording
    and is_routed_for(before, chart, key.0, sheet, wording)
}

spec fn is_routed_for(
  before: State,
  chart: Chart,
  proposal: Number,
  sheet: Circular,
  wording: Wording,
) -> Bool {
  opaque
  route.is_adequate(
    sheet.route,
    chart,
    sheet.author,
    wording.cost,
    wording.departments,
    name => before.has_objected(name, proposal),
  )
}

spec fn names_replaced(state: State, command: Command) -> Bool {
  wanted = match command {
    :revise(edition, _) | :withdraw(edition) | :seal(edition, _) | :follow_up(edition, _) =>
      edition.reference()
    :open(reference, _) => reference
    :submit(_) | :away(_) | :back(_) => return false
  }

  wanted.revision is some(revision)
    and state.circulars.row((wanted.proposal, revision)) is some(sheet)
    and sheet.is_superseded
}

// ## Openings

spec fn openings_at(state: State, key: EditionKey) -> [Opening] {
  state.circulars.row(key)?.openings else []
}

spec fn bookmarks_at(state: State, key: EditionKey) -> [Bookmark] {
  state.circulars.row(key)?.bookmarks else []
}

// A new opening is the user's own, by OPEN, for someone whom they may act for, and whose stop is
// due or whom a report awaits. Or else it's a successor's, in person.
spec fn has_fair_openings(
  before: State,
  after: State,
  key: EditionKey,
  chart: Chart,
  user: Name,
  command: Command,
) -> Bool {
  every opening in openings_at(after, key) {
    openings_at(before, key).has(opening)
      or (command is :open(_, _)
        and opening.reader == user
        and before.attendance.may_act(chart, user, opening.holder)
        and before.circulars.row(key) is some(sheet)
        and sheet.permits_opening(chart, user, opening.holder))
  }
}

// ## Seals

spec fn seals_at(state: State, key: EditionKey) -> [Seal] {
  state.circulars.row(key)?.seals else []
}

spec fn may_seal(
  state: State,
  chart: Chart,
  user: Name,
  edition: Edition,
  verdict: Verdict,
) -> Bool {
  sheet = state.circulars.row(key_of(edition)) else return false
  holder = sheet.holder_served_by(user)
  state.attendance.may_act(chart, user, holder) and sheet.accepts(chart, user, holder, verdict)
}

// A seal request adds the user's own seal to the revision that it names. Nothing else changes one.
spec fn has_fair_seals(
  before: State,
  after: State,
  key: EditionKey,
  user: Name,
  command: Command,
  now: Moment,
) -> Bool {
  if command is :seal(edition, opinion) and key == key_of(edition) {
    sheet = before.circulars.row(key) else return false
    holder = sheet.holder_served_by(user)
    away_by = if user == holder { none } else { before.attendance.declarer(holder) }
    seal = Seal { giver: user, holder, opinion, at: now, fingerprint: sheet.fingerprint, away_by }
    return seals_at(after, key) == sheet.seals + [seal]
  }

  seals_at(after, key) == seals_at(before, key)
}

// ## Conditions

spec fn may_follow_up(
  state: State,
  chart: Chart,
  user: Name,
  edition: Edition,
  update: Update,
) -> Bool {
  sheet = state.circulars.row(key_of(edition)) else return false
  is_unopened_successor = sheet.is_successor(chart, user) and not sheet.admits(user)
  sheet.accepts_update(chart, state.attendance, user, update) and not is_unopened_successor
}

spec fn has_fair_conditions(
  before: State,
  after: State,
  chart: Chart,
  user: Name,
  command: Command,
  now: Moment,
) -> Bool {
  (every key: FollowupKey {
    is_fair_followup(before, after, key, chart, user, command, now)
  })
    and (every key: EditionKey { has_fair_progress(before, after, key, command) })
    and every key: EditionKey { has_fair_settlements(before, after, key, chart, user) }
}

// A follow-up request saves the user's own, after that revision's others. Nothing else changes one.
spec fn is_fair_followup(
  before: State,
  after: State,
  key: FollowupKey,
  chart: Chart,
  user: Name,
  command: Command,
  now: Moment,
) -> Bool {
  if command is :follow_up(edition, update)
      and before.circulars.row(key_of(edition)) is some(sheet)
      and (key.0, key.1) == key_of(edition)
      and key.2 == sheet.followup_count + 1 {
    keeper = sheet.keeper_of(chart, update.condition)
    holder = (if update.action is :reported { some(user) } else { keeper }) else return false
    away_by = if user == holder { none } else { before.attendance.declarer(holder) }
    return after.followups.row(key) == Followup { giver: user, holder, update, at: now, away_by }
  }

  after.followups.row(key) == before.followups.row(key)
}

// A condition begins outstanding, and changes only as a follow-up that names it says.
spec fn has_fair_progress(before: State, after: State, key: EditionKey, command: Command) -> Bool {
  sheet = after.circulars.row(key) else return true
  was = before.circulars.row(key)
    else return sheet.progress.is_empty() and sheet.followup_count == 0
  if command is :follow_up(edition, update) and key == key_of(edition) {
    progress = sheet.progress_of(update.condition)
    new_reports = if update.action is :reported { 1 } else { 0 }
    return sheet.followup_count == was.followup_count + 1
      and progress.last_followup == sheet.followup_count
      and progress.report_count == was.progress_of(update.condition).report_count + new_reports
      and (update.action, progress.standing) is (:reported, :reported)
        | (:cleared, :cleared)
        | (:refused, :outstanding)
        | (:waived, :waived)
      and every other: Name {
        other == update.condition or sheet.progress_of(other) == was.progress_of(other)
      }
  }

  sheet.progress == was.progress and sheet.followup_count == was.followup_count
}

// Whatever the request, a settled condition stays as it is. Any other is settled only by its
// keeper, or their deputy while they're away, and never by the author.
spec fn has_fair_settlements(
  before: State,
  after: State,
  key: EditionKey,
  chart: Chart,
  user: Name,
) -> Bool {
  was = before.circulars.row(key) else return true
  sheet = after.circulars.row(key) else return false
  every condition: Name {
    if was.progress_of(condition).standing is :cleared | :waived {
      sheet.progress_of(condition) == was.progress_of(condition)
    } else if sheet.progress_of(condition).standing is :cleared | :waived {
      user != was.author
        and was.keeper_of(chart, condition) is some(keeper)
        and before.attendance.may_act(chart, user, keeper)
    } else {
      true
    }
  }
}

spec fn differs_only_in_progress(before: State, after: State, key: EditionKey) -> Bool {
  was = before.circulars.row(key) else return after.circulars.row(key) is none
  after.circulars.row(key) is some(sheet)
    and sheet.seals == was.seals
    and sheet.openings == was.openings
    and sheet.bookmarks == was.bookmarks
    and sheet.is_withdrawn == was.is_withdrawn
    and sheet.is_superseded == was.is_superseded
}

// ## The store

spec fn is_sound_change(before: State, after: State) -> Bool {
  after.is_valid() and every key: EditionKey { is_continued(before, after, key) }
}

spec fn is_continued(before: State, after: State, key: EditionKey) -> Bool {
  was = before.circulars.row(key) else return true
  after.circulars.row(key) is some(sheet) and continues(was, sheet)
}
