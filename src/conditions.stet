// Follows up the conditions on an approved circular. Each is named by its stop's holder, and stands
// as its last follow-up left it.
part of circular

const max_reports = 10

pub table Standing | is_settled: Bool {
  outstanding      | false
  reported         | false
  cleared          | true
  waived           | true
}

pub table Action | outcome: Standing {
  reported       | :reported
  cleared        | :cleared
  refused        | :outstanding
  waived         | :waived
}

// What a request says about a condition. The remark is a report's evidence, or the reason
// for a refusal or a waiver.
pub data Update { condition: Name, action: Action, remark: Phrase? = none }

pub data Followup {
  giver: Name,
  holder: Name,  // In whose name it's given: the author's for a report, or else the keeper's.
  update: Update,
  at: Moment,
  away_by: Name? = none,  // For a deputy, who declared the keeper's absence.
}

// What a condition's follow-ups have come to. A circular's follow-ups are numbered from 1.
pub data Progress {
  condition: Name,
  standing: Standing = :outstanding,
  report_count: Size = 0,
  last_followup: Size = 0,
}

// How many follow-ups the approved circular had when this person last opened it. They have one
// bookmark for the stop that they serve, as its holder or a deputy. A successor with no stop of
// their own has another, so that what they read in one capacity doesn't count in the other.
pub data Bookmark { reader: Name, followup_count: Size, as_successor: Bool = false }

pub Bookmark is store.Row { as_successor as "is_off_route" }

// ## How a condition stands

fn Circular.is_approved(self) -> Bool {
  claim result == @approver_has(:approved)

  @seals.last() is some(seal) and seal.opinion.verdict is :approved
}

pub fn Circular.progress_of(self, condition: Name) -> Progress {
  position = @progress.find_where(it => it.condition == condition)
    else return Progress { condition }
  @progress[position]
}

// Returns none if this revision isn't approved, or has no condition of that name.
pub fn Circular.standing_of(self, condition: Name) -> Standing? {
  claim (result is not none)
    == (@approver_has(:approved)
      and any seal in @seals { seal.holder == condition and seal.opinion.remark is not none })

  if not @is_approved() { return none }
  if not @seals.any(it => it.holder == condition and it.opinion.remark is not none) { return none }
  @progress_of(condition).standing
}

pub fn Circular.is_unsettled(self, condition: Name) -> Bool {
  @standing_of(condition) is some(standing) and not standing.is_settled
}

pub fn Circular.has_unsettled(self) -> Bool { @seals.any(seal => @is_unsettled(seal.holder)) }

pub fn Circular.has_condition(self, standing: Standing) -> Bool {
  @seals.any(seal => @standing_of(seal.holder) == standing)
}

// ## Who keeps a condition

// A condition's keeper is its stop's holder, or the approver's while that one isn't in the chart.
// While neither is, it's the *successor*, who would approve that cost for the author today.
pub spec fn Circular.is_keeper(self, chart: Chart, name: Name, condition: Name) -> Bool {
  approver = @route.approver.holder
  takes_over = not chart.has(approver) and chart.approver_for(@author, @cost) == name
  chart.has(name)
    and (name == condition or (not chart.has(condition) and (name == approver or takes_over)))
}

pub fn Circular.keeper_of(self, chart: Chart, condition: Name) -> Name? {
  claim every name: Name { (result == name) == @is_keeper(chart, name, condition) }

  // Nobody's leaving strands it, so long as the author has a superior whose limit covers the cost.
  claim if any name in chart.superiors(@author) { chart.may_approve(name, @cost) } {
    result is some(keeper) and chart.has(keeper)
  }

  if chart.has(condition) { condition } else { @keeper_for_leavers(chart) }
}

// Returns who keeps the conditions whose holders have left: the approver, or else the successor.
fn Circular.keeper_for_leavers(self, chart: Chart) -> Name? {
  if chart.has(@route.approver.holder) { return @route.approver.holder }
  chart.approver_for(@author, @cost)
}

// Whether this person is the successor, and has an unsettled condition on it to keep.
pub fn Circular.is_successor(self, chart: Chart, name: Name) -> Bool {
  claim if result {
    @status() is :approved_with_conditions and @all_have_agreed() and name != @author
  }

  name != @route.approver.holder
    and @keeper_for_leavers(chart) == name
    and @seals.any(seal => not chart.has(seal.holder) and @is_unsettled(seal.holder))
}

pub fn Circular.has_report_for(self, chart: Chart, keeper: Name) -> Bool {
  claim if result {
    @approver_has(:approved)
      and @all_have_agreed()
      and (@route.has(keeper) or @is_successor(chart, keeper))
  }

  claim if result { @status() is :approved_with_conditions }

  if not @is_approved() { return false }
  @seals.any(
    seal => @keeper_of(chart, seal.holder) == keeper
      and @standing_of(seal.holder) is some(:reported)
  )
}

// Whether this condition is unsettled, and this person is its keeper or the author.
pub fn Circular.concerns(self, chart: Chart, name: Name, condition: Name) -> Bool {
  (name == @author or @keeper_of(chart, condition) == name) and @is_unsettled(condition)
}

// ## Who has read a report

// Returns the bookmark that opening it now would leave.
fn Circular.bookmark_for(self, mandate: Mandate) -> Bookmark {
  as_successor = mandate.is_in_person() and not @route.has(mandate.actor)
  Bookmark { reader: mandate.actor, followup_count: @followup_count, as_successor }
}

fn Bookmark.has_same_owner(self, other: Bookmark) -> Bool {
  @reader == other.reader and @as_successor == other.as_successor
}

fn Circular.move_bookmark(edit self, mandate: Mandate) {
  bookmark = @bookmark_for(mandate)
  if @bookmarks.has(bookmark) { return }
  @bookmarks.retain(it => not it.has_same_owner(bookmark))
  @bookmarks.push(bookmark)
}

// Whether the actor has opened it, for that holder, since this condition's last follow-up.
fn Circular.is_read_by(self, mandate: Mandate, condition: Name) -> Bool {
  latest = @progress_of(condition).last_followup
  bookmark = @bookmark_for(mandate)
  @openings.has(Opening { reader: mandate.actor, holder: mandate.holder })
    and @bookmarks.any(it => it.has_same_owner(bookmark) and it.followup_count >= latest)
}

// ## Following one up

// Returns the mandate under which this person may send the update.
fn Circular.mandate_to_send(
  self,
  chart: Chart,
  attendance: Attendance,
  user: Name,
  update: Update,
) -> Mandate {
  if update.action is :reported {
    if user != @author { fail Refusal.not_author }
    return in_person(user)
  }

  if user == @author { fail Refusal.own }
  keeper = @keeper_of(chart, update.condition) else fail Refusal.not_keeper
  if update.action is :waived and user != keeper { fail Refusal.not_keeper }
  attendance.mandate(chart, user, keeper) else fail Refusal.not_keeper
}

fn Circular.set_progress(edit self, progress: Progress) {
  claim every name: Name {
    @progress_of(name)
      == if name == progress.condition { progress } else { (old self).progress_of(name) }
  }

  if @progress.find_where(it => it.condition == progress.condition) is some(position) {
    @progress[position] = progress
  } else {
    @progress.push(progress)
  }
}

pub spec fn Circular.accepts_update(
  self,
  chart: Chart,
  attendance: Attendance,
  user: Name,
  update: Update,
) -> Bool {
  standing = @standing_of(update.condition) else return false
  progress = @progress_of(update.condition)
  match update.action {
    :reported => user == @author and standing is :outstanding and progress.report_count < 10
    :waived => @is_keeper(chart, user, update.condition) and standing is :outstanding | :reported
    :cleared | :refused => standing is :reported
      and user != @author
      and @keeper_of(chart, update.condition) is some(keeper)
      and attendance.may_act(chart, user, keeper)
      and @openings.has(Opening { reader: user, holder: keeper })
      and any bookmark in @bookmarks {
        bookmark.reader == user
          and bookmark.as_successor == (user == keeper and not @route.has(user))
          and bookmark.followup_count >= progress.last_followup
      }
  }
}

// Returns the follow-up, for the caller to save.
pub fn Circular.follow_up(
  edit self,
  chart: Chart,
  attendance: Attendance,
  user: Name,
  update: Update,
  now: Moment,
) -> Followup {
  claim succeeds == (old self).accepts_update(chart, attendance, user, update)

  // Nobody can answer a new report on the strength of an earlier opening.
  claim if succeeds {
    every bookmark in @bookmarks {
      bookmark.followup_count < @progress_of(update.condition).last_followup
    }
  }

  claim every other: Name {
    other == update.condition or @progress_of(other) == (old self).progress_of(other)
  }

  // A settled condition stays settled.
  claim every earlier in old @progress {
    if earlier.standing.is_settled { @progress.has(earlier) }
  }

  claim if succeeds { (old self).status() is :approved_with_conditions }

  if @is_superseded { fail Refusal.stale }
  standing = @standing_of(update.condition) else fail Refusal.no_condition
  mandate = @mandate_to_send(chart, attendance, user, update)
  if standing.is_settled { fail Refusal.settled }
  var progress = @progress_of(update.condition)
  match update.action {
    :reported => {
      if standing is :reported { fail Refusal.reported }
      if progress.report_count >= max_reports { fail Refusal.too_many_reports }
      progress.report_count += 1
    }
    :cleared | :refused => {
      if standing is not :reported { fail Refusal.unreported }
      if not @is_read_by(mandate, update.condition) { fail Refusal.unopened }
    }
    :waived => {}
  }

  @followup_count += 1
  progress.standing = update.action.outcome
  progress.last_followup = @followup_count
  @set_progress(progress)
  Followup { giver: user, holder: mandate.holder, update, at: now, away_by: mandate.away_by }
}
