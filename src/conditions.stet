// Follows up the conditions on an approved circular. Each is named by its stop's holder, and stands
// as its last follow-up left it.
part of circular

const max_reports = 10

pub table Standing | is_settled: Bool {
  outstanding      | false
  reported         | false
  waived           | true
}

pub table Action | outcome: Standing {
  reported       | :reported
  waived         | :waived
}

// What a request says about a condition. The remark is a report's evidence, or else a reason.
pub data Update { condition: Name, action: Action, remark: Phrase? = none }

pub data Followup {
  giver: Name,
  holder: Name,  // In whose name it's given: the author's for a report, or else the keeper's.
  update: Update,
  at: Moment,
}

// ## How a condition stands

fn Circular.is_approved(self) -> Bool {
  @seals.last() is some(seal) and seal.opinion.verdict is :approved
}

// Returns none if this revision isn't approved, or has no condition of that name.
pub fn Circular.standing_of(self, condition: Name) -> Standing? {
  if not @is_approved() { return none }
  if not @seals.any(it => it.holder == condition and it.opinion.remark is not none) { return none }
  latest = @followups.last_where(it => it.update.condition == condition) else return :outstanding
  latest.update.action.outcome
}

pub fn Circular.is_unsettled(self, condition: Name) -> Bool {
  @standing_of(condition) is some(standing) and not standing.is_settled
}

// Returns none while both its holder and the approver are out of the chart.
pub fn Circular.keeper_of(self, chart: Chart, condition: Name) -> Name? {
  if chart.has(condition) { return condition }
  if chart.has(@route.approver.holder) { @route.approver.holder } else { none }
}

// ## Following one up

// Returns the mandate under which this person may send the update.
fn Circular.mandate_to_send(
  self,
  chart: Chart,
  attendance: Attendance,
  user: Name,
  update: Update,
) -> Mandate {
  if update.action is :reported {
    if user != @author { fail Refusal.not_author }
    return in_person(user)
  }

  if user == @author { fail Refusal.own }
  keeper = @keeper_of(chart, update.condition) else fail Refusal.not_keeper
  if update.action is :waived and user != keeper { fail Refusal.not_keeper }
  attendance.mandate(chart, user, keeper) else fail Refusal.not_keeper
}

fn Circular.report_count(self, condition: Name) -> Int {
  @followups.count(it => it.update.condition == condition and it.update.action is :reported)
}

pub fn Circular.follow_up(
  edit self,
  chart: Chart,
  attendance: Attendance,
  user: Name,
  update: Update,
  now: Moment,
) {
  if @is_superseded { fail Refusal.stale }
  standing = @standing_of(update.condition) else fail Refusal.no_condition
  mandate = @mandate_to_send(chart, attendance, user, update)
  if standing.is_settled { fail Refusal.settled }
  match update.action {
    :reported => {
      if standing is :reported { fail Refusal.reported }
      if @report_count(update.condition) >= max_reports { fail Refusal.too_many_reports }
    }
    :waived => {}
  }

  @followups.push(Followup { giver: user, holder: mandate.holder, update, at: now })
}
