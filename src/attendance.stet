// Who is away, and so who may act for whom.
import server/store
import ./chart { Chart }
import ./refusal { Refusal }
import ./terms { Name }

pub data Absence { declared_by: Name, since: Moment }

pub type Attendance { absences: store.Table<Name, Absence> = store.Table() }

pub Attendance is store.Tables

pub fn Attendance.new() -> Attendance { Attendance {} }

// Shows that `actor` may act in the name of `holder`. Only this module can make one.
pub check Mandate {
  pub actor: Name,
  pub holder: Name,
  pub away_by: Name?,  // For a deputy, who declared the absence that allows it.
}

pub fn in_person(name: Name) -> Mandate { Mandate { actor: name, holder: name, away_by: none } }

pub fn Mandate.is_in_person(self) -> Bool { @actor == @holder }

pub spec fn Attendance.is_away(self, name: Name) -> Bool { @absences.row(name) is not none }

pub spec fn Attendance.may_act(self, chart: Chart, actor: Name, holder: Name) -> Bool {
  actor == holder or (@is_away(holder) and chart.is_deputy(actor, holder))
}

// Who declared the absence that's now in force.
pub spec fn Attendance.declarer(self, name: Name) -> Name? { @absences.row(name)?.declared_by }

pub fn Attendance.mandate(self, chart: Chart, actor: Name, holder: Name) -> Mandate? {
  claim if result is some(given) {
    given.actor == actor
      and given.holder == holder
      and given.away_by == if actor == holder { none } else { @declarer(holder) }
  }

  claim (result is not none) == @may_act(chart, actor, holder)

  if actor == holder { return in_person(actor) }
  absence = try @absences.get(holder)
  if not chart.is_deputy(actor, holder) { return none }
  Mandate { actor, holder, away_by: absence.declared_by }
}

// Returns the actor's own mandate, and then one for each absent person whose deputy they are.
pub fn Attendance.mandates(self, chart: Chart, actor: Name) -> List<Mandate> {
  claim every given in result {
    given.actor == actor and @may_act(chart, actor, given.holder)
  }

  absent_others = @absentees(chart).map(it => it.0).filter(name => name != actor)
  ([actor] + absent_others).filter_map(holder => @mandate(chart, actor, holder))
}

// An absence outlasts its person's place in the chart, and nobody can then end it.
pub fn Attendance.absentees(self, chart: Chart) -> List<(Name, Absence)> {
  @absences.all().to_list().filter(((name, _)) => chart.has(name))
}

pub fn Attendance.mark_away(edit self, chart: Chart, user: Name, person: Name, now: Moment) {
  check_may_mark(chart, user, person)
  if not @absences.has(person) {
    @absences.put(person, Absence { declared_by: user, since: now })
  }
}

pub fn Attendance.mark_back(edit self, chart: Chart, user: Name, person: Name) {
  check_may_mark(chart, user, person)
  @absences.remove(person)
}

// Someone who falls ill can't say so here, so a superior may. A superior who is also their deputy
// may not, or they could hand themselves the seal.
fn check_may_mark(chart: Chart, user: Name, person: Name) {
  if user == person { return }
  if not chart.superiors(person).has(user) or chart.is_deputy(user, person) {
    fail Refusal.not_superior
  }
}
