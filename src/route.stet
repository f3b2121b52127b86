// Works out who has to read a proposal, in what order, and who decides it.
import ./chart { Chart, Department }
import ./refusal { Refusal }
import ./terms { Name, Yen }

pub type Role = manager | consultant | approver

// One person's place on a route. Stops with the same step read in parallel.
pub data Stop {
  holder: Name,
  role: Role,
  step: Int,
  departments: List<Name>,  // The affected departments that the holder speaks for.
}

// The approver has no other stop, or they'd see the proposal early.
pub data Route { consulted: List<Stop>, approver: Stop }
  where consulted.all(stop => stop.holder != approver.holder)

pub fn Route.stops(self) -> List<Stop> { @consulted + [@approver] }

pub fn Route.has(self, name: Name) -> Bool {
  name == @approver.holder or @consulted.any(stop => stop.holder == name)
}

// ## What a route has to be

pub spec fn is_adequate(
  route: Route,
  chart: Chart,
  author: Name,
  cost: Yen,
  named: [Name],
  has_objected: fn(Name) -> Bool,
) -> Bool {
  route.climbs_from(chart, author)
    and route.ends_at_first_limit(chart, cost)
    and route.consults_departments(chart, author, cost, named, has_objected)
    and route.lists_departments(chart, cost, named, has_objected)
    and route.has_distinct_people(author)
    and route.has_steps_in_order()
    and route.consults_after_own_head(chart, author)
}

spec fn managers_among(stops: [Stop]) -> [Name] {
  stops.filter(stop => stop.role is :manager).map(stop => stop.holder)
}

// It goes from the author to the approver by way of each one's boss, and skips nobody.
spec fn Route.climbs_from(self, chart: Chart, author: Name) -> Bool {
  line = [author] + managers_among(@consulted) + [@approver.holder]
  every i in 1..line.size { chart.boss_of(line[i - 1]) == line[i] }
}

spec fn Route.ends_at_first_limit(self, chart: Chart, cost: Yen) -> Bool {
  chart.may_approve(@approver.holder, cost)
    and every manager in managers_among(@consulted) { not chart.may_approve(manager, cost) }
}

spec fn is_affected(
  department: Department,
  cost: Yen,
  named: [Name],
  has_objected: fn(Name) -> Bool,
) -> Bool {
  named.has(department.name)
    or has_objected(department.name)
    or (department.consulted_from is some(low) and low <= cost)
}

// Each affected department's head is on it or is the author, and nobody else is added.
spec fn Route.consults_departments(
  self,
  chart: Chart,
  author: Name,
  cost: Yen,
  named: [Name],
  has_objected: fn(Name) -> Bool,
) -> Bool {
  has_all = every department in chart.departments {
    if is_affected(department, cost, named, has_objected) {
      department.head == author or @has(department.head)
    }
  }

  has_all and every stop in @consulted {
    stop.role is :manager or any department in chart.departments {
      stop.role is :consultant
        and department.head == stop.holder
        and is_affected(department, cost, named, has_objected)
    }
  }
}

// A stop lists just the affected departments that its holder heads. Objections are traced by these.
spec fn Route.lists_departments(
  self,
  chart: Chart,
  cost: Yen,
  named: [Name],
  has_objected: fn(Name) -> Bool,
) -> Bool {
  affected = chart.departments.filter(it => is_affected(it, cost, named, has_objected))
  lists_own(@approver, affected) and every stop in @consulted { lists_own(stop, affected) }
}

spec fn lists_own(stop: Stop, affected: [Department]) -> Bool {
  opaque

  stop.departments == affected.filter(it => it.head == stop.holder).map(it => it.name)
}

spec fn Route.has_distinct_people(self, author: Name) -> Bool {
  not @has(author) and have_distinct_holders(@consulted)
}

spec fn have_distinct_holders(stops: [Stop]) -> Bool {
  every i in 0..stops.size {
    every j in 0..i { stops[j].holder != stops[i].holder }
  }
}

spec fn Route.has_steps_in_order(self) -> Bool {
  are_in_order(@consulted) and every stop in @consulted { stop.step < @approver.step }
}

// The consultants share one step, and everyone else has their own.
spec fn are_in_order(stops: [Stop]) -> Bool {
  every i in 0..stops.size {
    every j in 0..i {
      if stops[j].role is :consultant and stops[i].role is :consultant {
        stops[j].step == stops[i].step
      } else {
        stops[j].step < stops[i].step
      }
    }
  }
}

// The consultants come straight after the first department head, counting from the author, or after
// all of the managers if there's none.
spec fn Route.consults_after_own_head(self, chart: Chart, author: Name) -> Bool {
  first = @consulted.find_where(stop => stop.role is :consultant) else return true
  line = [author] + managers_among(@consulted)
  first == (line.find_where(name => chart.is_head(name)) else (line.size - 1))
}

// ## Deriving one

// The approver is the author's nearest superior whose limit covers the cost. Before them come:
// 1. the managers up to the head of the author's department, one at a time
// 2. the heads of the affected departments, in parallel
// 3. the remaining managers below the approver, one at a time
// `objectors` are the departments that have objected to an earlier revision.
pub fn derive(chart: Chart, author: Name, cost: Yen, named: [Name], objectors: Set<Name>) -> Route
    fails Refusal {
  claim if succeeds {
    is_adequate(result, chart, author, cost, named, name => objectors.has(name))
  }

  // It's refused only for naming an unknown department, or a cost that no superior may approve.
  claim if fails { fails Refusal.no_department or fails Refusal.no_approver }
  claim if every name in named { chart.departments.any(it => it.name == name) } {
    succeeds == any name in chart.superiors(author) { chart.may_approve(name, cost) }
  }

  affected = affected_departments(chart, cost, named, objectors)
  line = chart.superiors(author)
  rank = line.find_where(name => chart.may_approve(name, cost)) else fail Refusal.no_approver
  managers = line[..rank]
  inside = managers_in_department(chart, author, managers)

  var consulted = List<Stop>()
  add_managers(edit consulted, managers[..inside], affected)
  add_consultants(edit consulted, author, line[..=rank], affected)
  spec early = consulted
  add_managers(edit consulted, managers[inside..], affected)
  approver = stop_for(line[rank], :approver, next_step(consulted), affected)
  route = Route { consulted, approver }

  // The proof says what each of the three stretches holds, and the rules follow from that.
  spec stops = route.consulted
  prove is_adequate(route, chart, author, cost, named, name => objectors.has(name)) by {
    prove every i in 0..inside { stops[i].role is :manager and stops[i].holder == line[i] }
    prove every i in inside..early.size { is_consultant(stops[i], author, line[..=rank], affected) }
    prove every i in early.size..stops.size {
      stops[i].role is :manager and stops[i].holder == line[inside + i - early.size]
    }

    prove every it in affected {
      it.head == author or it.head == line[rank] or stops.any(stop => stop.holder == it.head)
    }

    prove every stop in stops {
      stop.role is :manager or is_consultant(stop, author, line[..=rank], affected)
    }

    prove have_distinct_holders(stops)
    prove managers_among(stops) == managers
    prove route.ends_at_first_limit(chart, cost)
    prove route.consults_departments(chart, author, cost, named, name => objectors.has(name))
    prove route.lists_departments(chart, cost, named, name => objectors.has(name))
    prove route.has_distinct_people(author)
    prove (stops.find_where(stop => stop.role is :consultant) else inside) == inside
  }

  route
}

fn add_managers(edit stops: List<Stop>, managers: [Name], affected: [Department]) {
  claim (old stops).is_prefix_of(stops) and stops.size == old stops.size + managers.size
  claim every i in old stops.size..stops.size {
    stops[i].role is :manager and stops[i].holder == managers[i - old stops.size]
  }

  claim every i in old stops.size..stops.size { lists_own(stops[i], affected) }
  claim every manager in managers { stops.any(stop => stop.holder == manager) }
  claim managers_among(stops) == managers_among(old stops) + managers
  claim if are_in_order(old stops) { are_in_order(stops) }

  for at, manager in managers {
    invariant (old stops).is_prefix_of(stops) and stops.size == old stops.size + at
    invariant every i in old stops.size..stops.size {
      stops[i].role is :manager and stops[i].holder == managers[i - old stops.size]
    }

    invariant every i in old stops.size..stops.size { lists_own(stops[i], affected) }
    invariant every done in managers[..at] { stops.any(stop => stop.holder == done) }
    invariant managers_among(stops) == managers_among(old stops) + managers[..at]
    invariant if are_in_order(old stops) { are_in_order(stops) }

    stops.push(stop_for(manager, :manager, next_step(stops), affected))
  }
}

spec fn is_consultant(stop: Stop, author: Name, superiors: [Name], affected: [Department]) -> Bool {
  stop.role is :consultant
    and stop.holder != author
    and not superiors.has(stop.holder)
    and affected.any(it => it.head == stop.holder)
}

// Adds the heads who aren't heard already, as the author or as one of their superiors.
fn add_consultants(
  edit stops: List<Stop>,
  author: Name,
  superiors: [Name],
  affected: [Department],
) {
  proved require every stop in stops { stop.role is :manager }
  proved require are_in_order(stops) and have_distinct_holders(stops)
  claim (old stops).is_prefix_of(stops) and managers_among(stops) == managers_among(old stops)
  claim are_in_order(stops) and have_distinct_holders(stops)
  claim every i in old stops.size..stops.size { lists_own(stops[i], affected) }
  claim every i in old stops.size..stops.size {
    is_consultant(stops[i], author, superiors, affected)
  }

  claim every it in affected {
    it.head == author or superiors.has(it.head) or stops.any(stop => stop.holder == it.head)
  }

  step = next_step(stops)
  for department in affected {
    invariant every stop in stops {
      if stop.role is :consultant { stop.step == step } else { stop.step < step }
    }

    head = department.head
    is_heard = head == author or superiors.has(head) or stops.any(stop => stop.holder == head)
    if not is_heard { stops.push(stop_for(head, :consultant, step, affected)) }
  }
}

// An objector that has left the chart is skipped.
fn affected_departments(
  chart: Chart,
  cost: Yen,
  named: [Name],
  objectors: Set<Name>,
) -> List<Department> {
  claim succeeds == every name in named { chart.departments.any(it => it.name == name) }
  claim if fails { fails Refusal.no_department }
  claim if succeeds {
    result
      == chart.departments.filter(it => is_affected(it, cost, named, name => objectors.has(name)))
  }

  for name in named {
    if not chart.departments.any(it => it.name == name) { fail Refusal.no_department }
  }

  chart.departments.filter(it => {
    named.has(it.name)
      or objectors.has(it.name)
      or (it.consulted_from is some(threshold) and cost >= threshold)
  })
}

// Counts the managers up to and including the head of the author's department.
fn managers_in_department(chart: Chart, author: Name, managers: [Name]) -> Size {
  claim result == (([author] + managers).find_where(name => chart.is_head(name)) else managers.size)

  if chart.is_head(author) { return 0 }
  head_position = managers.find_where(name => chart.is_head(name)) else return managers.size
  head_position + 1
}

fn next_step(stops: [Stop]) -> Int { (stops.last()?.step else 0) + 1 }

fn stop_for(holder: Name, role: Role, step: Int, affected: [Department]) -> Stop {
  departments = affected.filter(it => it.head == holder).map(it => it.name)
  Stop { holder, role, step, departments }
}
