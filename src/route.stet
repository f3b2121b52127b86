// Works out who has to read a proposal, in what order, and who decides it.
import ./chart { Chart, Department }
import ./refusal { Refusal }
import ./terms { Name, Yen }

pub type Role = manager | consultant | approver

// One person's place on a route. Stops with the same step read in parallel.
pub data Stop {
  holder: Name,
  role: Role,
  step: Int,
  departments: List<Name>,  // The affected departments that the holder speaks for.
}

// The approver has no other stop, or they'd see the proposal early.
pub data Route { consulted: List<Stop>, approver: Stop }
  where consulted.all(stop => stop.holder != approver.holder)

pub fn Route.stops(self) -> List<Stop> { @consulted + [@approver] }

pub fn Route.has(self, name: Name) -> Bool {
  name == @approver.holder or @consulted.any(stop => stop.holder == name)
}

// The approver's limit covers the cost, and each department that's named, or whose threshold the
// cost reaches, has its head on the route or as the author.
pub spec fn is_adequate(
  route: Route,
  chart: Chart,
  author: Name,
  cost: Yen,
  named: [Name],
) -> Bool {
  chart.may_approve(route.approver.holder, cost) and every department in chart.departments {
    if named.has(department.name) or (department.consulted_from is some(low) and low <= cost) {
      department.head == author
        or department.head == route.approver.holder
        or any stop in route.consulted { stop.holder == department.head }
    }
  }
}

// The approver is the author's nearest superior whose limit covers the cost. Before them come:
// 1. the managers up to the head of the author's department, one at a time
// 2. the heads of the affected departments, in parallel
// 3. the remaining managers below the approver, one at a time
pub fn derive(chart: Chart, author: Name, cost: Yen, named: [Name]) -> Route fails Refusal {
  claim if succeeds { is_adequate(result, chart, author, cost, named) }

  affected = affected_departments(chart, cost, named)
  line = chart.superiors(author)
  rank = line.find_where(name => chart.may_approve(name, cost)) else fail Refusal.no_approver
  managers = line[..rank]
  inside = managers_in_department(chart, author, managers)

  var consulted = List<Stop>()
  for at, manager in managers[..inside] {
    invariant every done in managers[..at] { consulted.any(stop => stop.holder == done) }

    consulted.push(stop_for(manager, :manager, next_step(consulted), affected))
  }

  parallel_step = next_step(consulted)
  for at, department in affected {
    invariant every done in affected[..at] {
      done.head == author
        or line[..=rank].has(done.head)
        or consulted.any(stop => stop.holder == done.head)
    }

    head = department.head
    is_heard =
      head == author or line[..=rank].has(head) or consulted.any(stop => stop.holder == head)
    if not is_heard {
      consulted.push(stop_for(head, :consultant, parallel_step, affected))
    }
  }

  for at, manager in managers[inside..] {
    invariant every done in affected {
      done.head == author
        or line[..=rank].has(done.head)
        or consulted.any(stop => stop.holder == done.head)
    }

    invariant every done in managers[..inside + at] { consulted.any(stop => stop.holder == done) }

    consulted.push(stop_for(manager, :manager, next_step(consulted), affected))
  }

  approver = stop_for(line[rank], :approver, next_step(consulted), affected)
  Route { consulted, approver }
}

fn affected_departments(chart: Chart, cost: Yen, named: [Name]) -> List<Department> {
  for name in named {
    if not chart.departments.any(it => it.name == name) { fail Refusal.no_department }
  }

  chart.departments.filter(it => {
    named.has(it.name) or (it.consulted_from is some(threshold) and cost >= threshold)
  })
}

// Counts the managers up to and including the head of the author's department.
fn managers_in_department(chart: Chart, author: Name, managers: [Name]) -> Size {
  if chart.is_head(author) { return 0 }
  head_position = managers.find_where(name => chart.is_head(name)) else return managers.size
  head_position + 1
}

fn next_step(stops: [Stop]) -> Int { (stops.last()?.step else 0) + 1 }

fn stop_for(holder: Name, role: Role, step: Int, affected: [Department]) -> Stop {
  departments = affected.filter(it => it.head == holder).map(it => it.name)
  Stop { holder, role, step, departments }
}
