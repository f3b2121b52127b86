// The organization chart, which the operator writes and the server reads once, as it starts.
import json { Json }
import ./terms { Name, Yen }

pub data Person {
  name: Name,
  boss: Name? = none,
  limit: Yen? = none,         // The most that they may approve. With none, they approve nothing.
  deputies: List<Name> = [],  // Any of these may act for them while they're away.
}

pub data Department {
  name: Name,
  head: Name,
  // From this cost up, it's consulted even if the author leaves it out.
  consulted_from: Yen? = none,
}

pub data ChartFile is Json { people: List<Person>, departments: List<Department> = [] }

// Every name in a Chart is one of its people's, and nobody is their own superior.
pub type Chart { people: Map<Name, Person>, pub readonly departments: List<Department> }

pub data BadChart { why: Text }

pub fn Chart.new(file: ChartFile) -> Chart fails BadChart {
  var people = Map<Name, Person>(), department_names = Set<Name>()
  for person in file.people {
    if people.has(person.name) { fail BadChart { why: "{person.name} is listed twice" } }
    people[person.name] = person
  }

  for person in file.people {
    if person.boss is some(boss) { check_listed(people, boss) }
    for deputy in person.deputies { check_listed(people, deputy) }
    if person.deputies.has(person.name) {
      fail BadChart { why: "{person.name} is their own deputy" }
    }
  }

  for department in file.departments {
    check_listed(people, department.head)
    if not department_names.add(department.name) {
      fail BadChart { why: "{department.name} is listed twice" }
    }
  }

  for person in file.people { check_line_ends(people, person) }

  Chart { people, departments: file.departments }
}

fn check_listed(people: Map<Name, Person>, name: Name) {
  if not people.has(name) { fail BadChart { why: "{name} isn't among the people" } }
}

fn check_line_ends(people: Map<Name, Person>, person: Person) {
  var boss = person.boss
  for _ in 0..people.size { boss = people.get(boss else return)?.boss }

  fail BadChart { why: "the bosses above {person.name} form a circle" }
}

pub fn Chart.has(self, name: Name) -> Bool { @people.has(name) }

pub fn Chart.is_head(self, name: Name) -> Bool { @departments.any(it => it.head == name) }

pub fn Chart.is_deputy(self, name: Name, holder: Name) -> Bool {
  @people.get(holder) is some(person) and person.deputies.has(name)
}

pub fn Chart.may_approve(self, name: Name, cost: Yen) -> Bool {
  @people.get(name) is some(person) and person.limit is some(limit) and cost <= limit
}

// Returns a person's boss, then that one's boss, and so on to the top.
pub fn Chart.superiors(self, name: Name) -> List<Name> {
  var superiors = List<Name>(), next = @people.get(name)?.boss
  while next is some(boss) {
    superiors.push(boss)
    next = @people.get(boss)?.boss
  }

  superiors
}
