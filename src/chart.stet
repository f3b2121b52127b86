// The organization chart, which the operator writes and the server reads once, as it starts.
import json { Json }
import ./terms { Name, Yen }

pub data Person {
  name: Name,
  boss: Name? = none,
  limit: Yen? = none,         // The most that they may approve. With none, they approve nothing.
  deputies: List<Name> = [],  // Any of these may act for them while they're away.
}

pub data Department {
  name: Name,
  head: Name,
  // From this cost up, it's consulted even if the author leaves it out.
  consulted_from: Yen? = none,
}

pub data ChartFile is Json { people: List<Person>, departments: List<Department> = [] }

// Every name in a Chart is one of its people's, and nobody is their own superior.
pub type Chart {
  people: Map<Name, Person>,
  pub readonly departments: List<Department>,
  // The people as the operator wrote them. Claims use this, so that they don't rest on the lookups.
  pub readonly listed: ProofOnly<List<Person>>,
}
  claim every person in @listed { @people.get(person.name) == person }
  claim every name, person in @people { person.name == name and @listed.has(person) }

pub data BadChart { why: Text }

pub fn Chart.new(file: ChartFile) -> Chart fails BadChart {
  claim if succeeds {
    result.listed == file.people and result.departments == file.departments
  }

  var people = Map<Name, Person>(), department_names = Set<Name>()
  for at, person in file.people {
    invariant every done in file.people[..at] { people.get(done.name) == done }

    if people.has(person.name) { fail BadChart { why: "{person.name} is listed twice" } }
    people[person.name] = person
  }

  for person in file.people {
    if person.boss is some(boss) { check_listed(people, boss) }
    for deputy in person.deputies { check_listed(people, deputy) }
    if person.deputies.has(person.name) {
      fail BadChart { why: "{person.name} is their own deputy" }
    }
  }

  for department in file.departments {
    check_listed(people, department.head)
    if not department_names.add(department.name) {
      fail BadChart { why: "{department.name} is listed twice" }
    }
  }

  for person in file.people { check_line_ends(people, person) }

  Chart { people, departments: file.departments, listed: proof_only(file.people) }
}

fn check_listed(people: Map<Name, Person>, name: Name) {
  if not people.has(name) { fail BadChart { why: "{name} isn't among the people" } }
}

fn check_line_ends(people: Map<Name, Person>, person: Person) {
  var boss = person.boss
  for _ in 0..people.size { boss = people.get(boss else return)?.boss }

  fail BadChart { why: "the bosses above {person.name} form a circle" }
}

pub fn Chart.has(self, name: Name) -> Bool {
  claim result == any person in @listed { person.name == name }

  @people.has(name)
}

pub fn Chart.is_head(self, name: Name) -> Bool {
  claim result == any department in @departments { department.head == name }

  @departments.any(it => it.head == name)
}

pub fn Chart.is_deputy(self, name: Name, holder: Name) -> Bool {
  claim result == any person in @listed { person.name == holder and person.deputies.has(name) }

  @people.get(holder) is some(person) and person.deputies.has(name)
}

pub fn Chart.may_approve(self, name: Name, cost: Yen) -> Bool {
  claim result == any person in @listed { person.name == name and cost <= (person.limit else -1) }

  @people.get(name) is some(person) and person.limit is some(limit) and cost <= limit
}

pub fn Chart.has_limit(self, name: Name) -> Bool {
  claim result == any person in @listed { person.name == name and person.limit is not none }

  @people.get(name) is some(person) and person.limit is not none
}

pub spec fn Chart.boss_of(self, name: Name) -> Name? {
  claim every person in @listed {
    if person.name == name { result == person.boss }
  }

  claim result is none or any person in @listed { person.name == name }

  @people.get(name)?.boss
}

// Whether each of these people is followed by their boss, up to someone who has none.
pub spec fn Chart.is_line(self, names: [Name]) -> Bool {
  every i in 0..names.size { @boss_of(names[i]) == names.get(i + 1) }
}

// Returns a person's boss, then that one's boss, and so on to the top.
pub fn Chart.superiors(self, name: Name) -> List<Name> {
  claim result.get(0) == @boss_of(name) and @is_line(result)

  // Nobody is their own superior, or is listed twice.
  claim not result.has(name)
  claim every i in 0..result.size {
    every j in 0..i { result[j] != result[i] }
  }

  var superiors = List<Name>(), next = @people.get(name)?.boss
  while next is some(boss) {
    invariant next == @boss_of(superiors.last() else name)
    invariant every i in 0..superiors.size - 1 { @boss_of(superiors[i]) == superiors.get(i + 1) }

    superiors.push(boss)
    next = @people.get(boss)?.boss
  }

  prove every i in 0..superiors.size {
    every j in 0..i { superiors[j] != superiors[i] }
  } by {
    line_never_repeats(self, superiors, j, i)
  }

  superiors
}

// Returns the author's nearest superior whose limit covers the cost.
pub fn Chart.approver_for(self, author: Name, cost: Yen) -> Name? {
  claim if @superiors(author) returns above {
    every name: Name {
      (result == name) == any i in 0..above.size {
        above[i] == name
          and @may_approve(name, cost)
          and every j in 0..i { not @may_approve(above[j], cost) }
      }
    }
  }

  line = @superiors(author)
  line.first_where(name => @may_approve(name, cost))
}

// If two places in a line had the same person, so would the next two, and the line would never end.
proof fn line_never_repeats(chart: Chart, line: [Name], low: Int, high: Int) {
  require chart.is_line(line), 0 <= low < high < line.size
  decreases line.size - high
  claim line[low] != line[high]

  if high + 1 < line.size { line_never_repeats(chart, line, low + 1, high + 1) }
}
