// The company that the tests share. Its limits are in yen.
//
//   kato, 1,000,000,000
//   ├ mori, 10,000,000
//   │ ├ sato, 1,000,000, head of sales
//   │ │ ├ ito
//   │ │ └ suzuki, 100,000
//   │ │   └ tanaka
//   │ └ ueda, 1,000,000, head of it
//   ├ abe, 1,000,000, head of finance, which is consulted from 1,000,000
//   │ └ ono
//   └ hara, head of legal
import json
import ./chart { Chart, ChartFile }
import ./terms { Name, Yen }

pub const chart_json: Str = embed "../example/chart.json"

pub const people: List<Text> = [
  "kato", "mori", "sato", "ito", "suzuki", "tanaka", "ueda", "abe", "ono", "hara",
]

pub fn example_file() -> ChartFile {
  json.decode<ChartFile>(chart_json) catch _ { panic("the example chart is well formed") }
}

pub fn example_chart() -> Chart {
  Chart(example_file()) catch _ { panic("the example chart is valid") }
}

// The leaver's boss takes over their people, and their departments too if there's no new head.
pub fn without(take file: ChartFile, leaver: Str, new_head: Name? = none) -> ChartFile {
  heir = file.people.first_where(it => it.name == leaver)?.boss else return file
  file.people.retain(it => it.name != leaver)
  for edit person in file.people {
    if person.boss is some(boss) and boss == leaver { person.boss = heir }
    person.deputies.retain(name => name != leaver)
  }

  for edit department in file.departments {
    if department.head == leaver { department.head = new_head else heir }
  }

  file
}

// One way in which a test's chart differs from the example.
pub type Change =
  | leaves(Name)  // Their people go to their boss, and their departments to ono.
  | boss(person: Name, boss: Name)
  | limit(person: Name, limit: Yen)
  | deputy(person: Name, deputy: Name)
  | head(department: Name, head: Name)
  | closes(department: Name)

pub fn example_with(changes: [Change]) -> ChartFile {
  var file = example_file()
  for change in changes {
    match change {
      :leaves(name) => file = without(file, name, new_head: "ono")
      :boss(name, boss) => file.people[person_at(file, name)].boss = boss
      :limit(name, limit) => file.people[person_at(file, name)].limit = limit
      :deputy(name, deputy) => file.people[person_at(file, name)].deputies.push(deputy)
      :head(name, head) => file.departments[department_at(file, name)].head = head
      :closes(name) => _ = file.departments.remove(department_at(file, name))
    }
  }

  file
}

fn person_at(file: ChartFile, name: Name) -> Int {
  file.people.find_where(it => it.name == name) else panic("the chart has no such person")
}

fn department_at(file: ChartFile, name: Name) -> Int {
  file.departments.find_where(it => it.name == name) else panic("the chart has no such department")
}
