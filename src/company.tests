// The company that the tests share. Its limits are in yen.
//
//   kato, 1,000,000,000
//   ├ mori, 10,000,000
//   │ ├ sato, 1,000,000, head of sales
//   │ │ ├ ito
//   │ │ └ suzuki, 100,000
//   │ │   └ tanaka
//   │ └ ueda, 1,000,000, head of it
//   ├ abe, 1,000,000, head of finance, which is consulted from 1,000,000
//   │ └ ono
//   └ hara, head of legal
import json
import ./chart { Chart, ChartFile }
import ./terms { Name }

pub const chart_json: Str = embed "../example/chart.json"

pub const people: List<Text> = [
  "kato", "mori", "sato", "ito", "suzuki", "tanaka", "ueda", "abe", "ono", "hara",
]

pub fn example_file() -> ChartFile {
  json.decode<ChartFile>(chart_json) catch _ { panic("the example chart is well formed") }
}

pub fn example_chart() -> Chart {
  Chart(example_file()) catch _ { panic("the example chart is valid") }
}

// The leaver's boss takes over their people, and their departments too if there's no new head.
pub fn without(take file: ChartFile, leaver: Str, new_head: Name? = none) -> ChartFile {
  heir = file.people.first_where(it => it.name == leaver)?.boss else return file
  file.people.retain(it => it.name != leaver)
  for edit person in file.people {
    if person.boss is some(boss) and boss == leaver { person.boss = heir }
    person.deputies.retain(name => name != leaver)
  }

  for edit department in file.departments {
    if department.head == leaver { department.head = new_head else heir }
  }

  file
}
