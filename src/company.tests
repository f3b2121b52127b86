// The company that the tests share. Its limits are in yen.
//
//   kato, 1,000,000,000
//   ├ mori, 10,000,000
//   │ ├ sato, 1,000,000, head of sales
//   │ │ ├ ito
//   │ │ └ suzuki, 100,000
//   │ │   └ tanaka
//   │ └ ueda, 1,000,000, head of it
//   ├ abe, 1,000,000, head of finance, which is consulted from 1,000,000
//   │ └ ono
//   └ hara, head of legal
import json
import ./chart { Chart, ChartFile }

pub const chart_json: Str = embed "../example/chart.json"

pub const people: List<Text> = [
  "kato", "mori", "sato", "ito", "suzuki", "tanaka", "ueda", "abe", "ono", "hara",
]

pub fn example_file() -> ChartFile {
  json.decode<ChartFile>(chart_json) catch _ { panic("the example chart is well formed") }
}

pub fn example_chart() -> Chart {
  Chart(example_file()) catch _ { panic("the example chart is valid") }
}
