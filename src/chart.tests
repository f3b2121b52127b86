import ./company { example_chart }

fn problem(people: List<Person>, departments: List<Department> = []) -> Text {
  _ = Chart(ChartFile { people, departments }) catch e { return e.why }
  "none"
}

test "superiors are listed from the nearest to the top" {
  chart = example_chart()
  expect chart.superiors("tanaka") == ["suzuki", "sato", "mori", "kato"]
  expect chart.superiors(each("kato", "nobody")).is_empty()
}

test "a chart that doesn't hold together is refused" {
  a = Person { name: "a" }
  it = Department { name: "it", head: "a" }
  expect problem([]) == "none"
  expect problem([Person { name: "b", boss: "a" }, a], [it]) == "none"
  expect problem([a, a]) == "a is listed twice"
  expect problem([a], [it, it]) == "it is listed twice"
  expect problem([], [it]) == "a isn't among the people"
  expect problem([Person { name: "a", boss: "b" }]) == "b isn't among the people"
  expect problem([Person { name: "a", deputies: ["b"] }]) == "b isn't among the people"
  expect problem([Person { name: "a", deputies: ["a"] }]) == "a is their own deputy"
  expect problem([Person { name: "a", boss: "a" }]) == "the bosses above a form a circle"
  expect problem([Person { name: "a", boss: "b" }, Person { name: "b", boss: "a" }])
    == "the bosses above a form a circle"
}
