import ./company { example_chart, people }

// Shows each stop as its step and its holder.
fn outline(author: Name, cost: Yen, named: List<Name> = []) -> Text {
  route = derive(example_chart(), author, cost, named, objectors: Set())
  route.stops().map(stop => "{stop.step}:{stop.holder}").join(" ")
}

test "the nearest superior whose limit covers the cost decides" {
  expect outline("tanaka", each(0, 100_000)) == "1:suzuki"
  expect outline("tanaka", each(100_001, 999_999)) == "1:suzuki 2:sato"
  expect outline("tanaka", 1_000_000_001) fails :no_approver
}

test "an author's own limit doesn't count" {
  expect outline("suzuki", 1) == "1:sato"
  expect outline("kato", 0) fails :no_approver
}

test "someone with no limit approves nothing, but reads" {
  file = chart.ChartFile {
    people: [
      chart.Person { name: "a", boss: "b" },
      chart.Person { name: "b", boss: "c" },
      chart.Person { name: "c", limit: 0 },
    ],
  }

  expect derive(Chart(file), "a", 0, [], objectors: Set()).stops().map(stop => stop.holder)
    == ["b", "c"]
}

test "departments read in parallel, after the author's own and before the executives" {
  expect outline("tanaka", 20_000_000, ["it", "legal"])
    == "1:suzuki 2:sato 3:ueda 3:abe 3:hara 4:mori 5:kato"
  expect outline("sato", 20_000_000) == "1:abe 2:mori 3:kato"
  expect outline("tanaka", 5, ["legal"]) == "1:hara 2:suzuki"
}

test "a department is consulted from its threshold up" {
  expect outline("tanaka", 1_000_000) == "1:suzuki 2:abe 3:sato"
}

test "a head who is the author, a manager or the approver gets no second stop" {
  expect outline("sato", 5, ["sales"]) == "1:mori"
  expect outline("tanaka", 200_000, ["sales"]) == "1:suzuki 2:sato"
  expect outline("tanaka", 2_000_000, ["sales"]) == "1:suzuki 2:sato 3:abe 4:mori"
}

test "an unknown department is refused" {
  expect outline("tanaka", 5, ["it", "magic"]) fails :no_department
}

test "a higher cost drops nobody, and nobody is on a route twice or on their own" {
  costs = [0, 100_000, 100_001, 999_999, 1_000_000, 1_000_001, 10_000_001]
  named: List<Name> = ["sales", "it", "legal"]
  company = example_chart()
  author = people[each(1..people.size)]
  for i in 1..costs.size {
    lower = derive(company, author, costs[i - 1], named, objectors: Set())
    higher = derive(company, author, costs[i], named, objectors: Set())
    expect lower.stops().all(stop => higher.has(stop.holder))
    expect Set.of(higher.stops().map(stop => stop.holder)).size == higher.stops().size
    expect not higher.has(author)
  }
}
