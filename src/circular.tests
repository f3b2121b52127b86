import ./company { example_chart, example_with }

// Its route is suzuki, then ueda and hara together, and then sato, who decides.
fn new_circular() -> Circular {
  text = Wording { cost: 500_000, departments: ["it", "legal"], title: "Laptops", body: "Two.\n" }
  Circular(example_chart(), Edition { proposal: 1, revision: 1 }, "tanaka", text, objectors: Set())
}

fn Circular.stamp(edit self, name: Name, verdict: Verdict, remark: Phrase? = none) {
  @open(example_chart(), in_person(name))
  @seal(example_chart(), in_person(name), Opinion { verdict, remark }, Moment.epoch())
}

fn agreed_by(names: [Name]) -> Circular {
  var sheet = new_circular()
  for name in names { sheet.stamp(name, :agreed) }

  sheet
}

fn Circular.turns(self) -> List<Text> { company.people.filter(name => @is_turn_of(name)) }

fn Circular.viewers(self) -> List<Text> { company.people.filter(name => @is_visible_to(name)) }

test "each step waits for all of the one before" {
  expect agreed_by([]).turns() == ["suzuki"]
  expect agreed_by(["suzuki"]).turns() == ["ueda", "hara"]
  expect agreed_by(["suzuki", "hara"]).turns() == ["ueda"]
  expect agreed_by(["suzuki", "hara", "ueda"]).turns() == ["sato"]
}

test "the approver can't see or open it while one consultation is left" {
  var sheet = agreed_by(["suzuki", "ueda"])
  expect sheet.viewers() == ["suzuki", "tanaka", "ueda", "hara"]
  expect sheet.open(example_chart(), in_person("sato")) fails :not_found
}

test "a return stops it, for parallel readers too, and the approver never sees it" {
  var sheet = agreed_by(["suzuki"])
  sheet.open(example_chart(), in_person("hara"))
  sheet.stamp("ueda", :returned, "Too dear")
  expect sheet.status() == :returned and sheet.turns().is_empty()
  expect sheet.seal(
    example_chart(),
    in_person("hara"),
    Opinion { verdict: :agreed },
    Moment.epoch(),
  ) fails :ended
  expect not sheet.is_visible_to("sato")
}

test "the approver's verdict ends it" {
  var sheet = agreed_by(["suzuki", "hara", "ueda"])
  verdict: Verdict = each(:approved, :rejected, :returned)
  sheet.stamp("sato", verdict)
  expect sheet.status().name == verdict.name and sheet.turns().is_empty()
}

test "a reader's condition is consent, and makes the approval conditional" {
  var sheet = agreed_by(["suzuki", "hara"])
  sheet.stamp("ueda", :agreed, "Encrypt the disks")
  sheet.stamp("sato", :approved)
  expect sheet.status() == :approved_with_conditions
}

test "a seal needs an opening, the right kind of verdict, and an empty place" {
  var sheet = new_circular()
  expect sheet.seal(
    example_chart(),
    in_person("suzuki"),
    Opinion { verdict: :agreed },
    Moment.epoch(),
  ) fails :unopened
  expect sheet.stamp("tanaka", :agreed) fails :own
  expect sheet.stamp("suzuki", each(:approved, :rejected)) fails :wrong_verdict
  for name in ["suzuki", "ueda", "hara"] { sheet.stamp(name, :agreed) }
  expect sheet.stamp("suzuki", :returned) fails :sealed
  expect sheet.stamp("sato", :agreed) fails :wrong_verdict
}

test "an approver whose limit has been lowered can send it back, but not decide it" {
  lowered = Chart(example_with([:limit("sato", 499_999)]))
  var sheet = agreed_by(["suzuki", "hara", "ueda"])
  sheet.open(example_chart(), in_person("sato"))
  expect sheet.seal(
    lowered,
    in_person("sato"),
    Opinion { verdict: each(:approved, :rejected) },
    Moment.epoch(),
  ) fails :over_limit
  sheet.seal(lowered, in_person("sato"), Opinion { verdict: :returned }, Moment.epoch())
  expect sheet.status() == :returned
}

test "a proposal has at most 100 revisions" {
  company_chart = example_chart()
  text = Wording { cost: 5, departments: [], title: "Pens", body: "Red.\n" }
  var sheet = new_circular()
  for _ in 2..=100 {
    next = sheet.revise(company_chart, "tanaka", text, objectors: Set())
    sheet = next
  }

  expect sheet.edition.revision == 100
  expect sheet.revise(company_chart, "tanaka", text, objectors: Set()) fails :too_many_revisions
}
