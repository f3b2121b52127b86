// Routes, and a proposal on its way round.
import tasks
import server/scenarios
import /src/company
import /src/main { ask, refusal, restart_with, show, stamp, submit_laptops, unsettled, with_server }

with scenarios

// ## Routes

test "an author can ask for a route before writing anything" {
  with_server(() => {
    expect ask("tanaka", "ROUTE 1500000 it,sales") == """
      OK 5
      stop 1 manager suzuki departments=-
      stop 2 manager sato departments=sales
      stop 3 consultant ueda departments=it
      stop 3 consultant abe departments=finance
      stop 4 approver mori departments=-
      """
    expect refusal("kato", "ROUTE 5 -") == "no_approver"
  })
}

test "a former head who is still in the chart keeps their stop" {
  with_server(() => {
    expect ask("tanaka", "SUBMIT 80000 legal Chairs\nFour.\n.") == "OK 1.1 circulating"
    restart_with([:head("legal", "ono")])
    expect refusal("ono", "OPEN 1") == "not_found" and ask("tanaka", "INBOX") == "OK 0"
    expect stamp("hara", "AGREE 1.1") == "OK 1.1 circulating"
    expect stamp("suzuki", "APPROVE 1.1") == "OK 1.1 approved"
  })
}

// ## Seals

test "a proposal goes round, and the finished circular shows every seal" {
  with_server(() => {
    submit_laptops()
    expect stamp("suzuki", "AGREE 1.1") == "OK 1.1 circulating"
    expect stamp("hara", "AGREE 1.1") == "OK 1.1 circulating"
    expect stamp("ueda", "AGREE 1.1 IF 暗号化すること") == "OK 1.1 circulating"
    expect stamp("sato", "APPROVE 1.1") == unsettled
    expect show("tanaka", "1") == """
      OK 17
      proposal 1.1
      author tanaka
      cost 500000
      departments it,legal
      title Laptops
      | Two of them.
      fingerprint #
      status approved_with_conditions
      stop 1 manager suzuki departments=- sealed
      stop 2 consultant ueda departments=it sealed
      stop 2 consultant hara departments=legal sealed
      stop 3 approver sato departments=- sealed
      seal 1.1 agreed by=suzuki fingerprint=#
      seal 1.1 agreed by=hara fingerprint=#
      seal 1.1 agreed by=ueda fingerprint=# condition=暗号化すること
      seal 1.1 approved by=sato fingerprint=#
      condition ueda outstanding
      """
  })
}

test "the author can see whose desk it's on" {
  with_server(() => {
    submit_laptops()
    expect stamp("suzuki", "AGREE 1.1") == "OK 1.1 circulating"
    expect ask("ueda", "OPEN 1").contains("| Two of them.")
    expect show("tanaka", "1").contains("""
      stop 2 consultant ueda departments=it opened
      stop 2 consultant hara departments=legal due
      stop 3 approver sato departments=- waiting
      """)
  })
}

test "to the waiting approver and to outsiders, a proposal doesn't exist" {
  with_server(() => {
    submit_laptops()
    for name in ["suzuki", "ueda"] { expect stamp(name, "AGREE 1.1") == "OK 1.1 circulating" }
    for name in ["sato", "kato"] {
      for request in ["SHOW 1", "SHOW 1.1", "OPEN 1", "APPROVE 1.1", "APPROVE 1.2", "SHOW 2"] {
        expect refusal(name, request) == "not_found"
      }
    }
  })
}

// Returns the replies to every kind of request that could tell this person about proposal 1.
fn pry(name: Str) -> Text {
  var requests: List<Text> = ["INBOX", "MINE", "CONDITIONS", "SEALED", "ABSENT", "SHOW 1", "OPEN 1"]
  for edition in ["1.1", "1.2", "1.3"] {
    for verb in ["SHOW", "OPEN", "AGREE", "APPROVE", "WITHDRAW"] {
      requests.push("{verb} {edition}")
    }

    for verb in ["RETURN", "REJECT"] { requests.push("{verb} {edition} No") }
    for verb in ["REPORT", "REFUSE", "WAIVE"] { requests.push("{verb} {edition} hara Done") }
    requests.push("CLEAR {edition} hara")
    for holder in company.people { requests.push("OPEN {edition} FOR {holder}") }
    requests.push("REVISE {edition} 5 - Pens\nRed.\n.")
  }

  replies = ask(name, requests.join("\n") + "\nQUIT")
  expect replies.ends_with("\nOK")
  replies
}

test "the waiting approver, their deputy and an outsider get the replies that they got before it" {
  with_server(() => {
    for name in ["sato", "ueda"] { expect ask(name, "AWAY") == "OK" }

    // The approver is mori, who is also ueda's deputy, or else sato, whose deputy is ito.
    (author, manager, cost, name) = each(
      ("ito", "sato", 2_000_000, "mori"),
      ("tanaka", "suzuki", 200_000, "sato"),
      ("tanaka", "suzuki", 200_000, "ito"),
      ("tanaka", "suzuki", 200_000, "kato"),
    )
    before = pry(name)
    for (user, request) in [
      (author, "SUBMIT # it,legal Desks\nOak.\n."),
      (manager, "OPEN 1\nAGREE 1.1"),
      ("hara", "OPEN 1\nAGREE 1.1 IF Leased"),
      ("ono", "OPEN 1 FOR ueda\nRETURN 1.1 Too heavy"),
      (author, "REVISE 1.1 # it Tables\nElm.\n."),
      (author, "WITHDRAW 1.2"),
    ] {
      reply = ask(user, request.replace("#", "{cost}"))
      expect reply.starts_with("OK") and not reply.contains("ERR")
      expect pry(name) == before
    }
  })
}

test "departments that seal at the same time both count" {
  with_server(() => {
    submit_laptops()
    expect stamp("suzuki", "AGREE 1.1") == "OK 1.1 circulating"
    simulate(only: [], () => {
      _ = tasks.map(["ueda", "hara"], name => stamp(name, "AGREE 1.1"))
    })

    expect stamp("sato", "APPROVE 1.1") == "OK 1.1 approved"
  })
}

test "rejecting takes the same limit as approving, for a deputy too, and returning takes none" {
  with_server(() => {
    expect ask("tanaka", "SUBMIT 80000 - Pens\nRed.\n.") == "OK 1.1 circulating"
    restart_with([:limit("suzuki", 79_999)])
    decision = each("APPROVE 1.1", "REJECT 1.1 No")
    expect refusal("suzuki", decision) == "unopened"
    expect stamp("suzuki", decision).starts_with("ERR over_limit ")
    expect ask("suzuki", "AWAY") == "OK"
    expect ask("ito", "OPEN 1 FOR suzuki").starts_with("OK")
    expect refusal("ito", decision) == "over_limit"
    expect ask(each("suzuki", "ito"), "RETURN 1.1 Reroute it") == "OK 1.1 returned"
  })
}

test "a limit that equals the cost is enough to reject it" {
  with_server(() => {
    expect ask("tanaka", "SUBMIT 80000 - Pens\nRed.\n.") == "OK 1.1 circulating"
    restart_with([:limit("suzuki", 80_000)])
    expect ask("suzuki", "AWAY") == "OK"
    name = each("suzuki", "ito")
    expect stamp(name, "REJECT 1.1 No", holder: "suzuki") == "OK 1.1 rejected"
  })
}

test "a line of the text can't pass for a seal" {
  with_server(() => {
    expect ask("tanaka", "SUBMIT 5 - Pens\nseal 1.1 approved\n..\n.") == "OK 1.1 circulating"
    expect show("tanaka", "1").contains("title Pens\n| seal 1.1 approved\n| .\nfingerprint #")
  })
}
