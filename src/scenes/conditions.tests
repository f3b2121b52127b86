// Following conditions up while their holders are in the chart. leavers.tests has the rest.
import tasks
import server/scenarios { start }
import /src/main { approve_laptops, ask, refusal, settled, show, stamp, unsettled, with_server }

with scenarios

test "one condition is cleared and the other waived, and then the proposal is settled" {
  with_server(() => {
    approve_laptops()
    expect ask("tanaka", "INBOX") == "OK 1\n1.1 from=tanaka todo=report cost=500000 title=Laptops"
    nda = "1.1 hara outstanding from=tanaka condition=Sign the NDA"
    encryption = "1.1 ueda outstanding from=tanaka condition=Encrypt them"
    expect ask("tanaka", "CONDITIONS") == "OK 2\n{nda}\n{encryption}"
    expect ask("ueda", "CONDITIONS") == "OK 1\n{encryption}"
    expect ask("sato", "CONDITIONS") == "OK 0" and ask("tanaka", "CONDITIONS 1") == "OK 0"

    expect ask("tanaka", "REPORT 1.1 ueda Disks encrypted") == unsettled
    expect ask("ueda", "INBOX") == "OK 1\n1.1 from=tanaka todo=answer cost=500000 title=Laptops"
    expect refusal("ueda", "CLEAR 1.1 ueda") == "unopened"
    expect ask("ueda", "OPEN 1").ends_with(" evidence=Disks encrypted")
    expect ask("ueda", "CLEAR 1.1 ueda") == unsettled
    expect ask("hara", "WAIVE 1.1 hara We have one") == settled

    expect ask("tanaka", "INBOX") == "OK 0" and ask("tanaka", "CONDITIONS") == "OK 0"
    expect ask("tanaka", "MINE")
      == "OK 1\n1.1 approved_conditions_settled cost=500000 title=Laptops"
    expect show("tanaka", "1").ends_with("""
      seal 1.1 approved by=sato fingerprint=#
      condition hara waived
      condition ueda cleared
      followup 1.1 ueda reported by=tanaka evidence=Disks encrypted
      followup 1.1 ueda cleared by=ueda
      followup 1.1 hara waived by=hara reason=We have one
      """)
  })
}

test "only the author reports and only the keeper waives, and neither does so twice" {
  with_server(() => {
    approve_laptops()
    expect refusal("ueda", "OPEN 1") == "sealed"
    expect refusal("ueda", "CLEAR 1.1 ueda") == "unreported"
    expect refusal("tanaka", "REPORT 1.1 ueda") == "malformed"
    expect refusal("tanaka", "REPORT 1.1 suzuki Done") == "no_condition"

    report = "REPORT 1.1 ueda Done"
    expect refusal("kato", report) == "not_found"
    expect refusal("ueda", report) == "not_author"
    expect ask("tanaka", report) == unsettled
    expect refusal("tanaka", report) == "reported"

    waiver = "WAIVE 1.1 ueda No need"
    expect refusal("tanaka", waiver) == "own"
    for name in ["sato", "hara"] { expect refusal(name, waiver) == "not_keeper" }
    expect ask("ueda", waiver) == unsettled
    expect refusal("ueda", waiver) == "settled"
    expect refusal("tanaka", report) == "settled"
    expect refusal("tanaka", "WITHDRAW 1.1") == "ended"
  })
}

test "a deputy sees it once they open it for a report, and may clear a condition but not waive it" {
  with_server(() => {
    approve_laptops()
    expect ask("kato", "AWAY ueda") == "OK"
    expect ask("ono", "INBOX") == "OK 0"
    expect refusal("ono", "OPEN 1 FOR ueda") == "not_found"

    expect ask("tanaka", "REPORT 1.1 ueda Done") == unsettled
    expect ask("ono", "INBOX") == "OK 1\n1.1 from=tanaka for=ueda todo=answer"
    expect refusal("ono", "SHOW 1") == "not_found"
    expect ask("ono", "OPEN 1 FOR ueda").starts_with("OK")
    expect ask("ono", "CONDITIONS") == "OK 0"
    expect refusal("ono", "WAIVE 1.1 ueda No need") == "not_keeper"
    expect ask("ono", "CLEAR 1.1 ueda") == unsettled

    expect ask("ueda", "BACK") == "OK"
    start([])
    expect show("ono", "1").ends_with("\nfollowup 1.1 ueda cleared by=ono for=ueda away_by=kato")
  })
}

test "an opening doesn't count for a later report, or once the keeper is back" {
  with_server(() => {
    approve_laptops()
    expect ask("ueda", "AWAY") == "OK"
    expect ask("tanaka", "REPORT 1.1 ueda One is done") == unsettled
    expect ask("ono", "OPEN 1 FOR ueda").starts_with("OK")
    expect stamp("ueda", "REFUSE 1.1 ueda Do both") == unsettled
    expect refusal("ono", "CLEAR 1.1 ueda") == "unreported"

    expect ask("tanaka", "REPORT 1.1 ueda Both are done") == unsettled
    expect refusal("ono", "CLEAR 1.1 ueda") == "unopened"
    expect ask("ono", "OPEN 1 FOR ueda").starts_with("OK")
    expect ask("ueda", "BACK") == "OK"
    expect refusal("ono", "CLEAR 1.1 ueda") == "not_keeper"
  })
}

test "a condition has at most ten reports, and can still be waived" {
  with_server(() => {
    approve_laptops()
    for _ in 0..10 {
      expect ask("tanaka", "REPORT 1.1 ueda Done") == unsettled
      expect stamp("ueda", "REFUSE 1.1 ueda No") == unsettled
    }

    expect refusal("tanaka", "REPORT 1.1 ueda Done") == "too_many_reports"
    expect ask("tanaka", "REPORT 1.1 hara Signed") == unsettled
    expect ask("ueda", "WAIVE 1.1 ueda Enough") == unsettled
    expect ask("tanaka", "INBOX") == "OK 0"
  })
}

test "only the approved revision's conditions count, and an author can't answer as a deputy" {
  with_server(() => {
    expect ask("tanaka", "SUBMIT 80000 it Chairs\nFour.\n.") == "OK 1.1 circulating"
    expect stamp("ueda", "AGREE 1.1 IF Steel ones") == "OK 1.1 circulating"
    expect refusal("tanaka", "REPORT 1.1 ueda Done") == "no_condition"
    expect stamp("suzuki", "RETURN 1.1 Too many") == "OK 1.1 returned"
    expect ask("tanaka", "INBOX") == "OK 1\n1.1 from=tanaka todo=revise cost=80000 title=Chairs"
    expect ask("tanaka", "REVISE 1.1 80000 it Chairs\nTwo.\n.") == "OK 1.2 circulating"
    expect ask("tanaka", "INBOX") == "OK 0"

    expect stamp("ueda", "AGREE 1.2") == "OK 1.2 circulating"
    expect ask("suzuki", "AWAY") == "OK"
    expect stamp("ito", "APPROVE 1.2 IF Get two quotes", holder: "suzuki")
      == "OK 1.2 approved_with_conditions"
    expect ask("tanaka", "CONDITIONS")
      == "OK 1\n1.2 suzuki outstanding from=tanaka condition=Get two quotes"
    expect refusal("tanaka", "REPORT 1.1 ueda Done") == "stale"
    for name in ["ueda", "ito"] {
      expect refusal("tanaka", "REPORT 1.2 {name} Done") == "no_condition"
    }

    expect ask("tanaka", "REPORT 1.2 suzuki Got them") == "OK 1.2 approved_with_conditions"
    expect ask("tanaka", "INBOX") == "OK 0"
    for request in ["OPEN 1 FOR suzuki", "CLEAR 1.2 suzuki"] {
      expect refusal("tanaka", request) == "own"
    }
  })
}

test "when a keeper and a deputy answer a report at once, only one answer is given" {
  with_server(() => {
    approve_laptops()
    expect ask("ueda", "AWAY") == "OK"
    expect ask("tanaka", "REPORT 1.1 ueda Done") == unsettled
    for name in ["ueda", "ono"] { expect ask(name, "OPEN 1 FOR ueda").starts_with("OK") }
    replies = simulate(
      only: [],
      () => tasks.all(
        () => refusal("ueda", "REFUSE 1.1 ueda No"),
        () => refusal("ono", "CLEAR 1.1 ueda"),
      ),
    )
    expect (replies.0 == unsettled and replies.1 == "unreported")
      or (replies.0 == "settled" and replies.1 == unsettled)
  })
}

test "keepers who settle their conditions at the same time both count" {
  with_server(() => {
    approve_laptops()
    replies = simulate(only: [], () => {
      tasks.map(["ueda", "hara"], name => ask(name, "WAIVE 1.1 {name} No need"))
    })

    expect replies.sorted() == [settled, unsettled]
  })
}
