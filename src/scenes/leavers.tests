// What becomes of stops, absences and conditions when people leave the chart.
import tasks
import server/scenarios { start }
import /src/company { Change }
import /src/main {
  approve_laptops, ask, first_words, refusal, restart_with, settled, show, stamp, stamp_all,
  stops_after_revising, submit_laptops, unsettled, with_server,
}

with scenarios

// ## Stops and absences

test "a proposal that needs a leaver's seal is in its author's inbox, and others can still seal" {
  with_server(() => {
    submit_laptops()
    expect stamp("suzuki", "AGREE 1.1") == "OK 1.1 circulating"
    shown = ask("tanaka", "SHOW 1")
    restart_with([:leaves("ueda")])
    expect ask("tanaka", "INBOX")
      == "OK 1\n1.1 from=tanaka todo=revise left=ueda cost=500000 title=Laptops"
    expect ask("tanaka", "SHOW 1") == shown
    expect ask("hara", "INBOX") == "OK 1\n1.1 from=tanaka cost=500000 title=Laptops"
    expect stamp("hara", "AGREE 1.1") == "OK 1.1 circulating"

    expect stops_after_revising(1, "500000 it,legal").contains("2 consultant ono departments=it")
    expect ask("tanaka", "INBOX") == "OK 0"
  })
}

test "the inbox names just the leavers who haven't sealed, due or not, while it circulates" {
  with_server(() => {
    submit_laptops()
    expect stamp("suzuki", "AGREE 1.1") == "OK 1.1 circulating"
    restart_with([:leaves("suzuki")])
    expect ask("tanaka", "INBOX") == "OK 0"
    restart_with([:leaves("suzuki"), :leaves("sato"), :leaves("ueda")])
    expect ask("tanaka", "INBOX")
      == "OK 1\n1.1 from=tanaka todo=revise left=ueda,sato cost=500000 title=Laptops"
    restart_with([])
    expect ask("tanaka", "INBOX") == "OK 0"

    restart_with([:leaves("ueda")])
    expect stamp("hara", "RETURN 1.1 No contract") == "OK 1.1 returned"
    expect ask("tanaka", "INBOX") == "OK 1\n1.1 from=tanaka todo=revise cost=500000 title=Laptops"
    expect ask("tanaka", "WITHDRAW 1.1") == "OK 1.1 withdrawn"
    expect ask("tanaka", "INBOX") == "OK 0"
  })
}

test "a leaver's stop is in the inbox of its author alone, even while they're away" {
  with_server(() => {
    expect ask("suzuki", "SUBMIT 500000 it Laptops\nTwo.\n.") == "OK 1.1 circulating"
    expect ask("suzuki", "AWAY") == "OK"
    restart_with([:leaves("ueda")])
    expect ask("suzuki", "INBOX")
      == "OK 1\n1.1 from=suzuki todo=revise left=ueda cost=500000 title=Laptops"
    for name in ["ito", "tanaka", "ono"] { expect ask(name, "INBOX") == "OK 0" }
  })
}

test "someone who leaves the company while they're away is no longer listed" {
  with_server(() => {
    for name in ["ono", "ueda"] { expect ask(name, "AWAY") == "OK" }
    restart_with([:leaves("ono")])
    expect first_words(ask("kato", "ABSENT")) == ["OK", "ueda"]
  })
}

test "a leaver's absence is listed again once they're back in the chart" {
  with_server(() => {
    expect ask("kato", "AWAY ueda") == "OK"
    restart_with([:leaves("ueda")])
    expect ask("tanaka", "ABSENT") == "OK 0"
    restart_with([])
    expect ask("tanaka", "ABSENT").starts_with("OK 1\nueda by=kato since=")
  })
}

// ## A leaver's conditions

test "the approver keeps a leaver's condition, whatever their limit" {
  with_server(() => {
    approve_laptops()
    restart_with([:leaves("hara"), :closes("legal"), :limit("sato", 1)])
    expect ask("sato", "CONDITIONS")
      == "OK 1\n1.1 hara outstanding from=tanaka condition=Sign the NDA"
    expect ask("tanaka", "REPORT 1.1 hara Signed") == unsettled
    expect ask("sato", "AWAY") == "OK"
    expect ask("suzuki", "INBOX") == "OK 0"
    expect refusal("suzuki", "OPEN 1 FOR sato") == "second_stop"
    expect refusal("suzuki", "CLEAR 1.1 hara") == "unopened"
    expect stamp("ito", "CLEAR 1.1 hara", holder: "sato") == unsettled
    expect show("ito", "1").ends_with("\nfollowup 1.1 hara cleared by=ito for=sato away_by=sato")
  })
}

test "with its holder and the approver gone, and no successor, a condition waits for one of them" {
  with_server(() => {
    approve_laptops()
    low_limits = company.people.map(name => Change.limit(name, 499_999))
    restart_with(low_limits + [:leaves("hara"), :leaves("sato")])
    expect ask("tanaka", "REPORT 1.1 hara Signed") == unsettled
    expect ask("kato", "INBOX") == "OK 0" and refusal("kato", "OPEN 1") == "not_found"
    for name in ["suzuki", "ueda"] {
      expect ask(name, "INBOX") == "OK 0"
      expect refusal(name, "WAIVE 1.1 hara No need") == "not_keeper"
    }

    (keeper, leaver) = each(("hara", "sato"), ("sato", "hara"))
    restart_with([:leaves(leaver)])
    expect stamp(keeper, "CLEAR 1.1 hara") == unsettled
  })
}

test "an opening made before a condition changed keepers counts only if it was for the new one" {
  with_server(() => {
    expect ask("tanaka", "SUBMIT 5 legal Pens\nRed.\n.") == "OK 1.1 circulating"
    expect stamp("hara", "AGREE 1.1 IF Sign the NDA") == "OK 1.1 circulating"
    expect stamp("suzuki", "APPROVE 1.1 IF Get two quotes") == unsettled
    restart_with([:deputy("hara", "ito")])
    for name in ["hara", "suzuki"] {
      expect ask(name, "AWAY") == "OK"
      expect ask("tanaka", "REPORT 1.1 {name} Done") == unsettled
    }

    expect ask("ito", "OPEN 1 FOR hara").starts_with("OK")
    expect ask("suzuki", "OPEN 1").starts_with("OK")
    restart_with([:leaves("hara"), :closes("legal")])
    expect ask("suzuki", "INBOX") == "OK 1\n1.1 from=tanaka todo=answer cost=5 title=Pens"
    expect refusal("ito", "CLEAR 1.1 hara") == "unopened"
    expect ask("suzuki", "CLEAR 1.1 hara") == unsettled
  })
}

// ## Successors

// suzuki sets a condition and leaves, which makes sato the successor.
fn strand_chairs() {
  expect ask("tanaka", "SUBMIT 80000 - Chairs\nFour.\n.") == "OK 1.1 circulating"
  expect stamp("suzuki", "APPROVE 1.1 IF Quotes") == unsettled
  restart_with([:leaves("suzuki")])
}

test "a successor answers a report, and sees the proposal only once they've opened it" {
  with_server(() => {
    strand_chairs()
    expect ask("tanaka", "REPORT 1.1 suzuki Done") == unsettled
    expect ask("sato", "INBOX") == "OK 1\n1.1 from=tanaka todo=answer"
    expect ask("sato", "CONDITIONS") == "OK 0"
    for request in ["SHOW 1", "CLEAR 1.1 suzuki", "REFUSE 1.1 suzuki No", "REPORT 1.1 suzuki Hm"] {
      expect refusal("sato", request) == "not_found"
    }

    expect ask("mori", "INBOX") == "OK 0" and refusal("mori", "OPEN 1") == "not_found"
    expect ask("sato", each("OPEN 1", "OPEN 1.1", "OPEN 1 FOR sato")).ends_with(" evidence=Done")
    expect ask("sato", "INBOX") == "OK 1\n1.1 from=tanaka todo=answer cost=80000 title=Chairs"
    expect ask("sato", "CONDITIONS") == "OK 1\n1.1 suzuki reported from=tanaka condition=Quotes"
    expect refusal("sato", "APPROVE 1.1") == "ended"
    expect ask("sato", "CLEAR 1.1 suzuki") == settled

    start([])
    shown = show("sato", "1")
    expect shown.lines().filter(it => it.starts_with("stop "))
      == ["stop 1 approver suzuki departments=- sealed"]
    expect shown.ends_with("\nfollowup 1.1 suzuki cleared by=sato")
    expect refusal("sato", "OPEN 1") == "ended"
  })
}

test "a successor opens it with no report to waive a condition, unless its holder is back" {
  with_server(() => {
    strand_chairs()
    waiver = "WAIVE 1.1 suzuki Not needed"
    expect ask("sato", "INBOX") == "OK 0" and refusal("sato", waiver) == "not_found"
    expect ask("sato", "OPEN 1").ends_with("\ncondition suzuki outstanding")
    restart_with([])
    expect refusal("sato", waiver) == "not_keeper"
    restart_with([:leaves("suzuki")])
    expect ask("sato", waiver) == settled
  })
}

test "a successor's deputy opens it only for a report, and answers in the successor's name" {
  with_server(() => {
    strand_chairs()
    expect ask("sato", "AWAY") == "OK"
    expect refusal("ito", "OPEN 1 FOR sato") == "not_found"
    expect ask("tanaka", "REPORT 1.1 suzuki Done") == unsettled
    expect ask("ito", "INBOX") == "OK 1\n1.1 from=tanaka for=sato todo=answer"
    expect ask("ito", "OPEN 1 FOR sato").starts_with("OK")
    expect refusal("ito", "WAIVE 1.1 suzuki No need") == "not_keeper"
    expect ask("ito", "CLEAR 1.1 suzuki") == settled
    expect show("ito", "1").ends_with("\nfollowup 1.1 suzuki cleared by=ito for=sato away_by=sato")
    expect refusal("sato", "SHOW 1") == "not_found"
  })
}

test "the successor's limit has to cover the cost, and having been a deputy doesn't bar them" {
  with_server(() => {
    expect ask("tanaka", "SUBMIT 80000 - Chairs\nFour.\n.") == "OK 1.1 circulating"
    expect ask("suzuki", "AWAY") == "OK"
    expect stamp("ito", "APPROVE 1.1 IF Quotes", holder: "suzuki") == unsettled

    restart_with([:leaves("suzuki"), :boss("tanaka", "ito"), :limit("ito", 79_999)])
    expect ask("tanaka", "REPORT 1.1 suzuki Done") == unsettled
    expect ask("sato", "INBOX") == "OK 1\n1.1 from=tanaka todo=answer"
    expect ask("ito", "INBOX") == "OK 0"

    restart_with([:leaves("suzuki"), :boss("tanaka", "ito"), :limit("ito", 80_000)])
    expect ask("sato", "INBOX") == "OK 0"
    expect ask("ito", "INBOX") == "OK 1\n1.1 from=tanaka todo=answer cost=80000 title=Chairs"
    expect refusal("ito", "CLEAR 1.1 suzuki") == "unopened"
    expect stamp("ito", "CLEAR 1.1 suzuki") == settled
    expect show("ito", "1").ends_with("\nfollowup 1.1 suzuki cleared by=ito")
  })
}

test "a successor who had a stop needn't open it to waive, and keeps only the leavers' conditions" {
  with_server(() => {
    approve_laptops()
    restart_with([
      :leaves("hara"),
      :leaves("sato"),
      :boss("tanaka", "suzuki"),
      :limit("suzuki", 500_000),
    ])
    expect ask("suzuki", "CONDITIONS")
      == "OK 1\n1.1 hara outstanding from=tanaka condition=Sign the NDA"
    if each(true, false) { expect ask("suzuki", "OPEN 1").starts_with("OK") }
    expect refusal("suzuki", "WAIVE 1.1 ueda No need") == "not_keeper"
    expect ask("suzuki", "WAIVE 1.1 hara No need") == unsettled
    expect refusal("suzuki", "OPEN 1") == "sealed"
  })
}

test "a successor can also be another keeper's deputy, and opens it for each job" {
  with_server(() => {
    approve_laptops()
    restart_with([:leaves("hara"), :leaves("sato"), :boss("tanaka", "ono"), :limit("ono", 500_000)])
    expect ask("ono", "OPEN 1").starts_with("OK") and ask("ueda", "AWAY") == "OK"
    for name in ["hara", "ueda"] { expect ask("tanaka", "REPORT 1.1 {name} Done") == unsettled }

    expect ask("ono", "OPEN 1 FOR ueda").starts_with("OK")
    expect refusal("ono", "CLEAR 1.1 hara") == "unopened"
    expect ask("ono", "REFUSE 1.1 ueda Do both") == unsettled
    expect ask("tanaka", "REPORT 1.1 ueda Both are done") == unsettled

    expect ask("ono", "OPEN 1").starts_with("OK")
    expect refusal("ono", "CLEAR 1.1 ueda") == "unopened"
    expect stamp("ono", "CLEAR 1.1 hara", holder: "ueda") == unsettled
      and ask("ono", "CLEAR 1.1 ueda") == settled
  })
}

test "a successor opens only the current revision, and then sees the earlier ones" {
  with_server(() => {
    expect ask("tanaka", "SUBMIT 80000 - Chairs\nFour.\n.") == "OK 1.1 circulating"
    expect ask("tanaka", "REVISE 1.1 80000 - Stools\nFour.\n.") == "OK 1.2 circulating"
    expect stamp("suzuki", "APPROVE 1.2 IF Quotes") == "OK 1.2 approved_with_conditions"
    restart_with([:leaves("suzuki")])
    expect refusal("sato", "OPEN 1.1") == "stale"
    for request in ["OPEN 1.3", "SHOW 1.1"] { expect refusal("sato", request) == "not_found" }

    expect ask("sato", "OPEN 1.2").starts_with("OK")
    shown = ask("sato", "SHOW 1.1")
    expect shown.contains("\ntitle Chairs\n") and shown.contains("\nstatus superseded\n")
  })
}

test "a deputy who sealed for the leaver can't answer for the successor" {
  with_server(() => {
    expect ask("tanaka", "SUBMIT 80000 - Chairs\nFour.\n.") == "OK 1.1 circulating"
    expect ask("suzuki", "AWAY") == "OK"
    expect stamp("ito", "APPROVE 1.1 IF Quotes", holder: "suzuki") == unsettled
    restart_with([:leaves("suzuki")])
    expect ask("sato", "AWAY") == "OK" and ask("tanaka", "REPORT 1.1 suzuki Done") == unsettled

    expect ask("ito", "INBOX") == "OK 0"
    expect refusal("ito", "OPEN 1 FOR sato") == "second_stop"
    expect refusal("ito", "CLEAR 1.1 suzuki") == "unopened"
    expect stamp("sato", "CLEAR 1.1 suzuki") == settled
  })
}

test "with its author gone a condition has no successor, and its holder can come back to waive it" {
  with_server(() => {
    expect ask("tanaka", "SUBMIT 80000 - Chairs\nFour.\n.") == "OK 1.1 circulating"
    expect stamp("suzuki", "APPROVE 1.1 IF Quotes") == unsettled
    restart_with([:leaves("suzuki"), :leaves("tanaka")])
    expect refusal("sato", "OPEN 1") == "not_found"

    restart_with([:leaves("tanaka")])
    expect ask("suzuki", "CONDITIONS")
      == "OK 1\n1.1 suzuki outstanding from=tanaka condition=Quotes"
    expect refusal("suzuki", "CLEAR 1.1 suzuki") == "unreported"
    expect ask("suzuki", "WAIVE 1.1 suzuki Gone") == settled
  })
}

test "a successor's pages mix several leavers' conditions with their own, and miss nothing" {
  with_server(() => {
    for (author, approver, first, last) in [
      ("tanaka", "suzuki", 1, 102),
      ("ito", "sato", 103, 150),
      ("ueda", "mori", 151, 202),
      ("tanaka", "suzuki", 203, 204),
    ] {
      _ = ask(author, "SUBMIT 5 - Pens\nRed.\n.\n".repeat(last - first + 1) + "QUIT")
      stamp_all(approver, first, last, "APPROVE # IF Cheap")
      reports = List.filled_by(last - first + 1, i => "REPORT {first + i}.1 {approver} Done")
      expect not ask(author, reports.join("\n")).contains("ERR")
    }

    restart_with([:leaves("suzuki"), :leaves("sato")])
    for (request, after, count) in [
      ("INBOX", 0, 100),
      ("INBOX 100", 100, 100),
      ("INBOX 200", 200, 4),
    ] {
      expect first_words(ask("mori", request))
        == ["OK"] + List.filled_by(count, i => "{after + i + 1}.1")
    }

    // Those that mori hasn't opened take no place on a page of conditions.
    for number in [2, 103, 204] { expect ask("mori", "OPEN {number}").starts_with("OK") }
    expect first_words(ask("mori", "CONDITIONS"))
      == ["OK", "2.1", "103.1"] + List.filled_by(52, i => "{i + 151}.1") + ["204.1"]
  })
}

test "when a successor waives a condition as their deputy clears it, only one of them settles it" {
  with_server(() => {
    strand_chairs()
    expect ask("tanaka", "REPORT 1.1 suzuki Done") == unsettled and ask("sato", "AWAY") == "OK"
    for name in ["sato", "ito"] { expect ask(name, "OPEN 1 FOR sato").starts_with("OK") }
    replies = simulate(
      only: [],
      () => tasks.all(
        () => refusal("sato", "WAIVE 1.1 suzuki No need"),
        () => refusal("ito", "CLEAR 1.1 suzuki"),
      ),
    )
    expect [replies.0, replies.1].sorted() == [settled, "settled"]
  })
}
