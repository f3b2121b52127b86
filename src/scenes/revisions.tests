// Revising and withdrawing, and the departments that stay on the route.
import tasks
import server/scenarios
import /src/main {
  ask, refusal, restart_with, show, stamp, stops_after_revising, submit_laptops, with_server,
}

with scenarios

// ## Revisions

test "a returned proposal is revised, and keeps its old seals only as history" {
  with_server(() => {
    submit_laptops()
    expect stamp("suzuki", "RETURN 1.1 One is enough") == "OK 1.1 returned"
    expect ask("tanaka", "REVISE 1.1 90000 - Laptop\nJust one.\n.") == "OK 1.2 circulating"
    expect stamp("suzuki", "APPROVE 1.2") == "OK 1.2 approved"

    shown = show("suzuki", "1")
    expect shown.contains("\nvoid 1.1 returned by=suzuki fingerprint=")
    expect shown.ends_with(" reason=One is enough\nseal 1.2 approved by=suzuki fingerprint=#")
    expect show("suzuki", "1.1").contains("| Two of them.\nfingerprint #\nstatus superseded")
  })
}

test "raising the cost reroutes it, and the old approver's opening no longer counts" {
  with_server(() => {
    expect ask("tanaka", "SUBMIT 100000 - Chairs\nOne.\n.") == "OK 1.1 circulating"
    expect ask("suzuki", "OPEN 1").contains("cost 100000")
    expect ask("tanaka", "REVISE 1.1 1000001 - Chairs\nTen.\n.") == "OK 1.2 circulating"
    expect refusal("suzuki", "APPROVE 1.1") == "stale"
    expect refusal("suzuki", "AGREE 1.2") == "unopened"
    expect stamp("suzuki", "APPROVE 1.2").starts_with("ERR wrong_verdict")
    for name in ["suzuki", "sato", "abe"] {
      expect stamp(name, "AGREE 1.2") == "OK 1.2 circulating"
    }

    expect stamp("mori", "APPROVE 1.2") == "OK 1.2 approved"
  })
}

test "a revision takes every wording off the approver's desk until it has gone round again" {
  with_server(() => {
    expect ask("tanaka", "SUBMIT 200000 - Desks\nOak.\n.") == "OK 1.1 circulating"
    expect stamp("suzuki", "AGREE 1.1") == "OK 1.1 circulating"
    expect ask("tanaka", "REVISE 1.1 200000 - Desks\nElm.\n.") == "OK 1.2 circulating"
    for request in ["SHOW 1", "SHOW 1.1", "OPEN 1.2"] {
      expect refusal("sato", request) == "not_found"
    }

    expect stamp("suzuki", "AGREE 1.2") == "OK 1.2 circulating"
    expect ask("sato", "SHOW 1.1").contains("| Oak.")
  })
}

test "a reader who is dropped from the route sees only the revision that reached them" {
  with_server(() => {
    expect ask("tanaka", "SUBMIT 5 legal Pens\nRed.\n.") == "OK 1.1 circulating"
    expect ask("tanaka", "REVISE 1.1 5 - Pens\nBlue.\n.") == "OK 1.2 circulating"
    expect ask("hara", "SHOW 1.1").contains("| Red.")
    expect refusal("hara", "SHOW 1") == "not_found"
  })
}

test "only the author revises or withdraws, and only before the decision" {
  with_server(() => {
    expect ask("tanaka", "SUBMIT 5 - Pens\nRed.\n.") == "OK 1.1 circulating"
    request = each("REVISE 1.1 6 - Pens\nRed.\n.", "WITHDRAW 1.1")
    expect refusal("suzuki", request) == "not_author"
    expect refusal("tanaka", "REVISE 1.1 2000000000 - Pens\nGold.\n.") == "no_approver"
    expect stamp("suzuki", each("APPROVE 1.1", "REJECT 1.1 No")).starts_with("OK 1.1")
    expect refusal("tanaka", request) == "ended"
  })
}

test "a withdrawn proposal takes no more seals" {
  with_server(() => {
    submit_laptops()
    expect ask("suzuki", "OPEN 1").starts_with("OK")
    expect ask("tanaka", "WITHDRAW 1.1") == "OK 1.1 withdrawn"
    expect refusal("suzuki", "AGREE 1.1") == "ended"
  })
}

test "once it's withdrawn, its approver sees the revision that they returned, and no later one" {
  with_server(() => {
    expect ask("tanaka", "SUBMIT 500000 - Desks\nOak.\n.") == "OK 1.1 circulating"
    expect stamp("suzuki", "AGREE 1.1") == "OK 1.1 circulating"
    expect stamp("sato", "RETURN 1.1 Too heavy") == "OK 1.1 returned"
    expect ask("tanaka", "REVISE 1.1 500000 - Desks\nElm.\n.") == "OK 1.2 circulating"
    if each(false, true) {
      expect stamp("suzuki", "RETURN 1.2 Too soft") == "OK 1.2 returned"
    }

    expect refusal("sato", "SHOW 1.1") == "not_found"

    expect ask("tanaka", "WITHDRAW 1.2") == "OK 1.2 withdrawn"
    expect show("sato", "1.1") == """
      OK 12
      proposal 1.1
      author tanaka
      cost 500000
      departments -
      title Desks
      | Oak.
      fingerprint #
      status superseded
      stop 1 manager suzuki departments=- sealed
      stop 2 approver sato departments=- sealed
      void 1.1 agreed by=suzuki fingerprint=#
      void 1.1 returned by=sato fingerprint=# reason=Too heavy
      """
    for request in ["SHOW 1", "SHOW 1.2", "OPEN 1", "APPROVE 1.2"] {
      expect refusal("sato", request) == "not_found"
    }

    expect refusal("sato", "APPROVE 1.1") == "stale"
  })
}

test "once it's withdrawn, its approver sees every revision up to the last that reached them" {
  with_server(() => {
    expect ask("tanaka", "SUBMIT 500000 - Desks\nOak.\n.") == "OK 1.1 circulating"
    for revision in 1..=3 {
      if revision == 2 { expect stamp("suzuki", "AGREE 1.2") == "OK 1.2 circulating" }
      expect ask("tanaka", "REVISE 1.{revision} 500000 - Desks\nElm.\n.").starts_with("OK")
    }

    expect ask("tanaka", "WITHDRAW 1.4") == "OK 1.4 withdrawn"
    for edition in ["1.1", "1.2"] { expect show("sato", edition).contains("proposal {edition}") }
    for edition in ["1.3", "1.4"] { expect refusal("sato", "SHOW {edition}") == "not_found" }
  })
}

test "when an approval races a higher cost, exactly one of them happens" {
  with_server(() => {
    expect ask("tanaka", "SUBMIT 5 - Pens\nRed.\n.") == "OK 1.1 circulating"
    expect ask("suzuki", "OPEN 1").starts_with("OK")
    replies = simulate(
      only: [],
      () => tasks.all(
        () => refusal("suzuki", "APPROVE 1.1"),
        () => refusal("tanaka", "REVISE 1.1 900000 - Pens\nGold.\n."),
      ),
    )
    expect (replies.0 == "OK 1.1 approved" and replies.1 == "ended")
      or (replies.0 == "stale" and replies.1 == "OK 1.2 circulating")
  })
}

// ## Objections

test "a department that returns it or sets a condition stays on the route, even once it agrees" {
  with_server(() => {
    submit_laptops()
    expect stamp("suzuki", "AGREE 1.1") == "OK 1.1 circulating"
    expect stamp("ueda", "AGREE 1.1 IF Encrypt them") == "OK 1.1 circulating"
    expect stamp("hara", "RETURN 1.1 No contract") == "OK 1.1 returned"
    stops = """
      1 manager suzuki departments=-
      2 consultant ueda departments=it
      2 consultant hara departments=legal
      3 approver sato departments=-
      """
    expect stops_after_revising(1, "500000 -") == stops
    expect show("tanaka", "1").contains("\ndepartments -\n")

    for name in ["suzuki", "ueda"] { expect stamp(name, "AGREE 1.2") == "OK 1.2 circulating" }
    expect refusal("sato", "OPEN 1") == "not_found"
    expect stamp("hara", "AGREE 1.2") == "OK 1.2 circulating"
    expect stops_after_revising(2, "500000 -") == stops
  })
}

test "a deputy's return keeps a department that's no longer compulsory, and a plain consent doesn't" {
  with_server(() => {
    expect ask("tanaka", "SUBMIT 1000000 it Laptops\nFour.\n.") == "OK 1.1 circulating"
    for name in ["suzuki", "ueda"] { expect stamp(name, "AGREE 1.1") == "OK 1.1 circulating" }
    expect ask("abe", "AWAY") == "OK"
    expect stamp("ono", "RETURN 1.1 No budget", holder: "abe") == "OK 1.1 returned"
    expect stops_after_revising(1, "80000 -")
      == "1 consultant abe departments=finance\n2 approver suzuki departments=-"
    expect ask("tanaka", "SHOW 1").contains("\nvoid 1.1 returned by=ono for=abe away_by=abe at=")
  })
}

test "an approver's return keeps the departments that their stop lists, and no others" {
  with_server(() => {
    (departments, stops) = each(
      ("sales", "1 consultant sato departments=sales\n2 approver suzuki departments=-"),
      ("-", "1 approver suzuki departments=-"),
    )
    expect ask("tanaka", "SUBMIT 500000 {departments} Laptops\nTwo.\n.") == "OK 1.1 circulating"
    expect stamp("suzuki", "AGREE 1.1") == "OK 1.1 circulating"
    expect stamp("sato", "RETURN 1.1 Too dear") == "OK 1.1 returned"
    expect stops_after_revising(1, "80000 -") == stops
  })
}

test "a manager's condition keeps the department that they head" {
  with_server(() => {
    expect ask("tanaka", "SUBMIT 2000000 sales Laptops\nEight.\n.") == "OK 1.1 circulating"
    expect stamp("suzuki", "AGREE 1.1") == "OK 1.1 circulating"
    expect stamp("sato", "AGREE 1.1 IF Leased") == "OK 1.1 circulating"
    expect stops_after_revising(1, "80000 -")
      == "1 consultant sato departments=sales\n2 approver suzuki departments=-"
  })
}

test "an objection follows its department to a new head, and out of the chart and back" {
  with_server(() => {
    expect ask("tanaka", "SUBMIT 80000 legal Laptops\nOne.\n.") == "OK 1.1 circulating"
    expect stamp("hara", "RETURN 1.1 No contract") == "OK 1.1 returned"
    restart_with([:head("legal", "ito")])
    expect stops_after_revising(1, "80000 -")
      == "1 consultant ito departments=legal\n2 approver suzuki departments=-"

    restart_with([:closes("legal")])
    expect stops_after_revising(2, "80000 -") == "1 approver suzuki departments=-"

    // The author seals nothing of their own, even for a department that has objected.
    restart_with([:head("legal", "tanaka")])
    expect stops_after_revising(3, "80000 -") == "1 approver suzuki departments=-"

    restart_with([:head("legal", "sato")])
    expect stops_after_revising(4, "500000 -")
      == "1 manager suzuki departments=-\n2 approver sato departments=legal"
  })
}

test "a new proposal starts with no objections" {
  with_server(() => {
    expect ask("tanaka", "SUBMIT 5 legal Pens\nRed.\n.") == "OK 1.1 circulating"
    expect stamp("hara", "RETURN 1.1 No contract") == "OK 1.1 returned"
    expect ask("tanaka", "ROUTE 5 -") == "OK 1\nstop 1 approver suzuki departments=-"
    expect ask("tanaka", "SUBMIT 5 - Pens\nRed.\n.") == "OK 2.1 circulating"
    expect stamp("suzuki", "APPROVE 2.1") == "OK 2.1 approved"
  })
}

test "when a return races a revision, the department stays exactly if its return was accepted" {
  with_server(() => {
    expect ask("tanaka", "SUBMIT 5 legal Pens\nRed.\n.") == "OK 1.1 circulating"
    expect ask("hara", "OPEN 1").starts_with("OK")
    replies = simulate(
      only: [],
      () => tasks.all(
        () => refusal("hara", "RETURN 1.1 No contract"),
        () => refusal("tanaka", "REVISE 1.1 5 - Pens\nRed.\n."),
      ),
    )
    expect replies.1 == "OK 1.2 circulating"
    is_kept = show("tanaka", "1").contains("stop 1 consultant hara departments=legal")
    expect replies.0 == if is_kept { "OK 1.1 returned" } else { "stale" }
  })
}
