// Absences, and sealing for someone who is away.
import tasks
import server/scenarios { start, wait }
import /src/main { ask, refusal, show, stamp, with_server }

with scenarios

test "a deputy seals for someone who is away, and the circular says so" {
  with_server(() => {
    expect ask("tanaka", "SUBMIT 200000 it Desks\nOak.\n.") == "OK 1.1 circulating"
    expect stamp("suzuki", "AGREE 1.1") == "OK 1.1 circulating"
    expect refusal("ono", "OPEN 1 FOR ueda") == "not_deputy"
    for name in ["ueda", "sato"] { expect ask(name, "AWAY") == "OK" }
    expect refusal("hara", "OPEN 1 FOR ueda") == "not_deputy"
    expect refusal("ito", "OPEN 1 FOR sato") == "not_found"
    expect refusal("ono", "SHOW 1") == "not_found"

    expect ask("ono", "OPEN 1 FOR ueda").contains("| Oak.")
    expect ask("ono", "AGREE 1.1") == "OK 1.1 circulating"
    expect ask("ito", "OPEN 1.1 FOR sato").contains("| Oak.")
    expect ask("ito", "APPROVE 1.1") == "OK 1.1 approved"
    expect show("sato", "1").ends_with("""
      seal 1.1 agreed by=ono for=ueda away_by=ueda fingerprint=#
      seal 1.1 approved by=ito for=sato away_by=sato fingerprint=#
      """)
  })
}

test "a deputy's seal shows for good who declared the absence that was in force as it was given" {
  with_server(() => {
    expect ask("tanaka", "SUBMIT 80000 finance Pens\nRed.\n.") == "OK 1.1 circulating"
    expect ask("abe", "AWAY") == "OK"
    expect ask("ono", "OPEN 1 FOR abe").starts_with("OK")
    expect ask("abe", "BACK") == "OK"
    expect ask("kato", "AWAY abe") == "OK"
    expect ask("ono", "AGREE 1.1") == "OK 1.1 circulating"
    expect ask("abe", "BACK") == "OK"
    start([])
    expect ask("tanaka", "SHOW 1").contains("\nseal 1.1 agreed by=ono for=abe away_by=kato at=")
    expect ask("abe", "AWAY") == "OK"
    expect ask("tanaka", "REVISE 1.1 80000 - Pens\nBlue.\n.") == "OK 1.2 circulating"
    expect ask("tanaka", "SHOW 1").contains("\nvoid 1.1 agreed by=ono for=abe away_by=kato at=")
  })
}

test "a seal given in person names no declarer, even while its giver is away" {
  with_server(() => {
    expect ask("kato", "AWAY suzuki") == "OK"
    expect ask("tanaka", "SUBMIT 5 - Pens\nRed.\n.") == "OK 1.1 circulating"
    expect stamp("suzuki", "APPROVE 1.1") == "OK 1.1 approved"
    expect show("tanaka", "1").ends_with("\nseal 1.1 approved by=suzuki fingerprint=#")
  })
}

test "an author can't seal their own proposal as a deputy" {
  with_server(() => {
    expect ask("suzuki", "AWAY") == "OK"
    expect ask("tanaka", "SUBMIT 5 - Pens\nRed.\n.") == "OK 1.1 circulating"
    for request in ["OPEN 1 FOR suzuki", "OPEN 1", "APPROVE 1.1"] {
      expect refusal("tanaka", request) == "own"
    }
  })
}

test "the approver can't get an early look as a reader's deputy" {
  with_server(() => {
    expect ask("ueda", "AWAY") == "OK"
    expect ask("sato", "SUBMIT 5 it Pens\nRed.\n.") == "OK 1.1 circulating"
    expect refusal("mori", "OPEN 1 FOR ueda") == "not_found"
  })
}

test "to a deputy who can neither see nor open it, a proposal doesn't exist" {
  with_server(() => {
    for name in ["suzuki", "ueda", "abe"] { expect ask(name, "AWAY") == "OK" }
    expect ask("suzuki", "SUBMIT 20000000 it Servers\nTen.\n.") == "OK 1.1 circulating"
    for name in ["sato", "abe"] { expect stamp(name, "AGREE 1.1") == "OK 1.1 circulating" }

    // The author's deputy, one whose holder has sealed, and one whose own stop comes later.
    for (deputy, holder) in [("tanaka", "suzuki"), ("ono", "abe"), ("mori", "ueda")] {
      for wanted in ["1", "1.1", "1.2", "2"] {
        expect refusal(deputy, "OPEN {wanted} FOR {holder}") == "not_found"
      }
    }

    expect ask("ono", "INBOX") == "OK 1\n1.1 from=suzuki for=ueda"
    expect ask("suzuki", "WITHDRAW 1.1") == "OK 1.1 withdrawn"
    expect refusal("ono", "OPEN 1 FOR ueda") == "not_found"
  })
}

test "a deputy is told that a revision was replaced only if it was" {
  with_server(() => {
    expect ask("ueda", "AWAY") == "OK"
    expect ask("tanaka", "SUBMIT 5 it Pens\nRed.\n.") == "OK 1.1 circulating"
    expect ask("tanaka", "REVISE 1.1 5 it Pens\nBlue.\n.") == "OK 1.2 circulating"
    expect refusal("ono", "OPEN 1.1 FOR ueda") == "stale"
    expect refusal("ono", "OPEN 1.3 FOR ueda") == "not_found"
  })
}

test "a refusal doesn't tell a waiting superior whether the cost is within their limit" {
  with_server(() => {
    cost = each(10_000_000, 10_000_001)
    expect ask("ueda", "SUBMIT {cost} - Servers\nTen.\n.") == "OK 1.1 circulating"
    expect ask("ueda", "AWAY") == "OK"
    expect refusal("mori", "OPEN 1 FOR ueda") == "not_found"
  })
}

test "nobody takes two stops" {
  with_server(() => {
    for name in ["suzuki", "sato", "ueda", "abe"] { expect ask(name, "AWAY") == "OK" }
    expect ask("tanaka", "SUBMIT 1000000 it Desks\nOak.\n.") == "OK 1.1 circulating"
    expect ask("ito", "OPEN 1 FOR suzuki").starts_with("OK")
    expect stamp("suzuki", "AGREE 1.1") == "OK 1.1 circulating"
    expect ask("ono", "OPEN 1 FOR ueda").starts_with("OK")
    expect refusal("ono", "OPEN 1 FOR abe") == "second_stop"
    for name in ["ono", "abe"] { expect stamp(name, "AGREE 1.1") == "OK 1.1 circulating" }
    for name in ["ito", "suzuki"] { expect refusal(name, "OPEN 1 FOR sato") == "second_stop" }
  })
}

test "a deputy's right ends when the holder is back, who has to open it too" {
  with_server(() => {
    expect ask("suzuki", "AWAY") == "OK"
    expect ask("tanaka", "SUBMIT 5 - Pens\nRed.\n.") == "OK 1.1 circulating"
    expect ask("ito", "OPEN 1 FOR suzuki").starts_with("OK")
    expect ask("suzuki", "BACK") == "OK"
    expect refusal("ito", "APPROVE 1.1") == "not_deputy"
    expect refusal("suzuki", "APPROVE 1.1") == "unopened"
  })
}

test "a superior may mark someone away, but a deputy may not" {
  with_server(() => {
    for name in ["ono", "mori", "tanaka"] {
      expect refusal(name, "AWAY ueda") == "not_superior"
      expect refusal(name, "BACK ueda") == "not_superior"
    }

    expect refusal("kato", "AWAY nobody") == "not_superior"
    expect ask("kato", "AWAY ueda") == "OK"
    expect ask("tanaka", "SUBMIT 5 it Pens\nRed.\n.") == "OK 1.1 circulating"
    expect ask("ono", "OPEN 1 FOR ueda").starts_with("OK")
  })
}

test "anyone can see who is away, and who said so" {
  with_server(() => {
    expect ask("kato", "AWAY ueda") == "OK"
    expect ask("tanaka", "ABSENT").starts_with("OK 1\nueda by=kato since=2027-03-01T09:")
    expect ask("ueda", "BACK") == "OK"
    expect ask("tanaka", "ABSENT") == "OK 0"
  })
}

test "a second AWAY doesn't change when an absence began, or who declared it" {
  with_server(() => {
    expect ask("kato", "AWAY ueda") == "OK"
    before = ask("tanaka", "ABSENT")
    wait(1m)
    expect ask(each("kato", "ueda"), "AWAY ueda") == "OK"
    expect ask("tanaka", "ABSENT") == before
  })
}

test "when a holder and a deputy decide at once, only one seal is given" {
  with_server(() => {
    expect ask("suzuki", "AWAY") == "OK"
    expect ask("tanaka", "SUBMIT 5 - Pens\nRed.\n.") == "OK 1.1 circulating"
    for name in ["suzuki", "ito"] { expect ask(name, "OPEN 1 FOR suzuki").starts_with("OK") }
    replies = simulate(
      only: [],
      () => tasks.all(
        () => refusal("suzuki", "APPROVE 1.1"),
        () => refusal("ito", "REJECT 1.1 No"),
      ),
    )
    expect (replies.0 == "OK 1.1 approved" and replies.1 == "sealed")
      or (replies.0 == "sealed" and replies.1 == "OK 1.1 rejected")
  })
}
