// INBOX, MINE and CONDITIONS, and their pages.
import server/scenarios
import /src/main { ask, first_words, stamp, stamp_all, submit_laptops, with_server }

with scenarios

test "an inbox has what's waiting for that person now" {
  with_server(() => {
    submit_laptops()
    waiting = "OK 1\n1.1 from=tanaka cost=500000 title=Laptops"
    expect ask("suzuki", "INBOX") == waiting and ask("ueda", "INBOX") == "OK 0"
    expect stamp("suzuki", "AGREE 1.1") == "OK 1.1 circulating"
    for name in ["ueda", "hara"] { expect ask(name, "INBOX") == waiting }
    for name in ["suzuki", "sato", "tanaka"] { expect ask(name, "INBOX") == "OK 0" }

    expect stamp("hara", "RETURN 1.1 No contract") == "OK 1.1 returned"
    expect ask("ueda", "INBOX") == "OK 0"
    expect ask("tanaka", "MINE") == "OK 1\n1.1 returned cost=500000 title=Laptops"
    expect ask("tanaka", "REVISE 1.1 5 - Pens\nRed.\n.") == "OK 1.2 circulating"
    expect ask("tanaka", "MINE") == "OK 1\n1.2 circulating cost=5 title=Pens"
    expect ask("suzuki", "MINE") == "OK 0"
  })
}

test "a deputy's inbox has only what they may open, and no title until they do" {
  with_server(() => {
    expect ask("sato", "SUBMIT 5 finance,it Pens\nRed.\n.") == "OK 1.1 circulating"
    expect ask("ono", "INBOX") == "OK 0"
    for name in ["ueda", "abe"] { expect ask(name, "AWAY") == "OK" }
    expect ask("ono", "INBOX") == "OK 2\n1.1 from=sato for=abe\n1.1 from=sato for=ueda"
    expect ask("mori", "INBOX") == "OK 0"
    expect ask("ono", "OPEN 1 FOR ueda").starts_with("OK")
    expect ask("ono", "INBOX") == "OK 1\n1.1 from=sato for=ueda cost=5 title=Pens"
  })
}

test "a returned proposal is in its author's inbox, and not their deputy's, until they answer" {
  with_server(() => {
    expect ask("suzuki", "SUBMIT 80000 - Chairs\nFour.\n.") == "OK 1.1 circulating"
    expect ask("suzuki", "AWAY") == "OK"
    expect stamp("sato", "RETURN 1.1 Too many") == "OK 1.1 returned"
    expect ask("suzuki", "INBOX") == "OK 1\n1.1 from=suzuki todo=revise cost=80000 title=Chairs"
    expect ask("ito", "INBOX") == "OK 0"
    expect ask("suzuki", each("REVISE 1.1 5 - Chair\nOne.\n.", "WITHDRAW 1.1")).starts_with("OK")
    expect ask("suzuki", "INBOX") == "OK 0"
  })
}

test "a long list comes in pages" {
  with_server(() => {
    expect ask("tanaka", "SUBMIT 5 - Pens\nRed.\n.\n".repeat(102) + "QUIT").contains("OK 102.1 ")
    (name, request) = each(("suzuki", "INBOX"), ("tanaka", "MINE"))
    expect first_words(ask(name, request)) == ["OK"] + List.filled_by(100, i => "{i + 1}.1")
    expect first_words(ask(name, "{request} 100")) == ["OK", "101.1", "102.1"]
  })
}

test "the pages of an inbox that mixes one's own stops with a deputy's miss nothing" {
  with_server(() => {
    expect ask("sato", "AWAY") == "OK"
    for (author, count) in [("ito", 60), ("tanaka", 102), ("ito", 42)] {
      expect not ask(author, "SUBMIT 5 - Pens\nRed.\n.\n".repeat(count) + "QUIT").contains("ERR")
    }

    for (request, after, count) in [
      ("INBOX", 0, 100),
      ("INBOX 100", 100, 100),
      ("INBOX 200", 200, 4),
    ] {
      expect first_words(ask("suzuki", request))
        == ["OK"] + List.filled_by(count, i => "{after + i + 1}.1")
    }
  })
}

test "a page of conditions has 100 whole proposals, not counting those where others keep them" {
  with_server(() => {
    expect ask("tanaka", "SUBMIT 5 it Pens\nRed.\n.\n".repeat(103) + "QUIT").contains("OK 103.1 ")
    stamp_all("ueda", 1, 103, "AGREE # IF Refillable")
    stamp_all("suzuki", 1, 2, "APPROVE #")
    stamp_all("suzuki", 3, 103, "APPROVE # IF Cheap")

    expect first_words(ask("tanaka", "CONDITIONS"))
      == ["OK", "1.1", "2.1"] + List.filled_by(196, i => "{i / 2 + 3}.1")
    expect first_words(ask("tanaka", "CONDITIONS 102")) == ["OK", "103.1", "103.1"]
    expect first_words(ask("suzuki", "CONDITIONS"))
      == ["OK"] + List.filled_by(100, i => "{i + 3}.1")
    expect first_words(ask("suzuki", "CONDITIONS 102")) == ["OK", "103.1"]
    expect first_words(ask("tanaka", "INBOX")) == ["OK"] + List.filled_by(100, i => "{i + 1}.1")
    expect first_words(ask("tanaka", "INBOX 100")) == ["OK", "101.1", "102.1", "103.1"]
  })
}
