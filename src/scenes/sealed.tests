// What SEALED lists, and for whom.
import server/scenarios { start, wait }
import /src/main {
  ask, first_words, refusal, settled, stamp, stamp_all, submit_laptops, unsettled, with_server,
  without_time,
}

with scenarios

// Returns their listing without its times.
fn sealed(name: Str) -> Text {
  ask(name, "SEALED").lines().map(it => without_time(it)).join("\n")
}

// Returns the `at=` word of the last seal on a circular.
fn last_seal_time(reference: Str) -> Text {
  shown = ask("tanaka", "SHOW {reference}")
  shown.words().list().last_where(it => it.starts_with("at=")) else panic("it has no seal")
}

test "a seal is listed for its giver, with its own time and the revision's status today" {
  with_server(() => {
    submit_laptops()
    expect ask("suzuki", "OPEN 1").starts_with("OK")
    expect sealed("suzuki") == "OK 0"
    expect ask("suzuki", "AGREE 1.1") == "OK 1.1 circulating"
    wait(1m)
    rest = "from=tanaka seal=agreed by=suzuki {last_seal_time("1")} cost=500000 title=Laptops"
    expect ask("suzuki", "SEALED") == "OK 1\n1.1 circulating {rest}"

    for name in ["ueda", "hara"] { expect stamp(name, "AGREE 1.1") == "OK 1.1 circulating" }
    expect stamp("sato", "APPROVE 1.1") == "OK 1.1 approved"
    expect ask("suzuki", "SEALED") == "OK 1\n1.1 approved {rest}"
    expect sealed("sato")
      == "OK 1\n1.1 approved from=tanaka seal=approved by=sato cost=500000 title=Laptops"
    for name in ["tanaka", "kato"] { expect sealed(name) == "OK 0" }
  })
}

test "a deputy's seal is listed for them and for its holder, after the absence and a restart" {
  with_server(() => {
    submit_laptops()
    expect stamp("suzuki", "AGREE 1.1") == "OK 1.1 circulating"
    expect ask("kato", "AWAY ueda") == "OK"
    expect stamp("ono", "AGREE 1.1", holder: "ueda") == "OK 1.1 circulating"
    expect sealed("mori") == "OK 0"

    expect ask("ueda", "BACK") == "OK"
    start([])
    given = "seal=agreed by=ono for=ueda away_by=kato {last_seal_time("1")}"
    for name in ["ueda", "ono"] {
      expect ask(name, "SEALED")
        == "OK 1\n1.1 circulating from=tanaka {given} cost=500000 title=Laptops"
    }
  })
}

test "a void seal is listed with its own revision's cost and title, and listing opens nothing" {
  with_server(() => {
    submit_laptops()
    expect stamp("suzuki", "RETURN 1.1 Too dear") == "OK 1.1 returned"
    expect ask("tanaka", "REVISE 1.1 400000 it,legal Two laptops\nUsed.\n.") == "OK 1.2 circulating"
    first = "1.1 superseded from=tanaka seal=returned by=suzuki cost=500000 title=Laptops"
    expect sealed("suzuki") == "OK 1\n{first}"
    expect refusal("suzuki", "AGREE 1.2") == "unopened"

    expect stamp("suzuki", "AGREE 1.2") == "OK 1.2 circulating"
    expect ask("tanaka", "WITHDRAW 1.2") == "OK 1.2 withdrawn"
    second = "1.2 withdrawn from=tanaka seal=agreed by=suzuki cost=400000 title=Two laptops"
    expect sealed("suzuki") == "OK 2\n{first}\n{second}"
  })
}

test "a follow-up isn't listed as a seal" {
  with_server(() => {
    submit_laptops()
    for name in ["suzuki", "hara"] { expect stamp(name, "AGREE 1.1") == "OK 1.1 circulating" }
    expect stamp("ueda", "AGREE 1.1 IF Encrypt them") == "OK 1.1 circulating"
    expect stamp("sato", "APPROVE 1.1") == unsettled
    expect ask("tanaka", "REPORT 1.1 ueda Done") == unsettled
    expect ask("ueda", "AWAY") == "OK"
    expect stamp("ono", "CLEAR 1.1 ueda", holder: "ueda") == settled
    expect sealed("ono") == "OK 0"
    expect sealed("ueda") == """
      OK 1
      1.1 approved_conditions_settled from=tanaka seal=agreed by=ueda cost=500000 title=Laptops
      """
  })
}

test "a page of seals has 100 whole proposals, in the order of their numbers" {
  with_server(() => {
    chairs = "80000 - Chairs\nFour.\n."
    expect ask("tanaka", "SUBMIT {chairs}\n".repeat(101) + "QUIT").contains("OK 101.1 ")
    expect stamp("suzuki", "RETURN 100.1 Too many") == "OK 100.1 returned"
    expect ask("tanaka", "REVISE 100.1 {chairs}") == "OK 100.2 circulating"
    expect stamp("suzuki", "REJECT 100.2 Still too many") == "OK 100.2 rejected"
    for number in reverse 1..=101 {
      if number != 100 { stamp_all("suzuki", number, number, "APPROVE #") }
    }

    page = ask("suzuki", "SEALED")
    expect first_words(page) == ["OK"] + List.filled_by(100, i => "{i + 1}.1") + ["100.2"]
    expect page.starts_with("OK 101\n1.1 approved ")
    expect page.contains("\n100.1 superseded from=tanaka seal=returned ")
    expect page.contains("\n100.2 rejected from=tanaka seal=rejected ")
    expect first_words(ask("suzuki", "SEALED 100")) == ["OK", "101.1"]
    expect ask("suzuki", "SEALED 1").starts_with("OK 101\n2.1 ")
    for after in [101, Int.max_value()] { expect ask("suzuki", "SEALED {after}") == "OK 0" }
    for after in ["x", "1.1", "0", "-1", "1 2"] {
      expect refusal("suzuki", "SEALED {after}") == "malformed"
    }
  })
}

test "a waiting approver's seals are left out until everyone has consented or it's withdrawn" {
  with_server(() => {
    expect ask("tanaka", "SUBMIT 500000 - Desks\nOak.\n.") == "OK 1.1 circulating"
    expect stamp("suzuki", "AGREE 1.1") == "OK 1.1 circulating"
    expect ask("sato", "AWAY") == "OK"
    (giver, given) = each(("sato", "by=sato"), ("ito", "by=ito for=sato away_by=sato"))
    expect stamp(giver, "RETURN 1.1 Too heavy", holder: "sato") == "OK 1.1 returned"
    listed = "OK 1\n1.1 superseded from=tanaka seal=returned {given} cost=500000 title=Desks"
    expect sealed("sato") == listed.replace("superseded", "returned")

    expect ask("tanaka", "REVISE 1.1 500000 - Desks\nElm.\n.") == "OK 1.2 circulating"
    expect sealed("sato") == "OK 0"
    if giver == "ito" { expect sealed("ito") == listed }

    if each(true, false) {
      expect stamp("suzuki", "AGREE 1.2") == "OK 1.2 circulating"
    } else {
      expect ask("tanaka", "WITHDRAW 1.2") == "OK 1.2 withdrawn"
    }

    expect sealed("sato") == listed
  })
}

test "proposals that are hidden from a reader who became their approver take no place on a page" {
  with_server(() => {
    expect ask("tanaka", "SUBMIT 500000 - Desks\nOak.\n.\n".repeat(103) + "QUIT")
      .contains("OK 103.1 ")
    stamp_all("suzuki", 1, 103, "AGREE #")
    for number in 1..=2 {
      expect ask("tanaka", "REVISE {number}.1 5 it Desk\nElm.\n.") == "OK {number}.2 circulating"
    }

    expect first_words(ask("suzuki", "SEALED")) == ["OK"] + List.filled_by(100, i => "{i + 3}.1")
    expect first_words(ask("suzuki", "SEALED 102")) == ["OK", "103.1"]
  })
}
