// Data folders that older builds wrote.
import server/scenarios { start }
import /src/main {
  ask, refusal, restart_with, settled, stamp, stops_after_revising, unsettled, with_server,
}

with scenarios

// A build that didn't yet keep objections or record `away_by` wrote this folder. On 1.1, ono set a
// condition for abe, whom kato had marked away, and hara returned it. Then 1.2 dropped them both.
const before_objections: [(Str, [u8])] = embed "../../test/saved_before_objections/"

test "saved routes and seals stay as they are, and their objections count at the next revision" {
  with_server(before_objections, () => {
    hash = "5f92a8229cb3b445a06bfd0062f369a9cbd6c027125b88e58fbfb73a3e2dd67e"
    given = "at=2027-01-07T22:22:06.096Z fingerprint={hash}"
    seals = """
      void 1.1 agreed by=ono for=abe {given} condition=Refillable
      void 1.1 returned by=hara {given} reason=No contract
      """
    expect ask("tanaka", "SHOW 1")
      .ends_with("\nstatus circulating\nstop 1 approver suzuki departments=- due\n{seals}")
    expect stops_after_revising(2, "80000 -") == """
      1 consultant abe departments=finance
      1 consultant hara departments=legal
      2 approver suzuki departments=-
      """

    // The absence was saved with its declarer, so a new seal names them.
    expect stamp("ono", "AGREE 1.3", holder: "abe") == "OK 1.3 circulating"
    start([])
    expect ask("tanaka", "SHOW 1")
      .contains("\n{seals}\nseal 1.3 agreed by=ono for=abe away_by=kato ")
  })
}

test "seals that an older build saved are listed" {
  with_server(before_objections, () => {
    given = "seal=agreed by=ono for=abe at=2027-01-07T22:22:06.096Z"
    for name in ["ono", "abe"] {
      expect ask(name, "SEALED") == "OK 1\n1.1 superseded from=tanaka {given} cost=80000 title=Pens"
    }
  })
}

test "a proposal that an older build saved goes to its author's inbox when its reader leaves" {
  with_server(before_objections, () => {
    restart_with([:leaves("suzuki")])
    expect ask("tanaka", "INBOX")
      == "OK 1\n1.2 from=tanaka todo=revise left=suzuki cost=80000 title=Pens"
  })
}

// A build that didn't yet follow conditions up wrote this folder. ono set a condition on 1.1 for
// ueda, who is still away. suzuki approved it with another, returned 2.1, and approved 3.1 plainly.
const before_followups: [(Str, [u8])] = embed "../../test/saved_before_followups/"

test "conditions that an older build approved are outstanding, and can be settled" {
  with_server(before_followups, () => {
    expect ask("tanaka", "INBOX") == """
      OK 2
      1.1 from=tanaka todo=report cost=80000 title=Laptops
      2.1 from=tanaka todo=revise cost=5 title=Pens
      """
    expect ask("tanaka", "CONDITIONS") == """
      OK 2
      1.1 ueda outstanding from=tanaka condition=Encrypt them
      1.1 suzuki outstanding from=tanaka condition=Get two quotes
      """
    expect ask("tanaka", "MINE 2") == "OK 1\n3.1 approved cost=5 title=Ink"

    // ono's opening for the seal came before the report.
    expect ask("tanaka", "REPORT 1.1 ueda Done") == unsettled
    expect refusal("ono", "CLEAR 1.1 ueda") == "unopened"
    expect stamp("ono", "CLEAR 1.1 ueda") == unsettled
    start([])
    expect ask("suzuki", "WAIVE 1.1 suzuki One will do") == settled
  })
}

test "a condition that an older build approved goes to a successor" {
  with_server(before_followups, () => {
    restart_with([:leaves("suzuki")])
    expect ask("sato", "OPEN 1").starts_with("OK")
    expect ask("sato", "CONDITIONS")
      == "OK 1\n1.1 suzuki outstanding from=tanaka condition=Get two quotes"
    expect ask("sato", "WAIVE 1.1 suzuki One will do") == unsettled
  })
}
