// Crashes, power failures and a full disk.
import server/scenarios { power_loss, set_disk_fault, start }
import /src/main { ask, refusal, settled, show, stamp, submit_laptops, unsettled, with_server }

with scenarios

test "a proposal's number isn't used again after a power failure" {
  with_server(() => {
    expect ask("tanaka", "SUBMIT 5 - Pens\nRed.\n.") == "OK 1.1 circulating"
    power_loss()
    start([])
    expect ask("suzuki", "SUBMIT 5 - Pens\nBlue.\n.") == "OK 2.1 circulating"
  })
}

test "whatever fails, a confirmed approval is kept" {
  with_server(() => {
    expect ask("tanaka", "SUBMIT 5 - Pens\nRed.\n.") == "OK 1.1 circulating"
    expect ask("suzuki", "OPEN 1").starts_with("OK")
    reply = simulate(() => ask("suzuki", "APPROVE 1.1"))

    shown = show("tanaka", "1")
    if shown.contains("status approved") {
      expect shown.ends_with(" sealed\nseal 1.1 approved by=suzuki fingerprint=#")
      expect not reply.starts_with("ERR down")
    } else {
      expect shown.ends_with(" opened") and not reply.starts_with("OK")
    }
  })
}

test "whatever fails, a revision happens whole or not at all" {
  with_server(() => {
    expect ask("tanaka", "SUBMIT 5 - Pens\nRed.\n.") == "OK 1.1 circulating"
    reply = simulate(() => ask("tanaka", "REVISE 1.1 200000 - Pens\nGold.\n."))

    inbox = ask("suzuki", "INBOX")
    was_saved = inbox == "OK 1\n1.2 from=tanaka cost=200000 title=Pens"
    was_dropped = inbox == "OK 1\n1.1 from=tanaka cost=5 title=Pens"
    expect was_saved or (was_dropped and not reply.starts_with("OK"))
  })
}

test "whatever fails, a confirmed follow-up is kept, and its condition agrees with it" {
  with_server(() => {
    expect ask("tanaka", "SUBMIT 5 - Pens\nRed.\n.") == "OK 1.1 circulating"
    expect stamp("suzuki", "APPROVE 1.1 IF Cheap") == unsettled
    expect ask("tanaka", "REPORT 1.1 suzuki Done") == unsettled
    expect ask("suzuki", "OPEN 1").starts_with("OK")
    reply = simulate(() => ask("suzuki", "CLEAR 1.1 suzuki"))

    shown = show("tanaka", "1")
    report = "followup 1.1 suzuki reported by=tanaka evidence=Done"
    if shown.contains("status approved_conditions_settled") {
      expect shown.ends_with(" cleared\n{report}\nfollowup 1.1 suzuki cleared by=suzuki")
      expect not reply.starts_with("ERR down")
    } else {
      expect shown.ends_with(" reported\n{report}") and not reply.starts_with("OK")
      expect ask("suzuki", "CLEAR 1.1 suzuki") == settled
    }
  })
}

test "on a full disk a seal is refused, and can be given later" {
  with_server(() => {
    expect ask("tanaka", "SUBMIT 5 - Pens\nRed.\n.") == "OK 1.1 circulating"
    expect ask("suzuki", "OPEN 1").starts_with("OK")
    set_disk_fault(:full)
    expect refusal("suzuki", "APPROVE 1.1") == "down"
    expect show("tanaka", "1").contains("status circulating")
    set_disk_fault(:ok)
    expect ask("suzuki", "APPROVE 1.1") == "OK 1.1 approved"
  })
}

test "absences, openings and seals outlast a power failure" {
  with_server(() => {
    expect ask("suzuki", "AWAY") == "OK"
    submit_laptops()
    expect ask("ito", "OPEN 1 FOR suzuki").starts_with("OK")
    power_loss()
    start([])
    expect ask("ito", "AGREE 1.1 IF Used ones") == "OK 1.1 circulating"
    before = ask("tanaka", "SHOW 1")
    power_loss()
    start([])
    expect ask("tanaka", "SHOW 1") == before
  })
}
