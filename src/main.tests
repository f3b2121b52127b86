// These tests run the real main on a simulated network, disk and clock.
import json
import tasks
import server/scenarios { close, power_loss, set_disk_fault, start, wait, write_bytes, write_file }
import ./company { Change }

with scenarios

fn token(name: Str) -> Text { "the-test-token-of-{name}" }

fn with_server(saved: [(Str, [u8])] = [], scenario: fn()) {
  tokens = (company.people + ["retired"]).map(name => "{name}:{token(name)}").join(",")
  scenarios.run(
    main,
    settings: ["--listen", "127.0.0.1:8090", "--chart", "chart.json", "TOKENS={tokens}"],
    files: [("chart.json", company.chart_json.bytes)] + saved,
    scenario,
  )
}

// Signs in on a new connection and sends one request. The reply is empty if there wasn't one.
fn ask(name: Str, request: Str) -> Text {
  received = write_bytes(name, "LOGIN {token(name)}\n{request}\n", 10s)
  close(name)
  received.bytes().utf8_lossy().trim_prefix("OK {name}\n").trim_end()
}

// Returns the name of the refusal, or the whole reply if it wasn't one.
fn refusal(name: Str, request: Str) -> Text {
  reply = ask(name, request)
  (reply.strip_prefix("ERR ") else return reply).cut(' ').0
}

// Opens the revision that the request names, as a deputy if there's a holder, and then sends the
// request. If the opening is refused, that's the reply.
fn stamp(name: Str, request: Str, holder: Str? = none) -> Text {
  ending = if holder is some(absent) { " FOR {absent}" } else { "" }
  opened = ask(name, "OPEN {request.words().list()[1]}{ending}")
  if opened.starts_with("OK") { ask(name, request) } else { opened }
}

// Opens and seals the first revision of each of these proposals, on one connection.
fn stamp_all(name: Str, first: Int, last: Int, request: Str) {
  var requests = ""
  for number in first..=last {
    requests.add("OPEN {number}\n{request.replace("#", "{number}.1")}\n")
  }

  replies = ask(name, "{requests}QUIT")
  expect replies.ends_with("\nOK") and not replies.contains("ERR")
}

// Shows a circular, with its fingerprint as # and without its times.
fn show(name: Str, reference: Str) -> Text {
  reply = ask(name, "SHOW {reference}")
  line = reply.lines().first_where(it => it.starts_with("fingerprint ")) else return reply
  masked = reply.replace(line.trim_prefix("fingerprint "), "#")
  masked.lines().map(it => without_time(it)).join("\n")
}

fn without_time(line: Str) -> Text {
  line.split(' ').filter(word => not word.starts_with("at=2027-03-01T09:")).join(" ")
}

fn first_words(reply: Str) -> List<Text> { reply.lines().map(line => "{line.cut(' ').0}") }

// Restarts the server with these changes to the example chart. Any earlier ones are undone.
fn restart_with(changes: [Change]) {
  write_file("chart.json", json.encode(company.example_with(changes)))
  start([])
}

// ## Proposal 1

const unsettled: Str = "OK 1.1 approved_with_conditions"
const settled: Str = "OK 1.1 approved_conditions_settled"

// Its route is suzuki, then ueda and hara together, and then sato, who decides.
fn submit_laptops() {
  expect ask("tanaka", "SUBMIT 500000 it,legal Laptops\nTwo of them.\n.") == "OK 1.1 circulating"
}

// hara and ueda each set a condition.
fn approve_laptops() {
  submit_laptops()
  expect stamp("suzuki", "AGREE 1.1") == "OK 1.1 circulating"
  expect stamp("hara", "AGREE 1.1 IF Sign the NDA") == "OK 1.1 circulating"
  expect stamp("ueda", "AGREE 1.1 IF Encrypt them") == "OK 1.1 circulating"
  expect stamp("sato", "APPROVE 1.1") == unsettled
}

// Has tanaka revise proposal 1, and returns the new revision's stops without their progress.
fn stops_after_revising(revision: Int, terms: Str) -> Text {
  expect ask("tanaka", "REVISE 1.{revision} {terms} Laptops\nTwo of them.\n.")
    == "OK 1.{revision + 1} circulating"
  stops = ask("tanaka", "SHOW 1").lines().filter_map(line => line.strip_prefix("stop "))
  stops.map(stop => stop.cut_last(' ').0).join("\n")
}

// ## Connections

test "nothing runs without a valid token" {
  with_server(() => {
    first_line = each("LOGIN wrong", "LOGIN ", "LOGIN tanaka", "SUBMIT 5 - Pens")
    reply = write_bytes("stranger", "{first_line}\nSUBMIT 5 - Pens\nRed.\n.\n", 1s)
    expect reply.bytes() == "ERR unauthorized begin with LOGIN and a valid token\n"
    expect reply.is_closed()
    expect ask("tanaka", "SUBMIT 5 - Pens\nRed.\n.") == "OK 1.1 circulating"
  })
}

test "someone who has left the chart can't sign in" {
  with_server(() => { expect refusal("retired", "QUIT") == "unauthorized" })
}

const token_file_options: Str = "--listen 127.0.0.1:8090 --chart chart.json --tokens tokens"

test "a file of tokens takes the place of TOKENS" {
  with_server(() => {
    write_file("tokens", "# Sales\nsato 0 {token("sato")}\n\nito 0 {token("ito")}\r\n")
    start(token_file_options.words().map(word => "{word}"))
    for name in ["sato", "ito"] { expect ask(name, "INBOX") == "OK 0" }
    expect refusal("tanaka", "INBOX") == "unauthorized"
  })
}

test "one person may have two tokens, and a token for a name that isn't in the chart is refused" {
  with_server(() => {
    write_file(
      "tokens",
      "sato 0 {token("sato")}\nsato 0 {token("spare")}\nretired 0 {token("retired")}\n",
    )
    start(token_file_options.words().map(word => "{word}"))
    for name in ["sato", "spare"] {
      expect write_bytes(name, "LOGIN {token(name)}\n", 1s).bytes() == "OK sato\n"
    }

    expect refusal("retired", "INBOX") == "unauthorized"
  })
}

test "a missing or malformed file of tokens stops the server, which prints no token" {
  scenarios.run(
    main,
    autostart: false,
    settings: ["TOKENS=sato:{token("sato")}"],
    files: [("chart.json", company.chart_json.bytes)],
    () => {
      secret = token("sato")
      contents: Text? = each(
        none,
        "",
        "{secret}\n",
        "sato:{secret}\n",
        "sato {secret} 0\n",
        "sato 0 {secret} ito 0 {token("ito")}\n",
        "sato 0 {secret}\nito 0 {secret}\n",
        "sato 0 {secret}\nsato 0 {secret}\n",
      )
      if contents is some(text) { write_file("tokens", text) }
      ended = scenarios.run_command(token_file_options)
      expect ended.exit_code == 2 and ended.stdout.is_empty()
      expect ended.stderr.contains("tokens_from_file") and not ended.stderr.contains(token(""))
    },
  )
}

test "a connection keeps its own user, whoever else signs in" {
  with_server(() => {
    for name in ["tanaka", "suzuki"] {
      expect write_bytes(name, "LOGIN {token(name)}\n", 1s).bytes() == "OK {name}\n"
    }

    expect write_bytes("tanaka", "SUBMIT 5 - Pens\nRed.\n.\n", 1s).bytes() == "OK 1.1 circulating\n"
    expect write_bytes("suzuki", "OPEN 1\n", 1s).bytes().contains("\nauthor tanaka\n")
    expect write_bytes("tanaka", "APPROVE 1.1\n", 1s).bytes().starts_with("ERR own")
    again = write_bytes("tanaka", "LOGIN {token("suzuki")}\nAPPROVE 1.1\n", 1s)
    expect again.bytes().starts_with("ERR unknown") and again.is_closed()
    expect write_bytes("suzuki", "APPROVE 1.1\n", 1s).bytes() == "OK 1.1 approved\n"
  })
}

test "a proposal's text never runs as commands" {
  with_server(() => {
    text = "SUBMIT 5 - Pens\nRed.\n."
    expect ask("tanaka", "SUBMIT five - Pens\n{text}")
      == "ERR malformed an argument is missing, extra or malformed"
    expect ask("tanaka", "SUBMTI 5 - Pens\n{text}") == "ERR unknown that isn't a command in UTF-8"
    expect ask("tanaka", text) == "OK 1.1 circulating"
  })
}

test "a text may have 32,768 bytes and no more" {
  with_server(() => {
    expect refusal("tanaka", "SUBMIT 5 - Pens\n{"a".repeat(32_767)}\n\n.") == "too_long"
    expect ask("tanaka", "SUBMIT 5 - Pens\n..{"a".repeat(32_766)}\n.") == "OK 1.1 circulating"
  })
}

test "a request line may have 4,096 bytes and no more" {
  with_server(() => {
    expect ask("tanaka", "MINE".pad_end(4_096)) == "OK 0"
    expect refusal("tanaka", "MINE".pad_end(4_097)) == "too_long"
  })
}

test "a connection is closed after 30 minutes of silence, or 10 in the middle of a request" {
  with_server(() => {
    (unfinished, limit) = each(("", 30m), ("SUBMIT 5 - Pens\nRed", 10m))
    _ = write_bytes("tanaka", "LOGIN {token("tanaka")}\n{unfinished}", 1s)
    wait(limit - 1m)
    expect not write_bytes("tanaka", "", 1s).is_closed()
    wait(2m)
    expect write_bytes("tanaka", "", 1s).is_closed()
  })
}

test "a proposal's number isn't used again after a power failure" {
  with_server(() => {
    expect ask("tanaka", "SUBMIT 5 - Pens\nRed.\n.") == "OK 1.1 circulating"
    power_loss()
    start([])
    expect ask("suzuki", "SUBMIT 5 - Pens\nBlue.\n.") == "OK 2.1 circulating"
  })
}

// ## Routes

test "an author can ask for a route before writing anything" {
  with_server(() => {
    expect ask("tanaka", "ROUTE 1500000 it,sales") == """
      OK 5
      stop 1 manager suzuki departments=-
      stop 2 manager sato departments=sales
      stop 3 consultant ueda departments=it
      stop 3 consultant abe departments=finance
      stop 4 approver mori departments=-
      """
    expect refusal("kato", "ROUTE 5 -") == "no_approver"
  })
}

// ## Seals

test "a proposal goes round, and the finished circular shows every seal" {
  with_server(() => {
    submit_laptops()
    expect stamp("suzuki", "AGREE 1.1") == "OK 1.1 circulating"
    expect stamp("hara", "AGREE 1.1") == "OK 1.1 circulating"
    expect stamp("ueda", "AGREE 1.1 IF 暗号化すること") == "OK 1.1 circulating"
    expect stamp("sato", "APPROVE 1.1") == unsettled
    expect show("tanaka", "1") == """
      OK 17
      proposal 1.1
      author tanaka
      cost 500000
      departments it,legal
      title Laptops
      | Two of them.
      fingerprint #
      status approved_with_conditions
      stop 1 manager suzuki departments=- sealed
      stop 2 consultant ueda departments=it sealed
      stop 2 consultant hara departments=legal sealed
      stop 3 approver sato departments=- sealed
      seal 1.1 agreed by=suzuki fingerprint=#
      seal 1.1 agreed by=hara fingerprint=#
      seal 1.1 agreed by=ueda fingerprint=# condition=暗号化すること
      seal 1.1 approved by=sato fingerprint=#
      condition ueda outstanding
      """
  })
}

test "the author can see whose desk it's on" {
  with_server(() => {
    submit_laptops()
    expect stamp("suzuki", "AGREE 1.1") == "OK 1.1 circulating"
    expect ask("ueda", "OPEN 1").contains("| Two of them.")
    expect show("tanaka", "1").contains("""
      stop 2 consultant ueda departments=it opened
      stop 2 consultant hara departments=legal due
      stop 3 approver sato departments=- waiting
      """)
  })
}

test "to the waiting approver and to outsiders, a proposal doesn't exist" {
  with_server(() => {
    submit_laptops()
    for name in ["suzuki", "ueda"] { expect stamp(name, "AGREE 1.1") == "OK 1.1 circulating" }
    for name in ["sato", "kato"] {
      for request in ["SHOW 1", "SHOW 1.1", "OPEN 1", "APPROVE 1.1", "APPROVE 1.2", "SHOW 2"] {
        expect refusal(name, request) == "not_found"
      }
    }
  })
}

// Returns the replies to every kind of request that could tell this person about proposal 1.
fn pry(name: Str) -> Text {
  var requests: List<Text> = ["INBOX", "MINE", "CONDITIONS", "SEALED", "ABSENT", "SHOW 1", "OPEN 1"]
  for edition in ["1.1", "1.2", "1.3"] {
    for verb in ["SHOW", "OPEN", "AGREE", "APPROVE", "WITHDRAW"] {
      requests.push("{verb} {edition}")
    }

    for verb in ["RETURN", "REJECT"] { requests.push("{verb} {edition} No") }
    for verb in ["REPORT", "REFUSE", "WAIVE"] { requests.push("{verb} {edition} hara Done") }
    requests.push("CLEAR {edition} hara")
    for holder in company.people { requests.push("OPEN {edition} FOR {holder}") }
    requests.push("REVISE {edition} 5 - Pens\nRed.\n.")
  }

  replies = ask(name, requests.join("\n") + "\nQUIT")
  expect replies.ends_with("\nOK")
  replies
}

test "the waiting approver, their deputy and an outsider get the replies that they got before it" {
  with_server(() => {
    for name in ["sato", "ueda"] { expect ask(name, "AWAY") == "OK" }

    // The approver is mori, who is also ueda's deputy, or else sato, whose deputy is ito.
    (author, manager, cost, name) = each(
      ("ito", "sato", 2_000_000, "mori"),
      ("tanaka", "suzuki", 200_000, "sato"),
      ("tanaka", "suzuki", 200_000, "ito"),
      ("tanaka", "suzuki", 200_000, "kato"),
    )
    before = pry(name)
    for (user, request) in [
      (author, "SUBMIT # it,legal Desks\nOak.\n."),
      (manager, "OPEN 1\nAGREE 1.1"),
      ("hara", "OPEN 1\nAGREE 1.1 IF Leased"),
      ("ono", "OPEN 1 FOR ueda\nRETURN 1.1 Too heavy"),
      (author, "REVISE 1.1 # it Tables\nElm.\n."),
      (author, "WITHDRAW 1.2"),
    ] {
      reply = ask(user, request.replace("#", "{cost}"))
      expect reply.starts_with("OK") and not reply.contains("ERR")
      expect pry(name) == before
    }
  })
}

test "departments that seal at the same time both count" {
  with_server(() => {
    submit_laptops()
    expect stamp("suzuki", "AGREE 1.1") == "OK 1.1 circulating"
    simulate(only: [], () => {
      _ = tasks.map(["ueda", "hara"], name => stamp(name, "AGREE 1.1"))
    })

    expect stamp("sato", "APPROVE 1.1") == "OK 1.1 approved"
  })
}

test "rejecting takes the same limit as approving, for a deputy too, and returning takes none" {
  with_server(() => {
    expect ask("tanaka", "SUBMIT 80000 - Pens\nRed.\n.") == "OK 1.1 circulating"
    restart_with([:limit("suzuki", 79_999)])
    decision = each("APPROVE 1.1", "REJECT 1.1 No")
    expect refusal("suzuki", decision) == "unopened"
    expect stamp("suzuki", decision).starts_with("ERR over_limit ")
    expect ask("suzuki", "AWAY") == "OK"
    expect ask("ito", "OPEN 1 FOR suzuki").starts_with("OK")
    expect refusal("ito", decision) == "over_limit"
    expect ask(each("suzuki", "ito"), "RETURN 1.1 Reroute it") == "OK 1.1 returned"
  })
}

test "a limit that equals the cost is enough to reject it" {
  with_server(() => {
    expect ask("tanaka", "SUBMIT 80000 - Pens\nRed.\n.") == "OK 1.1 circulating"
    restart_with([:limit("suzuki", 80_000)])
    expect ask("suzuki", "AWAY") == "OK"
    name = each("suzuki", "ito")
    expect stamp(name, "REJECT 1.1 No", holder: "suzuki") == "OK 1.1 rejected"
  })
}

test "a line of the text can't pass for a seal" {
  with_server(() => {
    expect ask("tanaka", "SUBMIT 5 - Pens\nseal 1.1 approved\n..\n.") == "OK 1.1 circulating"
    expect show("tanaka", "1").contains("title Pens\n| seal 1.1 approved\n| .\nfingerprint #")
  })
}

// ## Revisions

test "a returned proposal is revised, and keeps its old seals only as history" {
  with_server(() => {
    submit_laptops()
    expect stamp("suzuki", "RETURN 1.1 One is enough") == "OK 1.1 returned"
    expect ask("tanaka", "REVISE 1.1 90000 - Laptop\nJust one.\n.") == "OK 1.2 circulating"
    expect stamp("suzuki", "APPROVE 1.2") == "OK 1.2 approved"

    shown = show("suzuki", "1")
    expect shown.contains("\nvoid 1.1 returned by=suzuki fingerprint=")
    expect shown.ends_with(" reason=One is enough\nseal 1.2 approved by=suzuki fingerprint=#")
    expect show("suzuki", "1.1").contains("| Two of them.\nfingerprint #\nstatus superseded")
  })
}

test "raising the cost reroutes it, and the old approver's opening no longer counts" {
  with_server(() => {
    expect ask("tanaka", "SUBMIT 100000 - Chairs\nOne.\n.") == "OK 1.1 circulating"
    expect ask("suzuki", "OPEN 1").contains("cost 100000")
    expect ask("tanaka", "REVISE 1.1 1000001 - Chairs\nTen.\n.") == "OK 1.2 circulating"
    expect refusal("suzuki", "APPROVE 1.1") == "stale"
    expect refusal("suzuki", "AGREE 1.2") == "unopened"
    expect stamp("suzuki", "APPROVE 1.2").starts_with("ERR wrong_verdict")
    for name in ["suzuki", "sato", "abe"] {
      expect stamp(name, "AGREE 1.2") == "OK 1.2 circulating"
    }

    expect stamp("mori", "APPROVE 1.2") == "OK 1.2 approved"
  })
}

test "a revision takes every wording off the approver's desk until it has gone round again" {
  with_server(() => {
    expect ask("tanaka", "SUBMIT 200000 - Desks\nOak.\n.") == "OK 1.1 circulating"
    expect stamp("suzuki", "AGREE 1.1") == "OK 1.1 circulating"
    expect ask("tanaka", "REVISE 1.1 200000 - Desks\nElm.\n.") == "OK 1.2 circulating"
    for request in ["SHOW 1", "SHOW 1.1", "OPEN 1.2"] {
      expect refusal("sato", request) == "not_found"
    }

    expect stamp("suzuki", "AGREE 1.2") == "OK 1.2 circulating"
    expect ask("sato", "SHOW 1.1").contains("| Oak.")
  })
}

test "a reader who is dropped from the route sees only the revision that reached them" {
  with_server(() => {
    expect ask("tanaka", "SUBMIT 5 legal Pens\nRed.\n.") == "OK 1.1 circulating"
    expect ask("tanaka", "REVISE 1.1 5 - Pens\nBlue.\n.") == "OK 1.2 circulating"
    expect ask("hara", "SHOW 1.1").contains("| Red.")
    expect refusal("hara", "SHOW 1") == "not_found"
  })
}

test "only the author revises or withdraws, and only before the decision" {
  with_server(() => {
    expect ask("tanaka", "SUBMIT 5 - Pens\nRed.\n.") == "OK 1.1 circulating"
    request = each("REVISE 1.1 6 - Pens\nRed.\n.", "WITHDRAW 1.1")
    expect refusal("suzuki", request) == "not_author"
    expect refusal("tanaka", "REVISE 1.1 2000000000 - Pens\nGold.\n.") == "no_approver"
    expect stamp("suzuki", each("APPROVE 1.1", "REJECT 1.1 No")).starts_with("OK 1.1")
    expect refusal("tanaka", request) == "ended"
  })
}

test "a withdrawn proposal takes no more seals" {
  with_server(() => {
    submit_laptops()
    expect ask("suzuki", "OPEN 1").starts_with("OK")
    expect ask("tanaka", "WITHDRAW 1.1") == "OK 1.1 withdrawn"
    expect refusal("suzuki", "AGREE 1.1") == "ended"
  })
}

test "once it's withdrawn, its approver sees the revision that they returned, and no later one" {
  with_server(() => {
    expect ask("tanaka", "SUBMIT 500000 - Desks\nOak.\n.") == "OK 1.1 circulating"
    expect stamp("suzuki", "AGREE 1.1") == "OK 1.1 circulating"
    expect stamp("sato", "RETURN 1.1 Too heavy") == "OK 1.1 returned"
    expect ask("tanaka", "REVISE 1.1 500000 - Desks\nElm.\n.") == "OK 1.2 circulating"
    if each(false, true) {
      expect stamp("suzuki", "RETURN 1.2 Too soft") == "OK 1.2 returned"
    }

    expect refusal("sato", "SHOW 1.1") == "not_found"

    expect ask("tanaka", "WITHDRAW 1.2") == "OK 1.2 withdrawn"
    expect show("sato", "1.1") == """
      OK 12
      proposal 1.1
      author tanaka
      cost 500000
      departments -
      title Desks
      | Oak.
      fingerprint #
      status superseded
      stop 1 manager suzuki departments=- sealed
      stop 2 approver sato departments=- sealed
      void 1.1 agreed by=suzuki fingerprint=#
      void 1.1 returned by=sato fingerprint=# reason=Too heavy
      """
    for request in ["SHOW 1", "SHOW 1.2", "OPEN 1", "APPROVE 1.2"] {
      expect refusal("sato", request) == "not_found"
    }

    expect refusal("sato", "APPROVE 1.1") == "stale"
  })
}

test "once it's withdrawn, its approver sees every revision up to the last that reached them" {
  with_server(() => {
    expect ask("tanaka", "SUBMIT 500000 - Desks\nOak.\n.") == "OK 1.1 circulating"
    for revision in 1..=3 {
      if revision == 2 { expect stamp("suzuki", "AGREE 1.2") == "OK 1.2 circulating" }
      expect ask("tanaka", "REVISE 1.{revision} 500000 - Desks\nElm.\n.").starts_with("OK")
    }

    expect ask("tanaka", "WITHDRAW 1.4") == "OK 1.4 withdrawn"
    for edition in ["1.1", "1.2"] { expect show("sato", edition).contains("proposal {edition}") }
    for edition in ["1.3", "1.4"] { expect refusal("sato", "SHOW {edition}") == "not_found" }
  })
}

test "when an approval races a higher cost, exactly one of them happens" {
  with_server(() => {
    expect ask("tanaka", "SUBMIT 5 - Pens\nRed.\n.") == "OK 1.1 circulating"
    expect ask("suzuki", "OPEN 1").starts_with("OK")
    replies = simulate(
      only: [],
      () => tasks.all(
        () => refusal("suzuki", "APPROVE 1.1"),
        () => refusal("tanaka", "REVISE 1.1 900000 - Pens\nGold.\n."),
      ),
    )
    expect (replies.0 == "OK 1.1 approved" and replies.1 == "ended")
      or (replies.0 == "stale" and replies.1 == "OK 1.2 circulating")
  })
}

// ## Objections

test "a department that returns it or sets a condition stays on the route, even once it agrees" {
  with_server(() => {
    submit_laptops()
    expect stamp("suzuki", "AGREE 1.1") == "OK 1.1 circulating"
    expect stamp("ueda", "AGREE 1.1 IF Encrypt them") == "OK 1.1 circulating"
    expect stamp("hara", "RETURN 1.1 No contract") == "OK 1.1 returned"
    stops = """
      1 manager suzuki departments=-
      2 consultant ueda departments=it
      2 consultant hara departments=legal
      3 approver sato departments=-
      """
    expect stops_after_revising(1, "500000 -") == stops
    expect show("tanaka", "1").contains("\ndepartments -\n")

    for name in ["suzuki", "ueda"] { expect stamp(name, "AGREE 1.2") == "OK 1.2 circulating" }
    expect refusal("sato", "OPEN 1") == "not_found"
    expect stamp("hara", "AGREE 1.2") == "OK 1.2 circulating"
    expect stops_after_revising(2, "500000 -") == stops
  })
}

test "a deputy's return keeps a department that's no longer compulsory, and a plain consent doesn't" {
  with_server(() => {
    expect ask("tanaka", "SUBMIT 1000000 it Laptops\nFour.\n.") == "OK 1.1 circulating"
    for name in ["suzuki", "ueda"] { expect stamp(name, "AGREE 1.1") == "OK 1.1 circulating" }
    expect ask("abe", "AWAY") == "OK"
    expect stamp("ono", "RETURN 1.1 No budget", holder: "abe") == "OK 1.1 returned"
    expect stops_after_revising(1, "80000 -")
      == "1 consultant abe departments=finance\n2 approver suzuki departments=-"
    expect ask("tanaka", "SHOW 1").contains("\nvoid 1.1 returned by=ono for=abe away_by=abe at=")
  })
}

test "an approver's return keeps the departments that their stop lists, and no others" {
  with_server(() => {
    (departments, stops) = each(
      ("sales", "1 consultant sato departments=sales\n2 approver suzuki departments=-"),
      ("-", "1 approver suzuki departments=-"),
    )
    expect ask("tanaka", "SUBMIT 500000 {departments} Laptops\nTwo.\n.") == "OK 1.1 circulating"
    expect stamp("suzuki", "AGREE 1.1") == "OK 1.1 circulating"
    expect stamp("sato", "RETURN 1.1 Too dear") == "OK 1.1 returned"
    expect stops_after_revising(1, "80000 -") == stops
  })
}

test "a manager's condition keeps the department that they head" {
  with_server(() => {
    expect ask("tanaka", "SUBMIT 2000000 sales Laptops\nEight.\n.") == "OK 1.1 circulating"
    expect stamp("suzuki", "AGREE 1.1") == "OK 1.1 circulating"
    expect stamp("sato", "AGREE 1.1 IF Leased") == "OK 1.1 circulating"
    expect stops_after_revising(1, "80000 -")
      == "1 consultant sato departments=sales\n2 approver suzuki departments=-"
  })
}

test "an objection follows its department to a new head, and out of the chart and back" {
  with_server(() => {
    expect ask("tanaka", "SUBMIT 80000 legal Laptops\nOne.\n.") == "OK 1.1 circulating"
    expect stamp("hara", "RETURN 1.1 No contract") == "OK 1.1 returned"
    restart_with([:head("legal", "ito")])
    expect stops_after_revising(1, "80000 -")
      == "1 consultant ito departments=legal\n2 approver suzuki departments=-"

    restart_with([:closes("legal")])
    expect stops_after_revising(2, "80000 -") == "1 approver suzuki departments=-"

    // The author seals nothing of their own, even for a department that has objected.
    restart_with([:head("legal", "tanaka")])
    expect stops_after_revising(3, "80000 -") == "1 approver suzuki departments=-"

    restart_with([:head("legal", "sato")])
    expect stops_after_revising(4, "500000 -")
      == "1 manager suzuki departments=-\n2 approver sato departments=legal"
  })
}

test "a new proposal starts with no objections" {
  with_server(() => {
    expect ask("tanaka", "SUBMIT 5 legal Pens\nRed.\n.") == "OK 1.1 circulating"
    expect stamp("hara", "RETURN 1.1 No contract") == "OK 1.1 returned"
    expect ask("tanaka", "ROUTE 5 -") == "OK 1\nstop 1 approver suzuki departments=-"
    expect ask("tanaka", "SUBMIT 5 - Pens\nRed.\n.") == "OK 2.1 circulating"
    expect stamp("suzuki", "APPROVE 2.1") == "OK 2.1 approved"
  })
}

test "when a return races a revision, the department stays exactly if its return was accepted" {
  with_server(() => {
    expect ask("tanaka", "SUBMIT 5 legal Pens\nRed.\n.") == "OK 1.1 circulating"
    expect ask("hara", "OPEN 1").starts_with("OK")
    replies = simulate(
      only: [],
      () => tasks.all(
        () => refusal("hara", "RETURN 1.1 No contract"),
        () => refusal("tanaka", "REVISE 1.1 5 - Pens\nRed.\n."),
      ),
    )
    expect replies.1 == "OK 1.2 circulating"
    is_kept = show("tanaka", "1").contains("stop 1 consultant hara departments=legal")
    expect replies.0 == if is_kept { "OK 1.1 returned" } else { "stale" }
  })
}

// ## Deputies

test "a deputy seals for someone who is away, and the circular says so" {
  with_server(() => {
    expect ask("tanaka", "SUBMIT 200000 it Desks\nOak.\n.") == "OK 1.1 circulating"
    expect stamp("suzuki", "AGREE 1.1") == "OK 1.1 circulating"
    expect refusal("ono", "OPEN 1 FOR ueda") == "not_deputy"
    for name in ["ueda", "sato"] { expect ask(name, "AWAY") == "OK" }
    expect refusal("hara", "OPEN 1 FOR ueda") == "not_deputy"
    expect refusal("ito", "OPEN 1 FOR sato") == "not_found"
    expect refusal("ono", "SHOW 1") == "not_found"

    expect ask("ono", "OPEN 1 FOR ueda").contains("| Oak.")
    expect ask("ono", "AGREE 1.1") == "OK 1.1 circulating"
    expect ask("ito", "OPEN 1.1 FOR sato").contains("| Oak.")
    expect ask("ito", "APPROVE 1.1") == "OK 1.1 approved"
    expect show("sato", "1").ends_with("""
      seal 1.1 agreed by=ono for=ueda away_by=ueda fingerprint=#
      seal 1.1 approved by=ito for=sato away_by=sato fingerprint=#
      """)
  })
}

test "a deputy's seal shows for good who declared the absence that was in force as it was given" {
  with_server(() => {
    expect ask("tanaka", "SUBMIT 80000 finance Pens\nRed.\n.") == "OK 1.1 circulating"
    expect ask("abe", "AWAY") == "OK"
    expect ask("ono", "OPEN 1 FOR abe").starts_with("OK")
    expect ask("abe", "BACK") == "OK"
    expect ask("kato", "AWAY abe") == "OK"
    expect ask("ono", "AGREE 1.1") == "OK 1.1 circulating"
    expect ask("abe", "BACK") == "OK"
    start([])
    expect ask("tanaka", "SHOW 1").contains("\nseal 1.1 agreed by=ono for=abe away_by=kato at=")
    expect ask("abe", "AWAY") == "OK"
    expect ask("tanaka", "REVISE 1.1 80000 - Pens\nBlue.\n.") == "OK 1.2 circulating"
    expect ask("tanaka", "SHOW 1").contains("\nvoid 1.1 agreed by=ono for=abe away_by=kato at=")
  })
}

test "a seal given in person names no declarer, even while its giver is away" {
  with_server(() => {
    expect ask("kato", "AWAY suzuki") == "OK"
    expect ask("tanaka", "SUBMIT 5 - Pens\nRed.\n.") == "OK 1.1 circulating"
    expect stamp("suzuki", "APPROVE 1.1") == "OK 1.1 approved"
    expect show("tanaka", "1").ends_with("\nseal 1.1 approved by=suzuki fingerprint=#")
  })
}

test "an author can't seal their own proposal as a deputy" {
  with_server(() => {
    expect ask("suzuki", "AWAY") == "OK"
    expect ask("tanaka", "SUBMIT 5 - Pens\nRed.\n.") == "OK 1.1 circulating"
    for request in ["OPEN 1 FOR suzuki", "OPEN 1", "APPROVE 1.1"] {
      expect refusal("tanaka", request) == "own"
    }
  })
}

test "the approver can't get an early look as a reader's deputy" {
  with_server(() => {
    expect ask("ueda", "AWAY") == "OK"
    expect ask("sato", "SUBMIT 5 it Pens\nRed.\n.") == "OK 1.1 circulating"
    expect refusal("mori", "OPEN 1 FOR ueda") == "not_found"
  })
}

test "to a deputy who can neither see nor open it, a proposal doesn't exist" {
  with_server(() => {
    for name in ["suzuki", "ueda", "abe"] { expect ask(name, "AWAY") == "OK" }
    expect ask("suzuki", "SUBMIT 20000000 it Servers\nTen.\n.") == "OK 1.1 circulating"
    for name in ["sato", "abe"] { expect stamp(name, "AGREE 1.1") == "OK 1.1 circulating" }

    // The author's deputy, one whose holder has sealed, and one whose own stop comes later.
    for (deputy, holder) in [("tanaka", "suzuki"), ("ono", "abe"), ("mori", "ueda")] {
      for wanted in ["1", "1.1", "1.2", "2"] {
        expect refusal(deputy, "OPEN {wanted} FOR {holder}") == "not_found"
      }
    }

    expect ask("ono", "INBOX") == "OK 1\n1.1 from=suzuki for=ueda"
    expect ask("suzuki", "WITHDRAW 1.1") == "OK 1.1 withdrawn"
    expect refusal("ono", "OPEN 1 FOR ueda") == "not_found"
  })
}

test "a deputy is told that a revision was replaced only if it was" {
  with_server(() => {
    expect ask("ueda", "AWAY") == "OK"
    expect ask("tanaka", "SUBMIT 5 it Pens\nRed.\n.") == "OK 1.1 circulating"
    expect ask("tanaka", "REVISE 1.1 5 it Pens\nBlue.\n.") == "OK 1.2 circulating"
    expect refusal("ono", "OPEN 1.1 FOR ueda") == "stale"
    expect refusal("ono", "OPEN 1.3 FOR ueda") == "not_found"
  })
}

test "a refusal doesn't tell a waiting superior whether the cost is within their limit" {
  with_server(() => {
    cost = each(10_000_000, 10_000_001)
    expect ask("ueda", "SUBMIT {cost} - Servers\nTen.\n.") == "OK 1.1 circulating"
    expect ask("ueda", "AWAY") == "OK"
    expect refusal("mori", "OPEN 1 FOR ueda") == "not_found"
  })
}

test "nobody takes two stops" {
  with_server(() => {
    for name in ["suzuki", "sato", "ueda", "abe"] { expect ask(name, "AWAY") == "OK" }
    expect ask("tanaka", "SUBMIT 1000000 it Desks\nOak.\n.") == "OK 1.1 circulating"
    expect ask("ito", "OPEN 1 FOR suzuki").starts_with("OK")
    expect stamp("suzuki", "AGREE 1.1") == "OK 1.1 circulating"
    expect ask("ono", "OPEN 1 FOR ueda").starts_with("OK")
    expect refusal("ono", "OPEN 1 FOR abe") == "second_stop"
    for name in ["ono", "abe"] { expect stamp(name, "AGREE 1.1") == "OK 1.1 circulating" }
    for name in ["ito", "suzuki"] { expect refusal(name, "OPEN 1 FOR sato") == "second_stop" }
  })
}

test "a deputy's right ends when the holder is back, who has to open it too" {
  with_server(() => {
    expect ask("suzuki", "AWAY") == "OK"
    expect ask("tanaka", "SUBMIT 5 - Pens\nRed.\n.") == "OK 1.1 circulating"
    expect ask("ito", "OPEN 1 FOR suzuki").starts_with("OK")
    expect ask("suzuki", "BACK") == "OK"
    expect refusal("ito", "APPROVE 1.1") == "not_deputy"
    expect refusal("suzuki", "APPROVE 1.1") == "unopened"
  })
}

test "a superior may mark someone away, but a deputy may not" {
  with_server(() => {
    for name in ["ono", "mori", "tanaka"] {
      expect refusal(name, "AWAY ueda") == "not_superior"
      expect refusal(name, "BACK ueda") == "not_superior"
    }

    expect refusal("kato", "AWAY nobody") == "not_superior"
    expect ask("kato", "AWAY ueda") == "OK"
    expect ask("tanaka", "SUBMIT 5 it Pens\nRed.\n.") == "OK 1.1 circulating"
    expect ask("ono", "OPEN 1 FOR ueda").starts_with("OK")
  })
}

test "anyone can see who is away, and who said so" {
  with_server(() => {
    expect ask("kato", "AWAY ueda") == "OK"
    expect ask("tanaka", "ABSENT").starts_with("OK 1\nueda by=kato since=2027-03-01T09:")
    expect ask("ueda", "BACK") == "OK"
    expect ask("tanaka", "ABSENT") == "OK 0"
  })
}

test "a second AWAY doesn't change when an absence began, or who declared it" {
  with_server(() => {
    expect ask("kato", "AWAY ueda") == "OK"
    before = ask("tanaka", "ABSENT")
    wait(1m)
    expect ask(each("kato", "ueda"), "AWAY ueda") == "OK"
    expect ask("tanaka", "ABSENT") == before
  })
}

test "someone who leaves the company while they're away is no longer listed" {
  with_server(() => {
    for name in ["ono", "ueda"] { expect ask(name, "AWAY") == "OK" }
    restart_with([:leaves("ono")])
    expect first_words(ask("kato", "ABSENT")) == ["OK", "ueda"]
  })
}

test "when a holder and a deputy decide at once, only one seal is given" {
  with_server(() => {
    expect ask("suzuki", "AWAY") == "OK"
    expect ask("tanaka", "SUBMIT 5 - Pens\nRed.\n.") == "OK 1.1 circulating"
    for name in ["suzuki", "ito"] { expect ask(name, "OPEN 1 FOR suzuki").starts_with("OK") }
    replies = simulate(
      only: [],
      () => tasks.all(
        () => refusal("suzuki", "APPROVE 1.1"),
        () => refusal("ito", "REJECT 1.1 No"),
      ),
    )
    expect (replies.0 == "OK 1.1 approved" and replies.1 == "sealed")
      or (replies.0 == "sealed" and replies.1 == "OK 1.1 rejected")
  })
}

// ## Conditions

test "one condition is cleared and the other waived, and then the proposal is settled" {
  with_server(() => {
    approve_laptops()
    expect ask("tanaka", "INBOX") == "OK 1\n1.1 from=tanaka todo=report cost=500000 title=Laptops"
    nda = "1.1 hara outstanding from=tanaka condition=Sign the NDA"
    encryption = "1.1 ueda outstanding from=tanaka condition=Encrypt them"
    expect ask("tanaka", "CONDITIONS") == "OK 2\n{nda}\n{encryption}"
    expect ask("ueda", "CONDITIONS") == "OK 1\n{encryption}"
    expect ask("sato", "CONDITIONS") == "OK 0" and ask("tanaka", "CONDITIONS 1") == "OK 0"

    expect ask("tanaka", "REPORT 1.1 ueda Disks encrypted") == unsettled
    expect ask("ueda", "INBOX") == "OK 1\n1.1 from=tanaka todo=answer cost=500000 title=Laptops"
    expect refusal("ueda", "CLEAR 1.1 ueda") == "unopened"
    expect ask("ueda", "OPEN 1").ends_with(" evidence=Disks encrypted")
    expect ask("ueda", "CLEAR 1.1 ueda") == unsettled
    expect ask("hara", "WAIVE 1.1 hara We have one") == settled

    expect ask("tanaka", "INBOX") == "OK 0" and ask("tanaka", "CONDITIONS") == "OK 0"
    expect ask("tanaka", "MINE")
      == "OK 1\n1.1 approved_conditions_settled cost=500000 title=Laptops"
    expect show("tanaka", "1").ends_with("""
      seal 1.1 approved by=sato fingerprint=#
      condition hara waived
      condition ueda cleared
      followup 1.1 ueda reported by=tanaka evidence=Disks encrypted
      followup 1.1 ueda cleared by=ueda
      followup 1.1 hara waived by=hara reason=We have one
      """)
  })
}

test "only the author reports and only the keeper waives, and neither does so twice" {
  with_server(() => {
    approve_laptops()
    expect refusal("ueda", "OPEN 1") == "sealed"
    expect refusal("ueda", "CLEAR 1.1 ueda") == "unreported"
    expect refusal("tanaka", "REPORT 1.1 ueda") == "malformed"
    expect refusal("tanaka", "REPORT 1.1 suzuki Done") == "no_condition"

    report = "REPORT 1.1 ueda Done"
    expect refusal("kato", report) == "not_found"
    expect refusal("ueda", report) == "not_author"
    expect ask("tanaka", report) == unsettled
    expect refusal("tanaka", report) == "reported"

    waiver = "WAIVE 1.1 ueda No need"
    expect refusal("tanaka", waiver) == "own"
    for name in ["sato", "hara"] { expect refusal(name, waiver) == "not_keeper" }
    expect ask("ueda", waiver) == unsettled
    expect refusal("ueda", waiver) == "settled"
    expect refusal("tanaka", report) == "settled"
    expect refusal("tanaka", "WITHDRAW 1.1") == "ended"
  })
}

test "a deputy sees it once they open it for a report, and may clear a condition but not waive it" {
  with_server(() => {
    approve_laptops()
    expect ask("kato", "AWAY ueda") == "OK"
    expect ask("ono", "INBOX") == "OK 0"
    expect refusal("ono", "OPEN 1 FOR ueda") == "not_found"

    expect ask("tanaka", "REPORT 1.1 ueda Done") == unsettled
    expect ask("ono", "INBOX") == "OK 1\n1.1 from=tanaka for=ueda todo=answer"
    expect refusal("ono", "SHOW 1") == "not_found"
    expect ask("ono", "OPEN 1 FOR ueda").starts_with("OK")
    expect ask("ono", "CONDITIONS") == "OK 0"
    expect refusal("ono", "WAIVE 1.1 ueda No need") == "not_keeper"
    expect ask("ono", "CLEAR 1.1 ueda") == unsettled

    expect ask("ueda", "BACK") == "OK"
    start([])
    expect show("ono", "1").ends_with("\nfollowup 1.1 ueda cleared by=ono for=ueda away_by=kato")
  })
}

test "an opening doesn't count for a later report, or once the keeper is back" {
  with_server(() => {
    approve_laptops()
    expect ask("ueda", "AWAY") == "OK"
    expect ask("tanaka", "REPORT 1.1 ueda One is done") == unsettled
    expect ask("ono", "OPEN 1 FOR ueda").starts_with("OK")
    expect stamp("ueda", "REFUSE 1.1 ueda Do both") == unsettled
    expect refusal("ono", "CLEAR 1.1 ueda") == "unreported"

    expect ask("tanaka", "REPORT 1.1 ueda Both are done") == unsettled
    expect refusal("ono", "CLEAR 1.1 ueda") == "unopened"
    expect ask("ono", "OPEN 1 FOR ueda").starts_with("OK")
    expect ask("ueda", "BACK") == "OK"
    expect refusal("ono", "CLEAR 1.1 ueda") == "not_keeper"
  })
}

test "the approver keeps a leaver's condition, whatever their limit" {
  with_server(() => {
    approve_laptops()
    restart_with([:leaves("hara"), :closes("legal"), :limit("sato", 1)])
    expect ask("sato", "CONDITIONS")
      == "OK 1\n1.1 hara outstanding from=tanaka condition=Sign the NDA"
    expect ask("tanaka", "REPORT 1.1 hara Signed") == unsettled
    expect ask("sato", "AWAY") == "OK"
    expect ask("suzuki", "INBOX") == "OK 0"
    expect refusal("suzuki", "OPEN 1 FOR sato") == "second_stop"
    expect refusal("suzuki", "CLEAR 1.1 hara") == "unopened"
    expect stamp("ito", "CLEAR 1.1 hara", holder: "sato") == unsettled
    expect show("ito", "1").ends_with("\nfollowup 1.1 hara cleared by=ito for=sato away_by=sato")
  })
}

test "with its holder and the approver gone, and no successor, a condition waits for one of them" {
  with_server(() => {
    approve_laptops()
    low_limits = company.people.map(name => Change.limit(name, 499_999))
    restart_with(low_limits + [:leaves("hara"), :leaves("sato")])
    expect ask("tanaka", "REPORT 1.1 hara Signed") == unsettled
    expect ask("kato", "INBOX") == "OK 0" and refusal("kato", "OPEN 1") == "not_found"
    for name in ["suzuki", "ueda"] {
      expect ask(name, "INBOX") == "OK 0"
      expect refusal(name, "WAIVE 1.1 hara No need") == "not_keeper"
    }

    (keeper, leaver) = each(("hara", "sato"), ("sato", "hara"))
    restart_with([:leaves(leaver)])
    expect stamp(keeper, "CLEAR 1.1 hara") == unsettled
  })
}

test "an opening made before a condition changed keepers counts only if it was for the new one" {
  with_server(() => {
    expect ask("tanaka", "SUBMIT 5 legal Pens\nRed.\n.") == "OK 1.1 circulating"
    expect stamp("hara", "AGREE 1.1 IF Sign the NDA") == "OK 1.1 circulating"
    expect stamp("suzuki", "APPROVE 1.1 IF Get two quotes") == unsettled
    restart_with([:deputy("hara", "ito")])
    for name in ["hara", "suzuki"] {
      expect ask(name, "AWAY") == "OK"
      expect ask("tanaka", "REPORT 1.1 {name} Done") == unsettled
    }

    expect ask("ito", "OPEN 1 FOR hara").starts_with("OK")
    expect ask("suzuki", "OPEN 1").starts_with("OK")
    restart_with([:leaves("hara"), :closes("legal")])
    expect ask("suzuki", "INBOX") == "OK 1\n1.1 from=tanaka todo=answer cost=5 title=Pens"
    expect refusal("ito", "CLEAR 1.1 hara") == "unopened"
    expect ask("suzuki", "CLEAR 1.1 hara") == unsettled
  })
}

test "a condition has at most ten reports, and can still be waived" {
  with_server(() => {
    approve_laptops()
    for _ in 0..10 {
      expect ask("tanaka", "REPORT 1.1 ueda Done") == unsettled
      expect stamp("ueda", "REFUSE 1.1 ueda No") == unsettled
    }

    expect refusal("tanaka", "REPORT 1.1 ueda Done") == "too_many_reports"
    expect ask("tanaka", "REPORT 1.1 hara Signed") == unsettled
    expect ask("ueda", "WAIVE 1.1 ueda Enough") == unsettled
    expect ask("tanaka", "INBOX") == "OK 0"
  })
}

test "only the approved revision's conditions count, and an author can't answer as a deputy" {
  with_server(() => {
    expect ask("tanaka", "SUBMIT 80000 it Chairs\nFour.\n.") == "OK 1.1 circulating"
    expect stamp("ueda", "AGREE 1.1 IF Steel ones") == "OK 1.1 circulating"
    expect refusal("tanaka", "REPORT 1.1 ueda Done") == "no_condition"
    expect stamp("suzuki", "RETURN 1.1 Too many") == "OK 1.1 returned"
    expect ask("tanaka", "INBOX") == "OK 1\n1.1 from=tanaka todo=revise cost=80000 title=Chairs"
    expect ask("tanaka", "REVISE 1.1 80000 it Chairs\nTwo.\n.") == "OK 1.2 circulating"
    expect ask("tanaka", "INBOX") == "OK 0"

    expect stamp("ueda", "AGREE 1.2") == "OK 1.2 circulating"
    expect ask("suzuki", "AWAY") == "OK"
    expect stamp("ito", "APPROVE 1.2 IF Get two quotes", holder: "suzuki")
      == "OK 1.2 approved_with_conditions"
    expect ask("tanaka", "CONDITIONS")
      == "OK 1\n1.2 suzuki outstanding from=tanaka condition=Get two quotes"
    expect refusal("tanaka", "REPORT 1.1 ueda Done") == "stale"
    for name in ["ueda", "ito"] {
      expect refusal("tanaka", "REPORT 1.2 {name} Done") == "no_condition"
    }

    expect ask("tanaka", "REPORT 1.2 suzuki Got them") == "OK 1.2 approved_with_conditions"
    expect ask("tanaka", "INBOX") == "OK 0"
    for request in ["OPEN 1 FOR suzuki", "CLEAR 1.2 suzuki"] {
      expect refusal("tanaka", request) == "own"
    }
  })
}

test "when a keeper and a deputy answer a report at once, only one answer is given" {
  with_server(() => {
    approve_laptops()
    expect ask("ueda", "AWAY") == "OK"
    expect ask("tanaka", "REPORT 1.1 ueda Done") == unsettled
    for name in ["ueda", "ono"] { expect ask(name, "OPEN 1 FOR ueda").starts_with("OK") }
    replies = simulate(
      only: [],
      () => tasks.all(
        () => refusal("ueda", "REFUSE 1.1 ueda No"),
        () => refusal("ono", "CLEAR 1.1 ueda"),
      ),
    )
    expect (replies.0 == unsettled and replies.1 == "unreported")
      or (replies.0 == "settled" and replies.1 == unsettled)
  })
}

test "keepers who settle their conditions at the same time both count" {
  with_server(() => {
    approve_laptops()
    replies = simulate(only: [], () => {
      tasks.map(["ueda", "hara"], name => ask(name, "WAIVE 1.1 {name} No need"))
    })

    expect replies.sorted() == [settled, unsettled]
  })
}

// ## Lists

test "an inbox has what's waiting for that person now" {
  with_server(() => {
    submit_laptops()
    waiting = "OK 1\n1.1 from=tanaka cost=500000 title=Laptops"
    expect ask("suzuki", "INBOX") == waiting and ask("ueda", "INBOX") == "OK 0"
    expect stamp("suzuki", "AGREE 1.1") == "OK 1.1 circulating"
    for name in ["ueda", "hara"] { expect ask(name, "INBOX") == waiting }
    for name in ["suzuki", "sato", "tanaka"] { expect ask(name, "INBOX") == "OK 0" }

    expect stamp("hara", "RETURN 1.1 No contract") == "OK 1.1 returned"
    expect ask("ueda", "INBOX") == "OK 0"
    expect ask("tanaka", "MINE") == "OK 1\n1.1 returned cost=500000 title=Laptops"
    expect ask("tanaka", "REVISE 1.1 5 - Pens\nRed.\n.") == "OK 1.2 circulating"
    expect ask("tanaka", "MINE") == "OK 1\n1.2 circulating cost=5 title=Pens"
    expect ask("suzuki", "MINE") == "OK 0"
  })
}

test "a deputy's inbox has only what they may open, and no title until they do" {
  with_server(() => {
    expect ask("sato", "SUBMIT 5 finance,it Pens\nRed.\n.") == "OK 1.1 circulating"
    expect ask("ono", "INBOX") == "OK 0"
    for name in ["ueda", "abe"] { expect ask(name, "AWAY") == "OK" }
    expect ask("ono", "INBOX") == "OK 2\n1.1 from=sato for=abe\n1.1 from=sato for=ueda"
    expect ask("mori", "INBOX") == "OK 0"
    expect ask("ono", "OPEN 1 FOR ueda").starts_with("OK")
    expect ask("ono", "INBOX") == "OK 1\n1.1 from=sato for=ueda cost=5 title=Pens"
  })
}

test "a returned proposal is in its author's inbox, and not their deputy's, until they answer" {
  with_server(() => {
    expect ask("suzuki", "SUBMIT 80000 - Chairs\nFour.\n.") == "OK 1.1 circulating"
    expect ask("suzuki", "AWAY") == "OK"
    expect stamp("sato", "RETURN 1.1 Too many") == "OK 1.1 returned"
    expect ask("suzuki", "INBOX") == "OK 1\n1.1 from=suzuki todo=revise cost=80000 title=Chairs"
    expect ask("ito", "INBOX") == "OK 0"
    expect ask("suzuki", each("REVISE 1.1 5 - Chair\nOne.\n.", "WITHDRAW 1.1")).starts_with("OK")
    expect ask("suzuki", "INBOX") == "OK 0"
  })
}

test "a long list comes in pages" {
  with_server(() => {
    expect ask("tanaka", "SUBMIT 5 - Pens\nRed.\n.\n".repeat(102) + "QUIT").contains("OK 102.1 ")
    (name, request) = each(("suzuki", "INBOX"), ("tanaka", "MINE"))
    expect first_words(ask(name, request)) == ["OK"] + List.filled_by(100, i => "{i + 1}.1")
    expect first_words(ask(name, "{request} 100")) == ["OK", "101.1", "102.1"]
  })
}

test "the pages of an inbox that mixes one's own stops with a deputy's miss nothing" {
  with_server(() => {
    expect ask("sato", "AWAY") == "OK"
    for (author, count) in [("ito", 60), ("tanaka", 102), ("ito", 42)] {
      expect not ask(author, "SUBMIT 5 - Pens\nRed.\n.\n".repeat(count) + "QUIT").contains("ERR")
    }

    for (request, after, count) in [
      ("INBOX", 0, 100),
      ("INBOX 100", 100, 100),
      ("INBOX 200", 200, 4),
    ] {
      expect first_words(ask("suzuki", request))
        == ["OK"] + List.filled_by(count, i => "{after + i + 1}.1")
    }
  })
}

test "a page of conditions has 100 whole proposals, not counting those where others keep them" {
  with_server(() => {
    expect ask("tanaka", "SUBMIT 5 it Pens\nRed.\n.\n".repeat(103) + "QUIT").contains("OK 103.1 ")
    stamp_all("ueda", 1, 103, "AGREE # IF Refillable")
    stamp_all("suzuki", 1, 2, "APPROVE #")
    stamp_all("suzuki", 3, 103, "APPROVE # IF Cheap")

    expect first_words(ask("tanaka", "CONDITIONS"))
      == ["OK", "1.1", "2.1"] + List.filled_by(196, i => "{i / 2 + 3}.1")
    expect first_words(ask("tanaka", "CONDITIONS 102")) == ["OK", "103.1", "103.1"]
    expect first_words(ask("suzuki", "CONDITIONS"))
      == ["OK"] + List.filled_by(100, i => "{i + 3}.1")
    expect first_words(ask("suzuki", "CONDITIONS 102")) == ["OK", "103.1"]
    expect first_words(ask("tanaka", "INBOX")) == ["OK"] + List.filled_by(100, i => "{i + 1}.1")
    expect first_words(ask("tanaka", "INBOX 100")) == ["OK", "101.1", "102.1", "103.1"]
  })
}

// ## What someone has sealed

// Returns their listing without its times.
fn sealed(name: Str) -> Text {
  ask(name, "SEALED").lines().map(it => without_time(it)).join("\n")
}

// Returns the `at=` word of the last seal on a circular.
fn last_seal_time(reference: Str) -> Text {
  shown = ask("tanaka", "SHOW {reference}")
  shown.words().list().last_where(it => it.starts_with("at=")) else panic("it has no seal")
}

test "a seal is listed for its giver, with its own time and the revision's status today" {
  with_server(() => {
    submit_laptops()
    expect ask("suzuki", "OPEN 1").starts_with("OK")
    expect sealed("suzuki") == "OK 0"
    expect ask("suzuki", "AGREE 1.1") == "OK 1.1 circulating"
    wait(1m)
    rest = "from=tanaka seal=agreed by=suzuki {last_seal_time("1")} cost=500000 title=Laptops"
    expect ask("suzuki", "SEALED") == "OK 1\n1.1 circulating {rest}"

    for name in ["ueda", "hara"] { expect stamp(name, "AGREE 1.1") == "OK 1.1 circulating" }
    expect stamp("sato", "APPROVE 1.1") == "OK 1.1 approved"
    expect ask("suzuki", "SEALED") == "OK 1\n1.1 approved {rest}"
    expect sealed("sato")
      == "OK 1\n1.1 approved from=tanaka seal=approved by=sato cost=500000 title=Laptops"
    for name in ["tanaka", "kato"] { expect sealed(name) == "OK 0" }
  })
}

test "a deputy's seal is listed for them and for its holder, after the absence and a restart" {
  with_server(() => {
    submit_laptops()
    expect stamp("suzuki", "AGREE 1.1") == "OK 1.1 circulating"
    expect ask("kato", "AWAY ueda") == "OK"
    expect stamp("ono", "AGREE 1.1", holder: "ueda") == "OK 1.1 circulating"
    expect sealed("mori") == "OK 0"

    expect ask("ueda", "BACK") == "OK"
    start([])
    given = "seal=agreed by=ono for=ueda away_by=kato {last_seal_time("1")}"
    for name in ["ueda", "ono"] {
      expect ask(name, "SEALED")
        == "OK 1\n1.1 circulating from=tanaka {given} cost=500000 title=Laptops"
    }
  })
}

test "a void seal is listed with its own revision's cost and title, and listing opens nothing" {
  with_server(() => {
    submit_laptops()
    expect stamp("suzuki", "RETURN 1.1 Too dear") == "OK 1.1 returned"
    expect ask("tanaka", "REVISE 1.1 400000 it,legal Two laptops\nUsed.\n.") == "OK 1.2 circulating"
    first = "1.1 superseded from=tanaka seal=returned by=suzuki cost=500000 title=Laptops"
    expect sealed("suzuki") == "OK 1\n{first}"
    expect refusal("suzuki", "AGREE 1.2") == "unopened"

    expect stamp("suzuki", "AGREE 1.2") == "OK 1.2 circulating"
    expect ask("tanaka", "WITHDRAW 1.2") == "OK 1.2 withdrawn"
    second = "1.2 withdrawn from=tanaka seal=agreed by=suzuki cost=400000 title=Two laptops"
    expect sealed("suzuki") == "OK 2\n{first}\n{second}"
  })
}

test "a follow-up isn't listed as a seal" {
  with_server(() => {
    submit_laptops()
    for name in ["suzuki", "hara"] { expect stamp(name, "AGREE 1.1") == "OK 1.1 circulating" }
    expect stamp("ueda", "AGREE 1.1 IF Encrypt them") == "OK 1.1 circulating"
    expect stamp("sato", "APPROVE 1.1") == unsettled
    expect ask("tanaka", "REPORT 1.1 ueda Done") == unsettled
    expect ask("ueda", "AWAY") == "OK"
    expect stamp("ono", "CLEAR 1.1 ueda", holder: "ueda") == settled
    expect sealed("ono") == "OK 0"
    expect sealed("ueda") == """
      OK 1
      1.1 approved_conditions_settled from=tanaka seal=agreed by=ueda cost=500000 title=Laptops
      """
  })
}

test "a page of seals has 100 whole proposals, in the order of their numbers" {
  with_server(() => {
    chairs = "80000 - Chairs\nFour.\n."
    expect ask("tanaka", "SUBMIT {chairs}\n".repeat(101) + "QUIT").contains("OK 101.1 ")
    expect stamp("suzuki", "RETURN 100.1 Too many") == "OK 100.1 returned"
    expect ask("tanaka", "REVISE 100.1 {chairs}") == "OK 100.2 circulating"
    expect stamp("suzuki", "REJECT 100.2 Still too many") == "OK 100.2 rejected"
    for number in reverse 1..=101 {
      if number != 100 { stamp_all("suzuki", number, number, "APPROVE #") }
    }

    page = ask("suzuki", "SEALED")
    expect first_words(page) == ["OK"] + List.filled_by(100, i => "{i + 1}.1") + ["100.2"]
    expect page.starts_with("OK 101\n1.1 approved ")
    expect page.contains("\n100.1 superseded from=tanaka seal=returned ")
    expect page.contains("\n100.2 rejected from=tanaka seal=rejected ")
    expect first_words(ask("suzuki", "SEALED 100")) == ["OK", "101.1"]
    expect ask("suzuki", "SEALED 1").starts_with("OK 101\n2.1 ")
    for after in [101, Int.max_value()] { expect ask("suzuki", "SEALED {after}") == "OK 0" }
    for after in ["x", "1.1", "0", "-1", "1 2"] {
      expect refusal("suzuki", "SEALED {after}") == "malformed"
    }
  })
}

test "a waiting approver's seals are left out until everyone has consented or it's withdrawn" {
  with_server(() => {
    expect ask("tanaka", "SUBMIT 500000 - Desks\nOak.\n.") == "OK 1.1 circulating"
    expect stamp("suzuki", "AGREE 1.1") == "OK 1.1 circulating"
    expect ask("sato", "AWAY") == "OK"
    (giver, given) = each(("sato", "by=sato"), ("ito", "by=ito for=sato away_by=sato"))
    expect stamp(giver, "RETURN 1.1 Too heavy", holder: "sato") == "OK 1.1 returned"
    listed = "OK 1\n1.1 superseded from=tanaka seal=returned {given} cost=500000 title=Desks"
    expect sealed("sato") == listed.replace("superseded", "returned")

    expect ask("tanaka", "REVISE 1.1 500000 - Desks\nElm.\n.") == "OK 1.2 circulating"
    expect sealed("sato") == "OK 0"
    if giver == "ito" { expect sealed("ito") == listed }

    if each(true, false) {
      expect stamp("suzuki", "AGREE 1.2") == "OK 1.2 circulating"
    } else {
      expect ask("tanaka", "WITHDRAW 1.2") == "OK 1.2 withdrawn"
    }

    expect sealed("sato") == listed
  })
}

test "proposals that are hidden from a reader who became their approver take no place on a page" {
  with_server(() => {
    expect ask("tanaka", "SUBMIT 500000 - Desks\nOak.\n.\n".repeat(103) + "QUIT")
      .contains("OK 103.1 ")
    stamp_all("suzuki", 1, 103, "AGREE #")
    for number in 1..=2 {
      expect ask("tanaka", "REVISE {number}.1 5 it Desk\nElm.\n.") == "OK {number}.2 circulating"
    }

    expect first_words(ask("suzuki", "SEALED")) == ["OK"] + List.filled_by(100, i => "{i + 3}.1")
    expect first_words(ask("suzuki", "SEALED 102")) == ["OK", "103.1"]
  })
}

// ## When people leave

test "a proposal that needs a leaver's seal is in its author's inbox, and others can still seal" {
  with_server(() => {
    submit_laptops()
    expect stamp("suzuki", "AGREE 1.1") == "OK 1.1 circulating"
    shown = ask("tanaka", "SHOW 1")
    restart_with([:leaves("ueda")])
    expect ask("tanaka", "INBOX")
      == "OK 1\n1.1 from=tanaka todo=revise left=ueda cost=500000 title=Laptops"
    expect ask("tanaka", "SHOW 1") == shown
    expect ask("hara", "INBOX") == "OK 1\n1.1 from=tanaka cost=500000 title=Laptops"
    expect stamp("hara", "AGREE 1.1") == "OK 1.1 circulating"

    expect stops_after_revising(1, "500000 it,legal").contains("2 consultant ono departments=it")
    expect ask("tanaka", "INBOX") == "OK 0"
  })
}

test "the inbox names just the leavers who haven't sealed, due or not, while it circulates" {
  with_server(() => {
    submit_laptops()
    expect stamp("suzuki", "AGREE 1.1") == "OK 1.1 circulating"
    restart_with([:leaves("suzuki")])
    expect ask("tanaka", "INBOX") == "OK 0"
    restart_with([:leaves("suzuki"), :leaves("sato"), :leaves("ueda")])
    expect ask("tanaka", "INBOX")
      == "OK 1\n1.1 from=tanaka todo=revise left=ueda,sato cost=500000 title=Laptops"
    restart_with([])
    expect ask("tanaka", "INBOX") == "OK 0"

    restart_with([:leaves("ueda")])
    expect stamp("hara", "RETURN 1.1 No contract") == "OK 1.1 returned"
    expect ask("tanaka", "INBOX") == "OK 1\n1.1 from=tanaka todo=revise cost=500000 title=Laptops"
    expect ask("tanaka", "WITHDRAW 1.1") == "OK 1.1 withdrawn"
    expect ask("tanaka", "INBOX") == "OK 0"
  })
}

test "a leaver's stop is in the inbox of its author alone, even while they're away" {
  with_server(() => {
    expect ask("suzuki", "SUBMIT 500000 it Laptops\nTwo.\n.") == "OK 1.1 circulating"
    expect ask("suzuki", "AWAY") == "OK"
    restart_with([:leaves("ueda")])
    expect ask("suzuki", "INBOX")
      == "OK 1\n1.1 from=suzuki todo=revise left=ueda cost=500000 title=Laptops"
    for name in ["ito", "tanaka", "ono"] { expect ask(name, "INBOX") == "OK 0" }
  })
}

test "a former head who is still in the chart keeps their stop" {
  with_server(() => {
    expect ask("tanaka", "SUBMIT 80000 legal Chairs\nFour.\n.") == "OK 1.1 circulating"
    restart_with([:head("legal", "ono")])
    expect refusal("ono", "OPEN 1") == "not_found" and ask("tanaka", "INBOX") == "OK 0"
    expect stamp("hara", "AGREE 1.1") == "OK 1.1 circulating"
    expect stamp("suzuki", "APPROVE 1.1") == "OK 1.1 approved"
  })
}

test "a leaver's absence is listed again once they're back in the chart" {
  with_server(() => {
    expect ask("kato", "AWAY ueda") == "OK"
    restart_with([:leaves("ueda")])
    expect ask("tanaka", "ABSENT") == "OK 0"
    restart_with([])
    expect ask("tanaka", "ABSENT").starts_with("OK 1\nueda by=kato since=")
  })
}

// suzuki sets a condition and leaves, which makes sato the successor.
fn strand_chairs() {
  expect ask("tanaka", "SUBMIT 80000 - Chairs\nFour.\n.") == "OK 1.1 circulating"
  expect stamp("suzuki", "APPROVE 1.1 IF Quotes") == unsettled
  restart_with([:leaves("suzuki")])
}

test "a successor answers a report, and sees the proposal only once they've opened it" {
  with_server(() => {
    strand_chairs()
    expect ask("tanaka", "REPORT 1.1 suzuki Done") == unsettled
    expect ask("sato", "INBOX") == "OK 1\n1.1 from=tanaka todo=answer"
    expect ask("sato", "CONDITIONS") == "OK 0"
    for request in ["SHOW 1", "CLEAR 1.1 suzuki", "REFUSE 1.1 suzuki No", "REPORT 1.1 suzuki Hm"] {
      expect refusal("sato", request) == "not_found"
    }

    expect ask("mori", "INBOX") == "OK 0" and refusal("mori", "OPEN 1") == "not_found"
    expect ask("sato", each("OPEN 1", "OPEN 1.1", "OPEN 1 FOR sato")).ends_with(" evidence=Done")
    expect ask("sato", "INBOX") == "OK 1\n1.1 from=tanaka todo=answer cost=80000 title=Chairs"
    expect ask("sato", "CONDITIONS") == "OK 1\n1.1 suzuki reported from=tanaka condition=Quotes"
    expect refusal("sato", "APPROVE 1.1") == "ended"
    expect ask("sato", "CLEAR 1.1 suzuki") == settled

    start([])
    shown = show("sato", "1")
    expect shown.lines().filter(it => it.starts_with("stop "))
      == ["stop 1 approver suzuki departments=- sealed"]
    expect shown.ends_with("\nfollowup 1.1 suzuki cleared by=sato")
    expect refusal("sato", "OPEN 1") == "ended"
  })
}

test "a successor opens it with no report to waive a condition, unless its holder is back" {
  with_server(() => {
    strand_chairs()
    waiver = "WAIVE 1.1 suzuki Not needed"
    expect ask("sato", "INBOX") == "OK 0" and refusal("sato", waiver) == "not_found"
    expect ask("sato", "OPEN 1").ends_with("\ncondition suzuki outstanding")
    restart_with([])
    expect refusal("sato", waiver) == "not_keeper"
    restart_with([:leaves("suzuki")])
    expect ask("sato", waiver) == settled
  })
}

test "a successor's deputy opens it only for a report, and answers in the successor's name" {
  with_server(() => {
    strand_chairs()
    expect ask("sato", "AWAY") == "OK"
    expect refusal("ito", "OPEN 1 FOR sato") == "not_found"
    expect ask("tanaka", "REPORT 1.1 suzuki Done") == unsettled
    expect ask("ito", "INBOX") == "OK 1\n1.1 from=tanaka for=sato todo=answer"
    expect ask("ito", "OPEN 1 FOR sato").starts_with("OK")
    expect refusal("ito", "WAIVE 1.1 suzuki No need") == "not_keeper"
    expect ask("ito", "CLEAR 1.1 suzuki") == settled
    expect show("ito", "1").ends_with("\nfollowup 1.1 suzuki cleared by=ito for=sato away_by=sato")
    expect refusal("sato", "SHOW 1") == "not_found"
  })
}

test "the successor's limit has to cover the cost, and having been a deputy doesn't bar them" {
  with_server(() => {
    expect ask("tanaka", "SUBMIT 80000 - Chairs\nFour.\n.") == "OK 1.1 circulating"
    expect ask("suzuki", "AWAY") == "OK"
    expect stamp("ito", "APPROVE 1.1 IF Quotes", holder: "suzuki") == unsettled

    restart_with([:leaves("suzuki"), :boss("tanaka", "ito"), :limit("ito", 79_999)])
    expect ask("tanaka", "REPORT 1.1 suzuki Done") == unsettled
    expect ask("sato", "INBOX") == "OK 1\n1.1 from=tanaka todo=answer"
    expect ask("ito", "INBOX") == "OK 0"

    restart_with([:leaves("suzuki"), :boss("tanaka", "ito"), :limit("ito", 80_000)])
    expect ask("sato", "INBOX") == "OK 0"
    expect ask("ito", "INBOX") == "OK 1\n1.1 from=tanaka todo=answer cost=80000 title=Chairs"
    expect refusal("ito", "CLEAR 1.1 suzuki") == "unopened"
    expect stamp("ito", "CLEAR 1.1 suzuki") == settled
    expect show("ito", "1").ends_with("\nfollowup 1.1 suzuki cleared by=ito")
  })
}

test "a successor who had a stop needn't open it to waive, and keeps only the leavers' conditions" {
  with_server(() => {
    approve_laptops()
    restart_with([
      :leaves("hara"),
      :leaves("sato"),
      :boss("tanaka", "suzuki"),
      :limit("suzuki", 500_000),
    ])
    expect ask("suzuki", "CONDITIONS")
      == "OK 1\n1.1 hara outstanding from=tanaka condition=Sign the NDA"
    if each(true, false) { expect ask("suzuki", "OPEN 1").starts_with("OK") }
    expect refusal("suzuki", "WAIVE 1.1 ueda No need") == "not_keeper"
    expect ask("suzuki", "WAIVE 1.1 hara No need") == unsettled
    expect refusal("suzuki", "OPEN 1") == "sealed"
  })
}

test "a successor can also be another keeper's deputy, and opens it for each job" {
  with_server(() => {
    approve_laptops()
    restart_with([:leaves("hara"), :leaves("sato"), :boss("tanaka", "ono"), :limit("ono", 500_000)])
    expect ask("ono", "OPEN 1").starts_with("OK") and ask("ueda", "AWAY") == "OK"
    for name in ["hara", "ueda"] { expect ask("tanaka", "REPORT 1.1 {name} Done") == unsettled }

    expect ask("ono", "OPEN 1 FOR ueda").starts_with("OK")
    expect refusal("ono", "CLEAR 1.1 hara") == "unopened"
    expect ask("ono", "REFUSE 1.1 ueda Do both") == unsettled
    expect ask("tanaka", "REPORT 1.1 ueda Both are done") == unsettled

    expect ask("ono", "OPEN 1").starts_with("OK")
    expect refusal("ono", "CLEAR 1.1 ueda") == "unopened"
    expect stamp("ono", "CLEAR 1.1 hara", holder: "ueda") == unsettled
      and ask("ono", "CLEAR 1.1 ueda") == settled
  })
}

test "a successor opens only the current revision, and then sees the earlier ones" {
  with_server(() => {
    expect ask("tanaka", "SUBMIT 80000 - Chairs\nFour.\n.") == "OK 1.1 circulating"
    expect ask("tanaka", "REVISE 1.1 80000 - Stools\nFour.\n.") == "OK 1.2 circulating"
    expect stamp("suzuki", "APPROVE 1.2 IF Quotes") == "OK 1.2 approved_with_conditions"
    restart_with([:leaves("suzuki")])
    expect refusal("sato", "OPEN 1.1") == "stale"
    for request in ["OPEN 1.3", "SHOW 1.1"] { expect refusal("sato", request) == "not_found" }

    expect ask("sato", "OPEN 1.2").starts_with("OK")
    shown = ask("sato", "SHOW 1.1")
    expect shown.contains("\ntitle Chairs\n") and shown.contains("\nstatus superseded\n")
  })
}

test "a deputy who sealed for the leaver can't answer for the successor" {
  with_server(() => {
    expect ask("tanaka", "SUBMIT 80000 - Chairs\nFour.\n.") == "OK 1.1 circulating"
    expect ask("suzuki", "AWAY") == "OK"
    expect stamp("ito", "APPROVE 1.1 IF Quotes", holder: "suzuki") == unsettled
    restart_with([:leaves("suzuki")])
    expect ask("sato", "AWAY") == "OK" and ask("tanaka", "REPORT 1.1 suzuki Done") == unsettled

    expect ask("ito", "INBOX") == "OK 0"
    expect refusal("ito", "OPEN 1 FOR sato") == "second_stop"
    expect refusal("ito", "CLEAR 1.1 suzuki") == "unopened"
    expect stamp("sato", "CLEAR 1.1 suzuki") == settled
  })
}

test "with its author gone a condition has no successor, and its holder can come back to waive it" {
  with_server(() => {
    expect ask("tanaka", "SUBMIT 80000 - Chairs\nFour.\n.") == "OK 1.1 circulating"
    expect stamp("suzuki", "APPROVE 1.1 IF Quotes") == unsettled
    restart_with([:leaves("suzuki"), :leaves("tanaka")])
    expect refusal("sato", "OPEN 1") == "not_found"

    restart_with([:leaves("tanaka")])
    expect ask("suzuki", "CONDITIONS")
      == "OK 1\n1.1 suzuki outstanding from=tanaka condition=Quotes"
    expect refusal("suzuki", "CLEAR 1.1 suzuki") == "unreported"
    expect ask("suzuki", "WAIVE 1.1 suzuki Gone") == settled
  })
}

test "a successor's pages mix several leavers' conditions with their own, and miss nothing" {
  with_server(() => {
    for (author, approver, first, last) in [
      ("tanaka", "suzuki", 1, 102),
      ("ito", "sato", 103, 150),
      ("ueda", "mori", 151, 202),
      ("tanaka", "suzuki", 203, 204),
    ] {
      _ = ask(author, "SUBMIT 5 - Pens\nRed.\n.\n".repeat(last - first + 1) + "QUIT")
      stamp_all(approver, first, last, "APPROVE # IF Cheap")
      reports = List.filled_by(last - first + 1, i => "REPORT {first + i}.1 {approver} Done")
      expect not ask(author, reports.join("\n")).contains("ERR")
    }

    restart_with([:leaves("suzuki"), :leaves("sato")])
    for (request, after, count) in [
      ("INBOX", 0, 100),
      ("INBOX 100", 100, 100),
      ("INBOX 200", 200, 4),
    ] {
      expect first_words(ask("mori", request))
        == ["OK"] + List.filled_by(count, i => "{after + i + 1}.1")
    }

    // Those that mori hasn't opened take no place on a page of conditions.
    for number in [2, 103, 204] { expect ask("mori", "OPEN {number}").starts_with("OK") }
    expect first_words(ask("mori", "CONDITIONS"))
      == ["OK", "2.1", "103.1"] + List.filled_by(52, i => "{i + 151}.1") + ["204.1"]
  })
}

test "when a successor waives a condition as their deputy clears it, only one of them settles it" {
  with_server(() => {
    strand_chairs()
    expect ask("tanaka", "REPORT 1.1 suzuki Done") == unsettled and ask("sato", "AWAY") == "OK"
    for name in ["sato", "ito"] { expect ask(name, "OPEN 1 FOR sato").starts_with("OK") }
    replies = simulate(
      only: [],
      () => tasks.all(
        () => refusal("sato", "WAIVE 1.1 suzuki No need"),
        () => refusal("ito", "CLEAR 1.1 suzuki"),
      ),
    )
    expect [replies.0, replies.1].sorted() == [settled, "settled"]
  })
}

// ## Older data

// A build that didn't yet keep objections or record `away_by` wrote this folder. On 1.1, ono set a
// condition for abe, whom kato had marked away, and hara returned it. Then 1.2 dropped them both.
const before_objections: [(Str, [u8])] = embed "../test/saved_before_objections/"

test "saved routes and seals stay as they are, and their objections count at the next revision" {
  with_server(before_objections, () => {
    hash = "5f92a8229cb3b445a06bfd0062f369a9cbd6c027125b88e58fbfb73a3e2dd67e"
    given = "at=2027-01-07T22:22:06.096Z fingerprint={hash}"
    seals = """
      void 1.1 agreed by=ono for=abe {given} condition=Refillable
      void 1.1 returned by=hara {given} reason=No contract
      """
    expect ask("tanaka", "SHOW 1")
      .ends_with("\nstatus circulating\nstop 1 approver suzuki departments=- due\n{seals}")
    expect stops_after_revising(2, "80000 -") == """
      1 consultant abe departments=finance
      1 consultant hara departments=legal
      2 approver suzuki departments=-
      """

    // The absence was saved with its declarer, so a new seal names them.
    expect stamp("ono", "AGREE 1.3", holder: "abe") == "OK 1.3 circulating"
    start([])
    expect ask("tanaka", "SHOW 1")
      .contains("\n{seals}\nseal 1.3 agreed by=ono for=abe away_by=kato ")
  })
}

test "seals that an older build saved are listed" {
  with_server(before_objections, () => {
    given = "seal=agreed by=ono for=abe at=2027-01-07T22:22:06.096Z"
    for name in ["ono", "abe"] {
      expect ask(name, "SEALED") == "OK 1\n1.1 superseded from=tanaka {given} cost=80000 title=Pens"
    }
  })
}

test "a proposal that an older build saved goes to its author's inbox when its reader leaves" {
  with_server(before_objections, () => {
    restart_with([:leaves("suzuki")])
    expect ask("tanaka", "INBOX")
      == "OK 1\n1.2 from=tanaka todo=revise left=suzuki cost=80000 title=Pens"
  })
}

// A build that didn't yet follow conditions up wrote this folder. ono set a condition on 1.1 for
// ueda, who is still away. suzuki approved it with another, returned 2.1, and approved 3.1 plainly.
const before_followups: [(Str, [u8])] = embed "../test/saved_before_followups/"

test "conditions that an older build approved are outstanding, and can be settled" {
  with_server(before_followups, () => {
    expect ask("tanaka", "INBOX") == """
      OK 2
      1.1 from=tanaka todo=report cost=80000 title=Laptops
      2.1 from=tanaka todo=revise cost=5 title=Pens
      """
    expect ask("tanaka", "CONDITIONS") == """
      OK 2
      1.1 ueda outstanding from=tanaka condition=Encrypt them
      1.1 suzuki outstanding from=tanaka condition=Get two quotes
      """
    expect ask("tanaka", "MINE 2") == "OK 1\n3.1 approved cost=5 title=Ink"

    // ono's opening for the seal came before the report.
    expect ask("tanaka", "REPORT 1.1 ueda Done") == unsettled
    expect refusal("ono", "CLEAR 1.1 ueda") == "unopened"
    expect stamp("ono", "CLEAR 1.1 ueda") == unsettled
    start([])
    expect ask("suzuki", "WAIVE 1.1 suzuki One will do") == settled
  })
}

test "a condition that an older build approved goes to a successor" {
  with_server(before_followups, () => {
    restart_with([:leaves("suzuki")])
    expect ask("sato", "OPEN 1").starts_with("OK")
    expect ask("sato", "CONDITIONS")
      == "OK 1\n1.1 suzuki outstanding from=tanaka condition=Get two quotes"
    expect ask("sato", "WAIVE 1.1 suzuki One will do") == unsettled
  })
}

// ## Failures

test "whatever fails, a confirmed approval is kept" {
  with_server(() => {
    expect ask("tanaka", "SUBMIT 5 - Pens\nRed.\n.") == "OK 1.1 circulating"
    expect ask("suzuki", "OPEN 1").starts_with("OK")
    reply = simulate(() => ask("suzuki", "APPROVE 1.1"))

    shown = show("tanaka", "1")
    if shown.contains("status approved") {
      expect shown.ends_with(" sealed\nseal 1.1 approved by=suzuki fingerprint=#")
      expect not reply.starts_with("ERR down")
    } else {
      expect shown.ends_with(" opened") and not reply.starts_with("OK")
    }
  })
}

test "whatever fails, a revision happens whole or not at all" {
  with_server(() => {
    expect ask("tanaka", "SUBMIT 5 - Pens\nRed.\n.") == "OK 1.1 circulating"
    reply = simulate(() => ask("tanaka", "REVISE 1.1 200000 - Pens\nGold.\n."))

    inbox = ask("suzuki", "INBOX")
    was_saved = inbox == "OK 1\n1.2 from=tanaka cost=200000 title=Pens"
    was_dropped = inbox == "OK 1\n1.1 from=tanaka cost=5 title=Pens"
    expect was_saved or (was_dropped and not reply.starts_with("OK"))
  })
}

test "whatever fails, a confirmed follow-up is kept, and its condition agrees with it" {
  with_server(() => {
    expect ask("tanaka", "SUBMIT 5 - Pens\nRed.\n.") == "OK 1.1 circulating"
    expect stamp("suzuki", "APPROVE 1.1 IF Cheap") == unsettled
    expect ask("tanaka", "REPORT 1.1 suzuki Done") == unsettled
    expect ask("suzuki", "OPEN 1").starts_with("OK")
    reply = simulate(() => ask("suzuki", "CLEAR 1.1 suzuki"))

    shown = show("tanaka", "1")
    report = "followup 1.1 suzuki reported by=tanaka evidence=Done"
    if shown.contains("status approved_conditions_settled") {
      expect shown.ends_with(" cleared\n{report}\nfollowup 1.1 suzuki cleared by=suzuki")
      expect not reply.starts_with("ERR down")
    } else {
      expect shown.ends_with(" reported\n{report}") and not reply.starts_with("OK")
      expect ask("suzuki", "CLEAR 1.1 suzuki") == settled
    }
  })
}

test "on a full disk a seal is refused, and can be given later" {
  with_server(() => {
    expect ask("tanaka", "SUBMIT 5 - Pens\nRed.\n.") == "OK 1.1 circulating"
    expect ask("suzuki", "OPEN 1").starts_with("OK")
    set_disk_fault(:full)
    expect refusal("suzuki", "APPROVE 1.1") == "down"
    expect show("tanaka", "1").contains("status circulating")
    set_disk_fault(:ok)
    expect ask("suzuki", "APPROVE 1.1") == "OK 1.1 approved"
  })
}

test "absences, openings and seals outlast a power failure" {
  with_server(() => {
    expect ask("suzuki", "AWAY") == "OK"
    submit_laptops()
    expect ask("ito", "OPEN 1 FOR suzuki").starts_with("OK")
    power_loss()
    start([])
    expect ask("ito", "AGREE 1.1 IF Used ones") == "OK 1.1 circulating"
    before = ask("tanaka", "SHOW 1")
    power_loss()
    start([])
    expect ask("tanaka", "SHOW 1") == before
  })
}
