// A *scene* is a test that runs the real main on a simulated network, disk and clock. This file has
// the helpers that all scenes share, and those about connections. The rest are in scenes/.
import json
import server/scenarios { close, start, wait, write_bytes, write_file }
import ./company { Change }

with scenarios

// ## Talking to the server

fn token(name: Str) -> Text { "the-test-token-of-{name}" }

pub fn with_server(saved: [(Str, [u8])] = [], scenario: fn()) {
  tokens = (company.people + ["retired"]).map(name => "{name}:{token(name)}").join(",")
  scenarios.run(
    main,
    settings: ["--listen", "127.0.0.1:8090", "--chart", "chart.json", "TOKENS={tokens}"],
    files: [("chart.json", company.chart_json.bytes)] + saved,
    scenario,
  )
}

// Signs in on a new connection and sends one request. The reply is empty if there wasn't one.
pub fn ask(name: Str, request: Str) -> Text {
  received = write_bytes(name, "LOGIN {token(name)}\n{request}\n", 10s)
  close(name)
  received.bytes().utf8_lossy().trim_prefix("OK {name}\n").trim_end()
}

// Returns the name of the refusal, or the whole reply if it wasn't one.
pub fn refusal(name: Str, request: Str) -> Text {
  reply = ask(name, request)
  (reply.strip_prefix("ERR ") else return reply).cut(' ').0
}

// Opens the revision that the request names, as a deputy if there's a holder, and then sends the
// request. If the opening is refused, that's the reply.
pub fn stamp(name: Str, request: Str, holder: Str? = none) -> Text {
  ending = if holder is some(absent) { " FOR {absent}" } else { "" }
  opened = ask(name, "OPEN {request.words().list()[1]}{ending}")
  if opened.starts_with("OK") { ask(name, request) } else { opened }
}

// Opens and seals the first revision of each of these proposals, on one connection.
pub fn stamp_all(name: Str, first: Int, last: Int, request: Str) {
  var requests = ""
  for number in first..=last {
    requests.add("OPEN {number}\n{request.replace("#", "{number}.1")}\n")
  }

  replies = ask(name, "{requests}QUIT")
  expect replies.ends_with("\nOK") and not replies.contains("ERR")
}

// Shows a circular, with its fingerprint as # and without its times.
pub fn show(name: Str, reference: Str) -> Text {
  reply = ask(name, "SHOW {reference}")
  line = reply.lines().first_where(it => it.starts_with("fingerprint ")) else return reply
  masked = reply.replace(line.trim_prefix("fingerprint "), "#")
  masked.lines().map(it => without_time(it)).join("\n")
}

pub fn without_time(line: Str) -> Text {
  line.split(' ').filter(word => not word.starts_with("at=2027-03-01T09:")).join(" ")
}

pub fn first_words(reply: Str) -> List<Text> { reply.lines().map(line => "{line.cut(' ').0}") }

// Restarts the server with these changes to the example chart. Any earlier ones are undone.
pub fn restart_with(changes: [Change]) {
  write_file("chart.json", json.encode(company.example_with(changes)))
  start([])
}

// ## The proposal that many scenes begin with

pub const unsettled: Str = "OK 1.1 approved_with_conditions"
pub const settled: Str = "OK 1.1 approved_conditions_settled"

// Its route is suzuki, then ueda and hara together, and then sato, who decides.
pub fn submit_laptops() {
  expect ask("tanaka", "SUBMIT 500000 it,legal Laptops\nTwo of them.\n.") == "OK 1.1 circulating"
}

// hara and ueda each set a condition.
pub fn approve_laptops() {
  submit_laptops()
  expect stamp("suzuki", "AGREE 1.1") == "OK 1.1 circulating"
  expect stamp("hara", "AGREE 1.1 IF Sign the NDA") == "OK 1.1 circulating"
  expect stamp("ueda", "AGREE 1.1 IF Encrypt them") == "OK 1.1 circulating"
  expect stamp("sato", "APPROVE 1.1") == unsettled
}

// Has tanaka revise proposal 1, and returns the new revision's stops without their progress.
pub fn stops_after_revising(revision: Int, terms: Str) -> Text {
  expect ask("tanaka", "REVISE 1.{revision} {terms} Laptops\nTwo of them.\n.")
    == "OK 1.{revision + 1} circulating"
  stops = ask("tanaka", "SHOW 1").lines().filter_map(line => line.strip_prefix("stop "))
  stops.map(stop => stop.cut_last(' ').0).join("\n")
}

// ## Connections

test "nothing runs without a valid token" {
  with_server(() => {
    first_line = each("LOGIN wrong", "LOGIN ", "LOGIN tanaka", "SUBMIT 5 - Pens")
    reply = write_bytes("stranger", "{first_line}\nSUBMIT 5 - Pens\nRed.\n.\n", 1s)
    expect reply.bytes() == "ERR unauthorized begin with LOGIN and a valid token\n"
    expect reply.is_closed()
    expect ask("tanaka", "SUBMIT 5 - Pens\nRed.\n.") == "OK 1.1 circulating"
  })
}

test "someone who has left the chart can't sign in" {
  with_server(() => { expect refusal("retired", "QUIT") == "unauthorized" })
}

const token_file_options: Str = "--listen 127.0.0.1:8090 --chart chart.json --tokens tokens"

test "a file of tokens takes the place of TOKENS" {
  with_server(() => {
    write_file("tokens", "# Sales\nsato 0 {token("sato")}\n\nito 0 {token("ito")}\r\n")
    start(token_file_options.words().map(word => "{word}"))
    for name in ["sato", "ito"] { expect ask(name, "INBOX") == "OK 0" }
    expect refusal("tanaka", "INBOX") == "unauthorized"
  })
}

test "one person may have two tokens, and a token for a name that isn't in the chart is refused" {
  with_server(() => {
    write_file(
      "tokens",
      "sato 0 {token("sato")}\nsato 0 {token("spare")}\nretired 0 {token("retired")}\n",
    )
    start(token_file_options.words().map(word => "{word}"))
    for name in ["sato", "spare"] {
      expect write_bytes(name, "LOGIN {token(name)}\n", 1s).bytes() == "OK sato\n"
    }

    expect refusal("retired", "INBOX") == "unauthorized"
  })
}

test "a missing or malformed file of tokens stops the server, which prints no token" {
  scenarios.run(
    main,
    autostart: false,
    settings: ["TOKENS=sato:{token("sato")}"],
    files: [("chart.json", company.chart_json.bytes)],
    () => {
      secret = token("sato")
      contents: Text? = each(
        none,
        "",
        "{secret}\n",
        "sato:{secret}\n",
        "sato {secret} 0\n",
        "sato 0 {secret} ito 0 {token("ito")}\n",
        "sato 0 {secret}\nito 0 {secret}\n",
        "sato 0 {secret}\nsato 0 {secret}\n",
      )
      if contents is some(text) { write_file("tokens", text) }
      ended = scenarios.run_command(token_file_options)
      expect ended.exit_code == 2 and ended.stdout.is_empty()
      expect ended.stderr.contains("tokens_from_file") and not ended.stderr.contains(token(""))
    },
  )
}

test "a connection keeps its own user, whoever else signs in" {
  with_server(() => {
    for name in ["tanaka", "suzuki"] {
      expect write_bytes(name, "LOGIN {token(name)}\n", 1s).bytes() == "OK {name}\n"
    }

    expect write_bytes("tanaka", "SUBMIT 5 - Pens\nRed.\n.\n", 1s).bytes() == "OK 1.1 circulating\n"
    expect write_bytes("suzuki", "OPEN 1\n", 1s).bytes().contains("\nauthor tanaka\n")
    expect write_bytes("tanaka", "APPROVE 1.1\n", 1s).bytes().starts_with("ERR own")
    again = write_bytes("tanaka", "LOGIN {token("suzuki")}\nAPPROVE 1.1\n", 1s)
    expect again.bytes().starts_with("ERR unknown") and again.is_closed()
    expect write_bytes("suzuki", "APPROVE 1.1\n", 1s).bytes() == "OK 1.1 approved\n"
  })
}

test "a proposal's text never runs as commands" {
  with_server(() => {
    text = "SUBMIT 5 - Pens\nRed.\n."
    expect ask("tanaka", "SUBMIT five - Pens\n{text}")
      == "ERR malformed an argument is missing, extra or malformed"
    expect ask("tanaka", "SUBMTI 5 - Pens\n{text}") == "ERR unknown that isn't a command in UTF-8"
    expect ask("tanaka", text) == "OK 1.1 circulating"
  })
}

test "a text may have 32,768 bytes and no more" {
  with_server(() => {
    expect refusal("tanaka", "SUBMIT 5 - Pens\n{"a".repeat(32_767)}\n\n.") == "too_long"
    expect ask("tanaka", "SUBMIT 5 - Pens\n..{"a".repeat(32_766)}\n.") == "OK 1.1 circulating"
  })
}

test "a request line may have 4,096 bytes and no more" {
  with_server(() => {
    expect ask("tanaka", "MINE".pad_end(4_096)) == "OK 0"
    expect refusal("tanaka", "MINE".pad_end(4_097)) == "too_long"
  })
}

test "a connection is closed after 30 minutes of silence, or 10 in the middle of a request" {
  with_server(() => {
    (unfinished, limit) = each(("", 30m), ("SUBMIT 5 - Pens\nRed", 10m))
    _ = write_bytes("tanaka", "LOGIN {token("tanaka")}\n{unfinished}", 1s)
    wait(limit - 1m)
    expect not write_bytes("tanaka", "", 1s).is_closed()
    wait(2m)
    expect write_bytes("tanaka", "", 1s).is_closed()
  })
}
