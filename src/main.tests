// These tests run the real main on a simulated network, disk and clock.
import server/scenarios { close, power_loss, start, write_bytes }
import ./company

with scenarios

fn token(name: Str) -> Text { "the-test-token-of-{name}" }

fn with_server(scenario: fn()) {
  tokens = (company.people + ["retired"]).map(name => "{name}:{token(name)}").join(",")
  scenarios.run(
    main,
    settings: ["--listen", "127.0.0.1:8090", "--chart", "chart.json", "TOKENS={tokens}"],
    files: [("chart.json", company.chart_json)],
    scenario,
  )
}

// Signs in on a new connection and sends one request. The reply is empty if there wasn't one.
fn ask(name: Str, request: Str) -> Text {
  received = write_bytes(name, "LOGIN {token(name)}\n{request}\n", 10s)
  close(name)
  received.bytes().utf8_lossy().trim_prefix("OK {name}\n").trim_end()
}

// Returns the name of the refusal, or the whole reply if it wasn't one.
fn refusal(name: Str, request: Str) -> Text {
  reply = ask(name, request)
  (reply.strip_prefix("ERR ") else return reply).cut(' ').0
}

// ## Connections

test "nothing runs without a valid token" {
  with_server(() => {
    first_line = each("LOGIN wrong", "LOGIN ", "LOGIN tanaka", "SUBMIT 5 - Pens")
    reply = write_bytes("stranger", "{first_line}\nSUBMIT 5 - Pens\nRed.\n.\n", 1s)
    expect reply.bytes() == "ERR unauthorized begin with LOGIN and a valid token\n"
    expect reply.is_closed()
    expect ask("tanaka", "SUBMIT 5 - Pens\nRed.\n.") == "OK 1.1 circulating"
  })
}

test "someone who has left the chart can't sign in" {
  with_server(() => { expect refusal("retired", "QUIT") == "unauthorized" })
}

test "a proposal's text never runs as commands" {
  with_server(() => {
    text = "SUBMIT 5 - Pens\nRed.\n."
    expect ask("tanaka", "SUBMIT five - Pens\n{text}")
      == "ERR malformed an argument is missing, extra or malformed"
    expect ask("tanaka", "SUBMTI 5 - Pens\n{text}") == "ERR unknown that isn't a command in UTF-8"
    expect ask("tanaka", text) == "OK 1.1 circulating"
  })
}

test "a text may have 32,768 bytes and no more" {
  with_server(() => {
    expect refusal("tanaka", "SUBMIT 5 - Pens\n{"a".repeat(32_767)}\n\n.") == "too_long"
    expect ask("tanaka", "SUBMIT 5 - Pens\n..{"a".repeat(32_766)}\n.") == "OK 1.1 circulating"
  })
}

test "a proposal's number isn't used again after a power failure" {
  with_server(() => {
    expect ask("tanaka", "SUBMIT 5 - Pens\nRed.\n.") == "OK 1.1 circulating"
    power_loss()
    start([])
    expect ask("suzuki", "SUBMIT 5 - Pens\nBlue.\n.") == "OK 2.1 circulating"
  })
}

// ## Routes

test "an author can ask for a route before writing anything" {
  with_server(() => {
    expect ask("tanaka", "ROUTE 1500000 it,sales") == """
      OK 5
      stop 1 manager suzuki departments=-
      stop 2 manager sato departments=sales
      stop 3 consultant ueda departments=it
      stop 3 consultant abe departments=finance
      stop 4 approver mori departments=-
      """
    expect refusal("kato", "ROUTE 5 -") == "no_approver"
  })
}
