import ./company { example_chart }
import ./protocol

// Runs a request on the state itself, with no server and none of the store's rules.
pub fn send(edit state: State, user: Name, line: Str) -> Text {
  :command(command) = protocol.parse(line, "Red.\n") else panic("that isn't a command")
  run(edit state, example_chart(), user, command, Moment.epoch())
}

test "an author who has used up their room can add nothing, but others can" {
  var state = State {}
  state.bytes_by_author.put("tanaka", (64 << 20) - (5 + 2_048 + 256))
  expect send(edit state, "tanaka", "SUBMIT 5 - Pens") == "OK 1.1 circulating"
  expect send(edit state, "ito", "SUBMIT 5 - Pens") == "OK 2.1 circulating"
  expect send(edit state, "tanaka", each("SUBMIT 5 - Pens", "REVISE 1.1 6 - Pens")) fails :quota
}
