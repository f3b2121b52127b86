// Writes the lines of replies. README.md describes them.
import ./route { Stop }
import ./terms

pub fn listing(lines: [Text]) -> Text {
  var reply = "OK {lines.size}"
  for line in lines { reply.add("\n{line}") }

  reply
}

pub fn stop_line(stop: Stop) -> Text {
  "stop {stop.step} {stop.role.name} {stop.holder} departments={terms.list_word(stop.departments)}"
}
