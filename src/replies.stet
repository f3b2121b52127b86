// Writes the lines of replies. README.md describes them.
import ./circular { Circular, Followup }
import ./route { Stop }
import ./terms { Edition, Name }
import ./wording { Wording }

pub fn listing(lines: [Text]) -> Text {
  var reply = "OK {lines.size}"
  for line in lines { reply.add("\n{line}") }

  reply
}

pub fn stop_line(stop: Stop) -> Text {
  "stop {stop.step} {stop.role.name} {stop.holder} departments={terms.list_word(stop.departments)}"
}

// `earlier` has the revisions that came before this one.
pub fn circular_lines(
  sheet: Circular,
  wording: Wording,
  earlier: [Circular],
  followups: [Followup],
) -> List<Text> {
  // It begins with the very lines that the fingerprint is made from.
  claim wording.lines(sheet.edition, sheet.author).is_prefix_of(result)
  claim every i in 0..followups.size {
    result.get(result.size - followups.size + i) == followup_line(sheet.edition, followups[i])
  }

  wording.lines(sheet.edition, sheet.author)
    + progress_lines(sheet)
    + earlier.flat_map(it => seal_lines(it))
    + seal_lines(sheet)
    + standing_lines(sheet)
    + followups.map(it => followup_line(sheet.edition, it))
}

fn progress_lines(sheet: Circular) -> List<Text> {
  heading: List<Text> = ["fingerprint {sheet.fingerprint}", "status {sheet.status().name}"]
  heading + sheet.route.stops().map(stop => "{stop_line(stop)} {stop_state(sheet, stop.holder)}")
}

fn stop_state(sheet: Circular, holder: Name) -> Str {
  if sheet.is_sealed_for(holder) { return "sealed" }
  if sheet.status() is not :circulating { return "unsealed" }
  if not sheet.is_turn_of(holder) { return "waiting" }
  if sheet.is_opened_for(holder) { "opened" } else { "due" }
}

fn seal_lines(sheet: Circular) -> List<Text> {
  kind = if sheet.is_superseded { "void" } else { "seal" }
  sheet.seals.map(seal => {
    verdict = seal.opinion.verdict
    var line = "{kind} {sheet.edition.label()} {verdict.name}"
    add_givers(edit line, seal.giver, seal.holder, seal.away_by)
    line.add(" at={seal.at} fingerprint={seal.fingerprint}")
    if seal.opinion.remark is some(remark) {
      line.add(if verdict.is_consent { " condition={remark}" } else { " reason={remark}" })
    }

    line
  })
}

fn standing_lines(sheet: Circular) -> List<Text> {
  sheet.seals.filter_map(seal => {
    standing = try sheet.standing_of(seal.holder)
    "condition {seal.holder} {standing.name}"
  })
}

pub fn followup_line(edition: Edition, followup: Followup) -> Text {
  update = followup.update
  var line = "followup {edition.label()} {update.condition} {update.action.name}"
  add_givers(edit line, followup.giver, followup.holder, followup.away_by)
  line.add(" at={followup.at}")
  if update.remark is some(remark) {
    line.add(if update.action is :reported { " evidence={remark}" } else { " reason={remark}" })
  }

  line
}

pub fn add_givers(edit line: Text, giver: Name, holder: Name, away_by: Name?) {
  line.add(" by={giver}")
  if giver != holder { line.add(" for={holder}") }
  if away_by is some(name) { line.add(" away_by={name}") }
}
