test "a submission has a cost, departments, a title and a text" {
  wording = Wording {
    cost: 1200,
    departments: ["it", "法務"],
    title: "New  desks",
    body: "a\n\nb\n",
  }

  expect parse("SUBMIT 1200 法務,it,it New  desks", "a\n\nb\n") == :command(:submit(wording))
  expect parse("SUBMIT 0 - 机", "a\n")
    is :command(:submit(Wording { cost: 0, departments: [], .. }))
}

test "a submission with a bad part is refused" {
  line = each(
    "SUBMIT",
    "SUBMIT 5 it",
    "SUBMIT -5 it Desks",
    "SUBMIT 9223372036854775808 it Desks",
    "SUBMIT 5 it, Desks",
    "SUBMIT 5 it Desks\u{1b}[2K",
  )
  expect parse(line, "a\n") fails :malformed
  expect parse("SUBMIT 5 it Desks", each("", " \n", "a\rb\n", "a\u{202e}b\n")) fails :malformed
  expect parse("SUBMIT 5 it Desks", [0xff, '\n']) fails :malformed
}

test "a seal names its revision, and may carry a condition or must carry a reason" {
  edition = Edition { proposal: 7, revision: 2 }
  expect parse("AGREE 7.2", "") == :command(:seal(edition, Opinion { verdict: :agreed }))
  expect parse("APPROVE 7.2 IF by May", "")
    == :command(:seal(edition, Opinion { verdict: :approved, remark: "by May" }))
  expect parse("RETURN 7.2 IF only", "")
    == :command(:seal(edition, Opinion { verdict: :returned, remark: "IF only" }))

  line = each("AGREE 7", "AGREE 7.", "AGREE 7.0", "AGREE 7.2 IF", "AGREE 7.2 but", "REJECT 7.2")
  expect parse(line, "") fails :malformed
}

test "a follow-up names its revision and its condition, and has evidence or a reason" {
  edition = Edition { proposal: 7, revision: 2 }
  expect parse("REPORT 7.2 上田 All  done", "") == :command(:follow_up(edition, Update {
    condition: "上田",
    action: :reported,
    remark: "All  done",
  }))

  verb = each("REPORT", "REFUSE", "WAIVE")
  arguments = each("", "7.2", "7.2 ueda", "7 ueda Done", "7.2 a=b Done", "7.2 ueda Done\u{1b}[2K")
  expect parse("{verb} {arguments}", "") fails :malformed
}

test "CLEAR takes nothing after the condition's name" {
  expect parse("CLEAR 7.2 ueda", "")
    is :command(:follow_up(_, Update { action: :cleared, remark: none, .. }))
  expect parse(each("CLEAR 7.2", "CLEAR 7 ueda", "CLEAR 7.2 ueda Fine"), "") fails :malformed
}

test "a name may have 64 bytes and a phrase 1,024, and no more" {
  (line, limit) =
    each(("AWAY ", 64), ("SUBMIT 5 - ", 1_024), ("RETURN 7.2 ", 1_024), ("REPORT 7.2 ueda ", 1_024))
  expect parse("{line}{"a".repeat(limit)}", "a\n") succeeds
  expect parse("{line}{"a".repeat(limit + 1)}", "a\n") fails :malformed
}

test "no request makes the parser panic" (line: List<u8>, body: List<u8>) {
  _ = parse(line, body) catch _ {}
}
