const seventh = Edition { proposal: 7, revision: 2 }

test "a fingerprint is the hash of the lines that are shown" {
  text = Wording { cost: 5, departments: ["it", "legal"], title: "机", body: "a\n\n b\n" }
  expect text.lines(seventh, "田中").join("/")
    == "proposal 7.2/author 田中/cost 5/departments it,legal/title 机/| a/|/|  b"

  // This came from another implementation of SHA-256.
  expect text.fingerprint(seventh, "田中")
    == "7de4127f1c45d0df7f6df670d77acc9be7a2101dd7249ee6c63d19cb743b1ab6"
}

test "any change to the wording changes its fingerprint" {
  text = Wording { cost: 5, departments: [], title: "Pens", body: "Red.\n" }
  changed = each(
    Wording { ..text, cost: 6 },
    Wording { ..text, departments: ["it"] },
    Wording { ..text, title: "Pen" },
    Wording { ..text, body: "Red. \n" },
    Wording { ..text, body: "Red.\n\n" },
  )
  expect changed.fingerprint(seventh, "a") != text.fingerprint(seventh, "a")
}
