test "comments and blank lines are left out, but count as lines" {
  expect read("# people\n\n a\tb  c # note\ntwin#2") == [
    Record { line: 3, words: ["a", "b", "c"], comment_start: "#" },
    Record { line: 4, words: ["twin#2"], comment_start: none },
  ]
}

test "a file from Windows reads the same" {
  expect read("\u{feff}a b\r\nc\r\n") == read("a b\nc\n")
}

table LineEnd | text: Str {
  unix        | "\n"
  windows     | "\r\n"
  old_mac     | "\r"
}

table Line  | text: Str {
  record    | "a b"
  commented | "c # note"
  comment   | "# note"
  blank     | " "
}

// A file that was joined from several may have a byte order mark on any line.
test "the records and their line numbers don't depend on how each line was saved" (
  lines: List<(Line, LineEnd, Bool)>,
) {
  var plain = "", saved = ""
  for (line, end, has_mark) in lines {
    plain.add("{line.text}\n")
    if has_mark { saved.add("\u{feff}") }
    saved.add(line.text + end.text)
  }

  expect read(saved) == read(plain)
}
