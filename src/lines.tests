test "comments, blank lines, indents and what a Windows editor adds are skipped" {
  expect split("\u{feff}# Ann\r\n\r\n\tmode  my inbox # hers\r\n")
    == [Line { number: 3, keyword: :mode, words: ["my", "inbox"] }]
}

test "a misspelled keyword or a control character is a mistake" {
  expect split("mode a\nharmfull") fails Mistake { line: some(2), .. }
  expect split(each("mode a\u{1b}[2J", "# a\rharmful")) fails Mistake { line: some(1), .. }
}

test "a word processor's line break can't hide the next line in a comment" {
  line_break = each("\u{2028}", "\u{2029}", "\u{85}", "\u{b}")
  expect split("then bin # for junk{line_break}harmful") fails Mistake { line: some(1), .. }
}

test "a line that names keys can't carry a comment" {
  line = each("row 0 a", "slip drop 1", "command Erase: a", "yes a", "no a", "no")
  comment = each("#", "#:2", "#  # the last row", "# b", "#b", "## b")
  expect split("#\n\t{line}{each(" ", "\t", "\u{a0}")}{comment}") fails Mistake {
    line: some(2),
    ..,
  }
}

test "a # inside a word begins no comment" {
  expect split("command Play C#: c#")[0].words == ["Play", "C#:", "c#"]
}

test "on any other line, a bare # is a mistake, but a comment that says something isn't" {
  keyword = each("safe", "unnoticed", "mode", "stray", "harmful", "keep", "then", "otherwise")
  expect split("{keyword} a {each("#", "#:2", "#  # the last one")}") fails Mistake {
    line: some(1),
    message: "'#' starts a comment, so call that key 'hash'",
  }

  lines = split("#\n# #\n{keyword} a {each("# b", "#b", "## b")}")
  expect lines is [line] and line.number == 3 and line.keyword.name == keyword
  expect lines[0].words == ["a"]
}

test "a setting may be left out, but not given twice" {
  expect single(split("mode a"), :safe) is none
  expect single(split("mode a\nsafe 3"), :safe)?.number == 2
  expect single(split("safe 3\nsafe 4"), :safe) fails Mistake { line: some(2), .. }
}

test "a section runs up to the next heading" {
  (preamble, modes) = sections(split("safe 3\nmode a\nmode b\nstray cancel"), :mode)
  expect preamble.size == 1
  expect modes.map(mode => (mode.heading.number, mode.body.size)) == [(2, 0), (3, 1)]
}
