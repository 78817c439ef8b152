test "comments, blank lines, indents and what a Windows editor adds are skipped" {
  expect split("\u{feff}# Ann\r\n\r\n\tmode  my inbox # hers\r\n")
    == [Line { number: 3, keyword: :mode, words: ["my", "inbox"] }]
}

test "a misspelled keyword or a control character is a mistake" {
  expect split("mode a\nharmfull") fails Mistake { line: some(2), .. }
  expect split(each("mode a\u{1b}[2J", "# a\rharmful")) fails Mistake { line: some(1), .. }
}

test "a word processor's line break can't hide the next line in a comment" {
  line_break = each("\u{2028}", "\u{2029}", "\u{85}", "\u{b}")
  expect split("command Erase: d # for junk{line_break}harmful") fails Mistake { line: some(1), .. }
}

test "a # that ends a line's words is a mistake, but a comment that says something isn't" {
  expect split("row 0 a {each("#", "#:2", "#  # the last row")}") fails Mistake {
    line: some(1),
    ..,
  }

  expect split("#\n# #\nrow 0 a {each("# b", "#b", "## b")}")
    == [Line { number: 3, keyword: :row, words: ["0", "a"] }]
}

test "a setting may be left out, but not given twice" {
  expect single(split("mode a"), :safe) is none
  expect single(split("mode a\nsafe 3"), :safe)?.number == 2
  expect single(split("safe 3\nsafe 4"), :safe) fails Mistake { line: some(2), .. }
}

test "a section runs up to the next heading" {
  (preamble, modes) = sections(split("safe 3\nmode a\nmode b\nstray cancel"), :mode)
  expect preamble.size == 1
  expect modes.map(mode => (mode.heading.number, mode.body.size)) == [(2, 0), (3, 1)]
}
