// Splits a definition file into lines, each a keyword and the words after it.
import unicode

pub table Keyword | usage: Str {
  row             | "row INDENT KEY..."
  slip            | "slip double|drop|neighbor|brush [KEY] COST, or slip neighbor|brush KEY KEY COST"
  safe            | "safe SCORE"
  unnoticed       | "unnoticed COUNT"
  mode            | "mode NAME"
  stray           | "stray ignore|cancel|restart"
  command         | "command NAME: KEY..."
  harmful         | "harmful"
  keep            | "keep"
  then            | "then MODE"
  yes             | "yes KEY..."
  no              | "no KEY..."
  otherwise       | "otherwise ignore|cancel|restart"
}

fn Keyword.names_keys(self) -> Bool { self is :row | :slip | :command | :yes | :no }

pub data Line { number: Int, keyword: Keyword, words: List<Text> }

// `line` is none for something that the whole file lacks.
pub data Mistake { line: Int?, message: Text }

pub fn Line.mistake(self, message: Str) -> Mistake { Mistake { line: @number, message } }

pub fn Line.misused(self) -> Mistake { @mistake("write this as: {@keyword.usage}") }

pub fn Line.text(self) -> Text { @words.join(" ") }

// An editor may show one of these as a line break, so a comment could hide what looks like a line.
fn is_control(c: Char) -> Bool {
  c is '\u{2028}' | '\u{2029}' or (c != '\t' and unicode.category(c) == :control)
}

// A comment that says nothing, such as `#` or `#:2`, was most likely meant as a key.
fn is_hash_key(comment: [Text]) -> Bool {
  says_more = comment.get(1) is some(next) and not next.starts_with("#")
  comment[0].cut(':').0 == "#" and not says_more
}

// Returns none for a line that's blank, or only a comment.
fn read_line(number: Int, text: Str) -> Line? {
  // A line that names keys is refused, or else read to its last word.
  claim if succeeds
      and unicode.words(text) is [first, ..]
      and first is "row" | "slip" | "command" | "yes" | "no" {
    result is some(line)
      and line.keyword.name == first
      and line.words == unicode.words(text)[1..].map(word => "{word}")
  }

  if text.char_list().any(is_control) {
    fail Mistake { line: number, message: "this line has a control character in it" }
  }

  var words = unicode.words(text).map(word => "{word}")
  if words.find_where(word => word.starts_with("#")) is some(comment) {
    // Nothing could tell a comment from a key here.
    if Keyword.from_name(words[0]) is some(keyword) and keyword.names_keys() {
      message = "'#' can't be on a line that names keys: call that key 'hash', "
        + "and give a comment a line of its own"
      fail Mistake { line: number, message }
    }

    if comment > 0 and is_hash_key(words[comment..]) {
      fail Mistake { line: number, message: "'#' starts a comment, so call that key 'hash'" }
    }

    words.truncate(comment)
  }

  if words.is_empty() { return none }

  first = words.remove(0)
  keyword = Keyword.from_name(first) else {
    known = Keyword.all.map(each => each.name).join(", ")
    fail Mistake { line: number, message: "a line can't begin with '{first}', only with {known}" }
  }

  Line { number, keyword, words }
}

// Leaves out blank lines and comments.
pub fn split(source: Str) -> List<Line> {
  var lines = List<Line>()
  for at, text in source.trim_prefix("\u{feff}").lines() {
    if read_line(at + 1, text) is some(line) { lines.push(line) }
  }

  lines
}

// Finds the line for something that may be said only once.
pub fn single(lines: [Line], keyword: Keyword) -> Line? {
  found = lines.filter(line => line.keyword == keyword)
  if found is [first, second, ..] {
    fail second.mistake("'{keyword.name}' was already given on line {first.number}")
  }

  found.first()
}

pub data Section { heading: Line, body: List<Line> = [] }

// Splits lines at each heading. Returns those before the first heading, and the sections.
pub fn sections(lines: [Line], heading: Keyword) -> (List<Line>, List<Section>) {
  var preamble = List<Line>(), found = List<Section>()
  for line in lines {
    if line.keyword == heading {
      found.push(Section { heading: line })
    } else if edit found.last() is some(section) {
      section.body.push(line)
    } else {
      preamble.push(line)
    }
  }

  (preamble, found)
}
