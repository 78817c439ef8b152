// Reads the part of a definition file that describes the keyboard and the person's slips.
import ./keyboard { Cap, Keyboard, KeyId, key_width }
import ./lines { Line, Mistake }
import ./slips { Cost, Kind, Rule, max_cost }

// Two places make its units the hundredths that a Keyboard counts in.
type Length = Decimal(2)

const max_length = 1000

fn read_length(line: Line, word: Str) -> Size {
  if Length.read(word) is some(length) and 0 <= length.units <= max_length * key_width {
    return length.units
  }

  fail line.mistake("'{word}' isn't a length from 0 to {max_length} keys, such as 2 or 0.25")
}

// Reads `a`, or `space:5` for a key that's five times as wide.
fn read_cap(line: Line, word: Str) -> (Text, Size) {
  if word.cut_last(':') is (name, some(length)) and not name.is_empty() {
    width = read_length(line, length)
    if width == 0 { fail line.mistake("'{name}' has no width") }
    return (name, width)
  }

  (word, key_width)
}

pub fn read_keyboard(lines: [Line]) -> Keyboard {
  var keyboard = Keyboard {}
  for row, line in lines.filter(each => each.keyword == :row) {
    [indent, _, ..] = line.words else fail line.misused()
    var left = read_length(line, indent)
    for word in line.words[1..] {
      (name, width) = read_cap(line, word)
      if keyboard.find(name) is not none { fail line.mistake("the keyboard already has '{name}'") }
      if name != "gap" {
        keyboard.caps.push(Cap { name, row, left, right: left + width })
      }

      left += width
    }
  }

  if keyboard.caps.is_empty() {
    fail Mistake { line: none, message: "there's no keyboard: begin with its 'row' lines" }
  }

  keyboard
}

pub fn read_keys(keyboard: Keyboard, line: Line, names: [Text]) -> List<KeyId> {
  names.map(name => keyboard.find(name) else fail line.mistake("the keyboard has no key '{name}'"))
}

fn read_rule(keyboard: Keyboard, line: Line) -> Rule {
  [first, .., last] = line.words else fail line.misused()
  kind = Kind.from_name(first) else fail line.misused()
  keys = read_keys(keyboard, line, line.words[1..line.words.size - 1])
  if keys.size > (if kind is :neighbor | :brush { 2 } else { 1 }) { fail line.misused() }
  if keys is [from, to] and from == to { fail line.mistake("a key isn't its own neighbor") }
  if last.to_int() is some(number) and Cost.of(number) is some(cost) {
    return Rule { kind, keys, cost }
  }

  fail line.mistake("a slip's cost is a whole number from 1 to {max_cost}, not '{last}'")
}

pub fn read_rules(keyboard: Keyboard, lines: [Line]) -> List<Rule> {
  var rules = List<Rule>()
  for line in lines.filter(each => each.keyword == :slip) {
    rule = read_rule(keyboard, line)
    if rules.any(earlier => earlier.kind == rule.kind and earlier.keys == rule.keys) {
      fail line.mistake("this slip already has a cost")
    }

    rules.push(rule)
  }

  if rules.is_empty() {
    fail Mistake { line: none, message: "there are no 'slip' lines, so there's nothing to check" }
  }

  rules
}
