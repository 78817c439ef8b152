import ./lines { split }

fn rules_in(source: Str) -> List<Rule> {
  lines = split(source)
  read_rules(read_keyboard(lines), lines)
}

fn complaint(source: Str) -> Text {
  _ = rules_in(source) catch mistake { return mistake.message }
  "none"
}

test "indents, widths and gaps place the keys" {
  expect read_keyboard(split("row 0 a :\nrow 0.25 space:2.5 gap gap:0.5 b")).caps == [
    Cap { name: "a", row: 0, left: 0, right: 100 },
    Cap { name: ":", row: 0, left: 100, right: 200 },
    Cap { name: "space", row: 1, left: 25, right: 275 },
    Cap { name: "b", row: 1, left: 425, right: 525 },
  ]
}

test "a row's first word is always its indent" {
  expect read_keyboard(split("row 1 2 3")).find("1") is none
  expect read_keyboard(split("row 0 1 2 3")).find("1") == KeyId(0)
}

test "a slip may name no key, one or two, even if they're digits" {
  expect rules_in("row 0 1 2\nslip drop 3\nslip double 2 1\nslip neighbor 1 2 5") == [
    Rule { kind: :drop, keys: [], cost: 3 },
    Rule { kind: :double, keys: [KeyId(1)], cost: 1 },
    Rule { kind: :neighbor, keys: [KeyId(0), KeyId(1)], cost: 5 },
  ]
}

test "mistakes in the keyboard" {
  expect complaint("") == "there's no keyboard: begin with its 'row' lines"
  expect complaint("row 0") == "write this as: row INDENT KEY..."
  expect complaint("row 0 a\nrow 0 a") == "the keyboard already has 'a'"
  expect complaint("row 0 a:0") == "'a' has no width"
  length = each("q", "-1", "0.125", "1001", "99999999999999999999")
  expect complaint("row {length} a")
    == "'{length}' isn't a length from 0 to 1000 keys, such as 2 or 0.25"
}

test "mistakes in the slips" {
  expect complaint("row 0 a b") == "there are no 'slip' lines, so there's nothing to check"
  expect complaint("row 0 a b\nslip drop c 1") == "the keyboard has no key 'c'"
  expect complaint("row 0 a b\nslip neighbor a a 1") == "a key isn't its own neighbor"
  expect complaint("row 0 a b\nslip drop 1\nslip drop 2") == "this slip already has a cost"
  expect complaint("row 0 a b\nslip {each("drop", "wobble 1", "drop a b 1")}").starts_with("write")
  cost = each("0", "1.5", "1000001")
  expect complaint("row 0 a b\nslip drop {cost}")
    == "a slip's cost is a whole number from 1 to 1000000, not '{cost}'"
}

test "a brush line is refused just as a neighbor line is" {
  lines = each("X", "X 0", "X a", "X c 1", "X a a 1", "X a b a 1", "X a b 1\nslip X a b 2")
  source = "row 0 a b\nslip {lines}"
  message = complaint(source.replace("X", "brush"))
  expect message != "none" and message == complaint(source.replace("X", "neighbor"))
}
