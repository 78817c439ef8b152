// Lays out rows of ordinary keys, each after its indent.
fn laid_out(rows: [(Size, Str)]) -> Keyboard {
  var keyboard = Keyboard {}
  for row, (indent, names) in rows {
    for column, name in names.words().list() {
      left = indent + column * key_width
      keyboard.caps.push(Cap { name, row, left, right: left + key_width })
    }
  }

  keyboard
}

fn Keyboard.key(self, name: Str) -> KeyId { @find(name) else panic("the test names a real key") }
fn Keyboard.around(self, name: Str) -> Text { @spell(@neighbors(@key(name))) }

test "a key in staggered rows has six neighbors, and fewer at an edge" {
  keyboard = laid_out([(0, "q w e r"), (25, "a s d f"), (75, "z x c v")])
  expect keyboard.around("s") == "w e a d z x"
  expect keyboard.around("q") == "w a"
}

test "keys that meet at a corner are neighbors" {
  keypad = laid_out([(0, "7 8 9"), (0, "4 5 6"), (0, "1 2 3")])
  expect keypad.around("5") == "7 8 9 4 6 1 2 3"
  expect keypad.around("7") == "8 4 5"
}

test "distance is measured between the middles of keys" {
  keyboard = laid_out([(0, "a b"), (0, "c"), (0, "d"), (400, "e")])
  expect keyboard.distance(keyboard.key("a"), keyboard.key("b")) == 1.0
  expect keyboard.distance(keyboard.key("a"), keyboard.key("e")) == 5.0
}
