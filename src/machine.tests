import ./samples { define, keys_named }

const erase = CommandId(0)
const look = CommandId(1)

fn effects(modes: Str, presses: Str) -> List<Effect> {
  definition = define("row 0 a b c x y n; slip drop 1; mode m; {modes}")
  var state = State { mode: ModeId(0) }
  keys_named(definition, presses).map(key => {
    response = press(definition, state, key)
    state = response.next
    response.effect
  })
}

test "the same key means something else after a change of mode" {
  expect effects("command Erase: a; harmful; then k; mode k; command Look: a", "x a a a")
    == [:ignored, :ran(erase), :ran(look), :ran(look)]
}

test "a stray key in the middle of a command" {
  commands = "command Erase: a b; harmful; command Look: c"
  expect effects("stray ignore; {commands}", "a c b") == [:waiting, :ignored, :ran(erase)]
  expect effects("stray cancel; {commands}", "a c b") == [:waiting, :abandoned, :ignored]
  expect effects("stray restart; {commands}", "a c b") == [:waiting, :ran(look), :ignored]
  expect effects("stray restart; {commands}", "a a b") == [:waiting, :waiting, :ran(erase)]
}

test "any yes runs a command, and a no stays in the mode" {
  modes = "command Erase: a; harmful; then k; yes y; yes b c; no n; mode k"
  expect effects(modes, "a y a") == [:asked(erase), :ran(erase), :ignored]
  expect effects(modes, "a b c") == [:asked(erase), :waiting, :ran(erase)]
  expect effects(modes, "a n y a") == [:asked(erase), :refused(erase), :ignored, :asked(erase)]
}

fn effects_otherwise(rule: Str) -> List<Effect> {
  effects("command Erase: a; harmful; yes y; no n; otherwise {rule}; command Look: c", "a c y")
}

test "a stray key at a confirmation" {
  expect effects_otherwise("ignore") == [:asked(erase), :ignored, :ran(erase)]
  expect effects_otherwise("cancel") == [:asked(erase), :abandoned, :ignored]
  expect effects_otherwise("restart") == [:asked(erase), :ran(look), :ignored]
}
