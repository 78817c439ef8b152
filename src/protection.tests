import ./definition { ModeId }
import ./model { is_no_protection }
import ./parse { parse }
import ./samples { define, keys_named }
import ./worlds { World }

fn erasing(keys: Str, confirmation: Str) -> Definition {
  define("row 0 x d y n; slip drop 1; mode m; command Erase: {keys}; harmful; {confirmation}")
}

fn protects(definition: Definition) -> Bool {
  is_protected(definition.profile, definition.commands[0])
}

test "a confirmation that a doubled press can answer is no protection" {
  answers = each("yes d", "yes d d d", "yes y y", "yes y; yes d", "yes x y y")
  expect not protects(erasing("x d", "{answers}; no n"))
}

test "a confirmation that takes a fresh key is protection" {
  answers = each("yes y; no n", "yes x; no n", "yes d y; no n", "yes y; no d", "yes y y x; no n")
  expect protects(erasing("x d", answers))
}

test "no confirmation is no protection" { expect not protects(erasing("d", "")) }

// Whether one of these presses runs Erase.
fn erases(definition: Definition, presses: Str) -> Bool {
  var state = State { mode: ModeId(0) }
  for key in keys_named(definition, presses) {
    response = press(definition, state, key)
    if response.effect == :ran(CommandId(0)) { return true }
    state = response.next
  }

  false
}

test "spare presses do run a command with a weak confirmation" {
  spares = each(0..4)
  expect erases(erasing("d", "yes d d; no n"), "d" + " d".repeat(spares)) == (spares >= 2)
}

test "a doubled key does give an answer that's the same key twice" {
  definition = erasing("d", "yes y y; no n")
  expect not erases(definition, "d y") and erases(definition, "d y y")
}

test "a doubled key does turn a no into a yes that repeats the key that asks" {
  definition = erasing("d", "yes d y; no y")
  no = definition.commands[0].binding_in(:no(0))
  expect doubled_no_confirms(definition, CommandId(0), no, [true, false])
  expect not doubled_no_confirms(definition, CommandId(0), no, [false, true])
}

test "a confirmation is protection just when the model can't double or brush its way into a yes" {
  seed = each(0..1000)
  world = World(seed, 2 + seed % 3, has_brushes: each(false, true))
  definition = parse(world.source())
  for id, command in definition.commands {
    if command.confirmation is none { continue }
    expect is_protected(definition.profile, command) == not is_no_protection(world, id)
  }
}

test "only a one-key yes that's brushed with the last key that asks is no protection" {
  (brush, yes, is_sound) = each(
    ("d y 1000000", "y", false),
    ("y d 1", "y", false),
    ("x y 1", "y", true),
    ("n y 1", "y", true),
    ("d y 1", "y x", true),
    ("d y 1", "d y", true),
  )
  definition = define("""
    row 0 x gap d gap y gap n; slip brush {brush}
    mode m; command Erase: x d; harmful; yes {yes}; no n
    """)
  expect protects(definition) == is_sound
}
