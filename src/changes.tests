import ./samples { define }

const star = CommandId(0)
const erase = CommandId(1)

fn sample() -> Definition {
  define("""
    row 0 s d y n; slip drop 1
    mode m; command Star: s; command Erase: d; harmful; yes y; no n
    mode k; command Yank: y
    """)
}

fn allowed(command: CommandId, slot: Slot, definition: Definition = sample()) -> Text {
  site = Site { command, slot }
  changes_at(definition, site)
    .filter_map(change => apply(definition, change))
    .map(changed => changed.keyboard.spell(binding_at(changed, site).keys))
    .join(", ")
}

test "a command can take a key from another mode or an answer, but not from its own mode" {
  expect allowed(star, :keys) == "s s, s d, y, s y, n, s n"
}

test "a command can't end with the key that confirms it" {
  expect allowed(erase, :keys) == "d s, d d, n, d n"
}

test "a yes can't become the no, the key that asks, or one key twice" {
  expect allowed(erase, :yes(0)) == "s, y s, y d, y n"
}

test "a no can't become the yes" { expect allowed(erase, :no(0)) == "s, n s, d, n d, n y, n n" }

test "neither a kept command's keys nor any of its answers can change" {
  var definition = sample()
  definition.commands[erase].is_kept = true
  expect allowed(erase, each(Slot.keys, :yes(0), :no(0)), definition) == ""
  expect allowed(star, :keys, definition) == allowed(star, :keys)
}

fn avoided(command: CommandId, slot: Slot) -> Text {
  definition = sample()
  definition.keyboard.spell(keys_to_avoid(definition, Site { command, slot }).keys())
}

test "everyday keys keep away from destructive ones, and those from all others" {
  expect avoided(star, :keys) == "d y" and avoided(erase, :no(0)) == "d y"
  expect avoided(erase, :keys) == "s y n"
}

fn brushing(yes: Str) -> Definition {
  define("""
    row 0 s gap d f gap y u gap n; slip brush 1
    mode m; command Star: s; command Erase: d; harmful; yes {yes}; no n
    """)
}

test "neither a yes nor the key that asks can move to where one brush hits both" {
  expect allowed(erase, :yes(0), brushing("y")) == "s, y s, y d, y f, u, y u, y n"
  expect allowed(erase, :keys, brushing("y")) == "d s, d d, f, d f, n, d n"
}

test "a yes that doubling gives can't become one that brushing gives, or the other way around" {
  expect allowed(erase, :keys, brushing(each("d", "f"))) == "d s, d d, y, d y, u, d u, n, d n"
}
