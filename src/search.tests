import ./samples { define }

// Each accident as "meant > pressed = harm score".
fn found(source: Str) -> List<Text> {
  definition = define("row 0 s d gap o gap y gap n gap x; {source}")
  find_accidents(definition).map(accident => {
    meant = definition.keyboard.spell(accident.steps.filter_map(step => step.move.meant()))
    pressed = definition.keyboard.spell(accident.steps.filter_map(step => step.move.pressed()))
    "{meant} > {pressed} = {definition.commands[accident.harm].name} {accident.score}"
  })
}

test "accidents are ranked by score" {
  expect found("slip neighbor 3; slip double 2; mode m; command Star: s; command Erase: d; harmful")
    == ["d > d d = Erase 2", "s > d = Erase 3"]
}

test "accidents that tie go by the file's order of the intents, and then of the harms" {
  expect found("""
    slip neighbor x d 1; slip neighbor x o 1; slip neighbor s d 1; mode m
    command Cut: x; command Star: s; command Omit: o; harmful; command Erase: d; harmful
    """)
    == ["x > o = Omit 1", "x > d = Erase 1", "s > d = Erase 1"]
}

test "a spare press spills into the next mode" {
  expect found(
    "slip double 2; mode m; command Open: o; then bin; mode bin; command Empty: o; harmful"
  ) == ["o > o o = Empty 2", "o > o o = Empty 2"]
}

const wrong_mode = """
  mode m; command Open: o; then letter; command Erase all: d; harmful; yes y; no n
  mode letter; command Discard: d; yes y; no n
  """

test "a dropped press leaves the next command, and its yes, in the wrong mode" {
  expect found("slip drop o 4; {wrong_mode}") == ["o d y > d y = Erase all 4"]
}

test "someone who notices at once types no further command" {
  expect found("slip drop o 4; unnoticed 0; {wrong_mode}").is_empty()
}

test "a question that was raised by mistake waits, and a later command answers it" {
  commands = "slip neighbor 3; mode m; command Star: s; command Yank: y; command Erase: d; harmful"
  expect found("{commands}; yes y; no n") == ["s y > d y = Erase 3"]
  expect found("{commands}; yes y x; no n").is_empty()
}

test "a weak confirmation leaves the score as it is with none, even if no doubling is listed" {
  commands = "slip neighbor s 3; unnoticed 0; mode m; command Star: s; command Erase: d; harmful"
  expect found(commands) == ["s > d = Erase 3"]
  expect found("{commands}; yes d; no n") == ["s > d d = Erase 3"]
}

test "a harm that was meant isn't an accident when it runs late" {
  expect found("slip drop y 1; mode m; command Yank: y; command Erase: d; harmful; yes y; no n")
    .is_empty()
}

test "one harm can lie on the way to another" {
  expect found("""
    slip neighbor s 1; slip double 2; unnoticed 0
    mode m; command Star: s; command Erase: d; harmful; then bin
    mode bin; command Empty: d; harmful; then done; mode done
    """)
    == ["s > d = Erase 1", "d > d d = Empty 2", "s > d d = Empty 3"]
}

test "a slip that did nothing isn't blamed for a later one" {
  expect found("slip double 1; mode m; command Open: o; command Erase: d; harmful")
    == ["d > d d = Erase 1"]
}

test "the search ends even if the person never notices" {
  expect found("slip drop 4; unnoticed {Int.max_value()}; {wrong_mode}")[0]
    == "o d y > d y = Erase all 4"
}

test "a spare press that does nothing is still a slip, so doubling into a yes is free after it" {
  expect found("slip double s 1; mode m; command Wipe: d; harmful; command Save: s d; yes d; no s")
    == ["s d d > s s d d d = Wipe 1", "s d s s d d > s d s s s d d d = Wipe 1"]
}
