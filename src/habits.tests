import ./samples { define }

// Whether going from the first commands to the second makes a habit harmful.
fn is_trap(before: Str, after: Str) -> Bool {
  top = "row 0 a s d y n; slip drop 1; mode m"
  makes_a_habit_harmful(define("{top}; {after}"), define("{top}; {before}"))
}

fn star_and_erase(star: Str, erase: Str) -> Text {
  "command Star: {star}; command Erase: {erase}; harmful"
}

test "old keys may do nothing, or run a harmless command" {
  expect not is_trap(star_and_erase("s", "d"), star_and_erase(each("a", "d"), "y"))
}

test "no part of another command's old keys may run a harmful one" {
  expect is_trap(star_and_erase("a s y", "d"), star_and_erase("n", each("a", "s", "y", "s y")))
}

test "old keys may ask about a harmful command, but not answer too" {
  asking = "{star_and_erase("a", "s")}; yes y; no n"
  expect not is_trap("{star_and_erase("s", "d")}; yes y; no n", asking)
  expect is_trap("{star_and_erase("s y", "d")}; yes y; no n", asking)
}

test "a harmful command's old keys may run it once, but not twice" {
  expect not is_trap(star_and_erase("s", "a d"), star_and_erase("s", "d"))
  expect is_trap(star_and_erase("s", "d d"), star_and_erase("s", "d"))
}

test "an old yes may say no, but no old no may say yes" {
  erase = star_and_erase("s", "d")
  expect not is_trap("{erase}; yes y; no n; no s", "{erase}; yes a; no y; no s")
  expect is_trap("{erase}; yes y; no n; no s", "{erase}; yes {each("n", "s")}; no a; no y")
}

test "old keys are followed into the mode that they now lead to" {
  bin = "then bin; mode bin; command Empty: d; harmful"
  expect is_trap(
    "command Star: s d; command Bin: a; {bin}",
    "command Star: y; command Bin: s; {bin}",
  )
}
