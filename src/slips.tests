import ./keyboard { Cap }

const a = KeyId(0)
const b = KeyId(1)
const c = KeyId(2)

fn profile_on_one_row(rules: [Rule]) -> Profile {
  caps =
    List.filled_by(3, at => Cap { name: "{at}", row: 0, left: at * 100, right: at * 100 + 100 })
  Profile(Keyboard { caps }, rules)
}

test "an exact press is free, and a slip with no rule isn't made" {
  profile = profile_on_one_row([])
  expect profile.cost(:exact(a)) == 0
  expect profile.cost(each(Move.double(a), Move.drop(a), Move.neighbor(a, b))) is none
}

test "the most specific rule applies, wherever it stands" {
  profile = profile_on_one_row([
    Rule { kind: :neighbor, keys: [b, c], cost: 9 },
    Rule { kind: :neighbor, keys: [], cost: 3 },
    Rule { kind: :neighbor, keys: [b], cost: 2 },
    Rule { kind: :double, keys: [a], cost: 1 },
    Rule { kind: :double, keys: [], cost: 4 },
    Rule { kind: :drop, keys: [c], cost: 5 },
  ])
  expect profile.cost(:neighbor(a, b)) == 3
  expect profile.cost(:neighbor(b, a)) == 2
  expect profile.cost(:neighbor(b, c)) == 9
  expect profile.cost(:double(a)) == 1 and profile.cost(:double(b)) == 4
  expect profile.cost(:drop(c)) == 5 and profile.cost(:drop(a)) is none
}

test "a slip reaches a key that doesn't touch only if a rule names both" {
  profile = profile_on_one_row([
    Rule { kind: :neighbor, keys: [], cost: 3 },
    Rule { kind: :neighbor, keys: [a, c], cost: 7 },
  ])
  expect profile.cost(:neighbor(a, c)) == 7
  expect profile.cost(:neighbor(c, a)) is none and profile.cost(:neighbor(a, a)) is none
}

test "brushes are priced like neighbors, in either order, and neither kind implies the other" {
  profile = profile_on_one_row([
    Rule { kind: :brush, keys: [a, c], cost: 7 },
    Rule { kind: :brush, keys: [], cost: 3 },
    Rule { kind: :brush, keys: [b], cost: 2 },
    Rule { kind: :neighbor, keys: [c, a], cost: 1 },
  ])
  timing = each(Timing.all)
  expect profile.cost(:brush(a, b, timing)) == 3 and profile.cost(:brush(b, a, timing)) == 2
  expect profile.cost(:brush(a, c, timing)) == 7 and profile.cost(:brush(c, a, timing)) is none
  expect profile.cost(:brush(a, a, timing)) is none and profile.cost(:neighbor(a, b)) is none
}
