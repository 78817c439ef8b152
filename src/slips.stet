// The slips that one person makes, and what each costs. A cheaper slip is a likelier one.
import ./keyboard { Keyboard, KeyId }

pub const max_cost = 1_000_000

pub type Cost = Int where 1 <= it <= max_cost
pub type Kind = double | drop | neighbor | brush

// In a brush, one finger hits two keys. The brushed one lands before or after the one that's meant.
pub type Timing = early | late

// One thing that a hand does. A list of these gives both what was meant and what was pressed.
pub type Move =
  | exact(KeyId)
  | drop(KeyId)
  | neighbor(KeyId, KeyId)       // The key that was meant, and the one that was hit.
  | double(KeyId)                // A spare press of the key that was just hit.
  | brush(KeyId, KeyId, Timing)  // The key aimed at, whose press is its own move, and the other.

pub fn Move.meant(self) -> KeyId? {
  match self {
    :exact(key) | :drop(key) | :neighbor(key, _) => key
    :double(_) | :brush(_, _, _) => none
  }
}

pub fn Move.pressed(self) -> KeyId? {
  match self {
    :exact(key) | :double(key) | :neighbor(_, key) | :brush(_, key, _) => key
    :drop(_) => none
  }
}

pub fn Move.is_slip(self) -> Bool { self is not :exact(_) }

// Gives a cost to a kind of slip: on every key, on one key, or from one key to one other.
pub data Rule { kind: Kind, keys: List<KeyId>, cost: Cost }

// The cost on the line that names just these keys. A file has at most one such line.
spec fn line_cost(rules: [Rule], kind: Kind, keys: [KeyId]) -> Cost? {
  rules.first_where(rule => rule.kind == kind and rule.keys == keys)?.cost
}

spec fn key_cost(rules: [Rule], kind: Kind, key: KeyId) -> Cost? {
  line_cost(rules, kind, [key]) else line_cost(rules, kind, [])
}

spec fn pair_cost(
  keyboard: Keyboard,
  rules: [Rule],
  kind: Kind,
  key: KeyId,
  other: KeyId,
) -> Cost? {
  if Int(other) >= keyboard.caps.size { return none }
  if line_cost(rules, kind, [key, other]) is some(cost) { return cost }
  if keyboard.are_neighbors(key, other) { key_cost(rules, kind, key) } else { none }
}

// What a file's `slip` lines say that a move costs, or none if this person doesn't make it.
pub spec fn listed_cost(keyboard: Keyboard, rules: [Rule], move: Move) -> Size? {
  match move {
    :exact(_) => 0
    :drop(key) => try key_cost(rules, :drop, key)
    :double(key) => try key_cost(rules, :double, key)
    :neighbor(key, other) => try pair_cost(keyboard, rules, :neighbor, key, other)
    :brush(key, other, _) => try pair_cost(keyboard, rules, :brush, key, other)
  }
}

pub data Priced { move: Move, cost: Size }

// A key that may be hit when aiming at another.
pub data Reach { key: KeyId, cost: Cost }

spec fn are_reaches(
  reaches: [Reach],
  keyboard: Keyboard,
  rules: [Rule],
  kind: Kind,
  key: KeyId,
) -> Bool {
  every reach in reaches {
    pair_cost(keyboard, rules, kind, key, reach.key) == reach.cost
  }
    and every other: KeyId {
      if pair_cost(keyboard, rules, kind, key, other) is not none {
        any reach in reaches { reach.key == other }
      }
    }
}

// `attempts` has each way that aiming at the key can turn out, and `brushes` each key that may be
// hit along with it.
type Tendency { attempts: List<Priced>, double: Cost?, brushes: List<Reach> }

spec fn Tendency.is_as_listed(self, keyboard: Keyboard, rules: [Rule], key: KeyId) -> Bool {
  @double == key_cost(rules, :double, key)
    and are_reaches(@brushes, keyboard, rules, :brush, key)
    and every attempt in @attempts {
      attempt.move.meant() == key and listed_cost(keyboard, rules, attempt.move) == attempt.cost
    }
    and every move: Move {
      if move.meant() == key and listed_cost(keyboard, rules, move) is not none {
        any attempt in @attempts { attempt.move == move }
      }
    }
}

// The costs, worked out once for each key.
pub type Profile {
  pub readonly keyboard: ProofOnly<Keyboard>,
  pub readonly rules: ProofOnly<List<Rule>>,
  tendencies: SideTable<KeyId, Tendency>,
}
  claim @tendencies.items.size == @keyboard.caps.size
  claim every key: KeyId {
    if @tendencies.get(key) is some(tendency) { tendency.is_as_listed(@keyboard, @rules, key) }
  }

// Of the rules that fit a slip, the one that names the most keys applies.
fn rule_for(rules: [Rule], kind: Kind, keys: [KeyId]) -> Rule? {
  claim if result is some(rule) {
    keys.starts_with(rule.keys) and line_cost(rules, kind, rule.keys) == rule.cost
  }

  claim every other in rules {
    if other.kind == kind and keys.starts_with(other.keys) {
      result is some(rule) and other.keys.size <= rule.keys.size
    }
  }

  rules
    .filter(rule => rule.kind == kind and keys.starts_with(rule.keys))
    .max_by(rule => rule.keys.size)
}

fn reaches_from(keyboard: Keyboard, rules: [Rule], kind: Kind, key: KeyId) -> List<Reach> {
  claim are_reaches(result, keyboard, rules, kind, key)

  neighbors = keyboard.neighbors(key)
  var reaches = List<Reach>()
  for other in keyboard.keys() {
    rule = rule_for(rules, kind, [key, other]) else continue

    // A helper who names both keys has seen it happen, so they needn't touch.
    if neighbors.has(other) or rule.keys.size == 2 {
      reaches.push(Reach { key: other, cost: rule.cost })
    }
  }

  reaches
}

fn tendency_of(keyboard: Keyboard, rules: [Rule], key: KeyId) -> Tendency {
  claim result.is_as_listed(keyboard, rules, key)

  var attempts: List<Priced> = [Priced { move: :exact(key), cost: 0 }]
  if rule_for(rules, :drop, [key]) is some(rule) {
    attempts.push(Priced { move: :drop(key), cost: rule.cost })
  }

  for reach in reaches_from(keyboard, rules, :neighbor, key) {
    attempts.push(Priced { move: :neighbor(key, reach.key), cost: reach.cost })
  }

  Tendency {
    attempts,
    double: rule_for(rules, :double, [key])?.cost,
    brushes: reaches_from(keyboard, rules, :brush, key),
  }
}

pub fn Profile.new(keyboard: Keyboard, rules: [Rule]) -> Profile {
  claim result.keyboard == keyboard and result.rules == rules

  Profile {
    keyboard: proof_only(keyboard),
    rules: proof_only(rules),
    tendencies: SideTable { items: keyboard.keys().map(key => tendency_of(keyboard, rules, key)) },
  }
}

pub fn Profile.attempts(self, key: KeyId) -> [Priced] {
  claim every attempt in result { attempt.move.meant() == key }
  claim every move: Move {
    if move.meant() == key and listed_cost(@keyboard, @rules, move) is not none {
      any attempt in result { attempt.move == move }
    }
  }

  @tendencies[key].attempts
}

pub spec fn Profile.lists_brush(self, aimed: KeyId, other: KeyId) -> Bool {
  pair_cost(@keyboard, @rules, :brush, aimed, other) is not none
}

pub spec fn Profile.has_brushes(self, key: KeyId) -> Bool {
  any other: KeyId { @lists_brush(key, other) }
}

pub fn Profile.brushes(self, key: KeyId) -> [Reach] {
  claim every other: KeyId {
    @lists_brush(key, other) == any reach in result { reach.key == other }
  }

  @tendencies[key].brushes
}

// Whether one finger can hit both keys, when it's aimed at either.
pub fn Profile.can_brush_together(self, a: KeyId, b: KeyId) -> Bool {
  @brushes(a).any(reach => reach.key == b) or @brushes(b).any(reach => reach.key == a)
}

// Returns none for a slip that this person doesn't make.
pub fn Profile.cost(self, move: Move) -> Size? {
  // Each slip costs what the file gives for it, and no other slip is made.
  claim result == listed_cost(@keyboard, @rules, move)

  match move {
    :double(key) => try @tendencies[key].double
    :brush(key, other, _) => (try @brushes(key).first_where(reach => reach.key == other)).cost
    :exact(key) | :drop(key) | :neighbor(key, _) =>
      @attempts(key).first_where(attempt => attempt.move == move)?.cost
  }
}
