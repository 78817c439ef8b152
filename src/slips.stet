// The slips that one person makes, and what each costs. A cheaper slip is a likelier one.
import ./keyboard { Keyboard, KeyId }

pub const max_cost = 1_000_000

pub type Cost = Int where 1 <= it <= max_cost
pub type Kind = double | drop | neighbor

// One thing that a hand does. A list of these gives both what was meant and what was pressed.
pub type Move =
  | exact(KeyId)
  | drop(KeyId)
  | neighbor(KeyId, KeyId)  // The key that was meant, and the one that was hit.
  | double(KeyId)           // A spare press of the key that was just hit.

pub fn Move.meant(self) -> KeyId? {
  match self {
    :exact(key) | :drop(key) | :neighbor(key, _) => key
    :double(_) => none
  }
}

pub fn Move.pressed(self) -> KeyId? {
  match self {
    :exact(key) | :double(key) | :neighbor(_, key) => key
    :drop(_) => none
  }
}

pub fn Move.is_slip(self) -> Bool { self is not :exact(_) }

// Gives a cost to a kind of slip: on every key, on one key, or from one key to one other.
pub data Rule { kind: Kind, keys: List<KeyId>, cost: Cost }

pub data Priced { move: Move, cost: Size }

// `attempts` has each way that aiming at the key can turn out.
type Tendency { attempts: List<Priced>, double: Cost? }

pub type Profile { tendencies: SideTable<KeyId, Tendency> }

// Of the rules that fit a slip, the one that names the most keys applies.
fn rule_for(rules: [Rule], kind: Kind, keys: [KeyId]) -> Rule? {
  rules
    .filter(rule => rule.kind == kind and keys.starts_with(rule.keys))
    .max_by(rule => rule.keys.size)
}

fn tendency_of(keyboard: Keyboard, rules: [Rule], key: KeyId) -> Tendency {
  var attempts: List<Priced> = [Priced { move: :exact(key), cost: 0 }]
  if rule_for(rules, :drop, [key]) is some(rule) {
    attempts.push(Priced { move: :drop(key), cost: rule.cost })
  }

  neighbors = keyboard.neighbors(key)
  for other in keyboard.keys() {
    rule = rule_for(rules, :neighbor, [key, other]) else continue

    // A helper who names both keys has seen it happen, so they needn't touch.
    if neighbors.has(other) or rule.keys.size == 2 {
      attempts.push(Priced { move: :neighbor(key, other), cost: rule.cost })
    }
  }

  Tendency { attempts, double: rule_for(rules, :double, [key])?.cost }
}

pub fn Profile.new(keyboard: Keyboard, rules: [Rule]) -> Profile {
  Profile {
    tendencies: SideTable { items: keyboard.keys().map(key => tendency_of(keyboard, rules, key)) },
  }
}

pub fn Profile.attempts(self, key: KeyId) -> [Priced] { @tendencies[key].attempts }

// Returns none for a slip that this person doesn't make.
pub fn Profile.cost(self, move: Move) -> Size? {
  match move {
    :double(key) => try @tendencies[key].double
    :exact(key) | :drop(key) | :neighbor(key, _) =>
      @attempts(key).first_where(attempt => attempt.move == move)?.cost
  }
}
