// Small random command sets. They have few keys, in one row, so that sequences often collide.
import random

pub data Question { yes: List<List<Int>>, no: List<Int>, otherwise: Text }

pub data Shortcut { mode: Int, keys: List<Int>, is_harmful: Bool, then: Int, question: Question? }

// `strays` has each mode's rule for stray keys.
pub data World {
  key_count: Int,
  double: Int,
  drop: Int,
  neighbor: Int,
  unnoticed: Int,
  strays: List<Text>,
  shortcuts: List<Shortcut>,
}

pub const least_cost = 3

fn any_stray(edit rng: random.Rng) -> Text { ["ignore", "cancel", "restart"][rng.below(3)] }

// None of the sequences begins with another.
fn any_sequences(edit rng: random.Rng, key_count: Int, count: Int) -> List<List<Int>> {
  var sequences = List<List<Int>>()
  while sequences.size < count {
    size = [1, 1, 2][rng.below(3)]
    keys = List.filled_by(size, _ => Int(rng.below(key_count)))
    if not sequences.any(other => other.starts_with(keys) or keys.starts_with(other)) {
      sequences.push(keys)
    }
  }

  sequences
}

fn any_question(edit rng: random.Rng, key_count: Int) -> Question? {
  if rng.below(3) != 0 { return none }
  count = 2 + rng.below(2)
  answers = any_sequences(edit rng, key_count, count)
  Question { yes: answers[1..], no: answers[0], otherwise: any_stray(edit rng) }
}

pub fn World.new(seed: Int, key_count: Int) -> World {
  var rng = random.new(seed), shortcuts = List<Shortcut>()
  for mode in 0..2 {
    count = 1 + rng.below(3)
    for keys in any_sequences(edit rng, key_count, count) {
      is_harmful = shortcuts.is_empty() or rng.below(3) == 0
      question = any_question(edit rng, key_count)
      shortcuts.push(Shortcut { mode, keys, is_harmful, then: rng.below(2), question })
    }
  }

  World {
    key_count,
    double: least_cost + rng.below(3),
    drop: least_cost + rng.below(3),
    neighbor: least_cost + rng.below(3),
    unnoticed: rng.below(3),
    strays: List.filled_by(2, _ => any_stray(edit rng)),
    shortcuts,
  }
}

fn spell(keys: [Int]) -> Text { keys.map(key => "k{key}").join(" ") }

// The definition file.
pub fn World.source(self) -> Text {
  var lines: List<Text> = [
    "row 0 {spell(List.filled_by(@key_count, key => Int(key)))}",
    "slip double {@double}",
    "slip drop {@drop}",
    "slip neighbor {@neighbor}",
    "unnoticed {@unnoticed}",
  ]
  for mode, stray in @strays {
    lines.push("mode m{mode}\nstray {stray}")
    for id, shortcut in @shortcuts {
      if shortcut.mode != mode { continue }
      lines.push("command c{id}: {spell(shortcut.keys)}\nthen m{shortcut.then}")
      if shortcut.is_harmful { lines.push("harmful") }
      question = shortcut.question else continue
      for answer in question.yes { lines.push("yes {spell(answer)}") }
      lines.push("no {spell(question.no)}\notherwise {question.otherwise}")
    }
  }

  lines.join("\n")
}
