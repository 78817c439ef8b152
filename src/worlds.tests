// Small random command sets. They have few keys, so that sequences often collide.
import random

// Lengths are in half keys. A cell with no key is a gap.
pub data Cell { key: Int?, width: Int }
pub data Row { indent: Int, cells: List<Cell> }

pub data Question { yes: List<List<Int>>, no: List<List<Int>>, otherwise: Text }

pub data Shortcut {
  mode: Int,
  keys: List<Int>,
  is_harmful: Bool,
  is_kept: Bool = false,
  then: Int,
  question: Question?,
}

pub data World {
  key_count: Int,
  rows: List<Row>,
  slips: Map<Text, Int>,  // Each cost by the words before it, such as "neighbor k0 k2".
  safe: Int?,
  unnoticed: Int,
  strays: List<Text>,  // Each mode's rule for stray keys.
  shortcuts: List<Shortcut>,
}

fn any_rows(edit rng: random.Rng, key_count: Int) -> List<Row> {
  var rows = List<Row>()
  for key in 0..key_count {
    if rows.is_empty() or rng.below(3) == 0 { rows.push(Row { indent: rng.below(4), cells: [] }) }
    edit cells = rows[rows.size - 1].cells
    if rng.below(6) == 0 { cells.push(Cell { key: none, width: 1 + rng.below(2) }) }
    cells.push(Cell { key, width: [2, 2, 2, 1, 5][rng.below(5)] })
  }

  rows
}

// A kind of slip may be left out, and a key or a pair may have a cost of its own, in any order.
fn any_slips(edit rng: random.Rng, key_count: Int, kinds: [Str]) -> Map<Text, Int> {
  var slips = List<Text>()
  while slips.is_empty() {
    for kind in kinds {
      if rng.below(4) == 0 { continue }
      if rng.below(3) != 0 { slips.push(kind) }
      for key in 0..key_count {
        if rng.below(3) == 0 { slips.push("{kind} k{key}") }
        other = rng.below(2 * key_count)
        if kind is "neighbor" | "brush" and other < key_count and other != key {
          slips.push("{kind} k{key} k{other}")
        }
      }
    }
  }

  rng.shuffle(edit slips)
  Map.of(slips, slip => (slip, 1 + rng.below(5)))
}

fn any_stray(edit rng: random.Rng) -> Text { ["ignore", "cancel", "restart"][rng.below(3)] }

// None of the sequences begins with another.
fn any_sequences(edit rng: random.Rng, key_count: Int, count: Int) -> List<List<Int>> {
  var sequences = List<List<Int>>()
  while sequences.size < count {
    size = [1, 1, 1, 2, 2, 3][rng.below(6)]
    keys = List.filled_by(size, _ => Int(rng.below(key_count)))

    // The older one goes, since short ones could leave no room for another.
    sequences.retain(other => not other.starts_with(keys) and not keys.starts_with(other))
    sequences.push(keys)
  }

  sequences
}

fn any_question(edit rng: random.Rng, key_count: Int) -> Question? {
  if rng.below(2) == 0 { return none }
  yes_count = 1 + rng.below(2)
  count = yes_count + 1 + rng.below(2)
  answers = any_sequences(edit rng, key_count, count)
  Question { yes: answers[..yes_count], no: answers[yes_count..], otherwise: any_stray(edit rng) }
}

// `has_kept` gives the same set with about half of its commands kept.
pub fn World.new(
  seed: Int,
  key_count: Int,
  has_brushes: Bool = false,
  has_kept: Bool = false,
) -> World {
  var rng = random.new(seed), shortcuts = List<Shortcut>()
  mode_count = [1, 2, 2, 3][rng.below(4)]
  for mode in 0..mode_count {
    count = 1 + rng.below(3)
    for keys in any_sequences(edit rng, key_count, count) {
      is_harmful = shortcuts.is_empty() or rng.below(3) == 0
      question = any_question(edit rng, key_count)
      shortcuts.push(Shortcut { mode, keys, is_harmful, then: rng.below(mode_count), question })
    }
  }

  var world = World {
    key_count,
    rows: any_rows(edit rng, key_count),
    slips: any_slips(edit rng, key_count, ["double", "drop", "neighbor"]),
    safe: if rng.below(2) == 0 { 1 + rng.below(8) } else { none },
    unnoticed: rng.below(3),
    strays: List.filled_by(mode_count, _ => any_stray(edit rng)),
    shortcuts,
  }

  if has_brushes {
    // Other slips often get there first, so some sets have only brushes.
    if rng.below(4) == 0 { world.slips = Map() }
    for slip, cost in any_slips(edit rng, key_count, ["brush"]) { world.slips[slip] = cost }
  }

  if has_kept {
    var coin = random.new(seed)
    for edit shortcut in world.shortcuts { shortcut.is_kept = coin.below(2) == 0 }
  }

  world
}

// One mode of two-key commands on four keys, so that one command's keys often change what a slip in
// another leads to. The first is harmful and kept, and some lead to an empty mode.
pub fn World.crowded(seed: Int) -> World {
  var rng = random.new(seed), pairs = List.filled_by(16, at => [Int(at / 4), Int(at % 4)])
  rng.shuffle(edit pairs)
  World {
    key_count: 4,
    rows: [Row { indent: 0, cells: List.filled_by(4, key => Cell { key, width: 2 }) }],
    slips: Map.of(["drop", "neighbor", "brush"], kind => ("{kind}", 2 + rng.below(2))),
    safe: 5 + rng.below(2),
    unnoticed: 1,
    strays: ["restart", "restart"],
    shortcuts: List.filled_by(4, at => Shortcut {
      mode: 0,
      keys: pairs[at],
      is_harmful: at == 0,
      is_kept: at == 0 or rng.below(2) == 0,
      then: rng.below(2),
      question: none,
    }),
  }
}

// One mode of one-key commands on a row with room to spare, so that most changes are allowed, and
// one can mend the accidents of several harms.
pub fn World.roomy(seed: Int) -> World {
  var rng = random.new(seed), keys = List.filled_by(5, key => Int(key))
  rng.shuffle(edit keys)
  World {
    key_count: 10,
    rows: [Row { indent: 0, cells: List.filled_by(10, key => Cell { key, width: 2 }) }],
    slips: Map.of(keys, key => ("neighbor k{key}", 1 + rng.below(3))),
    safe: none,
    unnoticed: 0,
    strays: ["restart"],
    shortcuts: List.filled_by(4, at => Shortcut {
      mode: 0,
      keys: [keys[at]],
      is_harmful: at == 0 or rng.below(2) == 0,
      then: 0,
      question: none,
    }),
  }
}

pub fn spell(keys: [Int]) -> Text { keys.map(key => "k{key}").join(" ") }

fn in_keys(halves: Int) -> F64 { F64(halves) / 2.0 }

fn Cell.word(self) -> Text {
  name = if @key is some(key) { "k{key}" } else { "gap" }
  if @width == 2 { name } else { "{name}:{in_keys(@width)}" }
}

// The definition file.
pub fn World.source(self) -> Text {
  var lines =
    @rows.map(row => "row {in_keys(row.indent)} {row.cells.map(cell => cell.word()).join(" ")}")
  for slip, cost in @slips { lines.push("slip {slip} {cost}") }
  if @safe is some(safe) { lines.push("safe {safe}") }
  lines.push("unnoticed {@unnoticed}")
  for mode, stray in @strays {
    lines.push("mode m{mode}\nstray {stray}")
    for id, shortcut in @shortcuts {
      if shortcut.mode != mode { continue }
      lines.push("command c{id}: {spell(shortcut.keys)}\nthen m{shortcut.then}")
      if shortcut.is_harmful { lines.push("harmful") }
      if shortcut.is_kept { lines.push("keep") }
      question = shortcut.question else continue
      for answer in question.yes { lines.push("yes {spell(answer)}") }
      for answer in question.no { lines.push("no {spell(answer)}") }
      lines.push("otherwise {question.otherwise}")
    }
  }

  lines.join("\n")
}
