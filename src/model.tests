// Compares the search with a slow model that tries every placing of every slip. The model shares
// no code with the program.
import ./parse { parse }
import ./search { find_accidents }
import ./worlds { World }

pub data Computer { mode: Int, asking: Int? = none, typed: List<Int> = [] }

// Every sequence that the computer would take now.
fn Computer.listening_for(self, world: World) -> List<List<Int>> {
  if @asking is some(id) and world.shortcuts[id].question is some(question) {
    return question.yes + question.no
  }

  world.shortcuts.filter(each => each.mode == @mode).map(each => each.keys)
}

fn Computer.yes_answers(self, world: World) -> List<List<Int>> {
  if @asking is some(id) and world.shortcuts[id].question is some(question) {
    question.yes
  } else {
    []
  }
}

pub fn Computer.is_toward_yes(self, world: World, key: Int) -> Bool {
  typed = @typed + [key]
  @yes_answers(world).any(keys => keys.starts_with(typed))
}

// Returns the command that it runs, if any.
pub fn Computer.press(edit self, world: World, key: Int) -> Int? {
  typed = @typed + [key]
  sequences = @listening_for(world)
  if sequences.has(typed) { return @complete(world, typed) }
  if sequences.any(keys => keys.starts_with(typed)) {
    @typed = typed
  } else if @asking is not none or not @typed.is_empty() {
    var rule = world.strays[@mode]
    if @asking is some(id) and world.shortcuts[id].question is some(question) {
      rule = question.otherwise
    }

    if rule == "ignore" { return none }
    @asking = none
    @typed = []
    if rule == "restart" { return @press(world, key) }
  }

  none
}

fn Computer.complete(edit self, world: World, typed: List<Int>) -> Int? {
  @typed = []
  if @asking is some(id) {
    is_yes = @yes_answers(world).has(typed)
    @asking = none
    if is_yes { return @run(world, id) }
  } else if world.shortcuts.find_where(each => each.mode == @mode and each.keys == typed)
      is some(id) {
    if world.shortcuts[id].question is none { return @run(world, id) }
    @asking = id
  }

  none
}

fn Computer.run(edit self, world: World, id: Int) -> Int {
  @mode = world.shortcuts[id].then
  id
}

pub fn Computer.is_idle(self) -> Bool { @asking is none and @typed.is_empty() }

// Whether the question gets a yes if `keys` are each pressed once or more. The first of them has
// been pressed already.
fn Computer.can_stutter_into_yes(self, world: World, keys: [Int], spares_left: Int) -> Bool {
  for at, key in keys.first_items(2) {
    is_spare = at == 0
    if is_spare and spares_left == 0 { continue }

    var next = self
    if next.press(world, key) == @asking { return true }

    // A question that was abandoned may be asked afresh, and then it's not the same question.
    is_restarted = not @typed.is_empty() and next.typed.is_empty()
    if next.asking != @asking or is_restarted { continue }
    if next.can_stutter_into_yes(world, keys[at..], spares_left - (if is_spare { 1 } else { 0 })) {
      return true
    }
  }

  false
}

// Whether a spare press can be the last of a yes, or spare presses can turn a no into one.
fn can_double_into_yes(world: World, id: Int) -> Bool {
  shortcut = world.shortcuts[id]
  question = shortcut.question else return false
  asked = Computer { mode: shortcut.mode, asking: id }
  spares = question.yes.sum(answer => answer.size)
  question.yes.any(answer => (shortcut.keys + answer) is [.., a, b] and a == b)
    or question.no.any(
      answer => asked.can_stutter_into_yes(world, shortcut.keys.last_items(1) + answer, spares)
    )
}

// The row of a key, and each mark of a ruler in half keys that it reaches.
fn footprint(world: World, key: Int) -> (Int, List<Int>) {
  for number, row in world.rows {
    at = row.cells.find_where(cell => cell.key == key) else continue
    left = row.indent + row.cells[..at].sum(cell => cell.width)
    return (number, List.filled_by(row.cells[at].width + 1, mark => left + mark))
  }

  panic("each key is in a row")
}

pub fn slip_cost(world: World, kind: Str, key: Int) -> Int? {
  world.slips.get("{kind} k{key}") else world.slips.get(kind)
}

// The cost of hitting `other` when aiming at `key`, as a neighbor or as a brush.
pub fn miss_cost(world: World, kind: Str, key: Int, other: Int) -> Int? {
  if world.slips.get("{kind} k{key} k{other}") is some(cost) { return cost }
  (row, marks) = footprint(world, key)
  (other_row, other_marks) = footprint(world, other)
  is_touching = other_row - 1 <= row <= other_row + 1 and marks.any(mark => other_marks.has(mark))
  if other != key and is_touching { slip_cost(world, kind, key) } else { none }
}

// Whether the two keys of a brush, in some order, end the command and give the whole of a yes.
fn can_brush_into_yes(world: World, id: Int) -> Bool {
  shortcut = world.shortcuts[id]
  var begun = Computer { mode: shortcut.mode }
  for key in shortcut.keys[..shortcut.keys.size - 1] { _ = begun.press(world, key) }
  for aimed in 0..world.key_count {
    for brushed in 0..world.key_count {
      if miss_cost(world, "brush", aimed, brushed) is none { continue }
      for (first, second) in [(aimed, brushed), (brushed, aimed)] {
        var computer = copy begun
        _ = computer.press(world, first)
        if computer.asking == id and computer.press(world, second) == id { return true }
      }
    }
  }

  false
}

pub fn is_no_protection(world: World, id: Int) -> Bool {
  can_double_into_yes(world, id) or can_brush_into_yes(world, id)
}

// What one key's slips cost. `misses` has an entry for each key that might be hit in its place,
// and `brushes` for each that might be hit with it.
data Costs { double: Int?, drop: Int?, misses: List<Int?>, brushes: List<Int?> }

// `meant` is given the presses that the person means, and `real` the ones that they make.
data Trial {
  start: Int,
  meant: Computer,
  real: Computer,
  first_keys: List<Int> = [],
  finished: Int = 0,
  extra: Int = 0,  // How many more times the harm has run than was meant.
  // A brush's key that's still to land, with its cost if it's the slip.
  second: (Int, Int?)? = none,
}

data Bill { score: Int = 0, slips: Int = 0 }

Bill is Ordered

fn Bill.plus(self, cost: Int) -> Bill { Bill { score: @score + cost, slips: @slips + 1 } }

// The lowest (score, commands, slips), by the first intent's mode and keys, and the harm.
type Efforts = Map<(Int, List<Int>, Int), (Int, Int, Int)>

// Looks for the ways to one harm. It gives up on a trial only if it has had the very same one for
// no more, so there's no limit on the number of slips.
data Hunt {
  world: World,
  harm: Int,
  costs: List<Costs>,
  seen: Map<(Trial, Int?, Bool), Bill> = Map(),
  found: Efforts = Map(),
}

fn Hunt.try_next_key(edit self, before: Trial, bill: Bill) {
  sequences = before.meant.listening_for(@world)
  for key in 0..@world.key_count {
    typed = before.meant.typed + [key]
    if not sequences.any(keys => keys.starts_with(typed)) { continue }

    var trial = before
    if trial.meant.press(@world, key) == @harm { trial.extra -= 1 }
    if trial.finished == 0 { trial.first_keys.push(key) }
    @hit(trial, key, bill)
    if @costs[key].drop is some(cost) { @after_key(trial, none, bill.plus(cost)) }
    for other in 0..@world.key_count {
      if @costs[key].misses[other] is some(cost) { @hit(trial, other, bill.plus(cost)) }
      if @costs[key].brushes[other] is some(cost) {
        @hit(Trial { ..trial, second: (other, cost) }, key, bill)
        @hit(Trial { ..trial, second: (key, none) }, other, bill.plus(cost))
      }
    }
  }
}

fn Hunt.hit(edit self, take trial: Trial, key: Int, bill: Bill) {
  // What's being typed can make up for one extra run at most, so two are as good as more.
  if trial.real.press(@world, key) == @harm { trial.extra = min(trial.extra + 1, 2) }
  @after_key(trial, key, bill)
}

fn Hunt.after_key(edit self, trial: Trial, last_hit: Int?, bill: Bill) {
  situation = (trial, last_hit, bill.slips > 0)
  if @seen.get(situation) is some(earlier) and earlier <= bill { return }
  @seen[situation] = bill

  if trial.second is some((second, price)) {
    @hit(Trial { ..trial, second: none }, second, price.map(cost => bill.plus(cost)) else bill)
  } else if not trial.meant.is_idle() {
    @try_next_key(trial, bill)
  } else if trial.extra > 0 {
    effort = (bill.score, trial.finished + 1, bill.slips)
    edit best = @found.get_or_insert((trial.start, trial.first_keys, @harm), effort)
    best = min(best, effort)
  } else if trial.finished < @world.unnoticed and trial.real != trial.meant {
    @try_next_key(Trial { ..trial, finished: trial.finished + 1 }, bill)
  }

  key = last_hit else return
  if bill.slips > 0 and trial.real.is_toward_yes(@world, key) {
    @hit(trial, key, bill.plus(0))
  } else if @costs[key].double is some(cost) {
    @hit(trial, key, bill.plus(cost))
  }
}

pub fn easiest_accidents(world: World) -> Efforts {
  costs = List.filled_by(world.key_count, key => Costs {
    double: slip_cost(world, "double", key),
    drop: slip_cost(world, "drop", key),
    misses: List.filled_by(world.key_count, other => miss_cost(world, "neighbor", key, other)),
    brushes: List.filled_by(world.key_count, other => miss_cost(world, "brush", key, other)),
  })

  var efforts = Efforts()
  for harm, shortcut in world.shortcuts {
    if not shortcut.is_harmful { continue }
    var hunt = Hunt { world, harm, costs, found: efforts }
    for mode in 0..world.strays.size {
      trial = Trial { start: mode, meant: Computer { mode }, real: Computer { mode } }
      hunt.try_next_key(trial, Bill {})
    }

    efforts = hunt.found
  }

  efforts
}

fn compare_with_search(world: World) {
  expected = easiest_accidents(world)
  found = find_accidents(parse(world.source())).map(accident => {
    first = accident.intents[0]
    effort = (accident.score, Int(accident.intents.size), accident.slip_count())
    ((Int(first.from), first.keys.map(key => Int(key)), Int(accident.harm)), effort)
  })

  expect Map.of_pairs(found) == expected
  expect found.size == expected.size
  expect found.map(((_, effort)) => effort).is_sorted()
}

test "the search finds the same accidents as trying every slip, and ranks them the same" {
  set_time_limit(120s)
  seed = each(0..600)
  compare_with_search(World(seed, 2 + seed % 4))
}

test "with brushes too, the search finds the same accidents as trying every slip" {
  set_time_limit(120s)
  seed = each(0..300)
  compare_with_search(World(seed, 2 + seed % 4, has_brushes: true))
}
