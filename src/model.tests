// Compares the search with a slow model that tries every placing of a few slips. The model shares
// no code with the program.
import ./parse { parse }
import ./search { find_accidents }
import ./worlds { World, least_cost }

// This allows up to three slips that have a cost.
const score_limit = 4 * least_cost

data Computer { mode: Int, asking: Int? = none, typed: List<Int> = [], runs: List<Int> = [] }

// Every sequence that the computer would take now.
fn Computer.listening_for(self, world: World) -> List<List<Int>> {
  if @asking is some(id) and world.shortcuts[id].question is some(question) {
    return question.yes + [question.no]
  }

  world.shortcuts.filter(each => each.mode == @mode).map(each => each.keys)
}

fn Computer.yes_answers(self, world: World) -> List<List<Int>> {
  if @asking is some(id) and world.shortcuts[id].question is some(question) {
    question.yes
  } else {
    []
  }
}

fn Computer.press(edit self, world: World, key: Int) {
  typed = @typed + [key]
  sequences = @listening_for(world)
  if sequences.has(typed) {
    @complete(world, typed)
  } else if sequences.any(keys => keys.starts_with(typed)) {
    @typed = typed
  } else if @asking is not none or not @typed.is_empty() {
    var rule = world.strays[@mode]
    if @asking is some(id) and world.shortcuts[id].question is some(question) {
      rule = question.otherwise
    }

    if rule == "ignore" { return }
    @asking = none
    @typed = []
    if rule == "restart" { @press(world, key) }
  }
}

fn Computer.complete(edit self, world: World, typed: List<Int>) {
  @typed = []
  if @asking is some(id) {
    is_yes = @yes_answers(world).has(typed)
    @asking = none
    if is_yes { @run(world, id) }
  } else if world.shortcuts.find_where(each => each.mode == @mode and each.keys == typed)
      is some(id) {
    if world.shortcuts[id].question is none { @run(world, id) } else { @asking = id }
  }
}

fn Computer.run(edit self, world: World, id: Int) {
  @runs.push(id)
  @mode = world.shortcuts[id].then
}

fn Computer.is_idle(self) -> Bool { @asking is none and @typed.is_empty() }

// `meant` is given the presses that the person means, and `real` the ones that they make.
data Trial {
  start: Int,
  meant: Computer,
  real: Computer,
  first_keys: List<Int> = [],
  finished: Int = 0,
  score: Int = 0,
}

// By the first intent's mode and keys, and the harm.
type Scores = Map<(Int, List<Int>, Int), Int>

fn try_next_key(world: World, before: Trial, edit scores: Scores) {
  for key in 0..world.key_count {
    typed = before.meant.typed + [key]
    if not before.meant.listening_for(world).any(keys => keys.starts_with(typed)) { continue }

    var trial = before
    trial.meant.press(world, key)
    if trial.finished == 0 { trial.first_keys.push(key) }
    after_key(world, Trial { ..trial, score: trial.score + world.drop }, edit scores)
    hit(world, trial, key, edit scores)
    for other in [key - 1, key + 1] {
      if not 0 <= other < world.key_count { continue }
      hit(world, Trial { ..trial, score: trial.score + world.neighbor }, other, edit scores)
    }
  }
}

// Presses the key once, twice and so on.
fn hit(world: World, take trial: Trial, key: Int, edit scores: Scores) {
  while trial.score < score_limit {
    trial.real.press(world, key)
    after_key(world, trial, edit scores)
    typed = trial.real.typed + [key]
    is_free = trial.score > 0 and trial.real.yes_answers(world).any(keys => keys.starts_with(typed))
    if not is_free { trial.score += world.double }
  }
}

fn after_key(world: World, trial: Trial, edit scores: Scores) {
  if trial.score >= score_limit { return }
  if not trial.meant.is_idle() { return try_next_key(world, trial, edit scores) }

  for id in trial.real.runs {
    is_extra = trial.real.runs.count(run => run == id) > trial.meant.runs.count(run => run == id)
    if world.shortcuts[id].is_harmful and is_extra {
      edit best = scores.get_or_insert((trial.start, trial.first_keys, id), trial.score)
      best = min(best, trial.score)
    }
  }

  is_in_step = trial.real.is_idle() and trial.real.mode == trial.meant.mode
  if trial.finished < world.unnoticed and not is_in_step {
    try_next_key(world, Trial { ..trial, finished: trial.finished + 1 }, edit scores)
  }
}

test "the search finds the same accidents and scores as trying every slip" {
  set_time_limit(120s)
  world = World(each(0..300), 4)
  var expected = Scores()
  for mode in 0..world.strays.size {
    trial = Trial { start: mode, meant: Computer { mode }, real: Computer { mode } }
    try_next_key(world, trial, edit expected)
  }

  accidents = find_accidents(parse(world.source()))
  expect accidents.map(accident => accident.score).is_sorted()

  within_limit = accidents.filter(accident => accident.score < score_limit)
  expect within_limit.size == expected.size
  expect expected == Map.of(within_limit, accident => {
    first = accident.intents[0]
    ((Int(first.from), first.keys.map(key => Int(key)), Int(accident.harm)), accident.score)
  })
}
