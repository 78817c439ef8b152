// An accident, press by press. The only way to make one is to replay it, so nothing that the
// report says about an accident rests on the search.
import ./definition { CommandId, Definition }
import ./intents { Intent }
import ./machine { Effect, State, press, response_to }
import ./protection { goes_toward_yes, is_part_of_yes }
import ./slips { Move, Profile, listed_cost }

// A dropped press has no effect.
pub data Step { move: Move, cost: Size, effect: Effect? }

pub type Accident {
  pub readonly intents: List<Intent>,
  pub readonly harm: CommandId,
  pub readonly steps: List<Step>,
  pub readonly score: Int,
}
  // The costs of the slips add up to the score, and nothing else has a cost.
  claim @score == @steps.sum(step => step.cost)
  claim every step in @steps { step.move.is_slip() or step.cost == 0 }

  // The steps account for each press that was meant, in order.
  claim @steps.filter_map(step => step.move.meant()) == @intents.flat_map(intent => intent.keys)

  // Each brush goes with a press that hit the key aimed at, and no press has two.
  claim are_brushes_paired(@steps)

  // The harm is done more often than it was meant.
  claim @steps.count(step => step.effect == :ran(@harm)) > @intents.count(each => each.runs(@harm))

// What a move should add to a score: its cost in the file, or nothing if it's a spare press that
// goes toward a yes after an earlier slip.
pub spec fn cost_due(definition: Definition, state: State, has_slipped: Bool, move: Move) -> Size? {
  if move is :double(key) and has_slipped and is_part_of_yes(definition, state, key) { return 0 }
  listed_cost(definition.profile.keyboard, definition.profile.rules, move)
}

// Where these steps leave the computer, or none if one of them says something untrue.
pub spec fn state_after(definition: Definition, start: State, steps: [Step]) -> State? {
  step = steps.last() else return start
  earlier = steps[..steps.size - 1]
  state = try state_after(definition, start, earlier)

  has_slipped = earlier.any(each => each.move is not :exact(_))
  if cost_due(definition, state, has_slipped, step.move) != step.cost { return none }

  // A spare press repeats the key that was just hit.
  if step.move is :double(key) and (try earlier.last()).move.pressed() != key { return none }

  // The effect is what the computer does with the press.
  key = step.move.pressed() else return if step.effect is none { state } else { none }
  response = response_to(definition, state, key)
  if step.effect == response.effect { response.next } else { none }
}

// Whether this could really happen to the person, and would do harm.
pub spec fn Accident.is_true_of(self, definition: Definition) -> Bool {
  definition.is_harmful(@harm)
    and every intent in @intents { intent.is_in(definition) }
    and follow_each_other(@intents)
    and @intents.first() is some(first)
    and state_after(definition, State { mode: first.from }, @steps) is not none
}

pub fn Accident.slip_count(self) -> Int { @steps.count(step => step.move.is_slip()) }

// What a move adds to a score, or none if this person doesn't make it. `is_toward_yes` says whether
// its key would go toward the yes of a waiting confirmation.
pub fn price(profile: Profile, move: Move, has_slipped: Bool, is_toward_yes: Bool) -> Size? {
  // Once a slip has been made, answering a confirmation by a doubled press adds nothing.
  claim if move is :double(_) and has_slipped and is_toward_yes { result == 0 }
  claim if not move.is_slip() { result == 0 }

  match move {
    :exact(_) => 0
    :double(_) if has_slipped and is_toward_yes => 0
    else => profile.cost(move)
  }
}

fn follow_each_other(intents: [Intent]) -> Bool {
  every at in 1..intents.size { intents[at].from == intents[at - 1].to }
}

// Only spare presses may come between the two keys of a brush.
fn are_brushes_paired(steps: [Step]) -> Bool {
  moves = steps.map(step => step.move).filter(move => move is not :double(_))
  every at, move in moves {
    match move {
      :brush(key, _, :early) =>
        moves.get(at + 1) == :exact(key) and moves.get(at + 2) is not some(:brush(_, _, :late))
      :brush(key, _, :late) => moves.get(at - 1) == :exact(key)
      else => true
    }
  }
}

// Returns none unless the moves are a way to type the intents that does the harm.
pub fn Accident.replay(
  definition: Definition,
  intents: [Intent],
  moves: [Move],
  harm: CommandId,
) -> Accident? {
  proved require every intent in intents { intent.is_in(definition) }

  claim if result is some(accident) {
    accident.is_true_of(definition) and accident.intents == intents and accident.harm == harm
  }

  if not definition.commands[harm].is_harmful or not follow_each_other(intents) { return none }

  var state = State { mode: (try intents.first()).from }
  var steps = List<Step>(), score = 0, has_slipped = false
  for move in moves {
    invariant state_after(definition, State { mode: intents[0].from }, steps) == state
    invariant has_slipped == steps.any(each => each.move is not :exact(_))

    if move is :double(key) and (try steps.last()).move.pressed() != key { return none }

    is_toward_yes = move.pressed() is some(key) and goes_toward_yes(definition, state, key)
    cost = try price(definition.profile, move, has_slipped, is_toward_yes)
    response = move.pressed().map(key => press(definition, state, key))
    steps.push(Step { move, cost, effect: response?.effect })
    score += cost
    if move.is_slip() { has_slipped = true }
    if response is some(given) { state = given.next }
  }

  is_exact = steps.filter_map(step => step.move.meant()) == intents.flat_map(intent => intent.keys)
  is_unwanted =
    steps.count(step => step.effect == :ran(harm)) > intents.count(each => each.runs(harm))
  if is_exact and is_unwanted and are_brushes_paired(steps) {
    Accident { intents, harm, steps, score }
  } else {
    none
  }
}
