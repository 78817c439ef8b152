// An accident, press by press. The only way to make one is to replay it, so nothing that the
// report says about an accident rests on the search.
import ./definition { CommandId, Definition }
import ./intents { Intent }
import ./machine { Effect, State, press }
import ./protection { goes_toward_yes }
import ./slips { Move, Profile }

// A dropped press has no effect.
pub data Step { move: Move, cost: Size, effect: Effect? }

pub type Accident {
  pub readonly intents: List<Intent>,
  pub readonly harm: CommandId,
  pub readonly steps: List<Step>,
  pub readonly score: Int,
}
  // The costs of the slips add up to the score, and nothing else has a cost.
  claim @score == @steps.sum(step => step.cost)
  claim every step in @steps { step.move.is_slip() or step.cost == 0 }

  // The steps account for each press that was meant, in order.
  claim @steps.filter_map(step => step.move.meant()) == @intents.flat_map(intent => intent.keys)

  // The harm is done more often than it was meant.
  claim @steps.count(step => step.effect == :ran(@harm)) > @intents.count(each => each.runs(@harm))

pub fn Accident.slip_count(self) -> Int { @steps.count(step => step.move.is_slip()) }

// What a move adds to a score, or none if this person doesn't make it. `is_toward_yes` says whether
// its key would go toward the yes of a waiting confirmation.
pub fn price(profile: Profile, move: Move, has_slipped: Bool, is_toward_yes: Bool) -> Size? {
  // Once a slip has been made, answering a confirmation by a doubled press adds nothing.
  claim if move is :double(_) and has_slipped and is_toward_yes { result == 0 }
  claim if not move.is_slip() { result == 0 }

  match move {
    :exact(_) => 0
    :double(_) if has_slipped and is_toward_yes => 0
    else => profile.cost(move)
  }
}

fn follow_each_other(intents: [Intent]) -> Bool {
  for at in 1..intents.size {
    if intents[at].from != intents[at - 1].to { return false }
  }

  true
}

// Returns none unless the moves are a way to type the intents that does the harm.
pub fn Accident.replay(
  definition: Definition,
  intents: [Intent],
  moves: [Move],
  harm: CommandId,
) -> Accident? {
  if not definition.commands[harm].is_harmful or not follow_each_other(intents) { return none }

  var state = State { mode: (try intents.first()).from }
  var steps = List<Step>(), score = 0, has_slipped = false
  for move in moves {
    if move is :double(key) and (try steps.last()).move.pressed() != key { return none }

    is_toward_yes = move.pressed() is some(key) and goes_toward_yes(definition, state, key)
    cost = try price(definition.profile, move, has_slipped, is_toward_yes)
    response = move.pressed().map(key => press(definition, state, key))
    steps.push(Step { move, cost, effect: response?.effect })
    score += cost
    if move.is_slip() { has_slipped = true }
    if response is some(given) { state = given.next }
  }

  is_exact = steps.filter_map(step => step.move.meant()) == intents.flat_map(intent => intent.keys)
  is_unwanted =
    steps.count(step => step.effect == :ran(harm)) > intents.count(each => each.runs(harm))
  if is_exact and is_unwanted { Accident { intents, harm, steps, score } } else { none }
}
