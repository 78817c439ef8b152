// A person goes on typing a command the old way long after its keys have changed. So each intent of
// the checked file is a habit, which has to stay harmless whatever is changed.
import ./definition { CommandId, Definition }
import ./intents { Intent, all_intents }
import ./keyboard { KeyId }
import ./machine { State, press, response_to }

spec fn state_after(definition: Definition, start: State, keys: [KeyId]) -> State {
  last = keys.last() else return start
  response_to(definition, state_after(definition, start, keys[..keys.size - 1]), last).next
}

spec fn times_run(definition: Definition, start: State, keys: [KeyId], id: CommandId) -> Int {
  last = keys.last() else return 0
  earlier = keys[..keys.size - 1]
  effect = response_to(definition, state_after(definition, start, earlier), last).effect
  times_run(definition, start, earlier, id) + (if effect == :ran(id) { 1 } else { 0 })
}

// Typed from its own mode with no slip, the habit runs no harmful command but its own, and that
// only once, and not if it says no.
spec fn is_harmless(habit: Intent, changed: Definition) -> Bool {
  every harm: CommandId {
    if changed.is_harmful(harm) {
      times_run(changed, State { mode: habit.from }, habit.keys, harm)
        <= (if habit.command == harm and not habit.is_refusal { 1 } else { 0 })
    }
  }
}

pub spec fn spares_habits(changed: Definition, original: Definition) -> Bool {
  every habit: Intent {
    if habit.is_in(original) { is_harmless(habit, changed) }
  }
}

fn does_harm(habit: Intent, changed: Definition) -> Bool {
  claim if not result { is_harmless(habit, changed) }

  var state = State { mode: habit.from }, has_run = false
  for at, key in habit.keys {
    invariant state == state_after(changed, State { mode: habit.from }, habit.keys[..at])
    invariant every harm: CommandId {
      if changed.is_harmful(harm) {
        times_run(changed, State { mode: habit.from }, habit.keys[..at], harm)
          == (if has_run and habit.runs(harm) { 1 } else { 0 })
      }
    }

    response = press(changed, state, key)
    if response.effect is :ran(id) and changed.commands[id].is_harmful {
      if has_run or not habit.runs(id) { return true }
      has_run = true
    }

    state = response.next
  }

  false
}

pub fn makes_a_habit_harmful(changed: Definition, original: Definition) -> Bool {
  claim if not result { spares_habits(changed, original) }

  all_intents(original).any(habit => does_harm(habit, changed))
}
