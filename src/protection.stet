// A confirmation never counts as protection if a doubled press can answer it, or if one brush can
// both ask it and answer it.
import ./definition { Binding, Command, CommandId, Confirmation, Definition }
import ./keyboard { KeyId }
import ./machine { State, press }
import ./slips { Profile }

pub type Weakness = doubling | brushing

// Whether the first `done` keys of `yes` can become all of it, when `last` has just been hit and
// `rest` is still to be typed, if any of those keys may be doubled.
fn can_finish(
  question: Confirmation,
  yes: [KeyId],
  done: Size,
  last: KeyId,
  rest: [KeyId],
) -> Bool {
  decreases rest.size + yes.size - done

  needed = yes.get(done) else return true
  if last == needed and can_finish(question, yes, done + 1, last, rest) { return true }

  key = rest.first() else return false
  if key == needed { return can_finish(question, yes, done + 1, key, rest[1..]) }

  // Any other key spoils this yes, unless the computer ignores it.
  question.otherwise == :ignore
    and not question.has_answer_beginning(yes[..done] + [key])
    and can_finish(question, yes, done, key, rest[1..])
}

// Doubling gives a yes if its last key repeats the one before, which may be the key that asks, or
// if doubled presses can turn a no into it.
fn doubling_gives(command: Command, asking: KeyId, yes: Binding) -> Bool {
  before_last = yes.keys.get(yes.keys.size - 2) else asking
  yes.keys.last() == before_last
    or (command.confirmation is some(question)
      and question.no.any(no => can_finish(question, yes.keys, 0, asking, no.keys)))
}

// Which kind of slip gives this yes. It can't be both, since doubling only gives a one-key yes if
// it's the key that asks, and no key is brushed with itself.
pub fn weakness_of(profile: Profile, command: Command, yes: Binding) -> Weakness? {
  claim result == listed_weakness(profile, command, yes)

  asking = command.binding.keys[command.binding.keys.size - 1]
  if doubling_gives(command, asking, yes) { return :doubling }
  if yes.keys is [key] and profile.can_brush_together(asking, key) { return :brushing }
  none
}

// The same rule for claims, by the file's `slip` lines.
pub spec fn listed_weakness(profile: Profile, command: Command, yes: Binding) -> Weakness? {
  asking = command.binding.keys[command.binding.keys.size - 1]
  if doubling_gives(command, asking, yes) { return :doubling }

  [key] = yes.keys else return none
  if profile.lists_brush(asking, key) or profile.lists_brush(key, asking) { return :brushing }
  none
}

pub fn weak_answers(profile: Profile, command: Command, weakness: Weakness) -> List<Binding> {
  claim every answer: Binding {
    result.has(answer)
      == (command.confirmation is some(confirmation)
        and confirmation.yes.has(answer)
        and listed_weakness(profile, command, answer) == weakness)
  }

  confirmation = command.confirmation else return []
  confirmation.yes.filter(answer => weakness_of(profile, command, answer) == weakness)
}

pub spec fn has_protection(profile: Profile, command: Command) -> Bool {
  command.confirmation is some(confirmation)
    and every answer in confirmation.yes { listed_weakness(profile, command, answer) is none }
}

pub fn is_protected(profile: Profile, command: Command) -> Bool {
  claim result == has_protection(profile, command)

  command.confirmation is not none
    and Weakness.all.all(weakness => weak_answers(profile, command, weakness).is_empty())
}

// Whether the key would begin, continue or finish a yes to the question that's waiting.
pub spec fn is_part_of_yes(definition: Definition, state: State, key: KeyId) -> Bool {
  state.question is some(id)
    and definition.commands.get(Int(id)) is some(command)
    and command.confirmation is some(confirmation)
    and any answer in confirmation.yes { (state.typed + [key]).is_prefix_of(answer.keys) }
}

pub fn goes_toward_yes(definition: Definition, state: State, key: KeyId) -> Bool {
  claim result == is_part_of_yes(definition, state, key)

  id = state.question else return false
  typed = state.typed + [key]
  definition.commands[id].confirmation is some(confirmation)
    and confirmation.yes.any(answer => answer.keys.starts_with(typed))
}

// The program never calls the rest of this file. It's here for its claims, which judge
// `is_protected` by what the computer does.

// Whether doubling can't get from `typed` to this yes. No press ever brings one within reach.
spec fn is_out_of_reach(
  question: Confirmation,
  yes: [KeyId],
  typed: [KeyId],
  last: KeyId,
  rest: [KeyId],
) -> Bool {
  not typed.is_prefix_of(yes) or not can_finish(question, yes, typed.size, last, rest)
}

// Says no to the command's question, and returns whether the computer takes that for a yes. Each of
// `are_spare` is one press: a spare one of the key just hit, or else the no's next key. It stops if
// the question is abandoned.
pub fn doubled_no_confirms(
  definition: Definition,
  id: CommandId,
  no: Binding,
  are_spare: [Bool],
) -> Bool {
  require Int(id) < definition.commands.size
  require definition.commands[id].confirmation is some(confirmation) and confirmation.no.has(no)

  // However its keys and the key that asked are doubled, that never happens to a protected command.
  claim if has_protection(definition.profile, definition.commands[id]) { not result }

  command = definition.commands[id]
  var state = State { mode: command.mode, question: id }
  var key = command.binding.keys[command.binding.keys.size - 1], rest = no.keys[..]
  for is_spare in are_spare {
    invariant if has_protection(definition.profile, command)
        and command.confirmation is some(question) {
      every yes in question.yes { is_out_of_reach(question, yes.keys, state.typed, key, rest) }
    }

    if not is_spare {
      key = rest.first() else return false
      rest = rest[1..]
    }

    response = press(definition, state, key)

    if response.effect is not :waiting | :ignored or response.next.question != id {
      return response.effect == :ran(id)
    }

    state = response.next
  }

  false
}

// Whatever has been typed, and whichever key is doubled, the spare press never runs a command whose
// confirmation counts as protection.
pub proof fn no_spare_press_confirms(
  definition: Definition,
  id: CommandId,
  before: State,
  key: KeyId,
) {
  require Int(id) < definition.commands.size,
    has_protection(definition.profile, definition.commands[id])

  claim if press(definition, before, key) returns first
      and press(definition, first.next, key) returns spare {
    spare.effect != :ran(id)
  }
}

// Whatever has been typed, and whichever of its two keys is aimed at, one brush never both asks
// about a command whose confirmation counts as protection, and runs it.
pub proof fn no_brush_asks_and_confirms(
  definition: Definition,
  id: CommandId,
  before: State,
  first: KeyId,
  second: KeyId,
) {
  require Int(id) < definition.commands.size,
    has_protection(definition.profile, definition.commands[id])
  require definition.profile.lists_brush(first, second)
    or definition.profile.lists_brush(second, first)

  claim if press(definition, before, first) returns asking
      and asking.effect == :asked(id)
      and press(definition, asking.next, second) returns answer {
    answer.effect != :ran(id)
  }
}
