// What the computer does with each press.
import ./definition { Command, CommandId, Confirmation, Definition, ModeId, Stray }
import ./keyboard { KeyId }

pub data State {
  mode: ModeId,
  question: CommandId? = none,  // The command whose confirmation is waiting for an answer.
  typed: List<KeyId> = [],      // The start of a command or an answer.
}

pub type Effect =
  | ignored
  | abandoned
  | waiting
  | asked(CommandId)
  | refused(CommandId)
  | ran(CommandId)

pub data Response { next: State, effect: Effect }

fn confirmation_of(definition: Definition, id: CommandId) -> read Confirmation {
  definition.commands[id].confirmation else panic("only a command with a confirmation asks")
}

fn run(definition: Definition, id: CommandId) -> Response {
  Response { next: State { mode: definition.commands[id].then }, effect: :ran(id) }
}

// In this and `as_answer`, `typed` already ends with the new key.
fn as_command(definition: Definition, state: State) -> Response? {
  at = try definition.commands.find_where(
    command => command.mode == state.mode and command.binding.keys.starts_with(state.typed)
  )
  id = CommandId(at)
  command = definition.commands[id]
  if command.binding.keys != state.typed { return Response { next: state, effect: :waiting } }
  if command.confirmation is none { return run(definition, id) }
  Response { next: State { mode: state.mode, question: id }, effect: :asked(id) }
}

fn as_answer(definition: Definition, state: State, id: CommandId) -> Response? {
  confirmation = confirmation_of(definition, id)
  if confirmation.yes.any(answer => answer.keys == state.typed) { return run(definition, id) }
  if confirmation.no.any(answer => answer.keys == state.typed) {
    return Response { next: State { mode: state.mode }, effect: :refused(id) }
  }

  if not confirmation.has_answer_beginning(state.typed) { return none }
  Response { next: state, effect: :waiting }
}

// Returns none for a stray key.
fn advance(definition: Definition, state: State, key: KeyId) -> Response? {
  longer = State { ..state, typed: state.typed + [key] }
  if state.question is some(id) {
    as_answer(definition, longer, id)
  } else {
    as_command(definition, longer)
  }
}

fn stray_rule(definition: Definition, state: State) -> Stray {
  id = state.question else return definition.modes[state.mode].stray
  confirmation_of(definition, id).otherwise
}

pub fn press(definition: Definition, state: State, key: KeyId) -> Response {
  claim result == response_to(definition, state, key)

  // A command with a confirmation only runs when its question has been given a whole yes.
  claim if result.effect is :ran(id)
      and definition.commands[id].confirmation is some(confirmation) {
    state.question == id and any answer in confirmation.yes { answer.keys == state.typed + [key] }
  }

  if advance(definition, state, key) is some(response) { return response }

  rest = State { mode: state.mode }
  abandoned = Response { next: rest, effect: if state == rest { :ignored } else { :abandoned } }
  match stray_rule(definition, state) {
    :ignore => Response { next: state, effect: :ignored }
    :cancel => abandoned
    :restart => advance(definition, rest, key) else abandoned
  }
}

// The rest of this file says what `press` does, for claims about many presses.

// A sequence that the computer is listening for, and what its last key does.
data Choice { keys: List<KeyId>, response: Response }

spec fn on_its_keys(command: Command, id: CommandId) -> Response {
  if command.confirmation is none {
    return Response { next: State { mode: command.then }, effect: :ran(id) }
  }

  Response { next: State { mode: command.mode, question: id }, effect: :asked(id) }
}

// The sequence that begins with `typed`. Only one does, in a definition where no keys clash.
spec fn choice_for(definition: Definition, state: State, typed: [KeyId]) -> Choice? {
  claim if result is some(choice) { typed.is_prefix_of(choice.keys) }

  id = state.question else {
    at = try definition.commands.find_where(
      each => each.mode == state.mode and typed.is_prefix_of(each.binding.keys)
    )
    if at > u32.max_value() { return none }
    begun = definition.commands[at]
    return Choice { keys: begun.binding.keys, response: on_its_keys(begun, CommandId(at)) }
  }

  command = try definition.commands.get(Int(id))
  confirmation = try command.confirmation
  yes = Response { next: State { mode: command.then }, effect: :ran(id) }
  no = Response { next: State { mode: state.mode }, effect: :refused(id) }
  choices = confirmation.yes.map(answer => Choice { keys: answer.keys, response: yes })
    + confirmation.no.map(answer => Choice { keys: answer.keys, response: no })
  choices.first_where(choice => choice.keys == typed)
    else choices.first_where(choice => typed.is_prefix_of(choice.keys))
}

spec fn unless_stray(definition: Definition, state: State, key: KeyId) -> Response? {
  choice = try choice_for(definition, state, state.typed + [key])
  count = state.typed.size + 1
  if choice.keys.size == count { return choice.response }
  Response { next: State { ..state, typed: choice.keys[..count] }, effect: :waiting }
}

pub spec fn response_to(definition: Definition, state: State, key: KeyId) -> Response {
  opaque
  if unless_stray(definition, state, key) is some(response) { return response }

  rule = if state.question is some(id) {
    definition.commands.get(Int(id))?.confirmation?.otherwise
  } else {
    definition.modes.get(Int(state.mode))?.stray
  }

  rest = State { mode: state.mode }
  if rule == :ignore or state == rest { return Response { next: state, effect: :ignored } }
  if rule == :restart and unless_stray(definition, rest, key) is some(response) { return response }
  Response { next: rest, effect: :abandoned }
}
