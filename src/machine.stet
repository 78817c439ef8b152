// What the computer does with each press.
import ./definition { CommandId, Confirmation, Definition, ModeId, Stray }
import ./keyboard { KeyId }

pub data State {
  mode: ModeId,
  question: CommandId? = none,  // The command whose confirmation is waiting for an answer.
  typed: List<KeyId> = [],      // The start of a command or an answer.
}

pub type Effect =
  | ignored
  | abandoned
  | waiting
  | asked(CommandId)
  | refused(CommandId)
  | ran(CommandId)

pub data Response { next: State, effect: Effect }

fn confirmation_of(definition: Definition, id: CommandId) -> read Confirmation {
  definition.commands[id].confirmation else panic("only a command with a confirmation asks")
}

fn run(definition: Definition, id: CommandId) -> Response {
  Response { next: State { mode: definition.commands[id].then }, effect: :ran(id) }
}

// In this and `as_answer`, `typed` already ends with the new key.
fn as_command(definition: Definition, state: State) -> Response? {
  at = try definition.commands.find_where(
    command => command.mode == state.mode and command.binding.keys.starts_with(state.typed)
  )
  id = CommandId(at)
  command = definition.commands[id]
  if command.binding.keys != state.typed { return Response { next: state, effect: :waiting } }
  if command.confirmation is none { return run(definition, id) }
  Response { next: State { mode: state.mode, question: id }, effect: :asked(id) }
}

fn as_answer(definition: Definition, state: State, id: CommandId) -> Response? {
  confirmation = confirmation_of(definition, id)
  if confirmation.yes.any(answer => answer.keys == state.typed) { return run(definition, id) }
  if confirmation.no.any(answer => answer.keys == state.typed) {
    return Response { next: State { mode: state.mode }, effect: :refused(id) }
  }

  is_begun = confirmation.yes.any(answer => answer.keys.starts_with(state.typed))
    or confirmation.no.any(answer => answer.keys.starts_with(state.typed))
  if is_begun { Response { next: state, effect: :waiting } } else { none }
}

// Returns none for a stray key.
fn advance(definition: Definition, state: State, key: KeyId) -> Response? {
  longer = State { ..state, typed: state.typed + [key] }
  if state.question is some(id) {
    as_answer(definition, longer, id)
  } else {
    as_command(definition, longer)
  }
}

fn stray_rule(definition: Definition, state: State) -> Stray {
  id = state.question else return definition.modes[state.mode].stray
  confirmation_of(definition, id).otherwise
}

pub fn press(definition: Definition, state: State, key: KeyId) -> Response {
  // A command with a confirmation only runs when its question has been given a whole yes.
  claim if result.effect is :ran(id)
      and definition.commands[id].confirmation is some(confirmation) {
    state.question == id and any answer in confirmation.yes { answer.keys == state.typed + [key] }
  }

  if advance(definition, state, key) is some(response) { return response }

  rest = State { mode: state.mode }
  abandoned = Response { next: rest, effect: if state == rest { :ignored } else { :abandoned } }
  match stray_rule(definition, state) {
    :ignore => Response { next: state, effect: :ignored }
    :cancel => abandoned
    :restart => advance(definition, rest, key) else abandoned
  }
}

// `press`, for claims about many presses. To a proof, this is none where `press` would panic.
pub fn response_to(definition: Definition, state: State, key: KeyId) -> Response? {
  press(definition, state, key)
}
