// The things that a person can mean to do: run a command, or raise its question and say no.
import ./definition { CommandId, Definition, ModeId }
import ./keyboard { KeyId }

pub data Intent {
  command: CommandId,
  is_refusal: Bool = false,
  keys: List<KeyId>,  // These include the answer, if there's a question.
  from: ModeId,
  to: ModeId,
}

pub fn Intent.runs(self, command: CommandId) -> Bool { @command == command and not @is_refusal }

// Whether this is a command's keys and one of its answers, with the modes before and after.
pub spec fn Intent.is_in(self, definition: Definition) -> Bool {
  command = definition.commands.get(Int(@command)) else return false
  if @from != command.mode or @to != (if @is_refusal { command.mode } else { command.then }) {
    return false
  }

  confirmation = command.confirmation else return not @is_refusal and @keys == command.binding.keys
  answers = if @is_refusal { confirmation.no } else { confirmation.yes }
  any answer in answers { @keys == command.binding.keys + answer.keys }
}

fn intents_of(definition: Definition, id: CommandId) -> List<Intent> {
  claim every intent in result { intent.command == id and intent.is_in(definition) }
  claim every intent: Intent {
    if intent.command == id and intent.is_in(definition) { result.has(intent) }
  }

  command = definition.commands[id]
  plain = Intent { command: id, keys: command.binding.keys, from: command.mode, to: command.then }
  confirmation = command.confirmation else return [plain]
  confirmed = confirmation.yes.map(answer => Intent { ..plain, keys: plain.keys + answer.keys })
  refusal = Intent { ..plain, is_refusal: true, to: command.mode }
  confirmed + confirmation.no.map(answer => Intent { ..refusal, keys: plain.keys + answer.keys })
}

// The order doesn't depend on the keys, so a position means the same after a suggested change.
pub fn all_intents(definition: Definition) -> List<Intent> {
  // No intent is made up, and none is left out.
  claim every intent in result { intent.is_in(definition) }
  claim every intent: Intent {
    if intent.is_in(definition) { result.has(intent) }
  }

  var intents = List<Intent>()
  for at in 0..definition.commands.size { intents.append(intents_of(definition, CommandId(at))) }

  intents
}

pub fn intent_at(definition: Definition, position: Size) -> Intent? {
  all_intents(definition).get(position)
}
