// The things that a person can mean to do: run a command, or raise its question and say no.
import ./definition { CommandId, Definition, ModeId }
import ./keyboard { KeyId }

pub data Intent {
  command: CommandId,
  is_refusal: Bool = false,
  keys: List<KeyId>,  // These include the answer, if there's a question.
  from: ModeId,
  to: ModeId,
}

pub fn Intent.runs(self, command: CommandId) -> Bool { @command == command and not @is_refusal }

fn intents_of(definition: Definition, id: CommandId) -> List<Intent> {
  command = definition.commands[id]
  plain = Intent { command: id, keys: command.binding.keys, from: command.mode, to: command.then }
  confirmation = command.confirmation else return [plain]
  confirmed = confirmation.yes.map(answer => Intent { ..plain, keys: plain.keys + answer.keys })
  refusal = Intent { ..plain, is_refusal: true, to: command.mode }
  confirmed + confirmation.no.map(answer => Intent { ..refusal, keys: plain.keys + answer.keys })
}

// The order doesn't depend on the keys, so a position means the same after a suggested change.
pub fn all_intents(definition: Definition) -> List<Intent> {
  definition.command_ids().flat_map(id => intents_of(definition, id))
}
