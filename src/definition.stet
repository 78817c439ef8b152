// One person's command set, as their definition file describes it.
import ./keyboard { Keyboard, KeyId }
import ./slips { Profile }

pub type ModeId = index of Definition.modes
pub type CommandId = index of Definition.commands

// A sequence of keys, and the line of the file that gives it.
pub data Binding { keys: List<KeyId>, line: Int } where keys.size > 0

// What becomes of a key that doesn't continue any sequence.
pub type Stray =
  | ignore   // Nothing changes.
  | cancel   // What was begun is abandoned.
  | restart  // What was begun is abandoned, and the key may begin a command.

// Any one of the answers in `yes` runs the command.
pub data Confirmation { yes: List<Binding>, no: List<Binding>, otherwise: Stray }

pub fn Confirmation.has_answer_beginning(self, typed: [KeyId]) -> Bool {
  @yes.any(answer => answer.keys.starts_with(typed))
    or @no.any(answer => answer.keys.starts_with(typed))
}

pub data Command {
  name: Text,
  mode: ModeId,
  binding: Binding,
  is_harmful: Bool,
  is_kept: Bool,  // No change is suggested to its keys or its answers.
  then: ModeId,
  confirmation: Confirmation?,
}

pub data Mode { name: Text, stray: Stray }

pub data Definition {
  keyboard: Keyboard,
  profile: Profile,
  modes: List<Mode>,
  commands: List<Command>,
  safe: Int,       // An accident that scores less is too easy.
  unnoticed: Int,  // How many more commands the person may type before they notice a slip.
}

// Two sequences can't be told apart if one begins with the other.
pub fn Binding.clashes_with(self, other: Binding) -> Bool {
  claim result == not @is_apart_from(other)

  @keys.starts_with(other.keys) or other.keys.starts_with(@keys)
}

// The same rule for claims: the two differ at a press that both have.
pub spec fn Binding.is_apart_from(self, other: Binding) -> Bool {
  both = min(@keys.size, other.keys.size)
  @keys[..both] != other.keys[..both]
}

pub spec fn are_apart(bindings: [Binding]) -> Bool {
  every at, binding in bindings {
    every earlier in 0..at { bindings[earlier].is_apart_from(binding) }
  }
}

pub spec fn Command.has_distinct_answers(self) -> Bool {
  confirmation = @confirmation else return true
  are_apart(confirmation.yes + confirmation.no)
}

// No two commands of a mode clash, and no two answers to a question.
pub spec fn have_no_clash(commands: [Command]) -> Bool {
  every at, command in commands {
    command.has_distinct_answers() and every earlier in 0..at {
      commands[earlier].mode != command.mode
        or commands[earlier].binding.is_apart_from(command.binding)
    }
  }
}

// One of a command's bindings: its own keys, or an answer to its question.
pub type Slot = keys | yes(Size) | no(Size)

pub fn Command.binding_in(self, slot: Slot) -> edit Binding {
  match slot {
    :keys => @binding
    :yes(at) => (@confirmation else panic("a yes is in a confirmation")).yes[at]
    :no(at) => (@confirmation else panic("a no is in a confirmation")).no[at]
  }
}

pub fn Definition.command_ids(self) -> List<CommandId> {
  List.filled_by(@commands.size, at => CommandId(at))
}

pub spec fn Definition.is_harmful(self, id: CommandId) -> Bool {
  @commands.get(Int(id)) is some(command) and command.is_harmful
}

// Names are only unique within a mode, so a title has both.
pub fn Definition.title(self, id: CommandId) -> Text {
  command = @commands[id]
  "{command.name} ({@modes[command.mode].name})"
}
