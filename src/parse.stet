// Reads a definition file. It refuses whatever it can't place, since a line that was skipped could
// hide an accident.
import ./definition {
  Binding, Command, Confirmation, Definition, Mode, ModeId, Stray, are_apart, have_no_clash,
}
import ./keyboard { Keyboard }
import ./lines { Keyword, Line, Mistake, Section, sections, single, split }
import ./preamble { read_keyboard, read_keys, read_rules }
import ./slips

table Place | description: Str {
  top       | "before the first mode"
  mode      | "under a mode, before its first command"
  command   | "under a command"
}

table place_of(keyword: Keyword) -> Place {
  :row or :slip or :safe or :unnoticed or :mode           => :top
  :stray or :command                                      => :mode
  :harmful or :keep or :then or :yes or :no or :otherwise => :command
}

fn check_place(lines: [Line], place: Place) {
  line = lines.first_where(each => place_of(each.keyword) != place) else return
  if line.keyword == :command { fail line.mistake("a command needs a 'mode' line above it") }
  fail line.mistake("'{line.keyword.name}' belongs {place_of(line.keyword).description}")
}

fn read_number(lines: [Line], keyword: Keyword, least: Int) -> Int? {
  line = try single(lines, keyword)
  if line.text().to_int() is some(number) and number >= least { return number }
  fail line.mistake("'{keyword.name}' takes a whole number, {least} or more")
}

fn read_stray(lines: [Line], keyword: Keyword) -> Stray? {
  line = try single(lines, keyword)
  Stray.from_name(line.text()) else fail line.misused()
}

// Whether there's a line that's just this keyword.
fn read_mark(lines: [Line], keyword: Keyword) -> Bool {
  line = single(lines, keyword) else return false
  if not line.words.is_empty() { fail line.misused() }
  true
}

fn read_binding(keyboard: Keyboard, line: Line, names: [Text]) -> Binding {
  keys = read_keys(keyboard, line, names)
  if keys.is_empty() { fail line.misused() }
  Binding { keys, line: line.number }
}

fn check_apart(keyboard: Keyboard, bindings: [Binding]) {
  claim succeeds == are_apart(bindings)

  for at, binding in bindings {
    other = bindings[..at].first_where(each => each.clashes_with(binding)) else continue
    clash = "'{keyboard.spell(binding.keys)}' can't be told from '{keyboard.spell(other.keys)}'"
    fail Mistake { line: binding.line, message: "{clash} on line {other.line}" }
  }
}

fn read_answers(keyboard: Keyboard, lines: [Line], keyword: Keyword) -> List<Binding> {
  lines
    .filter(line => line.keyword == keyword)
    .map(line => read_binding(keyboard, line, line.words))
}

fn read_confirmation(keyboard: Keyboard, section: Section) -> Confirmation? {
  claim if succeeds and result is some(found) { are_apart(found.yes + found.no) }

  yes = read_answers(keyboard, section.body, :yes)
  no = read_answers(keyboard, section.body, :no)
  otherwise = read_stray(section.body, :otherwise)
  if yes.is_empty() and no.is_empty() and otherwise is none { return none }

  // Without its no, the slips that turn a refusal into a yes couldn't be looked for.
  if yes.is_empty() or no.is_empty() {
    fail section.heading.mistake("this command's confirmation needs both a 'yes' and a 'no' line")
  }

  check_apart(keyboard, yes + no)
  Confirmation { yes, no, otherwise: otherwise else :ignore }
}

fn find_mode(modes: [Mode], line: Line) -> ModeId {
  if line.words.is_empty() { fail line.misused() }
  name = line.text()
  ModeId(
    modes.find_where(mode => mode.name == name) else fail line.mistake("there's no mode '{name}'")
  )
}

fn read_command(keyboard: Keyboard, modes: [Mode], mode: ModeId, section: Section) -> Command {
  claim if succeeds { result.mode == mode and result.has_distinct_answers() }
  claim if succeeds {
    result.is_kept == section.body.any(each => each.keyword == :keep)
  }

  line = section.heading
  text = line.text()
  (name, some(keys)) = text.cut(':') else fail line.misused()
  if name.is_blank() { fail line.misused() }

  is_harmful = read_mark(section.body, :harmful)
  is_kept = read_mark(section.body, :keep)

  Command {
    name: name.trim(),
    mode,
    binding: read_binding(keyboard, line, keys.words().map(word => "{word}")),
    is_harmful,
    is_kept,
    then: if single(section.body, :then) is some(then) { find_mode(modes, then) } else { mode },
    confirmation: read_confirmation(keyboard, section),
  }
}

fn read_commands(keyboard: Keyboard, modes: [Mode], mode: ModeId, lines: [Line]) -> List<Command> {
  claim if succeeds {
    have_no_clash(result) and every command in result { command.mode == mode }
  }

  (settings, command_sections) = sections(lines, :command)
  check_place(settings, :mode)
  var commands = List<Command>()
  for section in command_sections {
    check_place(section.body, :command)
    command = read_command(keyboard, modes, mode, section)
    if commands.any(earlier => earlier.name == command.name) {
      fail section.heading.mistake("this mode already has a command '{command.name}'")
    }

    commands.push(command)
  }

  check_apart(keyboard, commands.map(command => command.binding))
  commands
}

fn read_modes(mode_sections: [Section]) -> List<Mode> {
  var modes = List<Mode>()
  for section in mode_sections {
    name = section.heading.text()
    if name.is_empty() { fail section.heading.misused() }
    if modes.any(earlier => earlier.name == name) {
      fail section.heading.mistake("there's already a mode '{name}'")
    }

    modes.push(Mode { name, stray: read_stray(section.body, :stray) else :restart })
  }

  modes
}

pub fn parse(source: Str) -> Definition {
  // A file is refused if its keys clash, or if it has nothing harmful.
  claim if succeeds { have_no_clash(result.commands) }
  claim if succeeds {
    any command in result.commands { command.is_harmful }
  }

  // Slips are priced by this file's own keyboard and `slip` lines.
  claim if succeeds {
    result.profile.keyboard == result.keyboard
      and last read_rules returned listed
      and result.profile.rules == listed
  }

  (top, mode_sections) = sections(split(source), :mode)
  check_place(top, :top)
  keyboard = read_keyboard(top)
  rules = read_rules(keyboard, top)
  highest_cost = rules.map(rule => rule.cost).max() else panic("read_rules finds at least one")
  safe = read_number(top, :safe, 1) else (highest_cost + 1)
  unnoticed = read_number(top, :unnoticed, 0) else 1

  // The modes are read first, since a command may lead to one that comes later.
  modes = read_modes(mode_sections)
  var commands = List<Command>()
  for at, section in mode_sections {
    invariant have_no_clash(commands), every command in commands { Int(command.mode) < at }

    commands.append(read_commands(keyboard, modes, ModeId(at), section.body))
  }

  if not commands.any(command => command.is_harmful) {
    fail Mistake {
      line: none,
      message: "no command is marked 'harmful', so there's nothing to check",
    }
  }

  profile = slips.Profile(keyboard, rules)
  Definition { keyboard, profile, modes, commands, safe, unnoticed }
}
