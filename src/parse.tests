import ./report
import ./search { find_accidents }
import ./definition { CommandId }
import ./keyboard { Cap, KeyId }
import ./worlds { World }

const hand = "row 0 a b c y n\nslip double 2\nslip drop 5\n"

// Each `;` starts a new line. The first is line 4 of the file.
fn parse_after_hand(rest: Str) -> Definition { parse(hand + rest.replace(";", "\n")) }

fn complaint(rest: Str) -> Text {
  _ = parse_after_hand(rest) catch mistake {
    return if mistake.line is some(line) { "{line}: {mistake.message}" } else { mistake.message }
  }

  "none"
}

test "a command with everything" {
  definition = parse_after_hand(
    "safe 9; unnoticed 0; mode my mail; stray cancel; command Erase all: a b; harmful; then home;"
      + "yes y; yes c c; no n; otherwise restart; keep; mode home"
  )
  expect definition.safe == 9 and definition.unnoticed == 0
  expect definition.modes[0] == Mode { name: "my mail", stray: :cancel }
  expect definition.title(CommandId(0)) == "Erase all (my mail)"
  expect definition.commands == [
    Command {
      name: "Erase all",
      mode: ModeId(0),
      binding: Binding { keys: [KeyId(0), KeyId(1)], line: 8 },
      is_harmful: true,
      is_kept: true,
      then: ModeId(1),
      confirmation: Confirmation {
        yes: [
          Binding { keys: [KeyId(3)], line: 11 },
          Binding { keys: [KeyId(2), KeyId(2)], line: 12 },
        ],
        no: [Binding { keys: [KeyId(4)], line: 13 }],
        otherwise: :restart,
      },
    },
  ]
}

test "what's left out has a default, and by default no single slip is safe" {
  definition = parse_after_hand("mode m; command Erase: a; harmful; yes y; no n; command Look: b")
  expect definition.safe == 6 and definition.unnoticed == 1
  expect definition.modes[0].stray == :restart
  expect definition.commands[0].confirmation?.otherwise == :ignore
  look = definition.commands[1]
  expect not look.is_harmful and look.then == look.mode and look.confirmation is none
  expect not look.is_kept
}

test "keep may be anywhere among a command's lines, and covers that command alone" {
  var lines: List<Text> = ["harmful", "yes y", "no n", "then k"]
  lines.insert(each(0..=4), each("keep", "keep  # She knows it by heart."))
  definition = parse_after_hand(
    "mode m; command A: a; command B: b; {lines.join(";")}; command C: c; mode k; command B: b"
  )
  expect definition.commands.map(command => command.is_kept) == [false, true, false, false]
}

test "keep is refused as harmful is" {
  mark = each("harmful", "keep")
  expect complaint("mode m; command A: a; {mark} a") == "6: write this as: {mark}"
  expect complaint("mode m; command A: a; {mark}; then m; {mark}")
    == "8: '{mark}' was already given on line 6"
  expect complaint("safe 1; {mark}; mode m") == "5: '{mark}' belongs under a command"
  expect complaint("mode m; command A: a; mode k; {mark}; command B: b")
    == "7: '{mark}' belongs under a command"
}

test "sequences clash within a mode or a confirmation, but not across them" {
  expect complaint("mode m; command A: a b; command B: a")
    == "6: 'a' can't be told from 'a b' on line 5"
  expect complaint("mode m; command A: a; yes y; no y n")
    == "7: 'y n' can't be told from 'y' on line 6"
  expect complaint("mode m; command A: a; harmful; yes a; no n; mode k; command A: a") == "none"
}

test "a line in the wrong place is refused" {
  expect complaint("command A: a") == "4: a command needs a 'mode' line above it"
  expect complaint("mode m; harmful") == "5: 'harmful' belongs under a command"
  expect complaint("mode m; command A: a; slip neighbor 1")
    == "6: 'slip' belongs before the first mode"
  expect complaint("mode m; command A: a; stray cancel")
    == "6: 'stray' belongs under a mode, before its first command"
}

test "other mistakes" {
  expect complaint("mode m; command A: a")
    == "no command is marked 'harmful', so there's nothing to check"
  expect complaint("safe 0") == "4: 'safe' takes a whole number, 1 or more"
  expect complaint("unnoticed -1") == "4: 'unnoticed' takes a whole number, 0 or more"
  expect complaint("mode") == "4: write this as: mode NAME"
  expect complaint("mode m; mode m") == "5: there's already a mode 'm'"
  expect complaint("mode m; stray wait") == "5: write this as: stray ignore|cancel|restart"
  expect complaint("mode m; command {each("A a", "A:", ": a")}")
    == "5: write this as: command NAME: KEY..."
  expect complaint("mode m; command A: z") == "5: the keyboard has no key 'z'"
  expect complaint("mode m; command A: a; command A: b") == "6: this mode already has a command 'A'"
  expect complaint("mode m; command A: a; then k") == "6: there's no mode 'k'"
  expect complaint("mode m; command A: a; harmful no") == "6: write this as: harmful"
  expect complaint("mode m; command A: a; {each("yes y", "no n", "otherwise cancel")}")
    == "5: this command's confirmation needs both a 'yes' and a 'no' line"
}

fn line_blamed(source: Str) -> Int? {
  _ = parse(source) catch mistake { return mistake.line }
  none
}

// Ways to get a line wrong. A name is the helper's own choice, so no spelling of one is wrong.
fn miswritten(line: Str) -> List<Text> {
  words = line.words().map(word => "{word}")
  is_mode = words[0] == "mode"
  var lines = List<Text>()
  if words.size > 1 { lines.push(words[0]) }
  if not is_mode and words[0] != "row" { lines.push("{line} oops") }
  for at, word in words {
    if word.ends_with(":") or (is_mode and at > 0) { continue }
    if words[0] == "row" and at > 1 { continue }
    lines.push((words[..at] + ["{word}x"] + words[at + 1..]).join(" "))
  }

  lines
}

test "a wrong, missing or extra word on any line is refused, with that line's number" {
  lines =
    World(each(0..20), 4, has_brushes: each(false, true)).source().lines().map(line => "{line}")
  for at, line in lines {
    for wrong in miswritten(line) {
      expect line_blamed((lines[..at] + [wrong] + lines[at + 1..]).join("\n")) == at + 1
    }
  }
}

test "no line can be given twice" {
  lines =
    World(each(0..20), 4, has_brushes: each(false, true)).source().lines().map(line => "{line}")
  for at in 0..lines.size {
    expect line_blamed((lines[..=at] + lines[at..]).join("\n")) == at + 2
  }
}

test "a key that ends a row may be named by any sign, and is never misread" {
  // A cost for the one key would get most misread files refused for another reason.
  source = World { ..World(each(0..60), 10), slips: Map.of_pairs([("drop", 1)]) }.source()
  name = "{Char(u8(each(33..127)))}"
  expected = parse(source)
  renamed = parse(source.replace("k9", name)) catch _ {
    expect name == "#"
    return
  }

  expect renamed.commands == expected.commands
  expect renamed.keyboard.caps
    == expected.keyboard.caps.map(cap => Cap { ..cap, name: cap.name.replace("k9", name) })
}

// Whether the word became a key, or a part of a command's name.
fn has_word(definition: Definition, word: Str) -> Bool {
  definition.keyboard.find(word) is not none
    or definition.commands.any(command => command.name.contains(word))
}

test "a word that's put anywhere on a line that names keys is read, or that line is refused" {
  lines = World(each(0..6), 4).source().lines().map(line => "{line}")
  sign = each(`!"#$%&'()*+,-./:;<=>?@[\]^_{|}~`.char_list() + ['`'])
  added = "{sign}{each("", "x")}"
  for at, line in lines {
    words = line.words().map(word => "{word}")
    if words[0] is not "row" | "slip" | "command" | "yes" | "no" { continue }
    for position in 1..=words.size {
      changed = (words[..position] + [added] + words[position..]).join(" ")
      definition = parse((lines[..at] + [changed] + lines[at + 1..]).join("\n")) catch mistake {
        expect mistake.line == at + 1
        continue
      }

      expect has_word(definition, added)
    }
  }
}

const example: [u8] = embed "../examples/mail.keys"

// Changes one byte of the example, or cuts it off there.
test "a damaged file is refused or checked, and never causes a panic" (
  position: u16,
  new_byte: u8?,
) {
  var input = copy example
  index = Int(position) % input.size
  if new_byte is some(byte) { input[index] = byte } else { input.truncate(index) }
  definition = parse(input.utf8_lossy()) catch _ { return }
  accidents = find_accidents(definition)
  expect report.findings(definition, accidents, accidents.first_items(10)).contains("too easy")
}
