// These tests run the real main on a simulated machine.
import server/scenarios { CommandResult, run_command, start_command }
import ./printed { check_report }
import ./worlds { World }

with scenarios

const example: [u8] = embed "../examples/mail.keys"

const hand = "row 0 a s d f g y n\nslip double 2\nslip neighbor 3\nunnoticed 0\nmode mail\n"
const weak_confirmation = "command Star: s\ncommand Erase: d\nharmful\nyes d\nno n"

// Runs the program on a file called ann.keys.
fn run_on(source: Str, options: Str = "") -> CommandResult {
  var result = CommandResult {}
  scenarios.run(main, autostart: false, files: [("ann.keys", source)], () => {
    result = run_command("ann.keys {options}")
  })

  result
}

// These are the ways that a run can end. Each adds the words that such a run always has.

fn all_clear(findings: Str, unnoticed: Int) -> CommandResult {
  stdout = """
    {findings}

    Harm was only looked for in the command with the first slip and {unnoticed} more.
    Raise 'unnoticed' in the file to look further.

    """
  CommandResult { stdout }
}

fn unsafe(report: Str) -> CommandResult { CommandResult { exit_code: 1, stdout: "{report}\n" } }

fn with_changes(report: Str, then: Str) -> CommandResult {
  unsafe("{report}\n\nMake the changes in order, as each counts on those before it. Then:\n{then}")
}

// The set is unsafe, and the suggestions leave nothing that's too easy.
fn mended(report: Str, safe: Int) -> CommandResult {
  with_changes(report, then: "No accident is too easy (scoring less than {safe}).")
}

fn refused(message: Str) -> CommandResult {
  CommandResult { exit_code: 2, stderr: "steady: {message}\n" }
}

test "an unsafe set gets a report, and exits with 1" {
  report = """
    3 accidents are too easy (scoring less than 4).
    1 confirmation is no protection.

    Command       Easiest accident  Confirmation
    Erase (mail)  score 2, 1 slip   NO PROTECTION: doubling gives 'd'

    EASIEST ACCIDENTS (3 of 3)

    1. Erase (mail): score 2, too easy
       Intended: Saying no to Erase (mail)
       Meant  Pressed  Slip     Cost  The computer
       d      d                       asks about Erase (mail)
              d        doubled     2  runs Erase (mail)
       n      n                       ignores it

    2. Erase (mail): score 2, too easy
       Intended: Erase (mail)
       Meant  Pressed  Slip     Cost  The computer
       d      d                       asks about Erase (mail)
       d      d                       runs Erase (mail)
              d        doubled     2  asks about Erase (mail)
              d        doubled     0  runs Erase (mail)
       Doubling into a yes costs 0: a confirmation gets no credit for that press.

    3. Erase (mail): score 3, too easy
       Intended: Star (mail)
       Meant  Pressed  Slip      Cost  The computer
       s      d        neighbor     3  asks about Erase (mail)
              d        doubled      0  runs Erase (mail)
       Doubling into a yes costs 0: a confirmation gets no credit for that press.

    SUGGESTED KEYS

    1. Erase (mail): say yes with 'g' in place of 'd'
       A doubled press can't give this answer.
       Accidents that are too easy: 3 before, 0 after.
       Change line 9 to: yes g
    """
  expect run_on(hand + weak_confirmation) == mended(report, safe: 4)
}

test "the printed accidents, the verdict and the exit code agree with the model" {
  set_time_limit(120s)
  seed = each(1000..1100)
  world = World(seed, 2 + seed % 4, has_brushes: each(false, true))
  run = run_on(world.source(), "--top 1000")
  expect run.exit_code == if check_report(world, run.stdout) { 0 } else { 1 }
}

test "--top shortens the list, but not the verdict" {
  run = run_on(hand + weak_confirmation, "--top {each(0, 1)}")
  expect run.exit_code == 1 and run.stdout.starts_with("3 accidents are too easy")
  expect not run.stdout.contains("2. Erase (mail): score")
}

const no_keys_tried = "No keys were tried for the accidents, because --top 0 shows none."

test "--top 0 doesn't say that no change helps, when --top 1 finds one" {
  source = example.utf8_lossy().replace("yes d", "yes 0")
  expect run_on(source, "--top 1").stdout
    .ends_with("No accident is too easy (scoring less than 5).\n")
  expect run_on(source, "--top 0").stdout.ends_with("SUGGESTED KEYS\n\n{no_keys_tried}\n")
}

test "--top 0 says that it tried no keys for the accidents" {
  source = "row 0 a s gap gap k\nslip neighbor 3\nmode inbox\ncommand Star: a\ncommand Delete: s\nharmful\n"
  report = """
    1 accident is too easy (scoring less than 4).

    Command         Easiest accident  Confirmation
    Delete (inbox)  score 3, 1 slip   none

    SUGGESTED KEYS

    {no_keys_tried}
    """
  expect run_on(source, "--top 0") == unsafe(report)
}

test "--top 0 still says that no change mends a confirmation" {
  source = "row 0 a b\nslip double 2\nslip neighbor 2\nslip drop 2\nsafe 3\n"
    + "mode inbox\ncommand Delete: a\nharmful\nyes a a\nno b\n"
  report = """
    2 accidents are too easy (scoring less than 3).
    1 confirmation is no protection.

    Command         Easiest accident  Confirmation
    Delete (inbox)  score 2, 2 slips  NO PROTECTION: doubling gives 'a a'

    SUGGESTED KEYS

    No change of a single key in the commands involved helps with what's shown
    without making something worse.
    {no_keys_tried}
    """
  expect run_on(source, "--top 0") == unsafe(report)
}

test "a safe set exits with 0" {
  findings = """
    No accident is too easy (scoring less than 2).

    Command       Easiest accident  Confirmation
    Erase (mail)  out of reach      needs a fresh press
    """
  expect run_on("row 0 d y n\nslip double 1\nmode mail\ncommand Erase: d\nharmful\nyes y\nno n")
    == all_clear(findings, unnoticed: 1)
}

test "an accident that scores exactly the safe score isn't too easy" {
  (safe, exit_code) = each((2, 0), (3, 1))
  expect run_on("safe {safe}\n{hand}command Erase: d\nharmful").exit_code == exit_code
}

test "a weak confirmation is never an all-clear, whatever the scores" {
  expect run_on("safe 1\n{hand}{weak_confirmation}").exit_code == 1
}

test "a yes that ends with one key twice is no protection, however it begins" {
  run = run_on("safe 1\n{hand}command Erase: d\nharmful\nyes a y y\nno a y n")
  expect run.exit_code == 1 and run.stdout.contains("NO PROTECTION: doubling gives 'a y y'")
}

test "a confirmation is no protection if a doubled press turns its no into a yes" {
  (yes, no) = each(("d y", "y"), ("d y", "n y"), ("y y a", "y a"))
  run = run_on("safe 1\n{hand}command Erase: d\nharmful\nyes {yes}\nno {no}")
  expect run.exit_code == 1 and run.stdout.contains("NO PROTECTION: doubling gives '{yes}'")
}

test "a file that can't be read or understood exits with 2" {
  expect run_on(hand + "command Erase: q")
    == refused("ann.keys, line 6: the keyboard has no key 'q'")
  expect run_on("") == refused("ann.keys: there's no keyboard: begin with its 'row' lines")
  scenarios.run(main, autostart: false, () => {
    expect run_command("missing") == refused("missing: no such file or folder")
  })
}

// Read as `Call: 1`, this set is safe. But hitting 9 in place of # erases.
test "a phone's # key isn't taken for a comment, and so for an all-clear" {
  keypad = "row 0 1 2 3\nrow 0 4 5 6\nrow 0 7 8 9\nrow 0 * 0 #\nslip neighbor 1\nmode phone\n"
  run = run_on(keypad + "command Call: 1 #\ncommand Erase: 9\nharmful")
  expect run.exit_code == 2 and run.stderr.contains("line 4") and run.stderr.contains("hash")
}

test "a # among a line's keys is refused, wherever it is" {
  keypad = "row 0 1 2 3 A\nrow 0 4 5 6 B\nrow 0 7 8 9 C\nrow 0 * 0"
  phone = "mode phone\ncommand Call daughter: 1 # 1\ncommand Erase messages: C\nharmful\n"
  (source, line) = each(
    ("{keypad} # D\nslip neighbor 3\n{phone}", 4),
    ("{keypad} hash D\nslip neighbor 3\n{phone}", 7),
    (
      "row 0 1 2 3\nrow 0 4 5 6\nrow 0 7 8 9\nrow 0 * 0 hash\nslip neighbor 3 # 1\nmode phone\n"
        + "command Call daughter: 3\ncommand Erase messages: hash\nharmful\n",
      5,
    ),
    (
      "row 0 d gap y gap n\nslip neighbor 3\nmode inbox\ncommand Delete: d\nharmful\n"
        + "yes y #she knows this one\nno n\n",
      6,
    ),
  )
  message = "ann.keys, line {line}: '#' can't be on a line that names keys: "
    + "call that key 'hash', and give a comment a line of its own"
  expect run_on(source) == refused(message)
}

test "a comment may have its own line, or follow a line that names no keys" {
  source = """
    # Her keys
    row 0 d gap y gap n
    slip neighbor 3
    safe 5 # one slip mustn't do
    mode inbox # where she starts
      # command Old: y
    command Delete: d
    harmful # there's no bin
    yes y
    no n
    """
  findings = """
    No accident is too easy (scoring less than 5).

    Command         Easiest accident  Confirmation
    Delete (inbox)  out of reach      needs a fresh press
    """
  expect run_on(source) == all_clear(findings, unnoticed: 1)
}

test "a tall enter, described as in README.md, is a neighbor of the key below it" {
  rows = "row 0 o p [ ] enter:1.5\nrow 0.25 l ; ' hash gap:1.25\nrow 0.75 , . / shift:1.75\n"
  pairs = "slip neighbor shift enter 3\nslip neighbor enter shift 3\n"
  (meant, hit) = each(("shift", "enter"), ("enter", "shift"))
  commands = "slip neighbor 3\nmode mail\ncommand Star: {meant}\ncommand Erase: {hit}\nharmful"
  (slips, exit_code) = each((pairs, 1), ("", 0))
  expect run_on(rows + slips + commands).exit_code == exit_code
}

test "a report that's lost exits with 3" {
  scenarios.run(main, autostart: false, files: [("ann.keys", hand + weak_confirmation)], () => {
    process = start_command("ann.keys")
    process.close_output()
    expect process.wait_for_exit(1m) == 3
  })
}

test "the example is mended by two changes" {
  stdout = run_on(example.utf8_lossy()).stdout
  expect stdout.starts_with("9 accidents are too easy (scoring less than 5).\n")
  expect stdout.contains("brushed with x")
  expect stdout.lines().filter(line => line.contains("Change line"))
    == ["   Change line 30 to: yes 0", "   Change line 35 to: command Reply: m"]
  expect stdout.ends_with("No accident is too easy (scoring less than 5).\n")
}

test "a brush's keys come in either order, at the most specific line's cost" {
  source = """
    row 0 a s
    slip brush 5
    slip brush s 4
    slip brush a 3
    slip brush a s 2
    safe 2
    unnoticed 0
    mode inbox
    command Open: a
    then reading
    command Delete: s
    harmful
    mode reading
    command Send: s
    harmful
    """
  findings = """
    No accident is too easy (scoring less than 2).

    Command         Easiest accident  Confirmation
    Delete (inbox)  score 2, 1 slip   none
    Send (reading)  score 2, 1 slip   none

    EASIEST ACCIDENTS (3 of 3)

    1. Delete (inbox): score 2
       Intended: Open (inbox)
       Meant  Pressed  Slip            Cost  The computer
              s        brushed with a     2  runs Delete (inbox)
       a      a                              runs Open (inbox)

    2. Send (reading): score 2
       Intended: Open (inbox)
       Meant  Pressed  Slip            Cost  The computer
       a      a                              runs Open (inbox)
              s        brushed with a     2  runs Send (reading)

    3. Send (reading): score 4
       Intended: Delete (inbox)
       Meant  Pressed  Slip            Cost  The computer
              a        brushed with s     4  runs Open (inbox)
       s      s                              runs Send (reading)
    """
  expect run_on(source) == all_clear(findings, unnoticed: 0)
}

test "a brushed key may be doubled into a yes before the meant key lands" {
  source = """
    row 0 s d gap n gap k
    slip brush s 3
    mode inbox
    command Open: s
    then reading
    command Delete: d
    harmful
    yes d
    no n
    mode reading
    command Close: n
    then inbox
    """
  report = """
    1 accident is too easy (scoring less than 4).
    1 confirmation is no protection.

    Command         Easiest accident  Confirmation
    Delete (inbox)  score 3, 2 slips  NO PROTECTION: doubling gives 'd'

    EASIEST ACCIDENTS (1 of 1)

    1. Delete (inbox): score 3, too easy
       Intended: Open (inbox)
       Meant  Pressed  Slip            Cost  The computer
              d        brushed with s     3  asks about Delete (inbox)
              d        doubled            0  runs Delete (inbox)
       s      s                              runs Open (inbox)
       Doubling into a yes costs 0: a confirmation gets no credit for that press.

    SUGGESTED KEYS

    1. Delete (inbox): say yes with 'k' in place of 'd'
       A doubled press can't give this answer.
       Accidents that are too easy: 1 before, 0 after.
       Change line 8 to: yes k
    """
  expect run_on(source) == mended(report, safe: 4)
}

test "a brush from a no, or within a longer yes, is only an accident" {
  source = """
    row 0 d gap y u gap e r gap k
    slip brush u 3
    slip brush e 3
    safe 3
    unnoticed 0
    mode inbox
    command Delete: d
    harmful
    yes y
    no u
    command Empty: e
    harmful
    yes r k
    no u
    """
  findings = """
    No accident is too easy (scoring less than 3).

    Command         Easiest accident  Confirmation
    Delete (inbox)  score 3, 1 slip   needs a fresh press
    Empty (inbox)   out of reach      needs a fresh press

    EASIEST ACCIDENTS (1 of 1)

    1. Delete (inbox): score 3
       Intended: Saying no to Delete (inbox)
       Meant  Pressed  Slip            Cost  The computer
       d      d                              asks about Delete (inbox)
              y        brushed with u     3  runs Delete (inbox)
       u      u                              ignores it
    """
  expect run_on(source) == all_clear(findings, unnoticed: 0)
}

test "a meant press has one brush at most, and a neighboring or spare press has none" {
  source = """
    row 0 a s d
    slip neighbor 1
    slip double s 1
    slip brush 1
    safe 9
    unnoticed 0
    mode inbox
    command Star: a
    command Delete: d
    harmful
    mode bin
    stray ignore
    command Restore: s
    command Empty: a d
    harmful
    """
  findings = """
    No accident is too easy (scoring less than 9).

    Command         Easiest accident  Confirmation
    Delete (inbox)  out of reach      none
    Empty (bin)     out of reach      none
    """
  expect run_on(source) == all_clear(findings, unnoticed: 0)
}

test "a key can't be brushed with itself" {
  expect run_on("row 0 t y\nslip brush t t 3\nmode photos\ncommand Delete: t\nharmful\n")
    == refused("ann.keys, line 2: a key isn't its own neighbor")
}

test "a confirmation that one brush both asks and answers is no protection" {
  source = """
    row 0 t y gap n gap k
    slip brush 3
    mode photos
    command Delete: t
    harmful
    yes y
    no n
    """
  report = """
    1 accident is too easy (scoring less than 4).
    1 confirmation is no protection.

    Command          Easiest accident  Confirmation
    Delete (photos)  score 3, 1 slip   NO PROTECTION: brushing gives 'y'

    EASIEST ACCIDENTS (2 of 2)

    1. Delete (photos): score 3, too easy
       Intended: Saying no to Delete (photos)
       Meant  Pressed  Slip            Cost  The computer
       t      t                              asks about Delete (photos)
              y        brushed with t     3  runs Delete (photos)
       n      n                              ignores it

    2. Delete (photos): score 6
       Intended: Delete (photos)
       Meant  Pressed  Slip            Cost  The computer
       t      t                              asks about Delete (photos)
              y        brushed with t     3  runs Delete (photos)
              t        brushed with y     3  asks about Delete (photos)
       y      y                              runs Delete (photos)

    SUGGESTED KEYS

    1. Delete (photos): say yes with 'k' in place of 'y'
       One finger can't both ask and give this answer.
       Accidents that are too easy: 1 before, 0 after.
       Change line 6 to: yes k
    """
  expect run_on(source) == mended(report, safe: 4)
}

test "yeses that doubling and brushing give are mended in the order of the file" {
  source = """
    row 0 d f gap n gap j gap gap k
    slip brush 3
    safe 3
    mode inbox
    command Delete: d
    harmful
    yes f
    yes d
    no n
    """
  report = """
    No accident is too easy (scoring less than 3).
    1 confirmation is no protection.

    Command         Easiest accident  Confirmation
    Delete (inbox)  score 3, 1 slip   NO PROTECTION: doubling gives 'd'; brushing gives 'f'

    SUGGESTED KEYS

    1. Delete (inbox): say yes with 'k' in place of 'f'
       One finger can't both ask and give this answer.
       Accidents that are too easy: 0 before, 0 after.
       Change line 7 to: yes k

    2. Delete (inbox): say yes with 'j' in place of 'd'
       A doubled press can't give this answer.
       Accidents that are too easy: 0 before, 0 after.
       Change line 8 to: yes j
    """
  expect run_on(source, "--top 0") == mended(report, safe: 3)
}

test "a suggested yes can't be brushed with the key that asks, at any cost" {
  source = """
    row 0 d gap n gap j gap gap k
    slip double 2
    slip brush k d 9
    safe 3
    mode inbox
    command Delete: d
    harmful
    yes d
    no n
    """
  report = """
    2 accidents are too easy (scoring less than 3).
    1 confirmation is no protection.

    Command         Easiest accident  Confirmation
    Delete (inbox)  score 2, 1 slip   NO PROTECTION: doubling gives 'd'

    SUGGESTED KEYS

    1. Delete (inbox): say yes with 'j' in place of 'd'
       A doubled press can't give this answer.
       Accidents that are too easy: 2 before, 0 after.
       Change line 8 to: yes j
    """
  expect run_on(source, "--top 0") == mended(report, safe: 3)
}

const home_row = "row 0 a s d f g h j\nslip neighbor 3\nmode inbox\n"

test "a keep with words after it, or under no command, exits with 2" {
  (star, message) = each(
    ("command Star: s\nkeep s", "line 5: write this as: keep"),
    ("keep\ncommand Star: s", "line 4: 'keep' belongs under a command"),
  )
  expect run_on("{home_row}{star}\ncommand Delete: d\nharmful\n") == refused("ann.keys, {message}")
}

test "a safe set whose commands are kept exits with 0" {
  findings = """
    No accident is too easy (scoring less than 4).

    Command         Easiest accident  Confirmation
    Delete (inbox)  out of reach      none
    """
  expect run_on("{home_row}command Star: a\nkeep\ncommand Delete: j\nharmful\nkeep\n")
    == all_clear(findings, unnoticed: 1)
}

test "with keep under Star, Delete is moved instead" {
  source = """
    row 0 a s d f g h j
    slip neighbor 3
    mode inbox
      command Star: s
        keep
      command Delete: d
        harmful
    """
  report = """
    1 accident is too easy (scoring less than 4).

    Command         Easiest accident  Confirmation
    Delete (inbox)  score 3, 1 slip   none

    EASIEST ACCIDENTS (1 of 1)

    1. Delete (inbox): score 3, too easy
       Intended: Star (inbox)
       Meant  Pressed  Slip      Cost  The computer
       s      d        neighbor     3  runs Delete (inbox)

    SUGGESTED KEYS

    1. Delete (inbox): use 'j' in place of 'd'
       It's harder to slip from Star (inbox) into an unwanted Delete (inbox).
       Accidents that are too easy: 1 before, 0 after.
       Change line 6 to: command Delete: j
    """
  expect run_on(source) == mended(report, safe: 4)
}

test "a harmful command may be kept, with a comment" {
  source = """
    row 0 a s d f g h j
    slip neighbor 3
    mode inbox
      command Star: s
      command Delete: d
        keep  # The mail program fixes this key.
        harmful
    """
  report = """
    1 accident is too easy (scoring less than 4).

    Command         Easiest accident  Confirmation
    Delete (inbox)  score 3, 1 slip   none

    EASIEST ACCIDENTS (1 of 1)

    1. Delete (inbox): score 3, too easy
       Intended: Star (inbox)
       Meant  Pressed  Slip      Cost  The computer
       s      d        neighbor     3  runs Delete (inbox)

    SUGGESTED KEYS

    1. Star (inbox): use 'j' in place of 's'
       It's harder to slip from Star (inbox) into an unwanted Delete (inbox).
       Accidents that are too easy: 1 before, 0 after.
       Change line 4 to: command Star: j
    """
  expect run_on(source) == mended(report, safe: 4)
}

test "a kept command's keys still count when judging how far away a new key is" {
  source = """
    row 0 a s d f g h j k l p
    slip neighbor 3
    unnoticed 0
    mode inbox
      command Star: s
        keep
      command Next: p
        keep
      command Delete: a
        harmful
    """
  report = """
    1 accident is too easy (scoring less than 4).

    Command         Easiest accident  Confirmation
    Delete (inbox)  score 3, 1 slip   none

    EASIEST ACCIDENTS (1 of 1)

    1. Delete (inbox): score 3, too easy
       Intended: Star (inbox)
       Meant  Pressed  Slip      Cost  The computer
       s      a        neighbor     3  runs Delete (inbox)

    SUGGESTED KEYS

    1. Delete (inbox): use 'h' in place of 'a'
       It's harder to slip from Star (inbox) into an unwanted Delete (inbox).
       Accidents that are too easy: 1 before, 0 after.
       Change line 9 to: command Delete: h
    """
  expect run_on(source) == mended(report, safe: 4)
}

test "keep covers a command's answers" {
  source = """
    row 0 a s d f g h j k l
    slip double 2
    unnoticed 0
    mode inbox
      command Leave: a
        then outbox
        yes d
        no s
        keep
    mode outbox
      command Send: d
        harmful
        then inbox
    """
  report = """
    1 accident is too easy (scoring less than 3).

    Command        Easiest accident  Confirmation
    Leave (inbox)  not harmful       needs a fresh press
    Send (outbox)  score 2, 1 slip   none

    EASIEST ACCIDENTS (1 of 1)

    1. Send (outbox): score 2, too easy
       Intended: Leave (inbox)
       Meant  Pressed  Slip     Cost  The computer
       a      a                       asks about Leave (inbox)
       d      d                       runs Leave (inbox)
              d        doubled     2  runs Send (outbox)

    SUGGESTED KEYS

    1. Send (outbox): use 'l' in place of 'd'
       It's harder to slip from Leave (inbox) into an unwanted Send (outbox).
       Accidents that are too easy: 1 before, 0 after.
       Change line 11 to: command Send: l
    """
  expect run_on(source) == mended(report, safe: 3)
}

test "keep doesn't cover a command with the same name and keys in another mode" {
  source = """
    row 0 a s d f g h j
    slip double 2
    mode reading
      command Go: s
        then reply
        keep
    mode reply
      command Go: s
        harmful
        then done
    mode done
      command Back: a
        then reading
    """
  report = """
    1 accident is too easy (scoring less than 3).

    Command     Easiest accident  Confirmation
    Go (reply)  score 2, 1 slip   none

    EASIEST ACCIDENTS (1 of 1)

    1. Go (reply): score 2, too easy
       Intended: Go (reading)
       Meant  Pressed  Slip     Cost  The computer
       s      s                       runs Go (reading)
              s        doubled     2  runs Go (reply)

    SUGGESTED KEYS

    1. Go (reply): use 'j' in place of 's'
       It's harder to slip from Go (reading) into an unwanted Go (reply).
       Accidents that are too easy: 1 before, 0 after.
       Change line 8 to: command Go: j
    """
  expect run_on(source) == mended(report, safe: 3)
}

test "keep changes neither the exit code nor anything above the suggestions" {
  set_time_limit(120s)
  seed = each(2000..2060)
  world = World(seed, 2 + seed % 3, has_brushes: seed % 2 == 0)
  plain = run_on(world.source())
  kept = run_on(world.with_some_kept(seed).source())
  expect kept.exit_code == plain.exit_code and kept.stderr == ""
  expect kept.stdout.cut_text("SUGGESTED KEYS").0 == plain.stdout.cut_text("SUGGESTED KEYS").0
}

test "Delete isn't put on the key that Star has just left" {
  source = """
    row 0 q w e r t y u i o p
    slip neighbor 3
    mode inbox
    command Star: e
    command Send: y
      harmful
    command Delete: w
      harmful
    command Quit: q
      harmful
      keep
    command Open: o
    """
  report = """
    3 accidents are too easy (scoring less than 4).

    Command         Easiest accident  Confirmation
    Send (inbox)    out of reach      none
    Delete (inbox)  score 3, 1 slip   none
    Quit (inbox)    score 3, 1 slip   none

    EASIEST ACCIDENTS (3 of 3)

    1. Delete (inbox): score 3, too easy
       Intended: Star (inbox)
       Meant  Pressed  Slip      Cost  The computer
       e      w        neighbor     3  runs Delete (inbox)

    2. Quit (inbox): score 3, too easy
       Intended: Delete (inbox)
       Meant  Pressed  Slip      Cost  The computer
       w      q        neighbor     3  runs Quit (inbox)

    3. Delete (inbox): score 3, too easy
       Intended: Quit (inbox)
       Meant  Pressed  Slip      Cost  The computer
       q      w        neighbor     3  runs Delete (inbox)

    SUGGESTED KEYS

    1. Star (inbox): use 'p' in place of 'e'
       It's harder to slip from Star (inbox) into an unwanted Delete (inbox).
       Accidents that are too easy: 3 before, 2 after.
       Change line 4 to: command Star: p

    2. Delete (inbox): use 'r' in place of 'w'
       It's harder to slip from Delete (inbox) into an unwanted Quit (inbox).
       Accidents that are too easy: 2 before, 0 after.
       Change line 7 to: command Delete: r
    """
  expect run_on(source) == mended(report, safe: 4)
}

test "Star isn't moved so that the end of its old keys deletes" {
  source = """
    row 0 a s d f g h j
    slip neighbor 3
    unnoticed 0
    mode inbox
    command Star: a j
    command Delete: j
      harmful
    """
  report = """
    1 accident is too easy (scoring less than 4).

    Command         Easiest accident  Confirmation
    Delete (inbox)  score 3, 1 slip   none

    EASIEST ACCIDENTS (1 of 1)

    1. Delete (inbox): score 3, too easy
       Intended: Star (inbox)
       Meant  Pressed  Slip      Cost  The computer
       a      s        neighbor     3  ignores it
       j      j                        runs Delete (inbox)

    SUGGESTED KEYS

    1. Delete (inbox): use 'f' in place of 'j'
       It's harder to slip from Star (inbox) into an unwanted Delete (inbox).
       Accidents that are too easy: 1 before, 0 after.
       Change line 6 to: command Delete: f
    """
  expect run_on(source) == mended(report, safe: 4)
}

test "a question's old no doesn't become its yes" {
  source = """
    row 0 7 8 9 -
    row 0 4 5 6 +
    row 0 1 2 3 enter
    slip brush 2
    mode inbox
    command Print: 1
      yes enter -
      no 2
    command Delete: 4
      harmful
      yes 5
      yes 3
      no +
    command Open: 9
    command Next: 3
      keep
    """
  report = """
    4 accidents are too easy (scoring less than 3).
    1 confirmation is no protection.

    Command         Easiest accident  Confirmation
    Print (inbox)   not harmful       needs a fresh press
    Delete (inbox)  score 2, 1 slip   NO PROTECTION: brushing gives '5'

    EASIEST ACCIDENTS (4 of 4)

    1. Delete (inbox): score 2, too easy
       Intended: Saying no to Delete (inbox)
       Meant  Pressed  Slip            Cost  The computer
       4      4                              asks about Delete (inbox)
              5        brushed with 4     2  runs Delete (inbox)
       +      +                              ignores it

    2. Delete (inbox): score 2, too easy
       Intended: Print (inbox), then Next (inbox)
       Meant  Pressed  Slip            Cost  The computer
              4        brushed with 1     2  asks about Delete (inbox)
       1      1                              ignores it
       enter  enter                          ignores it
       -      -                              ignores it
       3      3                              runs Delete (inbox)

    3. Delete (inbox): score 2, too easy
       Intended: Saying no to Print (inbox), then Next (inbox)
       Meant  Pressed  Slip            Cost  The computer
              4        brushed with 1     2  asks about Delete (inbox)
       1      1                              ignores it
       2      2                              ignores it
       3      3                              runs Delete (inbox)

    4. Delete (inbox): score 2, too easy
       Intended: Delete (inbox), then Next (inbox)
       Meant  Pressed  Slip            Cost  The computer
       4      4                              asks about Delete (inbox)
       5      5                              runs Delete (inbox)
              4        brushed with 5     2  asks about Delete (inbox)
       3      3                              runs Delete (inbox)

    SUGGESTED KEYS

    1. Delete (inbox): say yes with '6' in place of '5'
       One finger can't both ask and give this answer.
       Accidents that are too easy: 4 before, 3 after.
       Change line 11 to: yes 6

    2. Delete (inbox): say no with '4' in place of '+'
       It's harder to slip from Saying no to Delete (inbox) into an unwanted Delete (inbox).
       Accidents that are too easy: 3 before, 2 after.
       Change line 13 to: no 4

    3. Print (inbox): use '6' in place of '1'
       It's harder to slip from Print (inbox) into an unwanted Delete (inbox).
       Accidents that are too easy: 2 before, 1 after.
       Change line 6 to: command Print: 6

    4. Print (inbox): say no with '9' in place of '2'
       It's harder to slip from Saying no to Print (inbox) into an unwanted Delete (inbox).
       Accidents that are too easy: 1 before, 0 after.
       Change line 8 to: no 9
    """
  expect run_on(source) == mended(report, safe: 3)
}

test "a command in the accident as it's printed may move, though another's ties with it" {
  source = """
    row 0 a s d f
    slip neighbor 3
    slip drop 3
    mode m
    command Erase: d a
      harmful
      keep
      then other
    command Open: a s
      then other
    command Star: a f
      keep
    mode other
    """
  report = """
    1 accident is too easy (scoring less than 4).

    Command    Easiest accident  Confirmation
    Erase (m)  score 3, 1 slip   none

    EASIEST ACCIDENTS (1 of 1)

    1. Erase (m): score 3, too easy
       Intended: Star (m), then Open (m)
       Meant  Pressed  Slip      Cost  The computer
       a      a                        waits for more
       f      d        neighbor     3  waits for more
       a      a                        runs Erase (m)
       s      s                        ignores it

    SUGGESTED KEYS

    1. Open (m): use 'a d' in place of 'a s'
       It's harder to slip from Star (m) into an unwanted Erase (m).
       Accidents that are too easy: 1 before, 0 after.
       Change line 9 to: command Open: a d
    """
  expect run_on(source) == mended(report, safe: 4)
}

test "a command from one accident may move to mend another, if nothing else helps" {
  source = """
    row 0 a s d f
    slip neighbor 3
    slip drop 3
    slip brush 2
    safe 5
    mode m
    command Erase: f a
      harmful
      keep
    command Open: f s
      keep
      then other
    command Bin: s d
      then other
    command Star: f d
    mode other
    """
  report = """
    3 accidents are too easy (scoring less than 5).

    Command    Easiest accident  Confirmation
    Erase (m)  score 2, 1 slip   none

    EASIEST ACCIDENTS (3 of 3)

    1. Erase (m): score 2, too easy
       Intended: Open (m)
       Meant  Pressed  Slip            Cost  The computer
       f      f                              waits for more
              a        brushed with s     2  runs Erase (m)
       s      s                              waits for more

    2. Erase (m): score 4, too easy
       Intended: Erase (m), then Open (m)
       Meant  Pressed  Slip            Cost  The computer
       f      f                              waits for more
       a      a                              runs Erase (m)
              s        brushed with a     2  waits for more
       f      f                              waits for more
              a        brushed with s     2  runs Erase (m)
       s      s                              waits for more

    3. Erase (m): score 4, too easy
       Intended: Star (m), then Bin (m)
       Meant  Pressed  Slip            Cost  The computer
       f      f                              waits for more
       d      d                              runs Star (m)
              f        brushed with d     2  waits for more
              a        brushed with s     2  runs Erase (m)
       s      s                              waits for more
       d      d                              runs Bin (m)

    SUGGESTED KEYS

    1. Bin (m): use 'd d' in place of 's d'
       It's harder to slip from Erase (m) into an unwanted Erase (m).
       Accidents that are too easy: 3 before, 2 after.
       Change line 13 to: command Bin: d d
    """
  then = """
    2 accidents are too easy (scoring less than 5).
    Check the changed file again to see what's left.
    """
  expect run_on(source) == with_changes(report, then)
}

test "an all-clear says how far it looked" {
  source = """
    row 0 a gap s gap d
    slip drop 1
    mode inbox
    command Open: a
      then letter
    command Bin: s
      then bin
    mode letter
    command Reply: s
      then reply
    mode reply
    command Save draft: d
    mode bin
    command Empty: d
      harmful
    """
  findings = """
    No accident is too easy (scoring less than 2).

    Command      Easiest accident  Confirmation
    Empty (bin)  out of reach      none
    """
  expect run_on(source) == all_clear(findings, unnoticed: 1)
}

test "the mended example's all-clear points to the setting that fails it" {
  source = example.utf8_lossy().replace("yes d", "yes 0").replace("Reply: enter", "Reply: m")
  run = run_on(source)
  expect run.exit_code == 0 and run.stdout.ends_with(all_clear("", unnoticed: 1).stdout)
  expect run_on(source.replace("unnoticed 1", "unnoticed 2")).exit_code == 1
}

test "the advice points to --top, if kept commands use it up" {
  source = """
    row 0 a s d f g h j
    slip neighbor 3
    unnoticed 0
    mode inbox
    command Star: a
      keep
    command Delete: s
      harmful
      keep
    mode bin
    command Restore: a
    command Empty: s
      harmful
    """
  report = """
    2 accidents are too easy (scoring less than 4).

    Command         Easiest accident  Confirmation
    Delete (inbox)  score 3, 1 slip   none
    Empty (bin)     score 3, 1 slip   none

    EASIEST ACCIDENTS (1 of 2)

    1. Delete (inbox): score 3, too easy
       Intended: Star (inbox)
       Meant  Pressed  Slip      Cost  The computer
       a      s        neighbor     3  runs Delete (inbox)

    SUGGESTED KEYS

    Star (inbox) is marked 'keep', so no other keys were tried for it.
    Delete (inbox) is marked 'keep', so no other keys were tried for it.
    To try keys for the accidents that aren't shown, use --top 2.
    """
  expect run_on(source, "--top 1") == unsafe(report)
}

test "one change that mends every accident is preferred to two" {
  source = """
    row 0 a s d f g h j k l
    slip neighbor 3
    mode inbox
    command Delete: d
      harmful
    command Send: f
      harmful
    command Star: s
    """
  report = """
    3 accidents are too easy (scoring less than 4).

    Command         Easiest accident  Confirmation
    Delete (inbox)  score 3, 1 slip   none
    Send (inbox)    score 3, 1 slip   none

    EASIEST ACCIDENTS (3 of 3)

    1. Send (inbox): score 3, too easy
       Intended: Delete (inbox)
       Meant  Pressed  Slip      Cost  The computer
       d      f        neighbor     3  runs Send (inbox)

    2. Delete (inbox): score 3, too easy
       Intended: Send (inbox)
       Meant  Pressed  Slip      Cost  The computer
       f      d        neighbor     3  runs Delete (inbox)

    3. Delete (inbox): score 3, too easy
       Intended: Star (inbox)
       Meant  Pressed  Slip      Cost  The computer
       s      d        neighbor     3  runs Delete (inbox)

    SUGGESTED KEYS

    1. Delete (inbox): use 'l' in place of 'd'
       It's harder to slip from Delete (inbox) into an unwanted Send (inbox).
       Accidents that are too easy: 3 before, 0 after.
       Change line 4 to: command Delete: l
    """
  expect run_on(source) == mended(report, safe: 4)
}
