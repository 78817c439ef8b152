// How a definition file is read, and which files are refused.
import server/scenarios
import ../main { all_clear, refused, run_on }

with scenarios

test "a comment may have its own line, or follow a line that names no keys" {
  source = """
    # Her keys
    row 0 d gap y gap n
    slip neighbor 3
    safe 5 # one slip mustn't do
    mode inbox # where she starts
      # command Old: y
    command Delete: d
    harmful # there's no bin
    yes y
    no n
    """
  findings = """
    No accident is too easy (scoring less than 5).

    Command         Easiest accident  Confirmation
    Delete (inbox)  out of reach      needs a fresh press
    """
  expect run_on(source) == all_clear(findings, unnoticed: 1)
}

test "a tall enter, described as in README.md, is a neighbor of the key below it" {
  rows = "row 0 o p [ ] enter:1.5\nrow 0.25 l ; ' hash gap:1.25\nrow 0.75 , . / shift:1.75\n"
  pairs = "slip neighbor shift enter 3\nslip neighbor enter shift 3\n"
  (meant, hit) = each(("shift", "enter"), ("enter", "shift"))
  commands = "slip neighbor 3\nmode mail\ncommand Star: {meant}\ncommand Erase: {hit}\nharmful"
  (slips, exit_code) = each((pairs, 1), ("", 0))
  expect run_on(rows + slips + commands).exit_code == exit_code
}

// Read as `Call: 1`, this set is safe. But hitting 9 in place of # erases.
test "a phone's # key isn't taken for a comment, and so for an all-clear" {
  keypad = "row 0 1 2 3\nrow 0 4 5 6\nrow 0 7 8 9\nrow 0 * 0 #\nslip neighbor 1\nmode phone\n"
  run = run_on(keypad + "command Call: 1 #\ncommand Erase: 9\nharmful")
  expect run.exit_code == 2 and run.stderr.contains("line 4") and run.stderr.contains("hash")
}

test "a # among a line's keys is refused, wherever it is" {
  keypad = "row 0 1 2 3 A\nrow 0 4 5 6 B\nrow 0 7 8 9 C\nrow 0 * 0"
  phone = "mode phone\ncommand Call daughter: 1 # 1\ncommand Erase messages: C\nharmful\n"
  (source, line) = each(
    ("{keypad} # D\nslip neighbor 3\n{phone}", 4),
    ("{keypad} hash D\nslip neighbor 3\n{phone}", 7),
    (
      "row 0 1 2 3\nrow 0 4 5 6\nrow 0 7 8 9\nrow 0 * 0 hash\nslip neighbor 3 # 1\nmode phone\n"
        + "command Call daughter: 3\ncommand Erase messages: hash\nharmful\n",
      5,
    ),
    (
      "row 0 d gap y gap n\nslip neighbor 3\nmode inbox\ncommand Delete: d\nharmful\n"
        + "yes y #she knows this one\nno n\n",
      6,
    ),
  )
  message = "ann.keys, line {line}: '#' can't be on a line that names keys: "
    + "call that key 'hash', and give a comment a line of its own"
  expect run_on(source) == refused(message)
}

test "a key can't be brushed with itself" {
  expect run_on("row 0 t y\nslip brush t t 3\nmode photos\ncommand Delete: t\nharmful\n")
    == refused("ann.keys, line 2: a key isn't its own neighbor")
}

test "a file may have the byte order mark and line endings that Windows gives it" {
  lines = """
    row 0 tab:1.5 q w e
    row 1.75 a s d
    slip neighbor 3
    unnoticed 2
    mode inbox
    command Next: tab
    command Delete: a
      harmful
    """
  source = "\u{feff}{lines}\n".replace("\n", "\r\n")
  findings = """
    No accident is too easy (scoring less than 4).

    Command         Easiest accident  Confirmation
    Delete (inbox)  out of reach      none
    """
  expect run_on(source) == all_clear(findings, unnoticed: 2)
}

test "a command whose keys begin with another's is refused" {
  source = """
    row 0 x d k
    slip drop 2
    mode inbox
    command Star: x
    command Delete: x d
      harmful
    """
  expect run_on(source) == refused("ann.keys, line 5: 'x d' can't be told from 'x' on line 4")
}
