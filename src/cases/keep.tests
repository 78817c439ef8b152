// Commands that are marked `keep`.
import server/scenarios
import ../main { all_clear, mended, refused, run_on, unsafe }
import ../worlds { World }

with scenarios

const home_row = "row 0 a s d f g h j\nslip neighbor 3\nmode inbox\n"

test "with keep under Star, Delete is moved instead" {
  source = """
    row 0 a s d f g h j
    slip neighbor 3
    mode inbox
      command Star: s
        keep
      command Delete: d
        harmful
    """
  report = """
    1 accident is too easy (scoring less than 4).

    Command         Easiest accident  Confirmation
    Delete (inbox)  score 3, 1 slip   none

    EASIEST ACCIDENTS (1 of 1)

    1. Delete (inbox): score 3, too easy
       Intended: Star (inbox)
       Meant  Pressed  Slip      Cost  The computer
       s      d        neighbor     3  runs Delete (inbox)

    SUGGESTED KEYS

    1. Delete (inbox): use 'j' in place of 'd'
       It's harder to slip from Star (inbox) into an unwanted Delete (inbox).
       Accidents that are too easy: 1 before, 0 after.
       Change line 6 to: command Delete: j
    """
  expect run_on(source) == mended(report, safe: 4)
}

test "a harmful command may be kept, with a comment" {
  source = """
    row 0 a s d f g h j
    slip neighbor 3
    mode inbox
      command Star: s
      command Delete: d
        keep  # The mail program fixes this key.
        harmful
    """
  report = """
    1 accident is too easy (scoring less than 4).

    Command         Easiest accident  Confirmation
    Delete (inbox)  score 3, 1 slip   none

    EASIEST ACCIDENTS (1 of 1)

    1. Delete (inbox): score 3, too easy
       Intended: Star (inbox)
       Meant  Pressed  Slip      Cost  The computer
       s      d        neighbor     3  runs Delete (inbox)

    SUGGESTED KEYS

    1. Star (inbox): use 'j' in place of 's'
       It's harder to slip from Star (inbox) into an unwanted Delete (inbox).
       Accidents that are too easy: 1 before, 0 after.
       Change line 4 to: command Star: j
    """
  expect run_on(source) == mended(report, safe: 4)
}

test "keep covers a command's answers" {
  source = """
    row 0 a s d f g h j k l
    slip double 2
    unnoticed 0
    mode inbox
      command Leave: a
        then outbox
        yes d
        no s
        keep
    mode outbox
      command Send: d
        harmful
        then inbox
    """
  report = """
    1 accident is too easy (scoring less than 3).

    Command        Easiest accident  Confirmation
    Leave (inbox)  not harmful       needs a fresh press
    Send (outbox)  score 2, 1 slip   none

    EASIEST ACCIDENTS (1 of 1)

    1. Send (outbox): score 2, too easy
       Intended: Leave (inbox)
       Meant  Pressed  Slip     Cost  The computer
       a      a                       asks about Leave (inbox)
       d      d                       runs Leave (inbox)
              d        doubled     2  runs Send (outbox)

    SUGGESTED KEYS

    1. Send (outbox): use 'l' in place of 'd'
       It's harder to slip from Leave (inbox) into an unwanted Send (outbox).
       Accidents that are too easy: 1 before, 0 after.
       Change line 11 to: command Send: l
    """
  expect run_on(source) == mended(report, safe: 3)
}

test "keep doesn't cover a command with the same name and keys in another mode" {
  source = """
    row 0 a s d f g h j
    slip double 2
    mode reading
      command Go: s
        then reply
        keep
    mode reply
      command Go: s
        harmful
        then done
    mode done
      command Back: a
        then reading
    """
  report = """
    1 accident is too easy (scoring less than 3).

    Command     Easiest accident  Confirmation
    Go (reply)  score 2, 1 slip   none

    EASIEST ACCIDENTS (1 of 1)

    1. Go (reply): score 2, too easy
       Intended: Go (reading)
       Meant  Pressed  Slip     Cost  The computer
       s      s                       runs Go (reading)
              s        doubled     2  runs Go (reply)

    SUGGESTED KEYS

    1. Go (reply): use 'j' in place of 's'
       It's harder to slip from Go (reading) into an unwanted Go (reply).
       Accidents that are too easy: 1 before, 0 after.
       Change line 8 to: command Go: j
    """
  expect run_on(source) == mended(report, safe: 3)
}

test "a kept command's keys still count when judging how far away a new key is" {
  source = """
    row 0 a s d f g h j k l p
    slip neighbor 3
    unnoticed 0
    mode inbox
      command Star: s
        keep
      command Next: p
        keep
      command Delete: a
        harmful
    """
  report = """
    1 accident is too easy (scoring less than 4).

    Command         Easiest accident  Confirmation
    Delete (inbox)  score 3, 1 slip   none

    EASIEST ACCIDENTS (1 of 1)

    1. Delete (inbox): score 3, too easy
       Intended: Star (inbox)
       Meant  Pressed  Slip      Cost  The computer
       s      a        neighbor     3  runs Delete (inbox)

    SUGGESTED KEYS

    1. Delete (inbox): use 'h' in place of 'a'
       It's harder to slip from Star (inbox) into an unwanted Delete (inbox).
       Accidents that are too easy: 1 before, 0 after.
       Change line 9 to: command Delete: h
    """
  expect run_on(source) == mended(report, safe: 4)
}

test "a safe set whose commands are kept exits with 0" {
  findings = """
    No accident is too easy (scoring less than 4).

    Command         Easiest accident  Confirmation
    Delete (inbox)  out of reach      none
    """
  expect run_on("{home_row}command Star: a\nkeep\ncommand Delete: j\nharmful\nkeep\n")
    == all_clear(findings, unnoticed: 1)
}

test "keep changes neither the exit code nor anything above the suggestions" {
  set_time_limit(120s)
  seed = each(2000..2060)
  (key_count, has_brushes) = (2 + seed % 3, seed % 2 == 0)
  plain = run_on(World(seed, key_count, has_brushes).source())
  kept = run_on(World(seed, key_count, has_brushes, has_kept: true).source())
  expect kept.exit_code == plain.exit_code and kept.stderr == ""
  expect kept.stdout.cut_text("SUGGESTED KEYS").0 == plain.stdout.cut_text("SUGGESTED KEYS").0
}

test "a keep with words after it, or under no command, exits with 2" {
  (star, message) = each(
    ("command Star: s\nkeep s", "line 5: write this as: keep"),
    ("keep\ncommand Star: s", "line 4: 'keep' belongs under a command"),
  )
  expect run_on("{home_row}{star}\ncommand Delete: d\nharmful\n") == refused("ann.keys, {message}")
}

test "when nothing helps, the advice names the kept command, and speaks only for the others" {
  source = """
    row 0 a b
    slip neighbor 1
    mode inbox
    command Delete: a
      harmful
    command Star: b a
      keep
    """
  report = """
    1 accident is too easy (scoring less than 2).

    Command         Easiest accident  Confirmation
    Delete (inbox)  score 1, 1 slip   none

    EASIEST ACCIDENTS (1 of 1)

    1. Delete (inbox): score 1, too easy
       Intended: Star (inbox)
       Meant  Pressed  Slip      Cost  The computer
       b      a        neighbor     1  runs Delete (inbox)
       a      a                        runs Delete (inbox)

    SUGGESTED KEYS

    Star (inbox) is marked 'keep', so no other keys were tried for it.
    Where what's shown involves other commands, no change of a single key in those helps
    without making something worse.
    """
  expect run_on(source) == unsafe(report)
}
