// What --top shows, and what the advice says of the accidents that it leaves out.
import server/scenarios
import ../main { example, hand, run_on, unsafe, weak_confirmation }

with scenarios

const no_keys_tried = "No keys were tried for the accidents, because --top 0 shows none."

test "--top shortens the list, but not the verdict" {
  run = run_on(hand + weak_confirmation, "--top {each(0, 1)}")
  expect run.exit_code == 1 and run.stdout.starts_with("3 accidents are too easy")
  expect not run.stdout.contains("2. Erase (mail): score")
}

test "--top 0 says that it tried no keys for the accidents" {
  source = "row 0 a s gap gap k\nslip neighbor 3\nmode inbox\ncommand Star: a\ncommand Delete: s\nharmful\n"
  report = """
    1 accident is too easy (scoring less than 4).

    Command         Easiest accident  Confirmation
    Delete (inbox)  score 3, 1 slip   none

    SUGGESTED KEYS

    {no_keys_tried}
    """
  expect run_on(source, "--top 0") == unsafe(report)
}

test "--top 0 doesn't say that no change helps, when --top 1 finds one" {
  source = example.utf8_lossy().replace("yes d", "yes 0")
  expect run_on(source, "--top 1").stdout
    .ends_with("No accident is too easy (scoring less than 5).\n")
  expect run_on(source, "--top 0").stdout.ends_with("SUGGESTED KEYS\n\n{no_keys_tried}\n")
}

test "--top 0 still says that no change mends a confirmation" {
  source = "row 0 a b\nslip double 2\nslip neighbor 2\nslip drop 2\nsafe 3\n"
    + "mode inbox\ncommand Delete: a\nharmful\nyes a a\nno b\n"
  report = """
    2 accidents are too easy (scoring less than 3).
    1 confirmation is no protection.

    Command         Easiest accident  Confirmation
    Delete (inbox)  score 2, 2 slips  NO PROTECTION: doubling gives 'a a'

    SUGGESTED KEYS

    No change of a single key in the commands involved helps with what's shown
    without making something worse.
    {no_keys_tried}
    """
  expect run_on(source, "--top 0") == unsafe(report)
}

test "the advice points to --top, if kept commands use it up" {
  source = """
    row 0 a s d f g h j
    slip neighbor 3
    unnoticed 0
    mode inbox
    command Star: a
      keep
    command Delete: s
      harmful
      keep
    mode bin
    command Restore: a
    command Empty: s
      harmful
    """
  report = """
    2 accidents are too easy (scoring less than 4).

    Command         Easiest accident  Confirmation
    Delete (inbox)  score 3, 1 slip   none
    Empty (bin)     score 3, 1 slip   none

    EASIEST ACCIDENTS (1 of 2)

    1. Delete (inbox): score 3, too easy
       Intended: Star (inbox)
       Meant  Pressed  Slip      Cost  The computer
       a      s        neighbor     3  runs Delete (inbox)

    SUGGESTED KEYS

    Star (inbox) is marked 'keep', so no other keys were tried for it.
    Delete (inbox) is marked 'keep', so no other keys were tried for it.
    To try keys for the accidents that aren't shown, use --top 2.
    """
  expect run_on(source, "--top 1") == unsafe(report)
}
