// When a set passes, and what the report then says.
import server/scenarios
import ../main { all_clear, example, hand, run_on, weak_confirmation }

with scenarios

test "a safe set exits with 0" {
  findings = """
    No accident is too easy (scoring less than 2).

    Command       Easiest accident  Confirmation
    Erase (mail)  out of reach      needs a fresh press
    """
  expect run_on("row 0 d y n\nslip double 1\nmode mail\ncommand Erase: d\nharmful\nyes y\nno n")
    == all_clear(findings, unnoticed: 1)
}

test "an accident that scores exactly the safe score isn't too easy" {
  (safe, exit_code) = each((2, 0), (3, 1))
  expect run_on("safe {safe}\n{hand}command Erase: d\nharmful").exit_code == exit_code
}

test "a weak confirmation is never an all-clear, whatever the scores" {
  expect run_on("safe 1\n{hand}{weak_confirmation}").exit_code == 1
}

test "an all-clear says how far it looked" {
  source = """
    row 0 a gap s gap d
    slip drop 1
    mode inbox
    command Open: a
      then letter
    command Bin: s
      then bin
    mode letter
    command Reply: s
      then reply
    mode reply
    command Save draft: d
    mode bin
    command Empty: d
      harmful
    """
  findings = """
    No accident is too easy (scoring less than 2).

    Command      Easiest accident  Confirmation
    Empty (bin)  out of reach      none
    """
  expect run_on(source) == all_clear(findings, unnoticed: 1)
}

test "the mended example's all-clear points to the setting that fails it" {
  source = example.utf8_lossy().replace("yes d", "yes 0").replace("Reply: enter", "Reply: m")
  run = run_on(source)
  expect run.exit_code == 0 and run.stdout.ends_with(all_clear("", unnoticed: 1).stdout)
  expect run_on(source.replace("unnoticed 1", "unnoticed 2")).exit_code == 1
}
