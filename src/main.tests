// These tests run the real main on a simulated machine. So do those in cases/, which has a file for
// each topic, and uses the helpers here.
import server/scenarios { CommandResult, run_command, start_command }
import ./printed { check_report }
import ./worlds { World }

with scenarios

pub const example: [u8] = embed "../examples/mail.keys"

pub const hand = "row 0 a s d f g y n\nslip double 2\nslip neighbor 3\nunnoticed 0\nmode mail\n"
pub const weak_confirmation = "command Star: s\ncommand Erase: d\nharmful\nyes d\nno n"

// Runs the program on a file called ann.keys.
pub fn run_on(source: Str, options: Str = "") -> CommandResult {
  var result = CommandResult {}
  scenarios.run(main, autostart: false, files: [("ann.keys", source)], () => {
    result = run_command("ann.keys {options}")
  })

  result
}

// These are the ways that a run can end. Each adds the words that such a run always has.

pub fn all_clear(findings: Str, unnoticed: Int) -> CommandResult {
  stdout = """
    {findings}

    Harm was only looked for in the command with the first slip and {unnoticed} more.
    Raise 'unnoticed' in the file to look further.

    """
  CommandResult { stdout }
}

pub fn unsafe(report: Str) -> CommandResult { CommandResult { exit_code: 1, stdout: "{report}\n" } }

pub fn with_changes(report: Str, then: Str) -> CommandResult {
  unsafe("{report}\n\nMake the changes in order, as each counts on those before it. Then:\n{then}")
}

// The set is unsafe, and the suggestions leave nothing that's too easy.
pub fn mended(report: Str, safe: Int) -> CommandResult {
  with_changes(report, then: "No accident is too easy (scoring less than {safe}).")
}

pub fn refused(message: Str) -> CommandResult {
  CommandResult { exit_code: 2, stderr: "steady: {message}\n" }
}

test "an unsafe set gets a report, and exits with 1" {
  report = """
    3 accidents are too easy (scoring less than 4).
    1 confirmation is no protection.

    Command       Easiest accident  Confirmation
    Erase (mail)  score 2, 1 slip   NO PROTECTION: doubling gives 'd'

    EASIEST ACCIDENTS (3 of 3)

    1. Erase (mail): score 2, too easy
       Intended: Saying no to Erase (mail)
       Meant  Pressed  Slip     Cost  The computer
       d      d                       asks about Erase (mail)
              d        doubled     2  runs Erase (mail)
       n      n                       ignores it

    2. Erase (mail): score 2, too easy
       Intended: Erase (mail)
       Meant  Pressed  Slip     Cost  The computer
       d      d                       asks about Erase (mail)
       d      d                       runs Erase (mail)
              d        doubled     2  asks about Erase (mail)
              d        doubled     0  runs Erase (mail)
       Doubling into a yes costs 0: a confirmation gets no credit for that press.

    3. Erase (mail): score 3, too easy
       Intended: Star (mail)
       Meant  Pressed  Slip      Cost  The computer
       s      d        neighbor     3  asks about Erase (mail)
              d        doubled      0  runs Erase (mail)
       Doubling into a yes costs 0: a confirmation gets no credit for that press.

    SUGGESTED KEYS

    1. Erase (mail): say yes with 'g' in place of 'd'
       A doubled press can't give this answer.
       Accidents that are too easy: 3 before, 0 after.
       Change line 9 to: yes g
    """
  expect run_on(hand + weak_confirmation) == mended(report, safe: 4)
}

test "the printed accidents, the verdict and the exit code agree with the model" {
  set_time_limit(120s)
  seed = each(1000..1100)
  world = World(seed, 2 + seed % 4, has_brushes: each(false, true))
  run = run_on(world.source(), "--top 1000")
  expect run.exit_code == if check_report(world, run.stdout) { 0 } else { 1 }
}

test "a file that can't be read or understood exits with 2" {
  expect run_on(hand + "command Erase: q")
    == refused("ann.keys, line 6: the keyboard has no key 'q'")
  expect run_on("") == refused("ann.keys: there's no keyboard: begin with its 'row' lines")
  scenarios.run(main, autostart: false, () => {
    expect run_command("missing") == refused("missing: no such file or folder")
  })
}

test "a report that's lost exits with 3" {
  scenarios.run(main, autostart: false, files: [("ann.keys", hand + weak_confirmation)], () => {
    process = start_command("ann.keys")
    process.close_output()
    expect process.wait_for_exit(1m) == 3
  })
}
