// How slips add up to an accident.
import server/scenarios
import ../main { all_clear, mended, run_on }

with scenarios

test "a brush's keys come in either order, at the most specific line's cost" {
  source = """
    row 0 a s
    slip brush 5
    slip brush s 4
    slip brush a 3
    slip brush a s 2
    safe 2
    unnoticed 0
    mode inbox
    command Open: a
    then reading
    command Delete: s
    harmful
    mode reading
    command Send: s
    harmful
    """
  findings = """
    No accident is too easy (scoring less than 2).

    Command         Easiest accident  Confirmation
    Delete (inbox)  score 2, 1 slip   none
    Send (reading)  score 2, 1 slip   none

    EASIEST ACCIDENTS (3 of 3)

    1. Delete (inbox): score 2
       Intended: Open (inbox)
       Meant  Pressed  Slip            Cost  The computer
              s        brushed with a     2  runs Delete (inbox)
       a      a                              runs Open (inbox)

    2. Send (reading): score 2
       Intended: Open (inbox)
       Meant  Pressed  Slip            Cost  The computer
       a      a                              runs Open (inbox)
              s        brushed with a     2  runs Send (reading)

    3. Send (reading): score 4
       Intended: Delete (inbox)
       Meant  Pressed  Slip            Cost  The computer
              a        brushed with s     4  runs Open (inbox)
       s      s                              runs Send (reading)
    """
  expect run_on(source) == all_clear(findings, unnoticed: 0)
}

test "a brushed key may be doubled into a yes before the meant key lands" {
  source = """
    row 0 s d gap n gap k
    slip brush s 3
    mode inbox
    command Open: s
    then reading
    command Delete: d
    harmful
    yes d
    no n
    mode reading
    command Close: n
    then inbox
    """
  report = """
    1 accident is too easy (scoring less than 4).
    1 confirmation is no protection.

    Command         Easiest accident  Confirmation
    Delete (inbox)  score 3, 2 slips  NO PROTECTION: doubling gives 'd'

    EASIEST ACCIDENTS (1 of 1)

    1. Delete (inbox): score 3, too easy
       Intended: Open (inbox)
       Meant  Pressed  Slip            Cost  The computer
              d        brushed with s     3  asks about Delete (inbox)
              d        doubled            0  runs Delete (inbox)
       s      s                              runs Open (inbox)
       Doubling into a yes costs 0: a confirmation gets no credit for that press.

    SUGGESTED KEYS

    1. Delete (inbox): say yes with 'k' in place of 'd'
       A doubled press can't give this answer.
       Accidents that are too easy: 1 before, 0 after.
       Change line 8 to: yes k
    """
  expect run_on(source) == mended(report, safe: 4)
}

test "a meant press has one brush at most, and a neighboring or spare press has none" {
  source = """
    row 0 a s d
    slip neighbor 1
    slip double s 1
    slip brush 1
    safe 9
    unnoticed 0
    mode inbox
    command Star: a
    command Delete: d
    harmful
    mode bin
    stray ignore
    command Restore: s
    command Empty: a d
    harmful
    """
  findings = """
    No accident is too easy (scoring less than 9).

    Command         Easiest accident  Confirmation
    Delete (inbox)  out of reach      none
    Empty (bin)     out of reach      none
    """
  expect run_on(source) == all_clear(findings, unnoticed: 0)
}

test "a dropped press leaves the next command in the wrong mode" {
  source = """
    row 0 o gap d gap gap k
    slip drop o 4
    mode inbox
    command Open: o
      then letter
      keep
    command Delete all: d
      harmful
    mode letter
    command Down: d
    """
  report = """
    1 accident is too easy (scoring less than 5).

    Command             Easiest accident  Confirmation
    Delete all (inbox)  score 4, 1 slip   none

    EASIEST ACCIDENTS (1 of 1)

    1. Delete all (inbox): score 4, too easy
       Intended: Open (inbox), then Down (letter)
       Meant  Pressed  Slip     Cost  The computer
       o               dropped     4  sees nothing
       d      d                       runs Delete all (inbox)

    SUGGESTED KEYS

    1. Down (letter): use 'k' in place of 'd'
       It's harder to slip from Open (inbox) into an unwanted Delete all (inbox).
       Accidents that are too easy: 1 before, 0 after.
       Change line 10 to: command Down: k
    """
  expect run_on(source, "-n 1") == mended(report, safe: 5)
}

test "with stray cancel, a wrong key abandons a command, and its last key runs another" {
  source = """
    row 0 a s gap d gap gap k
    slip neighbor a s 2
    unnoticed 0
    mode inbox
    stray cancel
    command Archive: k a d
      keep
    command Delete: d
      harmful
    """
  report = """
    1 accident is too easy (scoring less than 3).

    Command         Easiest accident  Confirmation
    Delete (inbox)  score 2, 1 slip   none

    EASIEST ACCIDENTS (1 of 1)

    1. Delete (inbox): score 2, too easy
       Intended: Archive (inbox)
       Meant  Pressed  Slip      Cost  The computer
       k      k                        waits for more
       a      s        neighbor     2  abandons what was begun
       d      d                        runs Delete (inbox)

    SUGGESTED KEYS

    1. Delete (inbox): use 's' in place of 'd'
       It's harder to slip from Archive (inbox) into an unwanted Delete (inbox).
       Accidents that are too easy: 1 before, 0 after.
       Change line 8 to: command Delete: s
    """
  expect run_on(source) == mended(report, safe: 3)
}

test "a yes that slips into a no leaves the next command in the wrong mode" {
  source = """
    row 0 d gap y n gap s gap k
    slip neighbor y n 2
    safe 2
    mode inbox
    command Sort: s
      then list
      yes y
      no n
    command Delete: d
      harmful
    mode list
    command Down: d
    """
  findings = """
    No accident is too easy (scoring less than 2).

    Command         Easiest accident  Confirmation
    Sort (inbox)    not harmful       needs a fresh press
    Delete (inbox)  score 2, 1 slip   none

    EASIEST ACCIDENTS (1 of 1)

    1. Delete (inbox): score 2
       Intended: Sort (inbox), then Down (list)
       Meant  Pressed  Slip      Cost  The computer
       s      s                        asks about Sort (inbox)
       y      n        neighbor     2  calls off Sort (inbox)
       d      d                        runs Delete (inbox)
    """
  expect run_on(source) == all_clear(findings, unnoticed: 1)
}
