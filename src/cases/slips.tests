// How slips add up to an accident.
import server/scenarios
import ../main { all_clear, mended, run_on }

with scenarios

test "a brush's keys come in either order, at the most specific line's cost" {
  source = """
    row 0 a s
    slip brush 5
    slip brush s 4
    slip brush a 3
    slip brush a s 2
    safe 2
    unnoticed 0
    mode inbox
    command Open: a
    then reading
    command Delete: s
    harmful
    mode reading
    command Send: s
    harmful
    """
  findings = """
    No accident is too easy (scoring less than 2).

    Command         Easiest accident  Confirmation
    Delete (inbox)  score 2, 1 slip   none
    Send (reading)  score 2, 1 slip   none

    EASIEST ACCIDENTS (3 of 3)

    1. Delete (inbox): score 2
       Intended: Open (inbox)
       Meant  Pressed  Slip            Cost  The computer
              s        brushed with a     2  runs Delete (inbox)
       a      a                              runs Open (inbox)

    2. Send (reading): score 2
       Intended: Open (inbox)
       Meant  Pressed  Slip            Cost  The computer
       a      a                              runs Open (inbox)
              s        brushed with a     2  runs Send (reading)

    3. Send (reading): score 4
       Intended: Delete (inbox)
       Meant  Pressed  Slip            Cost  The computer
              a        brushed with s     4  runs Open (inbox)
       s      s                              runs Send (reading)
    """
  expect run_on(source) == all_clear(findings, unnoticed: 0)
}

test "a brushed key may be doubled into a yes before the meant key lands" {
  source = """
    row 0 s d gap n gap k
    slip brush s 3
    mode inbox
    command Open: s
    then reading
    command Delete: d
    harmful
    yes d
    no n
    mode reading
    command Close: n
    then inbox
    """
  report = """
    1 accident is too easy (scoring less than 4).
    1 confirmation is no protection.

    Command         Easiest accident  Confirmation
    Delete (inbox)  score 3, 2 slips  NO PROTECTION: doubling gives 'd'

    EASIEST ACCIDENTS (1 of 1)

    1. Delete (inbox): score 3, too easy
       Intended: Open (inbox)
       Meant  Pressed  Slip            Cost  The computer
              d        brushed with s     3  asks about Delete (inbox)
              d        doubled            0  runs Delete (inbox)
       s      s                              runs Open (inbox)
       Doubling into a yes costs 0: a confirmation gets no credit for that press.

    SUGGESTED KEYS

    1. Delete (inbox): say yes with 'k' in place of 'd'
       A doubled press can't give this answer.
       Accidents that are too easy: 1 before, 0 after.
       Change line 8 to: yes k
    """
  expect run_on(source) == mended(report, safe: 4)
}

test "a meant press has one brush at most, and a neighboring or spare press has none" {
  source = """
    row 0 a s d
    slip neighbor 1
    slip double s 1
    slip brush 1
    safe 9
    unnoticed 0
    mode inbox
    command Star: a
    command Delete: d
    harmful
    mode bin
    stray ignore
    command Restore: s
    command Empty: a d
    harmful
    """
  findings = """
    No accident is too easy (scoring less than 9).

    Command         Easiest accident  Confirmation
    Delete (inbox)  out of reach      none
    Empty (bin)     out of reach      none
    """
  expect run_on(source) == all_clear(findings, unnoticed: 0)
}
