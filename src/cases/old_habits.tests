// The advice never lets a command's old keys do harm.
import server/scenarios
import ../main { mended, run_on }

with scenarios

test "Delete isn't put on the key that Star has just left" {
  source = """
    row 0 q w e r t y u i o p
    slip neighbor 3
    mode inbox
    command Star: e
    command Send: y
      harmful
    command Delete: w
      harmful
    command Quit: q
      harmful
      keep
    command Open: o
    """
  report = """
    3 accidents are too easy (scoring less than 4).

    Command         Easiest accident  Confirmation
    Send (inbox)    out of reach      none
    Delete (inbox)  score 3, 1 slip   none
    Quit (inbox)    score 3, 1 slip   none

    EASIEST ACCIDENTS (3 of 3)

    1. Delete (inbox): score 3, too easy
       Intended: Star (inbox)
       Meant  Pressed  Slip      Cost  The computer
       e      w        neighbor     3  runs Delete (inbox)

    2. Quit (inbox): score 3, too easy
       Intended: Delete (inbox)
       Meant  Pressed  Slip      Cost  The computer
       w      q        neighbor     3  runs Quit (inbox)

    3. Delete (inbox): score 3, too easy
       Intended: Quit (inbox)
       Meant  Pressed  Slip      Cost  The computer
       q      w        neighbor     3  runs Delete (inbox)

    SUGGESTED KEYS

    1. Star (inbox): use 'p' in place of 'e'
       It's harder to slip from Star (inbox) into an unwanted Delete (inbox).
       Accidents that are too easy: 3 before, 2 after.
       Change line 4 to: command Star: p

    2. Delete (inbox): use 'r' in place of 'w'
       It's harder to slip from Delete (inbox) into an unwanted Quit (inbox).
       Accidents that are too easy: 2 before, 0 after.
       Change line 7 to: command Delete: r
    """
  expect run_on(source) == mended(report, safe: 4)
}

test "Star isn't moved so that the end of its old keys deletes" {
  source = """
    row 0 a s d f g h j
    slip neighbor 3
    unnoticed 0
    mode inbox
    command Star: a j
    command Delete: j
      harmful
    """
  report = """
    1 accident is too easy (scoring less than 4).

    Command         Easiest accident  Confirmation
    Delete (inbox)  score 3, 1 slip   none

    EASIEST ACCIDENTS (1 of 1)

    1. Delete (inbox): score 3, too easy
       Intended: Star (inbox)
       Meant  Pressed  Slip      Cost  The computer
       a      s        neighbor     3  ignores it
       j      j                        runs Delete (inbox)

    SUGGESTED KEYS

    1. Delete (inbox): use 'f' in place of 'j'
       It's harder to slip from Star (inbox) into an unwanted Delete (inbox).
       Accidents that are too easy: 1 before, 0 after.
       Change line 6 to: command Delete: f
    """
  expect run_on(source) == mended(report, safe: 4)
}

test "a question's old no doesn't become its yes" {
  source = """
    row 0 7 8 9 -
    row 0 4 5 6 +
    row 0 1 2 3 enter
    slip brush 2
    mode inbox
    command Print: 1
      yes enter -
      no 2
    command Delete: 4
      harmful
      yes 5
      yes 3
      no +
    command Open: 9
    command Next: 3
      keep
    """
  report = """
    4 accidents are too easy (scoring less than 3).
    1 confirmation is no protection.

    Command         Easiest accident  Confirmation
    Print (inbox)   not harmful       needs a fresh press
    Delete (inbox)  score 2, 1 slip   NO PROTECTION: brushing gives '5'

    EASIEST ACCIDENTS (4 of 4)

    1. Delete (inbox): score 2, too easy
       Intended: Saying no to Delete (inbox)
       Meant  Pressed  Slip            Cost  The computer
       4      4                              asks about Delete (inbox)
              5        brushed with 4     2  runs Delete (inbox)
       +      +                              ignores it

    2. Delete (inbox): score 2, too easy
       Intended: Print (inbox), then Next (inbox)
       Meant  Pressed  Slip            Cost  The computer
              4        brushed with 1     2  asks about Delete (inbox)
       1      1                              ignores it
       enter  enter                          ignores it
       -      -                              ignores it
       3      3                              runs Delete (inbox)

    3. Delete (inbox): score 2, too easy
       Intended: Saying no to Print (inbox), then Next (inbox)
       Meant  Pressed  Slip            Cost  The computer
              4        brushed with 1     2  asks about Delete (inbox)
       1      1                              ignores it
       2      2                              ignores it
       3      3                              runs Delete (inbox)

    4. Delete (inbox): score 2, too easy
       Intended: Delete (inbox), then Next (inbox)
       Meant  Pressed  Slip            Cost  The computer
       4      4                              asks about Delete (inbox)
       5      5                              runs Delete (inbox)
              4        brushed with 5     2  asks about Delete (inbox)
       3      3                              runs Delete (inbox)

    SUGGESTED KEYS

    1. Delete (inbox): say yes with '6' in place of '5'
       One finger can't both ask and give this answer.
       Accidents that are too easy: 4 before, 3 after.
       Change line 11 to: yes 6

    2. Delete (inbox): say no with '4' in place of '+'
       It's harder to slip from Saying no to Delete (inbox) into an unwanted Delete (inbox).
       Accidents that are too easy: 3 before, 2 after.
       Change line 13 to: no 4

    3. Print (inbox): use '6' in place of '1'
       It's harder to slip from Print (inbox) into an unwanted Delete (inbox).
       Accidents that are too easy: 2 before, 1 after.
       Change line 6 to: command Print: 6

    4. Print (inbox): say no with '9' in place of '2'
       It's harder to slip from Saying no to Print (inbox) into an unwanted Delete (inbox).
       Accidents that are too easy: 1 before, 0 after.
       Change line 8 to: no 9
    """
  expect run_on(source) == mended(report, safe: 3)
}
