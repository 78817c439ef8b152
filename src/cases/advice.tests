// Which commands the advice moves, and where to.
import server/scenarios
import ../main { example, mended, run_on, with_changes }

with scenarios

test "the example is mended by two changes" {
  stdout = run_on(example.utf8_lossy()).stdout
  expect stdout.starts_with("9 accidents are too easy (scoring less than 5).\n")
  expect stdout.contains("brushed with x")
  expect stdout.lines().filter(line => line.contains("Change line"))
    == ["   Change line 30 to: yes 0", "   Change line 35 to: command Reply: m"]
  expect stdout.ends_with("No accident is too easy (scoring less than 5).\n")
}

test "one change that mends every accident is preferred to two" {
  source = """
    row 0 a s d f g h j k l
    slip neighbor 3
    mode inbox
    command Delete: d
      harmful
    command Send: f
      harmful
    command Star: s
    """
  report = """
    3 accidents are too easy (scoring less than 4).

    Command         Easiest accident  Confirmation
    Delete (inbox)  score 3, 1 slip   none
    Send (inbox)    score 3, 1 slip   none

    EASIEST ACCIDENTS (3 of 3)

    1. Send (inbox): score 3, too easy
       Intended: Delete (inbox)
       Meant  Pressed  Slip      Cost  The computer
       d      f        neighbor     3  runs Send (inbox)

    2. Delete (inbox): score 3, too easy
       Intended: Send (inbox)
       Meant  Pressed  Slip      Cost  The computer
       f      d        neighbor     3  runs Delete (inbox)

    3. Delete (inbox): score 3, too easy
       Intended: Star (inbox)
       Meant  Pressed  Slip      Cost  The computer
       s      d        neighbor     3  runs Delete (inbox)

    SUGGESTED KEYS

    1. Delete (inbox): use 'l' in place of 'd'
       It's harder to slip from Delete (inbox) into an unwanted Send (inbox).
       Accidents that are too easy: 3 before, 0 after.
       Change line 4 to: command Delete: l
    """
  expect run_on(source) == mended(report, safe: 4)
}

test "a command in the accident as it's printed may move, though another's ties with it" {
  source = """
    row 0 a s d f
    slip neighbor 3
    slip drop 3
    mode m
    command Erase: d a
      harmful
      keep
      then other
    command Open: a s
      then other
    command Star: a f
      keep
    mode other
    """
  report = """
    1 accident is too easy (scoring less than 4).

    Command    Easiest accident  Confirmation
    Erase (m)  score 3, 1 slip   none

    EASIEST ACCIDENTS (1 of 1)

    1. Erase (m): score 3, too easy
       Intended: Star (m), then Open (m)
       Meant  Pressed  Slip      Cost  The computer
       a      a                        waits for more
       f      d        neighbor     3  waits for more
       a      a                        runs Erase (m)
       s      s                        ignores it

    SUGGESTED KEYS

    1. Open (m): use 'a d' in place of 'a s'
       It's harder to slip from Star (m) into an unwanted Erase (m).
       Accidents that are too easy: 1 before, 0 after.
       Change line 9 to: command Open: a d
    """
  expect run_on(source) == mended(report, safe: 4)
}

test "a command from one accident may move to mend another, if nothing else helps" {
  source = """
    row 0 a s d f
    slip neighbor 3
    slip drop 3
    slip brush 2
    safe 5
    mode m
    command Erase: f a
      harmful
      keep
    command Open: f s
      keep
      then other
    command Bin: s d
      then other
    command Star: f d
    mode other
    """
  report = """
    3 accidents are too easy (scoring less than 5).

    Command    Easiest accident  Confirmation
    Erase (m)  score 2, 1 slip   none

    EASIEST ACCIDENTS (3 of 3)

    1. Erase (m): score 2, too easy
       Intended: Open (m)
       Meant  Pressed  Slip            Cost  The computer
       f      f                              waits for more
              a        brushed with s     2  runs Erase (m)
       s      s                              waits for more

    2. Erase (m): score 4, too easy
       Intended: Erase (m), then Open (m)
       Meant  Pressed  Slip            Cost  The computer
       f      f                              waits for more
       a      a                              runs Erase (m)
              s        brushed with a     2  waits for more
       f      f                              waits for more
              a        brushed with s     2  runs Erase (m)
       s      s                              waits for more

    3. Erase (m): score 4, too easy
       Intended: Star (m), then Bin (m)
       Meant  Pressed  Slip            Cost  The computer
       f      f                              waits for more
       d      d                              runs Star (m)
              f        brushed with d     2  waits for more
              a        brushed with s     2  runs Erase (m)
       s      s                              waits for more
       d      d                              runs Bin (m)

    SUGGESTED KEYS

    1. Bin (m): use 'd d' in place of 's d'
       It's harder to slip from Erase (m) into an unwanted Erase (m).
       Accidents that are too easy: 3 before, 2 after.
       Change line 13 to: command Bin: d d
    """
  then = """
    2 accidents are too easy (scoring less than 5).
    Check the changed file again to see what's left.
    """
  expect run_on(source) == with_changes(report, then)
}

test "a press is added to a command that doubling runs twice" {
  source = """
    row 0 a s d f g h
    slip double 2
    mode inbox
    command Star: a
    command Delete: d
      harmful
    """
  report = """
    1 accident is too easy (scoring less than 3).

    Command         Easiest accident  Confirmation
    Delete (inbox)  score 2, 1 slip   none

    EASIEST ACCIDENTS (1 of 1)

    1. Delete (inbox): score 2, too easy
       Intended: Delete (inbox)
       Meant  Pressed  Slip     Cost  The computer
       d      d                       runs Delete (inbox)
              d        doubled     2  runs Delete (inbox)

    SUGGESTED KEYS

    1. Delete (inbox): use 'd h' in place of 'd'
       It's harder to slip from Delete (inbox) into an unwanted Delete (inbox).
       Accidents that are too easy: 1 before, 0 after.
       Change line 5 to: command Delete: d h
    """
  expect run_on(source) == mended(report, safe: 3)
}
