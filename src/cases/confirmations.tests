// Which confirmations are no protection, and how they are mended.
import server/scenarios
import ../main { all_clear, hand, mended, run_on }

with scenarios

test "a yes that ends with one key twice is no protection, however it begins" {
  run = run_on("safe 1\n{hand}command Erase: d\nharmful\nyes a y y\nno a y n")
  expect run.exit_code == 1 and run.stdout.contains("NO PROTECTION: doubling gives 'a y y'")
}

test "a confirmation is no protection if a doubled press turns its no into a yes" {
  (yes, no) = each(("d y", "y"), ("d y", "n y"), ("y y a", "y a"))
  run = run_on("safe 1\n{hand}command Erase: d\nharmful\nyes {yes}\nno {no}")
  expect run.exit_code == 1 and run.stdout.contains("NO PROTECTION: doubling gives '{yes}'")
}

test "a confirmation that one brush both asks and answers is no protection" {
  source = """
    row 0 t y gap n gap k
    slip brush 3
    mode photos
    command Delete: t
    harmful
    yes y
    no n
    """
  report = """
    1 accident is too easy (scoring less than 4).
    1 confirmation is no protection.

    Command          Easiest accident  Confirmation
    Delete (photos)  score 3, 1 slip   NO PROTECTION: brushing gives 'y'

    EASIEST ACCIDENTS (2 of 2)

    1. Delete (photos): score 3, too easy
       Intended: Saying no to Delete (photos)
       Meant  Pressed  Slip            Cost  The computer
       t      t                              asks about Delete (photos)
              y        brushed with t     3  runs Delete (photos)
       n      n                              ignores it

    2. Delete (photos): score 6
       Intended: Delete (photos)
       Meant  Pressed  Slip            Cost  The computer
       t      t                              asks about Delete (photos)
              y        brushed with t     3  runs Delete (photos)
              t        brushed with y     3  asks about Delete (photos)
       y      y                              runs Delete (photos)

    SUGGESTED KEYS

    1. Delete (photos): say yes with 'k' in place of 'y'
       One finger can't both ask and give this answer.
       Accidents that are too easy: 1 before, 0 after.
       Change line 6 to: yes k
    """
  expect run_on(source) == mended(report, safe: 4)
}

test "a brush from a no, or within a longer yes, is only an accident" {
  source = """
    row 0 d gap y u gap e r gap k
    slip brush u 3
    slip brush e 3
    safe 3
    unnoticed 0
    mode inbox
    command Delete: d
    harmful
    yes y
    no u
    command Empty: e
    harmful
    yes r k
    no u
    """
  findings = """
    No accident is too easy (scoring less than 3).

    Command         Easiest accident  Confirmation
    Delete (inbox)  score 3, 1 slip   needs a fresh press
    Empty (inbox)   out of reach      needs a fresh press

    EASIEST ACCIDENTS (1 of 1)

    1. Delete (inbox): score 3
       Intended: Saying no to Delete (inbox)
       Meant  Pressed  Slip            Cost  The computer
       d      d                              asks about Delete (inbox)
              y        brushed with u     3  runs Delete (inbox)
       u      u                              ignores it
    """
  expect run_on(source) == all_clear(findings, unnoticed: 0)
}

test "yeses that doubling and brushing give are mended in the order of the file" {
  source = """
    row 0 d f gap n gap j gap gap k
    slip brush 3
    safe 3
    mode inbox
    command Delete: d
    harmful
    yes f
    yes d
    no n
    """
  report = """
    No accident is too easy (scoring less than 3).
    1 confirmation is no protection.

    Command         Easiest accident  Confirmation
    Delete (inbox)  score 3, 1 slip   NO PROTECTION: doubling gives 'd'; brushing gives 'f'

    SUGGESTED KEYS

    1. Delete (inbox): say yes with 'k' in place of 'f'
       One finger can't both ask and give this answer.
       Accidents that are too easy: 0 before, 0 after.
       Change line 7 to: yes k

    2. Delete (inbox): say yes with 'j' in place of 'd'
       A doubled press can't give this answer.
       Accidents that are too easy: 0 before, 0 after.
       Change line 8 to: yes j
    """
  expect run_on(source, "--top 0") == mended(report, safe: 3)
}

test "a suggested yes can't be brushed with the key that asks, at any cost" {
  source = """
    row 0 d gap n gap j gap gap k
    slip double 2
    slip brush k d 9
    safe 3
    mode inbox
    command Delete: d
    harmful
    yes d
    no n
    """
  report = """
    2 accidents are too easy (scoring less than 3).
    1 confirmation is no protection.

    Command         Easiest accident  Confirmation
    Delete (inbox)  score 2, 1 slip   NO PROTECTION: doubling gives 'd'

    SUGGESTED KEYS

    1. Delete (inbox): say yes with 'j' in place of 'd'
       A doubled press can't give this answer.
       Accidents that are too easy: 2 before, 0 after.
       Change line 8 to: yes j
    """
  expect run_on(source, "--top 0") == mended(report, safe: 3)
}

test "if no other yes will do, the key that asks is changed" {
  source = """
    row 0 d gap n
    slip drop 1
    safe 1
    unnoticed 0
    mode inbox
    command Delete: d
      harmful
      yes d
      no n
    """
  report = """
    No accident is too easy (scoring less than 1).
    1 confirmation is no protection.

    Command         Easiest accident  Confirmation
    Delete (inbox)  out of reach      NO PROTECTION: doubling gives 'd'

    SUGGESTED KEYS

    1. Delete (inbox): use 'n' in place of 'd'
       A doubled press can't give the yes on line 8.
       Accidents that are too easy: 0 before, 0 after.
       Change line 6 to: command Delete: n
    """
  expect run_on(source) == mended(report, safe: 1)
}
