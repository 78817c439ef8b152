# Notes

## Open questions about the spec
None.

## Rules that must always hold
1. The slips listed for an accident turn exactly what I meant to press into presses that run a
   harmful command more often than I meant to.
2. The costs of an accident's slips add up to its score.
3. A confirmation never counts as protection if a doubled press can answer it, or if one brush can
   both ask it and give its whole yes.
4. No accident, with brushes or without, is missed or made to look harder than it is, and the
   easiest come first.
5. A suggested key never clashes with another, and never makes an accident too easy, or easier if
   it's too easy already.
6. A mistake in my file is pointed out, and never passes for an all-clear.
7. A key that I wrote in my file is never silently left out of the check.
8. The report never says that no change helps with something that it didn't try to mend. If it
   says so, no allowed change to a command involved helps with any of what's shown.
9. Following the advice never creates a yes that makes a confirmation no protection, by doubling or
   by brushing.
10. No suggestion changes the keys of a command that I marked `keep`, or any of its answers.
11. `keep` changes neither the exit code nor anything in the report above SUGGESTED KEYS.
12. However many of the suggestions I follow, typing a command the old way, with no slip, never runs
    a harmful command that wasn't meant.

## Other rules
- Once the person has slipped, a doubled press that goes toward a yes costs 0, even if their file
  gives no doubled presses. A brush into a yes costs what its line gives, even if that brush is what
  makes the confirmation no protection.
- A doubled press can answer a confirmation if a spare press can be the last of a yes (`y y`,
  `a y y`), or if spare presses turn a no into a yes (`d` asks, `yes d enter`, `no enter`). An
  accident still has to account for the yes's other keys. A doubled press that only says no doesn't
  count.
- A doubled press that abandons a question and asks it again (`d` asks, `yes y`, `no d y`,
  `otherwise restart`) is listed as an accident, and the confirmation still counts as protection.
- Brushing gives a yes if it's one key that the file lets be brushed together with the last key that
  asks, whichever is aimed at, and at any cost. Any other brush into a yes is only an accident.
- A neighboring press replaces the intended one. What a command acts on isn't followed.
- A brush adds a key just before or after the intended one. It's one slip, and always costs what its
  line gives. Each meant press has one at most, and a dropped, neighboring, brushed or spare press
  has none.
- Either key of a brush may be doubled, even the first before the second lands. A brush only counts
  as an earlier slip from the brushed key's row on.
- The person may mean any command in any mode, whether or not another leads there. If it has a
  confirmation, they may mean to give any of its answers, including a no.
- One accident is listed for each first intent and each harm: the one with the lowest score, then
  the fewest commands, then the fewest slips. If several are that easy, any one is shown. Listed
  accidents that tie go by the order of the file.
- A press may land on a neighbor and then be doubled. Each spare press is a slip of its own, and is
  priced by the key that was hit.
- Later commands are followed only while the computer isn't where the person thinks it is.
- A harmful command that was meant and only runs late is no accident.
- Nothing times out: a half-typed command or a question waits for the next key.
- A no leaves the person in the same mode.
- A confirmation that's no protection fails the check, even on a harmless command.
- Within a mode, or among a question's answers, no sequence may begin with another. Names of keys
  and modes are matched exactly, including their case.
- A file with no keyboard, no slips or no harmful command is refused. So is one with a control
  character other than a tab, or a line break other than LF or CR LF, even in a comment. So is one
  with a bare `#` after a line's words, even where a comment is allowed.
- Only the commands involved are changed: those that are meant, asked about or run in an accident as
  it's printed, and aren't kept. If a change leaves another way to the same harm, that way's other
  commands wait for the next check. A weak confirmation gets a new yes, or if none will do, other
  keys to ask it or to say no. A kept command's stays weak, and still fails the check.
- Each accident is tried with its own commands. If nothing at all comes of that, each is tried again
  with all the commands of the weak confirmations and of the listed accidents that are too easy.
- If nothing is suggested, the advice names the kept commands involved, in the order of the file,
  and says that no other keys were tried for them. It then says that no change helps only of the
  other commands involved, and not at all if there are none.
- A change that turns a yes that doubling gives into one that brushing gives, or the other way
  around, counts as creating such a yes, and isn't suggested.
- The old way to type a command is its keys and any one of its answers, as the checked file has
  them, from its own mode. That may still ask about a harmful command, or run that same command once
  if it wasn't a no. A change that lets it do any other harm counts as making something worse.
- Keys are only tried for weak confirmations, and for the listed accidents that are too easy. If
  `--top 0` suggests nothing, it says that no change helps only if a confirmation that isn't kept
  is no protection, and then that no keys were tried for the accidents only if one is too easy.
- A suggestion replaces one key or adds one at the end, and no line is changed twice in one report.
  Weak confirmations come first. A change that ends the accident is preferred, then one that adds no
  press, that avoids keys like esc, that mends the most, that moves a harmless command, that uses a
  letter or a digit, and last the key that's farthest from anything destructive. A destructive key
  moves as far as it can from every key in use. `keep` only takes changes out of this order: a kept
  command's keys and accidents still count in ranking the rest.
- The change that mends the most is the one that leaves the least shortfall below `safe`, summed
  over every accident in the set that's too easy, whether it's shown or not.
