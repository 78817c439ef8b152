# Notes

## Open questions about the spec
None.

## Rules that must always hold
1. The slips listed for an accident turn exactly what I meant to press into presses that run a
   harmful command more often than I meant to, and their costs add up to its score.
2. No accident is missed or made to look harder than it is, and the easiest come first.
3. A confirmation never counts as protection if a doubled press can answer it, or if one brush can
   both ask it and give its whole yes.
4. A mistake in my file is pointed out, and never passes for an all-clear. No key that I wrote is
   silently left out of the check.
5. However many of the suggestions I follow, in order, they never:
   - make two keys clash;
   - make an accident too easy, or easier if it's too easy already;
   - create a yes that makes a confirmation no protection, or turn a yes that doubling gives into
     one that brushing gives, or the other way around;
   - let a command that's typed the old way, with no slip, run a harmful one that wasn't meant;
   - change the keys or the answers of a command that I marked `keep`.
6. The report never says that no change helps with something that it didn't try to mend. If it says
   so, no allowed change to a command involved helps with any of what's shown.
7. `keep` excuses nothing: it changes neither the exit code nor the report above SUGGESTED KEYS.

## Other rules
These are the ones that neither SPEC.md nor README.md gives.

### The file
- Within a mode, or among a question's answers, no sequence may begin with another. Names of keys
  and modes are matched exactly, including their case.
- A file with no keyboard or no slips is refused. So is one with a control character other than a
  tab, or a line break other than LF or CR LF, even in a comment. So is one with a bare `#` after a
  line's words, even where a comment is allowed.

### Accidents
- The person may mean any command in any mode, whether or not another leads there. If it has a
  confirmation, they may mean to give any of its answers. A no leaves them in the same mode.
- Later commands are followed only while the computer isn't where the person thinks it is.
- A harmful command that was meant and only runs late is no accident.
- A press may land on a neighbor and then be doubled, and a brush's first key may be doubled before
  its second lands. Each spare press is a slip of its own, and is priced by the key that was hit.
- A doubled press toward a yes is free after an earlier slip even if the file gives no doubled
  presses. A brush only counts as that earlier slip from the brushed key's row on.
- One accident is listed for each first intent and each harm: the one with the lowest score, then
  the fewest commands, then the fewest slips. If several are that easy, any one is shown. Listed
  accidents that tie go by the order of the file.

### Confirmations
- A doubled press can answer a confirmation if a spare press can be the last of a yes (`y y`,
  `a y y`), or if spare presses turn a no into a yes (`d` asks, `yes d enter`, `no enter`). An
  accident still has to account for the yes's other keys. A doubled press that only says no doesn't
  count.
- A confirmation that's no protection fails the check, even on a harmless command.

### The advice
- A suggestion replaces one key or adds one at the end, and no line is changed twice in one report.
- Weak confirmations come first. Each gets a new yes, or if none will do, other keys to ask it or to
  say no.
- Each accident is tried with its own commands: those that are meant, asked about or run in it as
  it's printed. If a change leaves another way to the same harm, that way's other commands wait for
  the next check. If nothing at all comes of that, each is tried again with all the commands
  involved, which are those of the weak confirmations and of the listed accidents that are too easy.
- A change that ends the accident is preferred, then one that adds no press, that avoids keys like
  esc, that mends the most, that moves a harmless command, that uses a letter or a digit, and last
  the key that's farthest from anything destructive. A destructive key moves as far as it can from
  every key in use.
- The change that mends the most is the one that leaves the least shortfall below `safe`, summed
  over every accident that's too easy, even one that isn't shown or is between kept commands.
- If nothing is suggested, the kept commands are named in the order of the file. The advice then
  says that no change helps only of the other commands involved, and not at all if there are none.
