# Reviews

## 2027-01-08, at 777485e

One bug, in the advice. No wrong score, verdict or exit code was found, and no panic.

### What was tried
- 3,000 random sets against a model written for this review, with all four slips, several modes,
  answers and kept commands. The scores agreed. Following the printed advice gave the printed counts
  and verdict, and moved no kept command. Taking out `keep` changed nothing above SUGGESTED KEYS.
- Random sets with every command kept, to compare the commands that the advice names with those in
  the accidents shown. They differed in 45 of 4,816 unsafe sets, which led to the bug below.
- `keep` misplaced, repeated and commented; odd names and lengths; a byte order mark; text that
  isn't UTF-8; an empty file; the same file twice; a pipe as the file; a full or closed output; the
  largest `safe`, `unnoticed` and `--top`; and times on sets of 60 to 100 commands.

### Bug: the advice may skip a command that's in the accident shown

    row 0 a s d f
    slip neighbor 3
    slip drop 3
    mode m
    command Erase: d a
      harmful
      keep
      then other
    command Open: a s
      then other
    command Star: a f
      keep
    mode other

The report's one accident is `Intended: Star (m), then Open (m)`, which runs Erase for a score of 3.

**The right answer** is to move Open, which is meant in that accident and isn't kept. The ticket
says that the advice "chooses among the changes to the other commands involved", and NOTES.md counts
a command that's meant as involved. With `command Open: a d`, the file gets an all-clear.

**The program** suggests nothing, and says only that Erase and Star are marked `keep`. So a helper
thinks that they must give up a kept key, or live with the accident.

It can also say that no change helps, of a command that it never tried, which rule 8 forbids:

    row 0 a s d f
    slip neighbor 3
    slip drop 3
    slip brush 2
    safe 5
    mode m
    command Erase: f a
      harmful
      keep
    command Open: f s
      keep
      then other
    command Bin: s d
      then other
    command Star: f d
    mode other

Accident 3 is `Intended: Star (m), then Bin (m)`, and the advice ends "Where what's shown involves
other commands, no change of a single key in those helps without making something worse." But with
`command Bin: d d`, accident 2 is no longer too easy, and nothing gets worse. With every command
kept, Bin isn't named among those involved. The reverse happens too: the advice may name a kept
command that's in none of the too-easy accidents shown.

### For the owner to decide
1. **One slip can do harm in a set that gets an all-clear, if it takes two more commands.** This set
   exits with 0, and calls Empty "out of reach". But if `a` is dropped from Open, Reply, Save draft,
   the bin is emptied, and `unnoticed 2` reports that with a score of 1. It follows from the default
   of `unnoticed 1`, which the report never mentions. Should it?

       row 0 a gap s gap d
       slip drop 1
       mode inbox
       command Open: a
         then letter
       command Bin: s
         then bin
       mode letter
       command Reply: s
         then reply
       mode reply
       command Save draft: d
       mode bin
       command Empty: d
         harmful

2. **Accidents between kept commands use up `--top`.** With ten of those first, an eleventh that one
   change would mend gets no advice, however often the check is run. `--top 11` finds the change,
   but the report only names the kept commands. Should it point to `--top`?
3. **A confirmation that only brushing defeats does add to a score,** though NOTES.md says that one
   that's no protection adds nothing. Take Star on `r`, Delete on `t` with `yes y` and `no n`,
   `slip neighbor r t 1` and `slip brush t y 3`. Star into Delete scores 4, and not 1. That follows
   the ticket on brushes, and the check still fails, so the note may be what's wrong.
4. **A small set can take minutes.** 60 commands of three keys each, half of them kept, with the
   mail example's slips and `safe 7`, took 36 seconds with `unnoticed 2`, and 2 minutes with 3.
5. Two gaps that you've already accepted still give an all-clear, as README.md warns: a yes beside
   the key that asks when there's no `slip brush` line, and `row 1 2 3` having no key `1`.

## 2027-01-08, at b181212

A second review of the same code. One more small bug, again in the advice. No wrong score, ranking
or verdict was found, and no panic. The bug and the questions above are still open.

### What was tried
- 4,000 random sets against a new model, for what the first review left out: that each accident
  shown has the fewest commands and slips, and that ties go by the order of the file. All agreed.
- On 1,870 of those, the first suggestion against every allowed change, in NOTES.md's order of
  preference. It was wrong in 3, all by the bug below.
- About 50,000 random sets, on keyboards and keypads, for what the advice does with the keys that it
  frees. That led to the first two questions below.
- A mail program of 86 commands on a full keyboard: 2 seconds, or 7 with `safe 8` or `unnoticed 3`.
  Following the advice three times gave an all-clear. Also a yes of 38 presses, and `unnoticed 100`
  with 14 harmful commands and `--top 0`, each in under a second.
- The mail example cut short at every byte (never an all-clear), joined to itself, with CR LF, in
  UTF-16 and through a link; a loop of links; the report piped back in; and odd options.

### Bug: the advice doesn't always prefer the change that mends the most

    row 0 a s d f g h j k l
    slip neighbor 3
    mode inbox
    command Delete: d
      harmful
    command Send: f
      harmful
    command Star: s

Three accidents are too easy, each with a score of 3: Delete into Send, Send into Delete, and Star
into Delete.

**The right answer** is one change, `command Delete: l`, which ends all three for an all-clear.
Of the changes that end the accident, add no press and avoid keys like esc, NOTES.md prefers the one
"that mends the most". README.md allows that the changes may not be the fewest, as they're chosen
one at a time, but here the very first choice breaks that order.

**The program** first moves Send to `l` ("3 before, 1 after"), and then Star to `h`. So she relearns
two shortcuts where one would do. It also moves both on the mail example's keyboard. With `keep`
under Star it moves Send and then Delete, though moving Delete alone is enough.

### For the owner to decide
1. **The advice may put a harmful command on the key that it has just taken from a harmless one,**
   and gives no warning. Here it moves Star from `e` to `p`, and then Delete from `w` to `e`, and
   says that no accident is too easy. Her old habit for Star now deletes, with no slip and no
   question. Delete on `r`, which she has never used, would also give an all-clear. This follows
   NOTES.md, which only avoids the keys still in use. It happened in 107 of 3,744 unsafe sets of 8
   to 24 one-key commands on a typing keyboard. Should a freed key come last, or get a warning?

       row 0 q w e r t y u i o p
       slip neighbor 3
       mode inbox
       command Star: e
       command Send: y
         harmful
       command Delete: w
         harmful
       command Quit: q
         harmful
         keep
       command Open: o

2. **In the same way, a question's old no may become its yes.** Here the advice has her say no to
   Delete with `4` in place of `+`, and then yes with `+` in place of `3`. It's rare: 4 of 5,042
   unsafe keypad sets. The advice may also pick `n` for a yes, or a key that says no to another
   question.

       row 0 7 8 9 -
       row 0 4 5 6 +
       row 0 1 2 3 enter
       slip brush 2
       mode inbox
       command Print: 1
         yes enter -
         no 2
       command Delete: 4
         harmful
         yes 5
         yes 3
         no +
       command Open: 9
       command Next: 3
         keep
