# steady

steady checks the keyboard shortcuts of someone with a hand tremor. You describe their keyboard,
their commands and the slips that they tend to make. It finds how few doubled, dropped, neighboring
or brushed presses turn a command that they meant into a harmful one, ranks the easiest accidents,
and suggests safer keys. It reads one file, and changes nothing.

## A first check

The file [examples/small.keys](examples/small.keys) describes one row of keys, a person who
sometimes hits the key next to the one they meant, and two commands that sit side by side:

    row 0 a s d f g h j
    slip neighbor 3

    mode inbox
      command Star: s
      command Delete: d
        harmful

Build the program, and run it on that file:

    stet build
    tmp/main examples/small.keys

It prints this report:

    1 accident is too easy (scoring less than 4).

    Command         Easiest accident  Confirmation
    Delete (inbox)  score 3, 1 slip   none

    EASIEST ACCIDENTS (1 of 1)

    1. Delete (inbox): score 3, too easy
       Intended: Star (inbox)
       Meant  Pressed  Slip      Cost  The computer
       s      d        neighbor     3  runs Delete (inbox)

    SUGGESTED KEYS

    1. Star (inbox): use 'j' in place of 's'
       It's harder to slip from Star (inbox) into an unwanted Delete (inbox).
       Accidents that are too easy: 1 before, 0 after.
       Change line 5 to: command Star: j

    Make the changes in order, as each counts on those before it. Then:
    No accident is too easy (scoring less than 4).

Each kind of slip has a cost, which is low if the person makes it often. An accident's score is the
sum of its slips' costs, so **a lower score is more dangerous.** By default, an accident is too easy
if it scores no more than the costliest slip. Here one slip is enough to delete, so the report
suggests moving Star.

Make that change in the file and run it again, and you get an *all-clear*: no accident is too easy,
and every confirmation counts as protection. A confirmation is no protection if a doubled press can
answer it, or if one [brush](#brushes) can both ask and answer it.

The exit code is 0 for an all-clear, 1 if an accident is too easy or a confirmation is no
protection, 2 for a mistake in the file or the options, and 3 if the report couldn't be written.

## What an all-clear doesn't cover

An all-clear says nothing about the slips that aren't looked for:
- **Any slip that the file gives no cost, such as one finger hitting two keys.** With no
  `slip brush` line, a set can pass with its yes right beside the key that asks.
- **Harm that comes more than `unnoticed` commands after the first slip.** By default, only the
  command with that slip and the next one are followed. Every all-clear ends by giving this limit.
  Do try a higher one: with its advice followed, [the mail example](examples/mail.keys) passes, but
  fails with `unnoticed 2`.
- **A doubled "next" that gets the wrong letter deleted.** What a command acts on isn't followed.
  To have a doubled "next" reported, mark that command as `harmful`.
- **A timeout.** A half-typed command or a question is taken to wait for the next key, however long
  that is.

## The definition file

Start from a copy of [examples/mail.keys](examples/mail.keys). Each line begins with a keyword, and
indenting is optional. A word that begins with `#` starts a comment, so call that key `hash`.

A `row`, `slip`, `command`, `yes` or `no` line can't carry a comment, since nothing could tell it
from a key. If any word on one begins with `#`, the file is refused. Give the comment a line of its
own.

| First, the person | |
|-|-|
| `row 0.5 a s gap enter:2` | A row of keys, from the top, set in by half a key. `:2` is a width, and `gap` is an empty place. Keys that touch, even at a corner, are neighbors. |
| `slip double 2` | The cost of a `double`, `drop`, `neighbor` or `brush` slip, from 1 to 1000000. Give common slips low costs, and leave out those that never happen. |
| `slip double enter 1` | A different cost for one key. |
| `slip neighbor s d 2` | The cost of hitting `d` in place of `s`. These two needn't touch. |
| `slip brush t y 1` | The cost of also hitting `y` when aiming at `t`. These needn't touch either. |
| `safe 5` | An accident that scores less is too easy. By default it's one more than the highest cost, so that no single slip may do harm. |
| `unnoticed 1` | How many more commands they may type before they notice a slip. It's 1 by default. |

| Then each mode | |
|-|-|
| `mode inbox` | Begins a mode. |
| `stray restart` | What a wrong key does to a half-typed command: `ignore` keeps waiting, `cancel` abandons the command, and `restart` (the default) also lets the key begin another. |
| `command Delete letter: x d` | Begins a command, and gives its keys in order. The lines below belong to it. |
| `harmful` | Running it by accident matters. |
| `keep` | Its keys and its answers stay as they are: [the advice leaves it alone](#keys-that-must-stay). |
| `then bin` | The mode that it leads to. By default it stays in this one. |
| `yes y`, `no n` | It asks for confirmation, and these keys answer. Give both, and repeat either line for each other answer that works. |
| `otherwise ignore` | Like `stray`, for a wrong key at the confirmation. It's `ignore` by default. |

**The first word after `row` is always its indent,** so `row 1 2 3` has no key `1`. For those three
keys, write `row 0 1 2 3`.

A key has one place. For a tall enter, put it in one row and leave a `gap` in the other. Then give
a `slip neighbor` line, in each direction, for each key that only touches the `gap`, and the same
for `slip brush` if the file has brushes:

    row 0     o p [ ] enter:1.5
    row 0.25  l ; ' hash gap:1.25
    row 0.75  , . / shift:1.75
    slip neighbor 3
    slip neighbor shift enter 3
    slip neighbor enter shift 3

## How many accidents it shows and mends

The report shows the 10 easiest accidents, and tries to mend the weak confirmations and those of
the 10 that are too easy. To choose another number, give `--top`, or `-n` for short:

    tmp/main examples/mail.keys --top 3

With `--top 0` it only tries to mend the confirmations.

**When it says that no change "helps with what's shown", that speaks only for the weak
confirmations, and the listed accidents that are too easy.** If it suggests nothing, and some that
are too easy aren't listed, it says so. Unless you gave `--top 0`, it ends with the `--top` that
would try them all.

## Keys that must stay

If a shortcut has been a habit for years, or the program won't let you change it, put `keep`
anywhere among that command's lines:

    command Star: s
      keep  # She knows this one by heart.
    command Delete: d
      harmful

The advice then chooses among the other commands involved, so here it moves Delete in place of Star.
`keep` covers the command's own keys, and every yes and no of its confirmation. Any command may have
it, harmful or not. It doesn't cover a command with the same name or keys in another mode. A kept
command's keys still count when judging how far away a new key is.

**`keep` excuses nothing.** The exit code and the report above SUGGESTED KEYS stay the same, so an
accident between kept commands, or a kept confirmation that's no protection, still fails the check.
If nothing is suggested, the advice names the kept commands involved, since taking `keep` off one
may let it find a change:

    Star (inbox) is marked 'keep', so no other keys were tried for it.

## Old habits

People go on typing a command the old way long after it has moved. So no change is suggested that
would let a command's old keys, with any of its old answers, run a harmful command that wasn't
meant, or run one twice. They may still ask about a harmful command, or run a harmless one.

**Keys that were given up before this check aren't known.** It only sees the file as it is now. If
you follow the advice and check again, the new advice may put a harmful command on a key that the
first advice freed, so compare it with what they used to type.

## Brushes

A finger that lands on a key's edge may press its neighbor too. That's a *brush*, and **it's only
looked for if the file gives it a cost.** `slip brush 3` gives one for every key, `slip brush t 2`
when aiming at `t`, and `slip brush t y 1` for one pair, in that direction. The most specific line
wins. A `slip neighbor` line doesn't imply a brush, nor the other way around.

The computer gets both keys, in either order, and either may be doubled. Each meant press has one
brush at most, and a dropped, neighboring, brushed or spare press has none. The brushed key has its
own row:

    Meant  Pressed  Slip            Cost  The computer
    t      t                              asks about Delete (photos)
           y        brushed with t     3  runs Delete (photos)
    n      n                              ignores it

A confirmation is no protection if it has a one-key yes that can be brushed together with the last
key that asks, whichever is aimed at, and at any cost. The report then says
`NO PROTECTION: brushing gives 'y'`, and looks for another key. Any other brush into a yes, from a
no or within a longer yes, is only an accident. Either way, the brush costs what its line gives.

## How long it takes

| 500 commands, on four cores | Without brushes | With `slip brush 3` |
|-|-|-|
| In 10 modes, as in [test/large.sh](test/large.sh) | about 1 second | about 3 seconds |
| The same, with `safe 8` in place of 5 | 3 seconds | 20 seconds |
| The same, with `unnoticed 2` | 30 seconds | 75 seconds |
| All in one mode, of two keys each | 25 seconds | 75 seconds |

The time grows quickly with `unnoticed`, and with how many slips fit under `safe`. With
`slip brush 1`, the first set takes 30 seconds. Where it finds nothing to suggest, it tries more
changes first, and that time grows with `--top`. A slow or busy machine may take two or three times
as long as these.

## How far to trust it

The proofs of the search begin with the definition as it was read, and stop before the report is
worded. They cover any run that finishes.

They only cover the accidents that are looked for: those made of slips that the file gives a cost,
which do harm within `unnoticed` more commands. Timeouts are left out, and so is what a command acts
on, as when a doubled "next" gets the wrong letter deleted. [src/ways.stet](src/ways.stet) says
exactly what counts, following [NOTES.md](NOTES.md).

**Proved**
- **No accident is missed or made to look harder than it is,** with any number of slips, and the
  lowest scores come first.
- **An all-clear means that no accident scores less than `safe`,** and that every confirmation
  counts as protection. Apart from `--help`, the exit code is only 0 if that's so, the file was
  accepted and the report was written.
- **An accident's score is the sum of its slips' costs,** and a correct press costs nothing. Each
  slip costs what the most specific `slip` line gives, or 0 if it's a doubled press toward a yes
  after an earlier slip. Each step's effect is what the computer does with that press.
- **A spare press never runs a command whose confirmation counts as protection,** whatever was typed
  before. Nor can spare presses turn a no into a yes while the question is waiting. They may still
  end the question and ask it again, so that a later key says yes. That counts as an accident, and
  the confirmation still counts as protection.
- A command with a confirmation runs only when its own question is given a whole yes.
- **One brush never both asks about and runs a command whose confirmation counts as protection,**
  whatever was typed before, and whichever key is aimed at or lands first.
- **The suggested changes leave each kept command as it was,** with its keys and all of its answers,
  however many of them are made. A command is read as kept just when `keep` is among its lines.
  Sorting the file's lines under their commands, and printing the changes, are only tested.
- A file is refused if its keys clash, or if it has no harmful command.
- A line that names keys is split into all of its words, or else refused, so none of it is dropped
  as a comment. Turning those words into keys is only tested.

**Checked on every run.** These checks are proved to be enough, and never to be skipped.
- Each accident is replayed before it's reported. Its slips turn exactly the intended presses into
  ones that run a harmful command more often than was meant, each spare press repeats the key just
  hit, each brush goes with a press of the key aimed at that has no other, and the score is the one
  that the search found. Otherwise the program stops.
- Each change is tried before it's suggested. It's dropped if it clashes, creates a yes that makes a
  confirmation no protection by doubling or by brushing, makes an accident too easy, or makes a
  too-easy one easier. It's also dropped if, with the earlier ones made, typing a command as the
  checked file has it, from its own mode and with no slip, would run a harmful command that wasn't
  meant. So it's safe to stop after any of the suggestions, if they're followed in order.

**Only tested.** Most of these tests use small random sets, with and without brushes.
- **That the search finishes, that its accidents pass the replay, and how ties are ranked.** Its
  accidents are compared with those of a separate, slow model that tries every placing of every
  slip.
- **The report's wording.** The printed slips, scores, verdict and exit code are read back and
  checked by that model, and whole reports are compared with ones that are written out in the tests.
- **That a sound confirmation isn't flagged.** The model tries to double or brush its way into each
  yes, and has to agree.
- **That the suggestions help, and that their printed lines and counts are right.** Tests edit the
  file as the advice says, one line at a time, and check it afresh. They also check that each
  accident is compared with the same intent's before the change.
- **That a helpful change is found if there is one.** When the advice says that no change helps,
  tests try every one-key change to the commands involved against all that's shown. The advice also
  has to name the kept commands involved, and own up to the accidents that `--top` left out.
- **That the commands involved are those in the accidents as printed.** Tests read them from the
  report, and compare them with the commands that the advice moves or names.
- **That of the changes that are otherwise as good, the one that mends the most is suggested.** Each
  of the others is ranked by a whole new search. Changes are chosen one at a time, so they may not
  be the fewest possible.
- **That `keep` changes neither the exit code nor the report above SUGGESTED KEYS.** The same sets
  are checked with it and without it, including one of 500 commands. Keeping the commands that the
  advice leaves alone has to give the same suggestions, too.
- **The rest of reading the file, including where each key lies.** A wrong, missing or extra word on
  any line has to be refused with that line's number. A key that's named by any ASCII sign, anywhere
  on a line, has to be read as that key or else refused. A damaged file mustn't cause a crash.
