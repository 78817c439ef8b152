# steady

Checks the keyboard shortcuts of someone with a hand tremor. It finds how few doubled, dropped or
neighboring presses turn a command that they meant into a harmful one, ranks the easiest accidents,
and suggests safer keys. It reads one file, and changes nothing.

    stet build
    tmp/main examples/mail.keys
    tmp/main examples/mail.keys --top 3

`--top` is how many accidents it shows and tries to mend (10 by default). With `--top 0` it only
tries to mend the confirmations. Here are an accident and a suggestion from the first report:

    4. Delete letter (inbox): score 2, too easy
       Intended: Star letter (inbox)
       Meant  Pressed  Slip      Cost  The computer
       s      d        neighbor     2  asks about Delete letter (inbox)
              d        doubled      0  runs Delete letter (inbox)
       Doubling into a yes costs 0: a confirmation gets no credit for that press.

    2. Reply (reading): use 'm' in place of 'enter'
       It's harder to slip from Reply (reading) into an unwanted Send reply (reply).
       Accidents that are too easy: 5 before, 0 after.
       Change line 35 to: command Reply: m

An accident's score is the sum of its slips' costs, so **a lower score is more dangerous.** The
exit code is 0 for an all-clear, 1 if an accident is too easy or a confirmation is no protection,
2 for a mistake in the file or the options, and 3 if the report couldn't be written.

**An all-clear doesn't cover these two slips, which aren't looked for:**
- **One finger hitting two keys.** A neighboring press is taken to replace the intended one, so a
  set can pass with its yes right beside the key that asks.
- **A doubled "next" that gets the wrong letter deleted.** What a command acts on isn't followed.
  To have a doubled "next" reported, mark that command as `harmful`.

## The definition file

Start from a copy of [examples/mail.keys](examples/mail.keys). Each line begins with a keyword, and
indenting is optional. A word that begins with `#` starts a comment, so call that key `hash`.

A `row`, `slip`, `command`, `yes` or `no` line can't carry a comment, since nothing could tell it
from a key. If any word on one begins with `#`, the file is refused. Give the comment a line of its
own.

| First, the person | |
|-|-|
| `row 0.5 a s gap enter:2` | A row of keys, from the top, set in by half a key. `:2` is a width, and `gap` is an empty place. Keys that touch, even at a corner, are neighbors. |
| `slip double 2` | The cost of a `double`, `drop` or `neighbor` slip, from 1 to 1000000. Give common slips low costs, and leave out those that never happen. |
| `slip double enter 1` | A different cost for one key. |
| `slip neighbor s d 2` | The cost of hitting `d` in place of `s`. These two needn't touch. |
| `safe 5` | An accident that scores less is too easy. By default it's one more than the highest cost, so that no single slip may do harm. |
| `unnoticed 1` | How many more commands they may type before they notice a slip. It's 1 by default. |

| Then each mode | |
|-|-|
| `mode inbox` | Begins a mode. |
| `stray restart` | What a wrong key does to a half-typed command: `ignore` keeps waiting, `cancel` abandons the command, and `restart` (the default) also lets the key begin another. |
| `command Delete letter: x d` | Begins a command, and gives its keys in order. The lines below belong to it. |
| `harmful` | Running it by accident matters. |
| `then bin` | The mode that it leads to. By default it stays in this one. |
| `yes y`, `no n` | It asks for confirmation, and these keys answer. Give both, and repeat either line for each other answer that works. |
| `otherwise ignore` | Like `stray`, for a wrong key at the confirmation. It's `ignore` by default. |

A key has one place. For a tall enter, put it in one row and leave a `gap` in the other. Then give
a `slip neighbor` line, in each direction, for each key that only touches the `gap`:

    row 0     o p [ ] enter:1.5
    row 0.25  l ; ' hash gap:1.25
    row 0.75  , . / shift:1.75
    slip neighbor 3
    slip neighbor shift enter 3
    slip neighbor enter shift 3

On four cores, 500 commands take about 2 seconds, or about 45 with `unnoticed 2`. The time
grows quickly with `unnoticed` and `safe`: 100 commands take about a minute with `unnoticed 10`.

## How far to trust it

The proofs of the search begin with the definition as it was read, and stop before the report is
worded. They cover any run that finishes.

**Proved**
- **No accident is missed or made to look harder than it is,** with any number of slips, and the
  lowest scores come first. [src/ways.stet](src/ways.stet) says what counts as an accident. It
  follows [NOTES.md](NOTES.md), so it leaves out two keys hit at once, timeouts, and what a command
  acts on.
- **An all-clear means that the set is safe from the slips that are looked for,** which leave out
  one finger hitting two keys, and a doubled "next" that gets the wrong letter deleted. Apart from
  `--help`, the exit code is only 0 if the file was accepted, no accident scores less than `safe`,
  every confirmation counts as protection, and the report was written.
- **An accident's score is the sum of its slips' costs,** and a correct press costs nothing. Each
  slip costs what the most specific `slip` line gives, or 0 if it's a doubled press toward a yes
  after an earlier slip. Each step's effect is what the computer does with that press.
- **A spare press never runs a command whose confirmation counts as protection,** whatever was typed
  before. Nor can spare presses turn a no into a yes, unless one abandons the question and it's
  asked again, which is listed as an accident. A command with a confirmation runs only when its own
  question is given a whole yes.
- A file is refused if its keys clash, or if it has no harmful command.
- A line that names keys is split into all of its words, or else refused, so none of it is dropped
  as a comment. Turning those words into keys is only tested.

**Checked on every run.** These checks are proved to be enough, and never to be skipped.
- Each accident is replayed before it's reported. Its slips turn exactly the intended presses into
  ones that run a harmful command more often than was meant, each spare press repeats the key just
  hit, and the score is the one that the search found. Otherwise the program stops.
- Each change is tried before it's suggested. It's dropped if it clashes, lets doubling give a yes
  that it couldn't before, makes an accident too easy, or makes a too-easy one easier. So it's
  safe to stop after any of the suggestions, if they're followed in order.

**Only tested**
- That the search finishes, that its accidents pass the replay, and how ties are ranked. A separate
  model tries every placing of every slip on 600 small random sets, which have several rows, costs
  for single keys and pairs, missing kinds of slip and several answers.
- The report's wording. On 100 more sets, the printed slips, scores, verdict and exit code are read
  back and checked by that model.
- That a sound confirmation isn't flagged. The model judges those of 1,000 random sets.
- That suggestions are found, that they help, that an accident is compared with the same intent's
  before the change, and that the printed lines and counts are right. Tests follow the printed
  advice on 160 random sets. On 400 more, when it says that no change helps, they try every change
  to the commands involved, with `--top` from 0 to 2. Changes are chosen one at a time, so may not
  be the fewest possible.
- The rest of reading the file, including where each key lies. Tests put a wrong, missing or extra
  word on each line of 20 random files, and name a key by each ASCII sign in 60 more. In 6, they
  put each sign at each place on every line that names keys.
