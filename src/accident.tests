import ./intents { all_intents }
import ./keyboard { KeyId }
import ./samples { define }

const s = KeyId(0)
const d = KeyId(1)
const n = KeyId(2)

const star = 0
const erase = 1
const refuse_to_erase = 2

fn replayed(intent: Int, moves: [Move]) -> Accident? {
  definition = define("""
    row 0 s d n; slip double 2; slip neighbor 3
    mode m; command Star: s; command Erase: d; harmful; yes d; no n
    """)
  Accident.replay(definition, [all_intents(definition)[intent]], moves, CommandId(1))
}

fn costs(intent: Int, moves: [Move]) -> List<Int>? {
  (try replayed(intent, moves)).steps.map(step => Int(step.cost))
}

test "a doubled press that answers a question raised by a slip is listed, and costs nothing" {
  expect costs(star, [:neighbor(s, d), :double(d)]) == [3, 0]
  expect replayed(star, [:neighbor(s, d), :double(d)])?.score == 3
}

test "the first slip always has its cost" {
  expect costs(refuse_to_erase, [:exact(d), :double(d), :exact(n)]) == [0, 2, 0]
}

test "doing harm twice is an accident, though doing it once was meant" {
  expect replayed(erase, [:exact(d), :exact(d)]) is none
  expect costs(erase, [:exact(d), :exact(d), :double(d), :double(d)]) == [0, 0, 2, 0]
}

test "a false account is rejected" {
  expect replayed(star, [:neighbor(s, d)]) is none                             // It's harmless.
  expect replayed(star, [:exact(d), :double(d)]) is none                       // d wasn't meant.
  expect replayed(star, [:exact(s), :double(d), :double(d)]) is none           // d wasn't just hit.
  expect replayed(refuse_to_erase, [:exact(d), :double(d)]) is none            // n is left out.
  expect replayed(refuse_to_erase, [:exact(d), :double(d), :drop(n)]) is none  // Nothing's dropped.
}

test "a brush is rejected unless it's the only one on a press that hit its key" {
  definition = define("""
    row 0 s d n; slip double 1; slip drop 1; slip neighbor 1; slip brush 1
    mode m; command Star: s; command Erase: d; harmful
    """)
  (early, late) = (Move.brush(s, d, :early), Move.brush(s, d, :late))
  accounts: List<(List<Move>, Bool)> = [
    ([early, :double(d), :exact(s)], true),
    ([:exact(s), :double(s), late], true),
    ([early, :exact(s), late], false),
    ([early, early, :exact(s)], false),
    ([:exact(s), late, late], false),
    ([:exact(s), early], false),
    ([late, :exact(s)], false),
    ([early, :drop(s)], false),
    ([:neighbor(s, d), late], false),
    ([:exact(s), :brush(n, d, :late)], false),
  ]
  for (moves, is_true) in accounts {
    accident = Accident.replay(definition, [all_intents(definition)[star]], moves, CommandId(1))
    expect (accident is not none) == is_true
  }
}
