// How the report is worded.
import ./samples { advice_for, define }

test "the advice says when it leaves accidents, and when it has nothing to offer" {
  one_key = "row 0 d; slip double 1; safe 9; unnoticed 0; mode m; command Erase: d; harmful"
  definition = define(one_key)
  expect conclusion(advice_for(definition, 1)).ends_with(
    "1 accident is too easy (scoring less than 9).\nCheck the changed file again to see what's left.\n"
  )
  expect conclusion(advice_for(definition, 0))
    == "No keys were tried for the accidents, because --top 0 shows none.\n"
}

test "the advice says no more than that no change helps, if it tried all that it shows" {
  weak_yes = "row 0 a b; slip drop 2; safe 1; mode m; command Erase: a; harmful; yes a a; no b"
  accident = "row 0 a b; slip neighbor 1; mode m; command Erase: a; harmful; command Send: b a"
  (source, top) = each((weak_yes, 0), (weak_yes, 1), (accident, 1))
  expect conclusion(advice_for(define(source), top))
    == "No change of a single key in the commands involved helps with what's shown\n"
      + "without making something worse.\n"
}

fn untried(name: Str) -> Text {
  "{name} (m) is marked 'keep', so no other keys were tried for it.\n"
}

test "the advice doesn't say that no change helps, if every command involved is kept" {
  definition = define("""
    row 0 s d f g h j; slip neighbor 1
    mode m; command Erase: d; harmful; keep; command Star: s; keep; command Next: j; {each("keep", "")}
    """)
  expect conclusion(advice_for(definition, 1)) == untried("Erase") + untried("Star")
  expect conclusion(advice_for(definition, 0))
    == "No keys were tried for the accidents, because --top 0 shows none.\n"
}

test "the advice doesn't say that no change mends a kept command's confirmation" {
  source = "row 0 d n k; slip drop 1; safe 1; mode m; command Erase: d; harmful; keep; yes d; no n"
  expect conclusion(advice_for(define(source), each(0, 1))) == untried("Erase")
}

test "the advice says that no change helps only of the commands that aren't kept" {
  source = "row 0 a b; slip neighbor 1; mode m; command Erase: a; harmful; command Send: b a"
  expect conclusion(advice_for(define("{source}; keep"), 1))
    == untried("Send")
      + "Where what's shown involves other commands, no change of a single key in those helps\n"
      + "without making something worse.\n"

  // A kept command that isn't involved makes no difference.
  expect conclusion(advice_for(define("{source}; mode k; command Look: a; keep"), 1))
    == conclusion(advice_for(define(source), 1))
}

test "a change that mends a yes from another line says which yes" {
  definition = define("row 0 d gap n; slip drop 1; mode m; command Erase: d; harmful; yes d; no n")
  expect suggested_keys(advice_for(definition, 0))
    .contains("use 'n' in place of 'd'\n   A doubled press can't give the yes on line 6.\n")
}

test "a change that mends a brushed yes from another line says which yes" {
  definition = define("""
    row 0 a b c d; slip drop 3; slip brush 1
    mode m; command Erase: c b; harmful; yes a; no c; command Quit: d; yes b; no c
    """)
  expect suggested_keys(advice_for(definition, 0)).contains(
    "use 'c c' in place of 'c b'\n   One finger can't both ask and give the yes on line 7.\n"
  )
}

test "the table joins the answers that each kind of slip gives" {
  definition = define("""
    row 0 s d f gap n; slip brush 1
    mode m; command Erase: d; harmful; yes f; yes d; yes s; yes n n; no n s
    """)
  expect describe_confirmation(definition, definition.commands[0])
    == "NO PROTECTION: doubling gives 'd' or 'n n'; brushing gives 'f' or 's'"
}
