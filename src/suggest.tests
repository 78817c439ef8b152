// Which keys are chosen, and what has been tried when none are.
import ./advice_model {
  Scores, commands_named_in, involved_as_printed, scores_if_no_worse, too_easy, weak_yes_count,
}
import ./changes { apply, binding_at, changes_at }
import ./parse { parse }
import ./protection { is_protected }
import ./report { suggested_keys }
import ./samples { advice_for, define, plan_for }
import ./worlds { World }

// Each suggestion as "old > new".
fn suggested(source: Str, top: Size = 10) -> List<Text> {
  definition = define("row 0 a s d f g h j k esc; {source}")
  plan_for(definition, top).suggestions.map(suggestion => {
    present = binding_at(definition, suggestion.change.site).keys
    "{definition.keyboard.spell(present)} > {definition.keyboard.spell(suggestion.change.keys)}"
  })
}

const erase = "mode m; command Erase: d; harmful"

test "a command moves to the letter that's farthest from the harm" {
  expect suggested("slip neighbor 1; {erase}; command Star: s") == ["s > k"]
}

test "the harmful command moves if that mends more" {
  expect suggested("slip neighbor 1; {erase}; command Star: s; command Flag: f") == ["d > k"]
}

test "a press is added only when no other key would help" {
  expect suggested("slip double 1; {erase}; command Add: a") == ["d > d k"]
}

test "a weak confirmation gets a new yes, even if no accident is too easy" {
  expect suggested("slip drop 1; {erase}; yes d; no a", top: 0) == ["d > k"]
}

test "a weak yes isn't replaced by one that doubling makes out of the no" {
  definition = define("row 0 d gap n; slip drop 1; {erase}; yes d; no n")
  plan = plan_for(definition, 0)
  expect not plan.suggestions.any(each => definition.keyboard.spell(each.change.keys) == "d n")
}

test "if no other yes will do, a weak confirmation gets another key to ask it" {
  plan = plan_for(define("row 0 d gap n; slip drop 1; {erase}; yes d; no n"), 0)
  expect is_protected(plan.changed.profile, plan.changed.commands[0])
}

test "a command that's run by mistake on the way to the harm may be the one to move" {
  definition = define("""
    row 0 a b; slip neighbor 1; mode home; command Mail: a; then inbox
    mode letter; command Erase: a b; harmful; command Send: b; harmful; then home
    mode inbox; command Open: a b; then letter; command Reply: b; then letter
    """)
  moved = plan_for(definition, 10).suggestions.map(each => each.change.site.command)
  expect moved.map(id => definition.title(id)) == ["Reply (inbox)"]
}

test "a key like esc isn't made a yes while a letter will do, even if it would mend more" {
  definition = define("""
    row 0 s d gap n gap esc; slip neighbor 1
    {erase}; yes d; no n; command Star: s
    """)
  expect definition.keyboard.spell(plan_for(definition, 0).suggestions[0].change.keys) == "s"
}

test "a safe set is left alone" {
  expect suggested("slip neighbor 1; {erase}; command Star: k").is_empty()
}

test "only the accidents that are shown are mended" {
  two_modes =
    "slip neighbor 1; {erase}; command Star: s; mode n; command Wipe: d; harmful; command Flag: f"
  top = each(0..=2)
  expect suggested(two_modes, top).size == top
}

test "a change that only makes an accident harder is still suggested" {
  plan = plan_for(define("row 0 d; slip double 1; safe 9; unnoticed 0; {erase}"), 10)
  expect plan.suggestions.size == 1 and plan.too_easy_count() == 1
}

test "a kept command's weak confirmation is left as it is, and the other command moves" {
  expect suggested("slip neighbor 1; {erase}; keep; yes d; no a; command Star: s") == ["s > k"]
}

// So `keep` only takes changes out of the order of preference.
test "keeping the commands that the advice leaves alone doesn't change the advice" {
  set_time_limit(120s)
  seed = each(0..100)
  var definition = parse(World(seed, 3 + seed % 3, has_brushes: seed % 2 == 0).source())
  suggestions = plan_for(definition, 3).suggestions
  for id in definition.command_ids() {
    definition.commands[id].is_kept = suggestions.all(made => made.change.site.command != id)
  }

  expect plan_for(definition, 3).suggestions == suggestions
}

// A set for which nothing is suggested with this --top, and what the advice says instead.
data DeadEnd { definition: Definition, top: Size, printed: Text }

fn dead_end_in(world: World, top: Size) -> DeadEnd? {
  definition = parse(world.source())
  advice = advice_for(definition, top)
  if not advice.plan.suggestions.is_empty() { return none }
  DeadEnd { definition, top, printed: suggested_keys(advice) }
}

// With only two keys, there's often no change that helps.
fn each_two_key_dead_end() -> DeadEnd? {
  world = each(
    World(each(0..400), 2),
    World(each(400..500), 2, has_brushes: true),
    World(each(500..520), 2, has_brushes: true, has_kept: true),
    World(each(520..600), 2, has_kept: true),
  )
  dead_end_in(world, top: each(0..=2))
}

fn each_crowded_dead_end() -> DeadEnd? { dead_end_in(World.crowded(each(0..420)), top: 10) }

fn each_dead_end() -> DeadEnd? { each(each_two_key_dead_end(), each_crowded_dead_end()) }

// Each definition that's one key of this command away, and makes no accident or habit worse, with
// its accidents that are too easy.
fn allowed_changes(definition: Definition, id: CommandId) -> List<(Definition, Scores)> {
  risks = too_easy(definition)
  sites_of(definition, id)
    .flat_map(site => changes_at(definition, site))
    .filter_map(change => apply(definition, change))
    .filter_map(changed => (changed, try scores_if_no_worse(changed, risks, definition)))
}

// A kept command has no allowed changes, so the advice has to name it, which is tested below.
fn check_no_change_helps(dead_end: DeadEnd) {
  definition = dead_end.definition
  shown = too_easy(definition).entry_list().first_items(dead_end.top)
  for id in involved_as_printed(definition, dead_end.top) {
    for (changed, after) in allowed_changes(definition, id) {
      expect weak_yes_count(changed, id) == weak_yes_count(definition, id)
      expect shown.all(accident => after.get(accident.key) == accident.value)
    }
  }
}

test "when the advice has nothing to offer, no key of a command that it speaks for would help" {
  set_time_limit(480s)
  check_no_change_helps(each_two_key_dead_end() else return)
}

test "nor would a command from one accident help with another, in a crowded set" {
  set_time_limit(120s)
  check_no_change_helps(each_crowded_dead_end() else return)
}

test "when the advice has nothing to offer, it names just the kept commands involved" {
  set_time_limit(480s)
  DeadEnd { definition, top, printed } = each_dead_end() else return
  named = definition.command_ids()
    .filter(id => printed.contains("{definition.title(id)} is marked 'keep'"))
  expect named == involved_as_printed(definition, top).filter(id => definition.commands[id].is_kept)
}

test "when the advice has nothing to offer, it owns up to the accidents that --top left out" {
  set_time_limit(480s)
  DeadEnd { definition, top, printed } = each_dead_end() else return
  count = too_easy(definition).size
  if top >= count {
    expect not printed.contains("--top")
  } else if top == 0 {
    expect printed.ends_with(
      "\nNo keys were tried for the accidents, because --top 0 shows none.\n"
    )
  } else {
    expect printed.ends_with(
      "\nTo try keys for the accidents that aren't shown, use --top {count}.\n"
    )
  }
}

test "with every command kept, the advice names just those in what's printed" {
  set_time_limit(120s)
  seed = each(0..400)
  var definition = parse(World(seed, 3 + seed % 3, has_brushes: seed % 2 == 0).source())
  for edit command in definition.commands { command.is_kept = true }
  top = 1 + seed % 4
  printed = suggested_keys(advice_for(definition, top))
  expect commands_named_in(printed, definition) == involved_as_printed(definition, top)
}
