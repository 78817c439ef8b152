import ./changes { Site, all_sites, apply, changes_at, sites_of }
import ./machine { State, press }
import ./parse { parse }
import ./samples { advice_for, define, plan_for }
import ./search { find_accidents }
import ./plan { Reason }
import ./worlds { World }

// The scores of the accidents that are too easy, by their first intent's position and their harm.
type Scores = Map<(Int, CommandId), Int>

fn too_easy(definition: Definition) -> Scores {
  intents = all_intents(definition)
  accidents = find_accidents(definition).filter(accident => accident.score < definition.safe)
  Map.of(accidents, accident => {
    position = intents.find(accident.intents[0]) else panic("an accident begins with an intent")
    ((Int(position), accident.harm), accident.score)
  })
}

fn is_no_worse(after: Scores, before: Scores) -> Bool {
  after.all((hazard, score) => before.get(hazard) is some(was) and was <= score)
}

// Accidents are compared by their intents' positions, so a change has to keep these.
fn aims(definition: Definition) -> List<(CommandId, Bool)> {
  all_intents(definition).map(intent => (intent.command, intent.is_refusal))
}

fn weak_yes_count(definition: Definition, id: CommandId) -> Int {
  sites_of(definition, id).count(site => weakness_at(definition, site) is not none)
}

// The commands of the weak confirmations, and those named in the too-easy accidents that are shown.
fn involved_as_printed(definition: Definition, top: Size) -> List<CommandId> {
  shown = find_accidents(definition)
    .first_items(top)
    .map(accident => describe_accident(definition, accident))
    .filter(printed => printed.contains(", too easy"))
  definition.command_ids().filter(id => {
    weak_yes_count(definition, id) > 0
      or shown.any(printed => printed.contains(definition.title(id)))
  })
}

// Whether typing this as it was before any change runs a harmful command that it didn't then.
fn does_harm(habit: Intent, changed: Definition) -> Bool {
  var state = State { mode: habit.from }, harms = List<CommandId>()
  for key in habit.keys {
    response = press(changed, state, key)
    if response.effect is :ran(id) and changed.commands[id].is_harmful { harms.push(id) }
    state = response.next
  }

  not harms.is_empty() and (habit.is_refusal or harms != [habit.command])
}

// This edits the file as a helper would, going only by the printed advice, and checks it afresh.
test "each suggestion leaves a valid file with no accident worse, and the count that it promised" {
  set_time_limit(120s)
  seed = each(0..110)
  var world = World(seed, each(3, 6), has_brushes: each(false, true))
  if seed >= 80 { world = world.with_some_kept(seed) }
  var lines = world.source().lines().map(line => "{line}")
  var definition = parse(lines.join("\n"))
  var risks = too_easy(definition)
  habits = all_intents(definition)
  involved = involved_as_printed(definition, 3)
  advice = advice_for(definition, 3)
  plan = advice.plan
  edits = suggested_keys(advice)
    .lines()
    .filter_map(line => "{try line.trim().strip_prefix("Change line ")}")
  expect edits.size == plan.suggestions.size

  for at, suggestion in plan.suggestions {
    (number, some(text)) = edits[at].cut_text(" to: ") else panic("the advice gives a line")
    lines[(number.to_int() else panic("and its number")) - 1] = text
    changed = parse(lines.join("\n"))
    after = too_easy(changed)
    expect involved.has(suggestion.change.site.command)
    expect aims(changed) == aims(definition)
    expect not habits.any(habit => does_harm(habit, changed))
    expect is_no_worse(after, risks)
    expect (suggestion.too_easy_before, suggestion.too_easy_after) == (risks.size, after.size)
    for id, command in changed.commands {
      if world.shortcuts[id].is_kept { expect command == definition.commands[id] }
      expect is_protected(changed.profile, command)
        or not is_protected(definition.profile, definition.commands[id])
    }

    for site in all_sites(changed) {
      if weakness_at(changed, site) is some(weakness) {
        expect weakness_at(definition, site) == weakness
      }
    }

    match suggestion.reason {
      :accident(hazard) => {
        key = (Int(hazard.intent), hazard.harm)
        expect after.get(key) != risks.get(key)
      }
      :weak_yes(Site { command: id, .. }) => {
        expect weak_yes_count(changed, id) < weak_yes_count(definition, id)
      }
    }

    definition = changed
    risks = after
  }
}

// Each definition that's one key of this command away, and makes no accident or habit worse, with
// its accidents that are too easy.
fn allowed_changes(definition: Definition, id: CommandId) -> List<(Definition, Scores)> {
  risks = too_easy(definition)
  sites_of(definition, id)
    .flat_map(site => changes_at(definition, site))
    .filter_map(change => apply(definition, change))
    .filter(changed => not all_intents(definition).any(habit => does_harm(habit, changed)))
    .map(changed => (changed, too_easy(changed)))
    .filter(((_, after)) => is_no_worse(after, risks))
}

// The report speaks for each accident that it shows, or for the easiest if it only counts them,
// unless it says that they weren't tried. It speaks for a kept command too, unless it names it.
fn check_giving_up(take definition: Definition, top: Size) {
  advice = advice_for(definition, top)
  if not advice.plan.suggestions.is_empty() { return }

  printed = suggested_keys(advice)
  for id in definition.command_ids() {
    is_named = printed.contains("{definition.title(id)} is marked 'keep'")
    expect definition.commands[id].is_kept or not is_named
    definition.commands[id].is_kept = is_named
  }

  count = if top == 0 and printed.contains("No keys were tried") { 0 } else { max(top, 1) }
  risks = too_easy(definition).map((hazard, score) => (hazard, score))

  // It owns up to any too-easy accident that it didn't try, and gives the least --top that would.
  expect printed.contains("--top") == (top < risks.size)
  if 0 < top < risks.size {
    expect printed.ends_with(
      "\nTo try keys for the accidents that aren't shown, use --top {risks.size}.\n"
    )
  }

  for id in involved_as_printed(definition, count) {
    for (changed, after) in allowed_changes(definition, id) {
      expect weak_yes_count(changed, id) == weak_yes_count(definition, id)
      expect risks.first_items(count).all(((hazard, score)) => after.get(hazard) == score)
    }
  }
}

test "when the advice has nothing to offer, no key of a command that it speaks for would help" {
  set_time_limit(120s)
  seed = each(0..600)
  var world = World(seed, 2, has_brushes: 400 <= seed < 520)
  if seed >= 500 { world = world.with_some_kept(seed) }
  check_giving_up(parse(world.source()), each(0..=2))
}

test "nor would a command from one accident help with another, in a crowded set" {
  set_time_limit(120s)
  check_giving_up(parse(World.crowded(each(0..420)).source()), 10)
}

test "with every command kept, the advice names just those in what's printed" {
  set_time_limit(120s)
  seed = each(0..400)
  var definition = parse(World(seed, 3 + seed % 3, has_brushes: seed % 2 == 0).source())
  for edit command in definition.commands { command.is_kept = true }
  top = 1 + seed % 4
  printed = suggested_keys(advice_for(definition, top))
  expect definition.command_ids().filter(id => printed.contains(definition.title(id)))
    == involved_as_printed(definition, top)
}

// How a change ranks as far as "mends the most", by a whole new search, or none if it doesn't do
// what it's for or makes something worse. Every key of a random set is one like esc.
fn rank_of(
  change: Change,
  reason: Reason,
  before: Definition,
  risks: Scores,
  original: Definition,
) -> (Bool, Bool, Int)? {
  changed = try apply(before, change)
  if all_intents(original).any(habit => does_harm(habit, changed)) { return none }

  after = too_easy(changed)
  (does_help, is_partial) = match reason {
    :weak_yes(site) => (weakness_at(changed, site) is none, false)
    :accident(hazard) => {
      key = (Int(hazard.intent), hazard.harm)
      (after.get(key) != risks.get(key), after.has(key))
    }
  }

  if not does_help or not is_no_worse(after, risks) { return none }
  adds_press = change.keys.size > binding_at(before, change.site).keys.size
  (is_partial, adds_press, after.values().sum(score => changed.safe - score))
}

// The bindings that were open to change for this reason, at the least.
fn sites_for(suggestion: Suggestion, original: Definition) -> List<Site> {
  :accident(hazard) = suggestion.reason else return [suggestion.change.site]
  intent = all_intents(original)[hazard.intent]
  accidents = find_accidents(original)
  accident = accidents.first_where(each => each.intents[0] == intent and each.harm == hazard.harm)
    else panic("it's for an accident that's listed")
  printed = describe_accident(original, accident)
  all_sites(original).filter(site => printed.contains(original.title(site.command)))
}

test "of the changes that are otherwise as good, each suggestion leaves the least shortfall" {
  set_time_limit(480s)
  seed = each(0..120)
  world = if seed < 60 { World.roomy(seed) } else { World(seed, 4, has_brushes: seed % 2 == 0) }
  original = parse(world.source())
  var before = original, changed_sites = Set<Site>()
  for suggestion in plan_for(original, 2).suggestions {
    risks = too_easy(before)
    ranks = sites_for(suggestion, original)
      .filter(site => not changed_sites.has(site))
      .flat_map(site => changes_at(before, site))
      .filter_map(change => rank_of(change, suggestion.reason, before, risks, original))
    chosen = rank_of(suggestion.change, suggestion.reason, before, risks, original)
      else panic("a suggestion helps, and makes nothing worse")
    expect ranks.all(rank => chosen <= rank)

    before = apply(before, suggestion.change) else panic("a suggestion is allowed")
    changed_sites.add(suggestion.change.site)
  }
}

test "the advice says when it leaves accidents, and when it has nothing to offer" {
  one_key = "row 0 d; slip double 1; safe 9; unnoticed 0; mode m; command Erase: d; harmful"
  definition = define(one_key)
  expect conclusion(advice_for(definition, 1)).ends_with(
    "1 accident is too easy (scoring less than 9).\nCheck the changed file again to see what's left.\n"
  )
  expect conclusion(advice_for(definition, 0))
    == "No keys were tried for the accidents, because --top 0 shows none.\n"
}

test "the advice says no more than that no change helps, if it tried all that it shows" {
  weak_yes = "row 0 a b; slip drop 2; safe 1; mode m; command Erase: a; harmful; yes a a; no b"
  accident = "row 0 a b; slip neighbor 1; mode m; command Erase: a; harmful; command Send: b a"
  (source, top) = each((weak_yes, 0), (weak_yes, 1), (accident, 1))
  expect conclusion(advice_for(define(source), top))
    == "No change of a single key in the commands involved helps with what's shown\n"
      + "without making something worse.\n"
}

fn untried(name: Str) -> Text {
  "{name} (m) is marked 'keep', so no other keys were tried for it.\n"
}

test "the advice doesn't say that no change helps, if every command involved is kept" {
  definition = define("""
    row 0 s d f g h j; slip neighbor 1
    mode m; command Erase: d; harmful; keep; command Star: s; keep; command Next: j; {each("keep", "")}
    """)
  expect conclusion(advice_for(definition, 1)) == untried("Erase") + untried("Star")
  expect conclusion(advice_for(definition, 0))
    == "No keys were tried for the accidents, because --top 0 shows none.\n"
}

test "the advice doesn't say that no change mends a kept command's confirmation" {
  source = "row 0 d n k; slip drop 1; safe 1; mode m; command Erase: d; harmful; keep; yes d; no n"
  expect conclusion(advice_for(define(source), each(0, 1))) == untried("Erase")
}

test "the advice says that no change helps only of the commands that aren't kept" {
  source = "row 0 a b; slip neighbor 1; mode m; command Erase: a; harmful; command Send: b a"
  expect conclusion(advice_for(define("{source}; keep"), 1))
    == untried("Send")
      + "Where what's shown involves other commands, no change of a single key in those helps\n"
      + "without making something worse.\n"

  // A kept command that isn't involved makes no difference.
  expect conclusion(advice_for(define("{source}; mode k; command Look: a; keep"), 1))
    == conclusion(advice_for(define(source), 1))
}

test "a change that mends a yes from another line says which yes" {
  definition = define("row 0 d gap n; slip drop 1; mode m; command Erase: d; harmful; yes d; no n")
  expect suggested_keys(advice_for(definition, 0))
    .contains("use 'n' in place of 'd'\n   A doubled press can't give the yes on line 6.\n")
}

test "a change that mends a brushed yes from another line says which yes" {
  definition = define("""
    row 0 a b c d; slip drop 3; slip brush 1
    mode m; command Erase: c b; harmful; yes a; no c; command Quit: d; yes b; no c
    """)
  expect suggested_keys(advice_for(definition, 0)).contains(
    "use 'c c' in place of 'c b'\n   One finger can't both ask and give the yes on line 7.\n"
  )
}

test "the table joins the answers that each kind of slip gives" {
  definition = define("""
    row 0 s d f gap n; slip brush 1
    mode m; command Erase: d; harmful; yes f; yes d; yes s; yes n n; no n s
    """)
  expect describe_confirmation(definition, definition.commands[0])
    == "NO PROTECTION: doubling gives 'd' or 'n n'; brushing gives 'f' or 's'"
}
