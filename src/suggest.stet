// Decides what to mend next, and which commands may move for it.
import ./accident { Accident }
import ./candidates { candidates_for, take_best }
import ./changes { Site, all_sites, sites_of, weakness_at }
import ./definition { CommandId, Definition }
import ./plan { Plan, Reason }
import ./risks { Hazard }
import ./verdict { is_too_easy }

// Which of the accidents that are too easy had keys tried for them.
pub type Coverage = all | only_shown(out_of: Int) | none_shown

// What the advice set out to mend, which is all that it can speak for if it suggests nothing.
pub data Tried {
  movable: List<CommandId>,  // The commands involved that aren't kept.
  kept: List<CommandId>,     // The other commands involved, in the order of the file.
  accidents: Coverage,
}

pub data Advice { plan: Plan, tried: Tried }

// The commands that were meant, and those asked about or run by mistake.
fn commands_in(accident: Accident) -> List<CommandId> {
  var commands = Set.of(accident.intents.map(intent => intent.command))
  commands.add(accident.harm)
  for step in accident.steps {
    if step.effect is some(:asked(id) | :ran(id)) { commands.add(id) }
  }

  commands.keys()
}

fn what_is_tried(plan: Plan, weak_yeses: [Site], accidents: [Accident]) -> Tried {
  var involved = Set.of(weak_yeses.map(site => site.command))
  for accident in accidents { involved.extend(commands_in(accident)) }

  Tried {
    movable: involved.keys().filter(id => not plan.original.commands[id].is_kept),
    kept: involved.keys().filter(id => plan.original.commands[id].is_kept).sorted(),
    accidents: if accidents.size == plan.too_easy_count() {
      :all
    } else if accidents.is_empty() {
      :none_shown
    } else {
      :only_shown(plan.too_easy_count())
    },
  }
}

// Makes the best change at one of these sites. Returns false if none helps.
fn improve(edit plan: Plan, reason: Reason, sites: [Site]) -> Bool {
  claim identical(plan.original, old plan.original)

  var candidates = candidates_for(plan, reason, sites)
  while take_best(plan, edit candidates) is some(change) {
    if plan.add_if_safe(change, reason) { return true }
  }

  false
}

fn mend_yes(edit plan: Plan, yes: Site) {
  claim identical(plan.original, old plan.original)

  // An earlier change to the same command may have mended this yes too.
  if weakness_at(plan.changed, yes) is none { return }
  if improve(edit plan, :weak_yes(yes), [yes]) { return }

  // No other yes will do, but this one may be sound with other keys to ask or to say no.
  sites = sites_of(plan.original, yes.command)
  _ = improve(edit plan, :weak_yes(yes), sites)
}

// Changes these commands until the accident is no longer too easy, or no change helps.
fn mend_accident(edit plan: Plan, accident: Accident, commands: [CommandId]) {
  claim identical(plan.original, old plan.original)

  hazard = Hazard.of_accident(plan.original, accident)
  sites = commands.flat_map(id => sites_of(plan.original, id))

  // Closing one route may leave another to the same harm.
  while plan.risks.has(hazard) {
    if not improve(edit plan, :accident(hazard), sites) { break }
  }
}

// Mends the weak confirmations, and then each accident shown that's too easy, by moving its own
// commands. If nothing at all comes of that, it tries each accident again with every command
// involved, since a command's new keys may catch the stray presses of an accident that it isn't in.
//
// `shown` are the report's own accidents, since another search might settle a tie with other
// commands than those that the helper sees.
pub fn advise(definition: Definition, shown: [Accident]) -> Advice {
  claim identical(result.plan.original, definition)

  weak_yeses = all_sites(definition).filter(site => weakness_at(definition, site) is not none)
  accidents = shown.filter(accident => is_too_easy(definition, accident))
  var plan = Plan(definition)
  tried = what_is_tried(plan, weak_yeses, accidents)

  for yes in weak_yeses { mend_yes(edit plan, yes) }
  for accident in accidents { mend_accident(edit plan, accident, commands_in(accident)) }
  if plan.suggestions.is_empty() {
    for accident in accidents { mend_accident(edit plan, accident, tried.movable) }
  }

  Advice { plan, tried }
}
