// Compares each suggestion with the other changes that were open to it, on random sets.
import ./advice_model { Scores, commands_as_printed, scores_if_no_worse, too_easy }
import ./changes { sites_of }
import ./definition { Definition }
import ./parse { parse }
import ./plan { Suggestion }
import ./samples { plan_for }
import ./worlds { World }

// How a change ranks as far as "mends the most", by a whole new search, or none if it doesn't do
// what it's for or makes something worse. Every key of a random set is one like esc.
fn rank_of(
  change: Change,
  reason: Reason,
  before: Definition,
  risks: Scores,
  original: Definition,
) -> (Bool, Bool, Int)? {
  changed = try apply(before, change)
  after = try scores_if_no_worse(changed, risks, original)
  (does_help, is_partial) = match reason {
    :weak_yes(site) => (weakness_at(changed, site) is none, false)
    :accident(hazard) => {
      key = (Int(hazard.intent), hazard.harm)
      (after.get(key) != risks.get(key), after.has(key))
    }
  }

  if not does_help { return none }
  adds_press = change.keys.size > binding_at(before, change.site).keys.size
  (is_partial, adds_press, after.values().sum(score => changed.safe - score))
}

// The bindings that were open to change for this reason, at the least.
fn sites_for(suggestion: Suggestion, original: Definition) -> List<Site> {
  :accident(hazard) = suggestion.reason else return [suggestion.change.site]
  position = too_easy(original).keys().find((Int(hazard.intent), hazard.harm))
    else panic("it's for an accident that's listed")
  commands = commands_as_printed(original, top: position + 1)[position]
  commands.flat_map(id => sites_of(original, id))
}

fn with_or_without_brushes(seed: Int) -> World { World(seed, 4, has_brushes: seed % 2 == 0) }

test "of the changes that are otherwise as good, each suggestion leaves the least shortfall" {
  set_time_limit(480s)
  world = each(World.roomy(each(0..60)), with_or_without_brushes(each(60..120)))
  original = parse(world.source())
  var before = original, changed_sites = Set<Site>()
  for suggestion in plan_for(original, 2).suggestions {
    risks = too_easy(before)
    ranks = sites_for(suggestion, original)
      .filter(site => not changed_sites.has(site))
      .flat_map(site => changes_at(before, site))
      .filter_map(change => rank_of(change, suggestion.reason, before, risks, original))
    chosen = rank_of(suggestion.change, suggestion.reason, before, risks, original)
      else panic("a suggestion helps, and makes nothing worse")
    expect ranks.all(rank => chosen <= rank)

    before = apply(before, suggestion.change) else panic("a suggestion is allowed")
    changed_sites.add(suggestion.change.site)
  }
}
