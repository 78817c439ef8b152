import ./changes { all_sites, apply, changes_at }
import ./parse { parse }
import ./search { Search }
import ./worlds { World }

fn risks_in(definition: Definition) -> Map<Hazard, Route> {
  routes = Search(definition).all_routes(definition.safe)
  Map.of(routes, route => (Hazard { intent: route.intents[0], harm: route.harm }, route))
}

test "no change makes an accident harder without disturbing it" {
  set_time_limit(120s)
  seed = each(0..100)
  definition = parse(World(seed, 3, has_brushes: seed % 2 == 0).source())
  before = risks_in(definition)
  stakes = Stakes(definition, before)
  for change in all_sites(definition).flat_map(site => changes_at(definition, site)) {
    changed = apply(definition, change) else continue
    disturbed = stakes.disturbed(changed, change.site.command)
    after = risks_in(changed)
    for hazard, route in before {
      expect disturbed.has(hazard)
        or (after.get(hazard) is some(now) and now.effort.score <= route.effort.score)
    }
  }
}
