import ./changes { all_sites, apply, changes_at }
import ./parse { parse }
import ./risks { risks_of }
import ./worlds { World }

test "no change makes an accident harder without disturbing it" {
  set_time_limit(120s)
  seed = each(0..100)
  definition = parse(World(seed, 3, has_brushes: seed % 2 == 0).source())
  before = risks_of(definition)
  index = RiskIndex(definition, before)
  for change in all_sites(definition).flat_map(site => changes_at(definition, site)) {
    changed = apply(definition, change) else continue
    disturbed = index.disturbed(changed, change.site.command)
    after = risks_of(changed)
    for hazard, route in before {
      expect disturbed.has(hazard)
        or (after.get(hazard) is some(now) and now.effort.score <= route.effort.score)
    }
  }
}
