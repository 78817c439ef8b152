// Follows the advice on random sets.
import ./advice_model { involved_as_printed, scores_if_no_worse, too_easy, weak_yes_count }
import ./changes { all_sites, weakness_at }
import ./definition { CommandId }
import ./intents { all_intents }
import ./parse { parse }
import ./protection { is_protected }
import ./report { suggested_keys }
import ./samples { advice_for }
import ./worlds { World }

// Accidents are compared by their intents' positions, so a change has to keep these.
fn aims(definition: Definition) -> List<(CommandId, Bool)> {
  all_intents(definition).map(intent => (intent.command, intent.is_refusal))
}

// This edits the file as a helper would, going only by the printed advice, and checks it afresh.
test "each suggestion leaves a valid file with no accident worse, and the count that it promised" {
  set_time_limit(120s)
  (key_count, has_brushes) = (each(3, 6), each(false, true))
  world = each(
    World(each(0..80), key_count, has_brushes),
    World(each(80..110), key_count, has_brushes, has_kept: true),
  )
  var lines = world.source().lines().map(line => "{line}")
  original = parse(lines.join("\n"))
  var definition = original, risks = too_easy(original)
  involved = involved_as_printed(original, 3)
  advice = advice_for(original, 3)
  plan = advice.plan
  edits = suggested_keys(advice)
    .lines()
    .filter_map(line => "{try line.trim().strip_prefix("Change line ")}")
  expect edits.size == plan.suggestions.size

  for at, suggestion in plan.suggestions {
    (number, some(text)) = edits[at].cut_text(" to: ") else panic("the advice gives a line")
    lines[(number.to_int() else panic("and its number")) - 1] = text
    changed = parse(lines.join("\n"))
    after = scores_if_no_worse(changed, risks, original) else panic("no suggestion makes it worse")
    expect involved.has(suggestion.change.site.command)
    expect aims(changed) == aims(definition)
    expect (suggestion.too_easy_before, suggestion.too_easy_after) == (risks.size, after.size)
    for id, command in changed.commands {
      if world.shortcuts[id].is_kept { expect command == definition.commands[id] }
      expect is_protected(changed.profile, command)
        or not is_protected(definition.profile, definition.commands[id])
    }

    for site in all_sites(changed) {
      if weakness_at(changed, site) is some(weakness) {
        expect weakness_at(definition, site) == weakness
      }
    }

    match suggestion.reason {
      :accident(hazard) => {
        key = (Int(hazard.intent), hazard.harm)
        expect after.get(key) != risks.get(key)
      }
      :weak_yes(Site { command: id, .. }) => {
        expect weak_yes_count(changed, id) < weak_yes_count(definition, id)
      }
    }

    definition = changed
    risks = after
  }
}
