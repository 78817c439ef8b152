// The accidents that are too easy, kept so that they can be compared across a change of keys.
//
// A Route is an accident as the search finds it, and an Accident is that route once it has been
// replayed for the report. Both are made of presses, so neither outlasts a change of keys.
import ./accident { Accident }
import ./definition { CommandId, Definition }
import ./intents { all_intents, intent_at }
import ./search { IntentId, Route, Search }
import ./ways { can_happen }

// Which accident it is, whatever the keys and the slips: what was meant first, and the harm that's
// done. The search finds one route for each, and the report lists one accident.
pub data Hazard { intent: IntentId, harm: CommandId }

fn Hazard.of_route(route: Route) -> Hazard { Hazard { intent: route.intents[0], harm: route.harm } }

pub fn Hazard.of_accident(definition: Definition, accident: Accident) -> Hazard {
  intent = all_intents(definition).find(accident.intents[0]) else panic("it's this set's accident")
  Hazard { intent, harm: accident.harm }
}

pub spec fn Hazard.can_happen(self, definition: Definition, for_at_most: Int) -> Bool {
  intent_at(definition, @intent) is some(first)
    and can_happen(definition, first, @harm, for_at_most)
}

// The hazards that are too easy, each with its easiest route.
pub type Risks = Map<Hazard, Route>

// Each accident that's too easy afterward was at least as easy before.
pub spec fn is_no_riskier(after: Definition, before: Definition) -> Bool {
  after.safe == before.safe and every hazard: Hazard {
    every score: Int {
      if score < after.safe and hazard.can_happen(after, score) { hazard.can_happen(before, score) }
    }
  }
}

pub spec fn are_real(risks: Risks, definition: Definition) -> Bool {
  every hazard, route in risks { hazard.can_happen(definition, route.effort.score) }
}

// Whether the hazard is among the risks at its lowest score, if that's too easy.
pub spec fn account_for(risks: Risks, definition: Definition, hazard: Hazard) -> Bool {
  every score: Int {
    if score < definition.safe and hazard.can_happen(definition, score) {
      risks.get(hazard) is some(route) and route.effort.score <= score
    }
  }
}

// Each risk afterward was a risk before, and scored no more then.
pub spec fn are_no_easier(after: Risks, before: Risks) -> Bool {
  every hazard, route in after {
    before.get(hazard) is some(was) and was.effort.score <= route.effort.score
  }
}

pub fn risks_of(definition: Definition) -> Risks {
  claim are_real(result, definition)
  claim every hazard: Hazard { account_for(result, definition, hazard) }

  search = Search(definition)
  routes = search.all_routes(definition.safe)
  risks = Map.of(routes, route => (Hazard.of_route(route), route))
  prove every route in routes { risks.get(Hazard.of_route(route)) == route }
  risks
}

pub fn score_in(risks: Risks, hazard: Hazard) -> Int? { risks.get(hazard)?.effort.score }

// How far below the safe score these accidents are, in all. Those that aren't risks add nothing.
pub fn shortfall(risks: Risks, hazards: [Hazard], safe: Int) -> i128 {
  hazards.filter_map(hazard => score_in(risks, hazard)).sum(score => i128(safe - score))
}

pub fn every_intent(definition: Definition) -> List<IntentId> {
  claim every id: IntentId {
    if intent_at(definition, id) is not none { result.has(id) }
  }

  List.filled_by(all_intents(definition).size, id => IntentId(id))
}

// The risks from these intents once `changed` is in use, or none if one isn't among those `before`,
// or has got easier.
pub fn risks_if_no_worse(before: Risks, changed: Definition, intents: [IntentId]) -> Risks? {
  claim if result is some(found) { are_real(found, changed) and are_no_easier(found, before) }
  claim every hazard: Hazard {
    if result is some(found) and intents.has(hazard.intent) { account_for(found, changed, hazard) }
  }

  var search = Search(changed), risks = Risks()
  spec fresh = search
  for at, intent in intents {
    invariant search.intents == fresh.intents and identical(search.definition, changed)
    invariant are_real(risks, changed) and are_no_easier(risks, before)
    invariant every hazard: Hazard {
      if intents[..at].has(hazard.intent) { account_for(risks, changed, hazard) }
    }

    routes = search.routes_from(intent, changed.safe)
    for count, route in routes {
      invariant are_real(risks, changed) and are_no_easier(risks, before)
      invariant every hazard: Hazard {
        if intents[..at].has(hazard.intent)
            or (hazard.intent == intent
              and any earlier in routes[..count] { earlier.harm == hazard.harm }) {
          account_for(risks, changed, hazard)
        }
      }

      hazard = Hazard.of_route(route)
      if route.effort.score < (try score_in(before, hazard)) { return none }
      risks[hazard] = route
    }
  }

  risks
}
