// Which accidents a change of keys could mend. One can only get harder if the changed command is
// meant in it, or if the computer now takes one of its presses differently. That leaves out most of
// a large set's accidents, and is far quicker to find out than their new scores.
import ./definition { CommandId, Definition }
import ./intents { all_intents }
import ./keyboard { KeyId }
import ./machine { Response, State, press }
import ./protection { goes_toward_yes }
import ./risks { Hazard, Risks }

// All that a press has to do with an accident: what the computer does, and whether a spare is free.
data Outcome { response: Response, is_toward_yes: Bool }

fn outcome_of(definition: Definition, state: State, key: KeyId) -> Outcome {
  Outcome {
    response: press(definition, state, key),
    is_toward_yes: goes_toward_yes(definition, state, key),
  }
}

// A press's outcome with the present keys, and the risks whose routes make that press.
data PressEntry { outcome: Outcome, hazards: List<Hazard> = [] }

// The risks, by each command that's meant in their routes and each press that's made.
pub type RiskIndex {
  by_command: Map<CommandId, List<Hazard>> = Map(),
  by_press: Map<(State, KeyId), PressEntry> = Map(),
}

pub fn RiskIndex.new(definition: Definition, risks: Risks) -> RiskIndex {
  intents = all_intents(definition)
  var index = RiskIndex {}
  for hazard, route in risks {
    for id in route.intents {
      index.by_command.get_or_insert(intents[id].command, []).push(hazard)
    }

    var state = State { mode: intents[hazard.intent].from }
    for key in route.moves.filter_map(move => move.pressed()) {
      made = (copy state, key)
      edit entry = index.by_press.get_or_insert_by(made, () => PressEntry {
        outcome: outcome_of(definition, state, key),
      })

      entry.hazards.push(hazard)
      state = entry.outcome.response.next
    }
  }

  index
}

// The accidents whose routes may not go as they did, now that this command has changed.
pub fn RiskIndex.disturbed(self, changed: Definition, command: CommandId) -> Set<Hazard> {
  var hazards = Set<Hazard>()
  if @by_command.get(command) is some(meaning) { hazards.extend(meaning) }

  mode = changed.commands[command].mode
  for (state, key), entry in @by_press {
    if state.mode == mode and outcome_of(changed, state, key) != entry.outcome {
      hazards.extend(entry.hazards)
    }
  }

  hazards
}
