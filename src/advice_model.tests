// A slow, plain account of what the advice may do, for the tests on random sets. It judges each
// change by a whole new search, and takes the commands involved from the printed report.
import ./changes { sites_of, weakness_at }
import ./definition { CommandId, Definition }
import ./intents { Intent, all_intents }
import ./machine { State, press }
import ./report { findings }
import ./search { find_accidents }

// The scores of the accidents that are too easy, by their first intent's position and their harm.
pub type Scores = Map<(Int, CommandId), Int>

pub fn too_easy(definition: Definition) -> Scores {
  intents = all_intents(definition)
  accidents = find_accidents(definition).filter(accident => accident.score < definition.safe)
  Map.of(accidents, accident => {
    position = intents.find(accident.intents[0]) else panic("an accident begins with an intent")
    ((Int(position), accident.harm), accident.score)
  })
}

// Whether typing this as it was before any change runs a harmful command that it didn't then.
fn does_harm(habit: Intent, changed: Definition) -> Bool {
  var state = State { mode: habit.from }, harms = List<CommandId>()
  for key in habit.keys {
    response = press(changed, state, key)
    if response.effect is :ran(id) and changed.commands[id].is_harmful { harms.push(id) }
    state = response.next
  }

  not harms.is_empty() and (habit.is_refusal or harms != [habit.command])
}

// The scores after a change, or none if it makes something worse: an accident becomes too easy or
// easier than `before`, or typing a command as `original` has it does harm.
pub fn scores_if_no_worse(changed: Definition, before: Scores, original: Definition) -> Scores? {
  if all_intents(original).any(habit => does_harm(habit, changed)) { return none }

  after = too_easy(changed)
  is_no_worse = after.all((hazard, score) => before.get(hazard) is some(was) and was <= score)
  if is_no_worse { after } else { none }
}

pub fn weak_yes_count(definition: Definition, id: CommandId) -> Int {
  sites_of(definition, id).count(site => weakness_at(definition, site) is not none)
}

// For each accident that the report shows as too easy, the commands that it names there.
pub fn commands_as_printed(definition: Definition, top: Size) -> List<List<CommandId>> {
  accidents = find_accidents(definition)
  findings(definition, accidents, accidents.first_items(top))
    .split_text("\n\n")
    .filter(paragraph => paragraph.contains(", too easy"))
    .map(paragraph => commands_named_in(paragraph, definition))
}

pub fn commands_named_in(text: Str, definition: Definition) -> List<CommandId> {
  definition.command_ids().filter(id => text.contains(definition.title(id)))
}

// The commands of the weak confirmations, and those named in the too-easy accidents that are shown.
pub fn involved_as_printed(definition: Definition, top: Size) -> List<CommandId> {
  printed = commands_as_printed(definition, top)
  definition.command_ids()
    .filter(id => weak_yes_count(definition, id) > 0 or printed.any(commands => commands.has(id)))
}
