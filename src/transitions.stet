// Numbers the computer's states and remembers each press's outcome, since a search asks for the
// same few very often.
import ./definition { CommandId, Definition, ModeId }
import ./keyboard { KeyId }
import ./machine { State, press }
import ./protection { goes_toward_yes }

pub type StateId = index of Transitions.rows

// `harm` is the harmful command that the press runs, if any.
pub data Transition { next: StateId, harm: CommandId?, is_toward_yes: Bool }

type Row { state: State, by_key: SideTable<KeyId, Transition?> }

pub type Transitions { definition: read Definition, rows: List<Row>, ids: Map<State, StateId> }

pub fn Transitions.new(definition: Definition) -> Transitions {
  Transitions { definition, rows: [], ids: Map() }
}

fn Transitions.id_of(edit self, state: State) -> StateId {
  if @ids.get(state) is some(known) { return known }

  id = StateId(@rows.size)
  @rows.push(Row {
    state,
    by_key: SideTable<KeyId, Transition?>.filled(@definition.keyboard.caps, none),
  })

  @ids[state] = id
  id
}

// The state of a mode in which nothing has been begun.
pub fn Transitions.at_rest(edit self, mode: ModeId) -> StateId { @id_of(State { mode }) }

pub fn Transitions.follow(edit self, from: StateId, key: KeyId) -> Transition {
  if @rows[from].by_key[key] is some(known) { return known }

  response = press(@definition, @rows[from].state, key)
  transition = Transition {
    next: @id_of(response.next),
    harm: if response.effect is :ran(id) and @definition.commands[id].is_harmful {
      id
    } else {
      none
    },
    is_toward_yes: goes_toward_yes(@definition, @rows[from].state, key),
  }

  @rows[from].by_key[key] = transition
  transition
}

pub fn Transitions.has_effect(edit self, state: StateId, key: KeyId) -> Bool {
  transition = @follow(state, key)
  transition.next != state or transition.harm is not none
}
