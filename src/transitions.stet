// Numbers the computer's states and remembers each press's outcome, since a search asks for the
// same few very often.
import ./definition { CommandId, Definition, ModeId }
import ./keyboard { KeyId }
import ./machine { State, press, response_to }
import ./protection { goes_toward_yes, is_part_of_yes }

pub type StateId = index of Transitions.rows

// `harm` is the harmful command that the press runs, if any.
pub data Transition { next: StateId, harm: CommandId?, is_toward_yes: Bool }

type Row { state: State, by_key: SideTable<KeyId, Transition?> }

// The state that each number stands for. It may go on past the numbers that have been given out, so
// what's proved for every legend that fits stays true as more are.
pub spec data Legend { states: List<State> }

pub spec fn Legend.state(self, id: StateId) -> State? { @states.get(Int(id)) }

// Whether this is what the press does, where `next` is the state that its own `next` stands for.
pub spec fn Transition.is_right(
  self,
  definition: Definition,
  from: State,
  key: KeyId,
  next: State?,
) -> Bool {
  response = response_to(definition, from, key)
  next == response.next
    and @is_toward_yes == is_part_of_yes(definition, from, key)
    and @harm == if response.effect is :ran(id) and definition.is_harmful(id) { id } else { none }
}

pub type Transitions {
  pub readonly definition: read Definition,
  rows: List<Row>,
  ids: Map<State, StateId>,
}
  claim every state, id in @ids { Int(id) < @rows.size and @rows[id].state == state }
  claim every at, row in @rows { @ids.get(row.state) is some(id) and Int(id) == at }

  // Nothing that's remembered differs from what the computer does.
  claim every row in @rows {
    every key: KeyId {
      if row.by_key.get(key) is some(some(known)) {
        Int(known.next) < @rows.size
          and known.is_right(@definition, row.state, key, @rows[known.next].state)
      }
    }
  }

pub spec fn Transitions.fits(self, legend: Legend) -> Bool {
  every at, row in @rows { legend.states.get(at) == row.state }
    and every at, state in legend.states {
      every earlier in 0..at { legend.states[earlier] != state }
    }
}

pub spec fn Transitions.legend(self) -> Legend {
  claim @fits(result)

  Legend { states: @rows.map(row => row.state) }
}

pub spec fn Transitions.extends(self, earlier: Transitions) -> Bool {
  identical(@definition, earlier.definition) and every legend: Legend {
    if @fits(legend) { earlier.fits(legend) }
  }
}

pub fn Transitions.new(definition: Definition) -> Transitions {
  Transitions { definition, rows: [], ids: Map() }
}

fn Transitions.id_of(edit self, state: State) -> StateId {
  claim identical(@definition, old @definition)
  claim @rows.size >= old @rows.size and every at, row in old @rows { @rows[at].state == row.state }
  claim Int(result) < @rows.size and @rows[result].state == state

  if @ids.get(state) is some(known) { return known }

  id = StateId(@rows.size)
  @rows.push(Row {
    state,
    by_key: SideTable<KeyId, Transition?>.filled(@definition.keyboard.caps, none),
  })

  @ids[state] = id
  id
}

// The state of a mode in which nothing has been begun.
pub fn Transitions.at_rest(edit self, mode: ModeId) -> StateId {
  claim @extends(old self)
  claim every legend: Legend {
    if @fits(legend) { legend.state(result) == State { mode } }
  }

  @id_of(State { mode })
}

pub fn Transitions.follow(edit self, from: StateId, key: KeyId) -> Transition {
  claim @extends(old self)
  claim every legend: Legend {
    if @fits(legend) {
      legend.state(from) is some(state)
        and result.is_right(@definition, state, key, legend.state(result.next))
    }
  }

  if @rows[from].by_key[key] is some(known) { return known }

  response = press(@definition, @rows[from].state, key)
  transition = Transition {
    next: @id_of(response.next),
    harm: if response.effect is :ran(id) and @definition.commands[id].is_harmful {
      id
    } else {
      none
    },
    is_toward_yes: goes_toward_yes(@definition, @rows[from].state, key),
  }

  @rows[from].by_key[key] = transition
  transition
}

pub spec fn does_nothing(definition: Definition, state: State, key: KeyId) -> Bool {
  response = response_to(definition, state, key)
  response.next == state and not (response.effect is :ran(id) and definition.is_harmful(id))
}

pub fn Transitions.has_effect(edit self, state: StateId, key: KeyId) -> Bool {
  claim @extends(old self)
  claim every legend: Legend {
    if not result and @fits(legend) {
      legend.state(state) is some(named) and does_nothing(@definition, named, key)
    }
  }

  transition = @follow(state, key)
  transition.next != state or transition.harm is not none
}
