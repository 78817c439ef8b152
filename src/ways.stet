// Every way that a person can slip into a harm. Nothing here is built: it's what the claims mean by
// an accident when they say that none is missed.
import ./accident { Accident, cost_due }
import ./definition { CommandId, Definition }
import ./intents { Intent }
import ./keyboard { KeyId }
import ./machine { State, response_to }
import ./slips { Move }

pub spec type Event =
  | make(Move)
  | overlook       // They've finished an intent, and don't notice that the computer is out of step.
  | begin(Intent)  // So they go on to another.

pub spec data Way { first: Intent, events: List<Event>, harm: CommandId }

pub spec data Progress {
  harm: CommandId,
  intent: Intent,
  done: Int = 0,  // How many of its keys have been aimed at.
  is_between: Bool = false,
  intents: Int = 1,
  state: State,
  last_hit: KeyId? = none,
  unbrushed: KeyId? = none,    // The key last aimed at, if it was hit and has had no brush.
  is_mid_brush: Bool = false,  // A key has been brushed, and the one aimed at is still to land.
  has_slipped: Bool = false,
  score: Int = 0,
  owed: Int,  // How often the harm was meant, less how often it has run.
}

spec fn times_meant(intent: Intent, harm: CommandId) -> Int {
  if intent.runs(harm) { 1 } else { 0 }
}

spec fn Progress.after_move(self, definition: Definition, move: Move) -> Progress? {
  is_possible = match move {
    :exact(key) => @intent.keys.get(@done) == key
    :drop(key) | :neighbor(key, _) | :brush(key, _, :early) =>
      @intent.keys.get(@done) == key and not @is_mid_brush
    :brush(key, _, :late) => @unbrushed == key
    :double(key) => @last_hit == key
  }

  if @is_between or not is_possible { return none }

  moved = Progress {
    ..self,
    done: if move.meant() is none { @done } else { @done + 1 },
    last_hit: move.pressed(),
    unbrushed: match move {
      :exact(key) if not @is_mid_brush => key
      :double(_) => @unbrushed
      else => none
    },
    is_mid_brush: move is :brush(_, _, :early) or (@is_mid_brush and move is :double(_)),
    has_slipped: @has_slipped or move is not :exact(_),
    score: @score + try cost_due(definition, @state, @has_slipped, move),
  }

  key = move.pressed() else return moved
  response = response_to(definition, @state, key)
  Progress {
    ..moved,
    state: response.next,
    owed: if response.effect == :ran(@harm) { @owed - 1 } else { @owed },
  }
}

// Returns none for an event that can't come next.
pub spec fn Progress.after(self, definition: Definition, event: Event) -> Progress? {
  claim if result is some(next) { next.harm == @harm and next.score >= @score }

  match event {
    :make(move) => @after_move(definition, move)
    :overlook => {
      if @is_between or @done != @intent.keys.size { return none }
      if @intents > definition.unnoticed or @state == State { mode: @intent.to } { return none }
      Progress { ..self, is_between: true, last_hit: none, unbrushed: none }
    }
    :begin(intent) => {
      if not @is_between or not intent.is_in(definition) or intent.from != @intent.to {
        return none
      }

      owed = @owed + times_meant(intent, @harm)
      Progress { ..self, intent, done: 0, is_between: false, intents: @intents + 1, owed }
    }
  }
}

pub spec fn Way.progress(self, definition: Definition) -> Progress? {
  decreases @events.size
  claim if result is some(progress) { progress.harm == @harm }

  last = @events.last() else return @start()
  (try Way { ..self, events: @events[..@events.size - 1] }.progress(definition)).after(
    definition, last,
  )
}

pub spec fn Way.start(self) -> Progress {
  Progress {
    harm: @harm,
    intent: @first,
    state: State { mode: @first.from },
    owed: times_meant(@first, @harm),
  }
}

// Returns none unless this can happen, and runs a harmful command more often than was meant.
pub spec fn Way.score(self, definition: Definition) -> Int? {
  if not @first.is_in(definition) or not definition.is_harmful(@harm) { return none }
  end = try @progress(definition)
  if end.owed < 0 { end.score } else { none }
}

pub spec fn can_happen(
  definition: Definition,
  first: Intent,
  harm: CommandId,
  for_at_most: Int,
) -> Bool {
  any way: Way {
    way.first == first
      and way.harm == harm
      and way.score(definition) is some(score)
      and score <= for_at_most
  }
}

// No accident is left out of the list, or made to look harder than it is.
pub spec fn none_is_missed(definition: Definition, accidents: [Accident]) -> Bool {
  every way: Way {
    if way.score(definition) is some(score) {
      any accident in accidents {
        accident.intents.first() == way.first
          and accident.harm == way.harm
          and accident.score <= score
      }
    }
  }
}
