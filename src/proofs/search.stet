// Why the search misses nothing. Each node stands for some ways that are under way. Expanding a
// node tracks whatever can come next for those, and nothing that's tracked is ever lost. So once
// the queue is empty, every way is tracked to its end.
part of search

// What the numbers in a node refer to, and the intent that the search began with.
spec data Setting { definition: Definition, intents: List<Intent>, legend: Legend, first: Intent }

spec fn Search.fits(self, setting: Setting) -> Bool {
  identical(setting.definition, @definition)
    and setting.first.is_in(@definition)
    and setting.intents == @intents
    and @transitions.fits(setting.legend)
}

spec fn Search.extends(self, earlier: Search) -> Bool {
  identical(@definition, earlier.definition)
    and @intents == earlier.intents
    and @transitions.extends(earlier.transitions)
}

spec fn Place.agrees_with(self, setting: Setting, progress: Progress) -> Bool {
  match self {
    :typing(id, done) => not progress.is_between
      and setting.intents.get(id) == progress.intent
      and done == progress.done
    :between(mode) => progress.is_between and mode == progress.intent.to
  }
}

// A finger that's lifted may have hit its key, if there's nothing to brush from there.
spec fn Finger.agrees_with(self, profile: Profile, progress: Progress) -> Bool {
  (self == :landing) == progress.is_mid_brush and match self {
    :on(key) => progress.unbrushed == key and not progress.is_between
    :landing => progress.unbrushed is none and progress.done < progress.intent.keys.size
    :lifted => if progress.unbrushed is some(key) { not profile.has_brushes(key) }
  }
}

// Whether all that can follow from `progress` can follow from this node, for no more.
spec fn Node.stands_for(self, setting: Setting, progress: Progress) -> Bool {
  is_forgotten = progress.has_slipped
    and progress.last_hit is some(key)
    and does_nothing(setting.definition, progress.state, key)
  setting.definition.is_harmful(progress.harm)
    and @spot.place.agrees_with(setting, progress)
    and setting.legend.state(@spot.state) == progress.state
    and @spot.has_slipped == progress.has_slipped
    and @spot.finger.agrees_with(setting.definition.profile, progress)
    and (@spot.last_hit == progress.last_hit or is_forgotten)
    and @effort.score <= progress.score
    and @effort.intents <= progress.intents
    and @wanted.count(each => each == progress.harm) <= progress.owed
}

// Whether a way to this harm at this score is no longer of interest.
spec fn Frontier.settles(self, harm: CommandId, score: Int) -> Bool {
  not is_under(score, @below) or (@easiest.get(harm) is some(node) and node.effort.score <= score)
}

spec fn Frontier.tracks(self, setting: Setting, progress: Progress) -> Bool {
  @settles(progress.harm, progress.score)
    or any node in @queue.items() { node.stands_for(setting, progress) }
    or any node in @visited { node.stands_for(setting, progress) }
}

spec fn Frontier.extends(self, earlier: Frontier) -> Bool {
  @below == earlier.below and every setting: Setting {
    every progress: Progress {
      if earlier.tracks(setting, progress) { @tracks(setting, progress) }
    }
  }
}

spec fn Frontier.only_adds_to(self, earlier: Frontier) -> Bool {
  @extends(earlier) and @visited == earlier.visited
}

// Whether this tracks where the event leads, from all that the node stands for.
spec fn Frontier.follows(self, setting: Setting, node: Node, event: Event) -> Bool {
  every progress: Progress {
    if node.stands_for(setting, progress)
        and progress.after(setting.definition, event) is some(next) {
      @tracks(setting, next)
    }
  }
}

spec fn Search.has_tried(self, frontier: Frontier, at: Size, event: Event) -> Bool {
  node = frontier.visited.get(at) else return false
  every setting: Setting {
    if @fits(setting) { frontier.follows(setting, node, event) }
  }
}

spec fn Frontier.has_expanded(self, setting: Setting, node: Node) -> Bool {
  every event: Event { @follows(setting, node, event) }
}

proof fn tracked_throughout(frontier: Frontier, setting: Setting, way: Way) {
  require frontier.queue.items().size == 0
  require every node in frontier.visited { frontier.has_expanded(setting, node) }
  require frontier.tracks(setting, way.start())
  decreases way.events.size
  claim if way.progress(setting.definition) is some(progress) { frontier.tracks(setting, progress) }

  if way.events.size > 0 {
    tracked_throughout(frontier, setting, Way { ..way, events: way.events[..way.events.size - 1] })
  }
}

// Why the search makes nothing up: each node's events really lead to it, from the first intent.
spec fn Node.is_real(self, setting: Setting) -> Bool {
  every harm: CommandId {
    if setting.definition.is_harmful(harm) {
      @way_to(harm, setting).progress(setting.definition) is some(progress)
        and @spot.place.agrees_with(setting, progress)
        and setting.legend.state(@spot.state) == progress.state
        and @spot.has_slipped == progress.has_slipped
        and @spot.finger.agrees_with(setting.definition.profile, progress)
        and (@spot.last_hit is none
          or (@spot.last_hit == progress.last_hit and not progress.is_between))
        and @effort.score == progress.score
        and @effort.intents == progress.intents
        and @wanted.count(each => each == harm) >= progress.owed
    }
  }
}

spec fn Node.way_to(self, harm: CommandId, setting: Setting) -> Way {
  Way { first: setting.first, events: @events, harm }
}

spec fn Frontier.is_real(self, setting: Setting) -> Bool {
  every node in @queue.items() { node.is_real(setting) }
    and every node in @visited { node.is_real(setting) }
    and every harm, node in @easiest {
      node.way_to(harm, setting).score(setting.definition) == node.effort.score
    }
}

spec fn Search.keeps_real(self, before: Frontier, after: Frontier) -> Bool {
  every setting: Setting {
    if @fits(setting) and before.is_real(setting) { after.is_real(setting) }
  }
}

spec fn Spot.allows_brush(self, intents: [Intent], aimed: KeyId, timing: Timing) -> Bool {
  if timing == :late { return @finger == :on(aimed) }
  @finger != :landing
    and @place is :typing(id, done)
    and intents.get(id) is some(intent)
    and intent.keys.get(done) == aimed
}

// Whether the move can be made from this spot, and leaves the person at `place`.
spec fn Spot.allows(self, intents: [Intent], move: Move, place: Place) -> Bool {
  if move is :double(key) { return @last_hit == key and place == @place }
  if move is :brush(key, _, timing) {
    return @allows_brush(intents, key, timing) and place == @place
  }

  if @finger == :landing and move is not :exact(_) { return false }
  @place is :typing(id, done)
    and place is :typing(same, more)
    and same == id
    and more == done + 1
    and intents.get(id) is some(intent)
    and intent.keys.get(done) == move.meant()
}
