// Why the search misses nothing. Each node stands for some ways that are under way. Expanding a
// node tracks whatever can come next for those, and nothing that's tracked is ever lost. So once
// the queue is empty, every way is tracked to its end.
part of search

// What the numbers in a node refer to.
spec data Setting { definition: Definition, intents: List<Intent>, legend: Legend }

spec fn Search.fits(self, setting: Setting) -> Bool {
  identical(setting.definition, @definition)
    and setting.intents == @intents
    and @transitions.fits(setting.legend)
}

spec fn Search.extends(self, earlier: Search) -> Bool {
  identical(@definition, earlier.definition)
    and @intents == earlier.intents
    and @transitions.extends(earlier.transitions)
}

spec fn Place.agrees_with(self, setting: Setting, progress: Progress) -> Bool {
  match self {
    :typing(id, done) => not progress.is_between
      and setting.intents.get(id) == progress.intent
      and done == progress.done
    :between(mode) => progress.is_between and mode == progress.intent.to
  }
}

// Whether all that can follow from `progress` can follow from this node, for no more.
spec fn Node.stands_for(self, setting: Setting, progress: Progress) -> Bool {
  is_forgotten = progress.has_slipped
    and progress.last_hit is some(key)
    and does_nothing(setting.definition, progress.state, key)
  setting.definition.is_harmful(progress.harm)
    and @spot.place.agrees_with(setting, progress)
    and setting.legend.state(@spot.state) == progress.state
    and @spot.has_slipped == progress.has_slipped
    and (@spot.last_hit == progress.last_hit or is_forgotten)
    and @effort.score <= progress.score
    and @effort.intents <= progress.intents
    and @wanted.count(each => each == progress.harm) <= progress.owed
}

// Whether a way to this harm at this score is no longer of interest.
spec fn Frontier.settles(self, harm: CommandId, score: Int) -> Bool {
  not is_under(score, @below) or (@easiest.get(harm) is some(node) and node.effort.score <= score)
}

spec fn Frontier.tracks(self, setting: Setting, progress: Progress) -> Bool {
  @settles(progress.harm, progress.score)
    or any node in @queue.items() { node.stands_for(setting, progress) }
    or any node in @visited { node.stands_for(setting, progress) }
}

spec fn Frontier.extends(self, earlier: Frontier) -> Bool {
  @below == earlier.below and every setting: Setting {
    every progress: Progress {
      if earlier.tracks(setting, progress) { @tracks(setting, progress) }
    }
  }
}

// Whether this tracks where the event leads, from all that the node stands for.
spec fn Frontier.follows(self, setting: Setting, node: Node, event: Event) -> Bool {
  every progress: Progress {
    if node.stands_for(setting, progress)
        and progress.after(setting.definition, event) is some(next) {
      @tracks(setting, next)
    }
  }
}

spec fn Frontier.has_expanded(self, setting: Setting, node: Node) -> Bool {
  every event: Event { @follows(setting, node, event) }
}

proof fn tracked_throughout(frontier: Frontier, setting: Setting, way: Way, count: Int) {
  require frontier.queue.items().size == 0
  require every node in frontier.visited { frontier.has_expanded(setting, node) }
  require way.progress(setting.definition, 0) is some(start) and frontier.tracks(setting, start)
  decreases count
  claim if way.progress(setting.definition, count) is some(progress) {
    frontier.tracks(setting, progress)
  }

  if count > 0 { tracked_throughout(frontier, setting, way, count - 1) }
}
