// Finds the cheapest slips that turn an intent into each harm.
//
// This is Dijkstra's search over pairs: where the person thinks they are, and where the computer
// is. While the two are out of step, the person may go on to any intent of the mode that they think
// they're in, which is how a spare or missing press spills into what comes next.
//
// `stet doc src/search.stet --code` prints this file without its claims and proofs.
part proofs/search

import parallel
import ./accident { Accident, price }
import ./definition { CommandId, Definition, ModeId }
import ./intents { Intent, all_intents, intent_at }
import ./keyboard { KeyId }
import ./slips { Move, Profile, Timing, listed_cost }
import ./transitions { Legend, StateId, Transitions, does_nothing }
import ./ways { Event, Progress, Way, can_happen, none_is_missed }

// A position in `all_intents`.
pub type IntentId = Size

// Of two ways with the same score, the easier has fewer intents, and then fewer slips.
pub data Effort { score: Int = 0, intents: Int = 0, slips: Int = 0 }

pub Effort is Ordered

// The easiest way from one intent, the first of `intents`, to one harm.
pub data Route { intents: List<IntentId>, moves: List<Move>, harm: CommandId, effort: Effort }

pub spec fn Route.is_real(self, definition: Definition, intents: [Intent]) -> Bool {
  @intents.first() is some(id)
    and intents.get(id) is some(first)
    and can_happen(definition, first, @harm, @effort.score)
}

// Whether one of the routes is as easy as any way from this intent that scores less than `below`.
pub spec fn Search.has_easiest(self, routes: [Route], first: Int, below: Int?) -> Bool {
  every way: Way {
    if @intents.get(first) == way.first
        and way.score(@definition) is some(score)
        and is_under(score, below) {
      any route in routes {
        route.intents.first() is some(id)
          and id == first
          and route.harm == way.harm
          and route.effort.score <= score
      }
    }
  }
}

pub spec fn is_under(score: Int, limit: Int?) -> Bool {
  if limit is some(bound) { score < bound }
}

type Place =
  | typing(IntentId, Size)  // With how many of its keys have been aimed at.
  | between(ModeId)

type Finger =
  | lifted
  | landing    // It has brushed a key, and has yet to hit the one that it's aimed at.
  | on(KeyId)  // It has hit the key that it was aimed at, and may still brush another.

// A finger lifts at once from a key that has no brushes, so such keys add no spots to the search.
fn Finger.after(self, profile: Profile, move: Move) -> Finger {
  match move {
    :exact(key) if self != :landing and not profile.brushes(key).is_empty() => :on(key)
    :brush(_, _, :early) => :landing
    :double(_) => self
    :exact(_) | :drop(_) | :neighbor(_, _) | :brush(_, _, :late) => :lifted
  }
}

type Spot {
  place: Place,
  state: StateId,
  last_hit: KeyId? = none,
  finger: Finger = :lifted,
  has_slipped: Bool = false,
}

type Edge = began(IntentId) | moved(Move) | finished

type Node {
  spot: Spot,
  effort: Effort = Effort {},
  wanted: List<CommandId> = [],   // Harms that were meant and haven't run, so may run late.
  arrival: (Size, Edge)? = none,  // The visited node that this came from, and how.
  events: ProofOnly<List<Event>> = proof_only([]),
}

// Whether `other`, which is at the same spot, can lead to nothing new.
fn Node.covers(self, other: Node) -> Bool {
  claim every setting: Setting {
    every progress: Progress {
      if result and @spot == other.spot and other.stands_for(setting, progress) {
        @stands_for(setting, progress)
      }
    }
  }

  @effort.score <= other.effort.score
    and @effort.intents <= other.effort.intents
    and @wanted.all(
      harm => @wanted.count(each => each == harm) <= other.wanted.count(each => each == harm)
    )
}

fn is_easier(a: Node, b: Node) -> Bool { a.effort < b.effort }

// One search's progress. It leaves out whatever scores `below` or more.
type Frontier {
  below: Int?,
  queue: Heap<Node> = Heap(),
  visited: List<Node> = [],
  visits: Map<Spot, List<Size>> = Map(),
  easiest: Map<CommandId, Node> = Map(),
}
  claim every spot, positions in @visits {
    every at in positions { at < @visited.size and @visited[at].spot == spot }
  }

fn Frontier.leaves_out(self, score: Int) -> Bool { @below is some(limit) and score >= limit }

fn Frontier.add(edit self, take node: Node, unwanted_harm: CommandId? = none) {
  claim @extends(old self) and @visited == old @visited
  claim if unwanted_harm is some(harm) { @settles(harm, node.effort.score) }
  claim every setting: Setting {
    does_harm = if unwanted_harm is some(harm) {
      node.way_to(harm, setting).score(setting.definition) == node.effort.score
    }

    if (old self).is_real(setting) and node.is_real(setting) and does_harm { @is_real(setting) }
  }

  claim every setting: Setting {
    every progress: Progress {
      if node.stands_for(setting, progress) { @tracks(setting, progress) }
    }
  }

  if @leaves_out(node.effort.score) { return }
  if unwanted_harm is some(harm) {
    edit easiest = @easiest.get_or_insert(harm, node)
    if is_easier(node, easiest) { easiest = copy node }
  }

  // One harm doesn't end the search, since it may lie on the way to another.
  @queue.push(node, is_easier)
}

// Visits the easiest node that's worth it, and returns its position in `visited`.
fn Frontier.visit_next(edit self) -> Size? {
  claim @extends(old self)
  claim every setting: Setting {
    if (old self).is_real(setting) { @is_real(setting) }
  }

  claim if result is some(at) {
    at == old @visited.size and @visited.size == at + 1 and @visited[..at] == old @visited
  } else {
    @visited == old @visited and @queue.items().size == 0
  }

  loop {
    invariant @extends(old self) and @visited == old @visited

    node = try @queue.pop(is_easier)
    edit earlier = @visits.get_or_insert(node.spot, [])
    if earlier.any(at => @visited[at].covers(node)) { continue }

    position = @visited.size
    earlier.push(position)
    @visited.push(node)
    return position
  }
}

pub type Search {
  pub readonly definition: read Definition,
  pub readonly intents: List<Intent>,
  by_mode: SideTable<ModeId, List<IntentId>>,
  transitions: Transitions,
}
  claim every intent in @intents { intent.is_in(@definition) }
  claim every intent: Intent {
    if intent.is_in(@definition) { @intents.has(intent) }
  }
  claim every id, intent in @intents { @by_mode.get(intent.from) is some(ids) and ids.has(id) }
  claim every mode: ModeId {
    if @by_mode.get(mode) is some(ids) {
      every id in ids { @intents.get(id)?.from == mode }
    }
  }
  claim identical(@transitions.definition, @definition)

pub fn Search.new(definition: Definition) -> Search {
  claim identical(result.definition, definition)
  claim every id: IntentId { result.intents.get(id) == intent_at(definition, id) }

  intents = all_intents(definition)
  var by_mode = SideTable<ModeId, List<IntentId>>.filled(definition.modes, [])
  for id, intent in intents { by_mode[intent.from].push(id) }
  Search { definition, intents, by_mode, transitions: Transitions(definition) }
}

// `at` is where `node` was visited, or none for the first intent.
fn Search.begin(self, node: Node, at: Size?, id: IntentId) -> Node {
  claim every setting: Setting {
    if @fits(setting)
        and at is not none
        and node.is_real(setting)
        and node.spot.place == :between(@intents[id].from) {
      result.is_real(setting)
    }
  }

  var next = Node { ..node, arrival: at.map(from => (from, Edge.began(id))) }
  next.spot.place = :typing(id, 0)
  next.effort.intents += 1

  intent = @intents[id]
  if at is not none {
    next.events = proof_only(node.events + [Event.begin(intent)])
  }

  if @definition.commands[intent.command].is_harmful and not intent.is_refusal {
    next.wanted.push(intent.command)
  }

  next
}

// Makes a move from the visited node `at`, which leaves the person at `place`.
fn Search.try_move(edit self, edit frontier: Frontier, at: Size, move: Move, place: Place) {
  claim if frontier.visited[at].spot.allows(@intents, move, place) {
    @keeps_real(old frontier, frontier)
  }

  claim @extends(old self) and frontier.only_adds_to(old frontier)
  claim every setting: Setting {
    every progress: Progress {
      if @fits(setting)
          and frontier.visited[at].stands_for(setting, progress)
          and progress.after(setting.definition, :make(move)) is some(then)
          and place.agrees_with(setting, then) {
        frontier.tracks(setting, then)
      }
    }
  }

  from = frontier.visited[at].spot
  is_toward_yes = move is :double(key) and @transitions.follow(from.state, key).is_toward_yes
  cost = price(@definition.profile, move, from.has_slipped, is_toward_yes) else return
  if frontier.leaves_out(frontier.visited[at].effort.score + cost) { return }

  transition = move.pressed().map(key => @transitions.follow(from.state, key))

  // Forgetting a key whose spare press would do nothing lets the many harmless misses share a spot.
  // But as a first slip even that press matters, since it makes doubling into a yes free.
  state = transition?.next else from.state
  has_slipped = from.has_slipped or move.is_slip()
  is_worth_doubling =
    move.pressed() is some(key) and (not has_slipped or @transitions.has_effect(state, key))
  spot = Spot {
    place,
    state,
    last_hit: if is_worth_doubling { move.pressed() } else { none },
    finger: from.finger.after(@definition.profile, move),
    has_slipped,
  }

  var next = Node { ..frontier.visited[at], spot, arrival: (at, :moved(move)) }
  next.events = proof_only(next.events + [Event.make(move)])
  next.effort.score += cost
  if move.is_slip() { next.effort.slips += 1 }

  var unwanted_harm = transition?.harm
  if unwanted_harm is some(harm) and next.wanted.find(harm) is some(position) {
    _ = next.wanted.remove(position)
    unwanted_harm = none
  }

  // The new node is real if the old one is, and a harm is unwanted only if none of it was owed.
  spec node = frontier.visited[at]
  prove every harm: CommandId {
    is_paid = transition?.harm == harm and unwanted_harm is none
    next.wanted.count(each => each == harm)
      == node.wanted.count(each => each == harm) - (if is_paid { 1 } else { 0 })
  }

  prove if unwanted_harm is some(harm) {
    transition?.harm == harm and node.wanted.count(each => each == harm) == 0
  }

  prove every setting: Setting {
    if @fits(setting) and from.allows(@intents, move, place) and node.is_real(setting) {
      next.is_real(setting)
    }
  }

  prove every setting: Setting {
    if @fits(setting)
        and from.allows(@intents, move, place)
        and node.is_real(setting)
        and unwanted_harm is some(harm) {
      next.way_to(harm, setting).score(setting.definition) == next.effort.score
    }
  }

  frontier.add(next, unwanted_harm)
}

// Tries each key that may be brushed when aiming at `key`.
fn Search.try_brushes(edit self, edit frontier: Frontier, at: Size, key: KeyId, timing: Timing) {
  claim if frontier.visited[at].spot.allows_brush(@intents, key, timing) {
    @keeps_real(old frontier, frontier)
  }

  claim @extends(old self) and frontier.only_adds_to(old frontier)
  claim every other: KeyId { @has_tried(frontier, at, :make(:brush(key, other, timing))) }

  place = frontier.visited[at].spot.place
  brushes = @definition.profile.brushes(key)
  for count, reach in brushes {
    invariant every earlier in brushes[..count] {
      @has_tried(frontier, at, :make(:brush(key, earlier.key, timing)))
    }

    @try_move(edit frontier, at, :brush(key, reach.key, timing), place)
  }
}

// Once the computer is back in step, a later slip is another intent's accident, and not this one's.
fn Search.carry_on(edit self, edit frontier: Frontier, at: Size, mode: ModeId) {
  claim if frontier.visited[at].spot.place is :typing(id, done)
      and @intents.get(id) is some(intent)
      and intent.to == mode
      and done == intent.keys.size {
    @keeps_real(old frontier, frontier)
  }

  claim @extends(old self) and frontier.only_adds_to(old frontier)
  claim every setting: Setting {
    if @fits(setting)
        and frontier.visited[at].spot.place is :typing(id, _)
        and @intents.get(id)?.to == mode {
      frontier.follows(setting, frontier.visited[at], :overlook)
    }
  }

  node = frontier.visited[at]
  if node.effort.intents > @definition.unnoticed { return }
  if node.spot.state == @transitions.at_rest(mode) { return }

  spot = Spot { ..node.spot, place: :between(mode), last_hit: none, finger: :lifted }
  frontier.add(Node {
    ..node,
    spot,
    arrival: (at, :finished),
    events: proof_only(node.events + [Event.overlook]),
  })
}

fn Search.expand(edit self, edit frontier: Frontier, at: Size) {
  claim @keeps_real(old frontier, frontier)
  claim @extends(old self) and frontier.only_adds_to(old frontier)
  claim every setting: Setting {
    if @fits(setting) { frontier.has_expanded(setting, frontier.visited[at]) }
  }

  spot = frontier.visited[at].spot
  if spot.last_hit is some(key) { @try_move(edit frontier, at, :double(key), spot.place) }
  if spot.finger is :on(key) { @try_brushes(edit frontier, at, key, :late) }

  spec before = frontier
  spec started = self
  match spot.place {
    :between(mode) => for count, id in @by_mode[mode] {
      invariant frontier.only_adds_to(before) and @keeps_real(before, frontier)
      invariant every earlier in @by_mode[mode][..count] {
        @has_tried(frontier, at, :begin(@intents[earlier]))
      }

      frontier.add(@begin(frontier.visited[at], at, id))
    }
    :typing(id, done) if done == @intents[id].keys.size =>
      @carry_on(edit frontier, at, @intents[id].to)
    :typing(id, done) if spot.finger == :landing =>
      @try_move(edit frontier, at, :exact(@intents[id].keys[done]), :typing(id, done + 1))
    :typing(id, done) => {
      attempts = @definition.profile.attempts(@intents[id].keys[done])
      for count, attempt in attempts {
        invariant @extends(started)
          and frontier.only_adds_to(before)
          and @keeps_real(before, frontier)
        invariant every earlier in attempts[..count] {
          @has_tried(frontier, at, :make(earlier.move))
        }

        @try_move(edit frontier, at, attempt.move, :typing(id, done + 1))
      }

      @try_brushes(edit frontier, at, @intents[id].keys[done], :early)
    }
  }
}

// Walks back from the node that did the harm. The rest of its intent is typed as meant.
fn Search.route_to(self, first: IntentId, visited: [Node], harm: CommandId, last: Node) -> Route {
  claim result.intents.first() == first and result.harm == harm and result.effort == last.effort

  var intents = List<IntentId>(), moves = List<Move>(), arrival = last.arrival
  while arrival is some((at, edge)) {
    match edge {
      :began(id) => intents.push(id)
      :moved(move) => moves.push(move)
      :finished => {}
    }

    arrival = visited[at].arrival
  }

  :typing(id, done) = last.spot.place else panic("only a press does harm")
  rest = @intents[id].keys[done..].map(key => Move.exact(key))
  Route {
    intents: [first] + intents.reversed(),
    moves: moves.reversed() + rest,
    harm,
    effort: last.effort,
  }
}

// The easiest route to each harm, of those that score less than `below`.
pub fn Search.routes_from(edit self, first: IntentId, below: Int?) -> List<Route> {
  claim @extends(old self)
  claim every route in result { route.intents.first() == first }
  claim result.all_distinct(route => route.harm)
  claim every route in result { route.is_real(@definition, @intents) }
  claim @has_easiest(result, first, below)

  mode = @intents[first].from
  rest = Node { spot: Spot { place: :between(mode), state: @transitions.at_rest(mode) } }
  var frontier = Frontier { below }
  frontier.add(@begin(rest, none, first))
  spec begun = frontier
  spec started = self
  while frontier.visit_next() is some(at) {
    invariant @extends(started) and frontier.extends(begun)
    invariant @keeps_real(begun, frontier)
    invariant every setting: Setting {
      every node in frontier.visited {
        if @fits(setting) { frontier.has_expanded(setting, node) }
      }
    }

    @expand(edit frontier, at)
  }

  spec setting = Setting {
    definition: @definition,
    intents: @intents,
    legend: @transitions.legend(),
    first: @intents[first],
  }

  prove every way: Way {
    if way.first == @intents[first] and way.score(@definition) is some(score) {
      frontier.settles(way.harm, score)
    }
  } by {
    tracked_throughout(frontier, setting, way)
  }

  prove begun.is_real(setting) and frontier.is_real(setting)
  frontier.easiest.map((harm, node) => @route_to(first, frontier.visited, harm, node))
}

// The intents of a batch share one core, and what's remembered of the computer's states.
const batch_size = 16

fn Search.routes_of_batch(self, batch: Int, below: Int?) -> List<Route> {
  require 0 <= batch * batch_size < @intents.size

  claim every route in result {
    route.intents.first() is some(id) and id / batch_size == batch
  }

  claim result.all_distinct(route => (route.intents.first(), route.harm))
  claim every route in result { route.is_real(@definition, @intents) }
  claim every first in 0..@intents.size {
    if first / batch_size == batch { @has_easiest(result, first, below) }
  }

  var search = copy self, routes = List<Route>()
  for first in batch * batch_size..min((batch + 1) * batch_size, @intents.size) {
    invariant every route in routes { route.intents.first() is some(id) and id < first }

    routes.append(search.routes_from(first, below))
  }

  routes
}

// The routes from every intent, easiest first, and otherwise in the order of the file.
pub fn Search.all_routes(self, below: Int?) -> List<Route> {
  claim result.all_distinct(route => (route.intents.first(), route.harm))
  claim every route in result { route.is_real(@definition, @intents) }
  claim every first in 0..@intents.size { @has_easiest(result, first, below) }
  claim every at in 1..result.size { result[at - 1].effort.score <= result[at].effort.score }

  batches =
    parallel.filled_by(@intents.size.ceil_div(batch_size), batch => @routes_of_batch(batch, below))
  var routes = List<Route>()
  for batch, found in batches {
    invariant routes.all_distinct(route => (route.intents.first(), route.harm))
    invariant every route in routes {
      route.intents.first() is some(id) and id / batch_size < batch
    }

    invariant every first in 0..@intents.size {
      if first / batch_size < batch { @has_easiest(routes, first, below) }
    }

    routes.extend(found)
  }

  routes.sort_by(route => (route.effort, route.intents[0], route.harm))
  routes
}

pub fn Search.accident(self, route: Route) -> Accident {
  claim result.is_true_of(@definition)
  claim result.score == route.effort.score and result.harm == route.harm
  claim route.intents.first() is some(first) and result.intents.first() == @intents.get(first)

  intents = route.intents.map(id => @intents[id])
  accident = Accident.replay(@definition, intents, route.moves, route.harm)
    else panic("the search found an accident that doesn't happen")
  if accident.score != route.effort.score { panic("the search got an accident's score wrong") }
  accident
}

// The easiest accident for each intent and each harm that it can turn into.
pub fn find_accidents(definition: Definition) -> List<Accident> {
  claim every accident in result { accident.is_true_of(definition) }

  claim none_is_missed(definition, result)

  // The easiest come first.
  claim every at in 1..result.size { result[at - 1].score <= result[at].score }

  search = Search(definition)
  routes = search.all_routes(none)
  routes.map(route => search.accident(route))
}
