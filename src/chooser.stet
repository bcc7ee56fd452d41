// Picks one of each holder's true reasons for getting a cell. Following the reasons must never go
// in a circle, and should reach a goal.
import graph
import ./reach { shortest_routes }
import ./reasons { Holder }
import ./receiving { Reason }
import ./usage { FunctionId, Routine }

// The most steps that are spent on trying a ring's reasons. It's enough for any five functions.
const max_search = 100_000

// A reason that a function could give.
data Offer { function: FunctionId, reason: Reason }

// A holder is settled once it's in `reaches_goal`. It may only name a holder that was settled
// earlier, which rules out circles. `open` has the others in the ring that's being settled.
type Chooser {
  holders: read Map<FunctionId, Holder>,
  functions: [Routine],
  instead_of_loading: Map<FunctionId, Reason> = Map(),
  chosen: Map<FunctionId, Reason> = Map(),
  reaches_goal: Map<FunctionId, Bool> = Map(),
  open: Set<FunctionId> = Set(),
  offers: Deque<Offer> = Deque(),
}

// Returns the reason of each holder that doesn't use the variable.
pub fn choose(holders: Map<FunctionId, Holder>, functions: [Routine]) -> Map<FunctionId, Reason> {
  var chooser = Chooser { holders, functions }
  ids = holders.keys()
  links = ids.flat_map(taker => chooser.givers(taker).map(giver => (giver, taker)))
  chooser.prefer_passing(links)

  // Each ring comes after those that it hands the cell to. Most are just one function.
  for ring in graph.strongly_connected_components(ids, links) { chooser.settle_ring(ring) }
  chooser.chosen
}

fn Chooser.givers(self, taker: FunctionId) -> List<FunctionId> {
  @functions[taker].uses.map(use => use.inside).filter(id => @holders.has(id))
}

// The reason that a holder gives if nothing speaks against it. First choices never go in a circle,
// since a holder's first reason names an earlier receiver.
fn Chooser.first_choice(self, id: FunctionId) -> Reason {
  if @holders[id].uses_it { return :uses_it }
  @instead_of_loading.get(id) else @holders[id].reasons[0]
}

fn Chooser.prefers_to_load(self, id: FunctionId) -> Bool { @first_choice(id) is :loads_for(_) }

// Turns each first choice of loading into passing the cell on, unless that would close a circle.
fn Chooser.prefer_passing(edit self, links: [(FunctionId, FunctionId)]) {
  var positions = Map<FunctionId, Size>(), linked = graph.UnionFind()
  for at, id in @holders.keys() {
    positions[id] = at
    if @first_choice(id) is :passes_to(taker) { _ = linked.union(at, positions[taker]) }
  }

  for (giver, taker) in links {
    if @prefers_to_load(giver) and linked.union(positions[giver], positions[taker]) {
      @instead_of_loading[giver] = :passes_to(taker)
    }
  }
}

// Every function in a ring leads to all the others, so one way out through a goal settles them all.
fn Chooser.settle_ring(edit self, ring: [FunctionId]) {
  @open = Set.of(ring)
  for id in ring {
    if @holders[id].uses_it { @settle(id, :uses_it) }
    for taker in @settled_takers(id) { @offer(id, :passes_to(taker)) }
  }

  @accept_offers()
  if @open.is_empty() { return }

  has_loading_goal =
    ring.any(id => @holders[id].is_goal and @holders[id].reason_to_load() is not none)
  if not has_loading_goal and @search(ring) is some(best) {
    for id, reason in best {
      @chosen[id] = reason
      @reaches_goal[id] = @leads_to_goal(id, best) is some(true)
    }

    return
  }

  if has_loading_goal or ring.all(id => @settled_takers(id).is_empty()) {
    loader = @best_loader(ring)
    @settle(loader, @holders[loader].reason_to_load() else panic("a loader can load"))
    @accept_offers()
  }

  @settle_dead_ends()
}

fn Chooser.settled_takers(self, id: FunctionId) -> List<FunctionId> {
  @holders[id].takers().filter(taker => @reaches_goal.has(taker))
}

fn Chooser.open_takers(self, id: FunctionId) -> List<FunctionId> {
  @holders[id].takers().filter(taker => @open.has(taker))
}

fn Chooser.would_reach_goal(self, id: FunctionId, reason: Reason) -> Bool {
  @holders[id].is_goal or (reason is :passes_to(taker) and @reaches_goal.get(taker) is some(true))
}

fn Chooser.settle(edit self, id: FunctionId, reason: Reason) {
  _ = @open.swap_remove(id)
  @reaches_goal[id] = @would_reach_goal(id, reason)
  if reason != :uses_it { @chosen[id] = reason }
  for giver in @givers(id) { @offer(giver, :passes_to(id)) }
}

// Only a reason that reaches a goal is offered, and first choices go ahead of the others.
fn Chooser.offer(edit self, function: FunctionId, reason: Reason) {
  if not @would_reach_goal(function, reason) { return }
  if @first_choice(function) == reason {
    @offers.push_front(Offer { function, reason })
  } else {
    @offers.push_back(Offer { function, reason })
  }
}

fn Chooser.accept_offers(edit self) {
  while @offers.pop_front() is some(offer) {
    if @open.has(offer.function) { @settle(offer.function, offer.reason) }
  }
}

// If no way out of a ring reaches a goal, some of its reasons can't either. There's no quick way to
// make those the fewest, so this tries every choice. It returns none if there are too many.
fn Chooser.search(self, ring: [FunctionId]) -> Map<FunctionId, Reason>? {
  var choices: List<Map<FunctionId, Reason>> = [Map()]
  for id in ring {
    var options =
      Set.of(@open_takers(id).filter(taker => taker != id).map(taker => Reason.passes_to(taker)))
    way_out = @settled_takers(id).first().map(taker => Reason.passes_to(taker))
    if (way_out else @holders[id].reason_to_load()) is some(reason) { options.add(reason) }
    if choices.size * options.size > max_search / ring.size / ring.size { return none }
    choices = choices.flat_map(choice => options.map(option => {
      var longer = choice
      longer[id] = option
      longer
    }))
  }

  choices.retain(choice => ring.all(id => @leads_to_goal(id, choice) is not none))
  choices.min_by(
    choice => (
      ring.count(id => @leads_to_goal(id, choice) is some(false)),
      ring.count(id => choice[id] is :loads_for(_)),
      ring.count(id => choice[id] != @first_choice(id)),
    )
  )
}

// Follows a choice of reasons until it leaves their ring. Returns none if it goes in a circle.
fn Chooser.leads_to_goal(self, start: FunctionId, choice: Map<FunctionId, Reason>) -> Bool? {
  var id = start, has_met_goal = false
  for _ in 0..=choice.size {
    reason = choice.get(id) else return has_met_goal
    has_met_goal = has_met_goal or @holders[id].is_goal
    :passes_to(next) = reason else return has_met_goal
    id = next
  }

  none
}

// The loader that's nearest to a goal, since the functions on the way there will reach none.
fn Chooser.best_loader(self, ring: [FunctionId]) -> FunctionId {
  routes = shortest_routes(ring.filter(id => @holders[id].is_goal), id => @open_takers(id))
  loaders = ring.filter(id => @holders[id].reason_to_load() is not none)
  loaders.min_by(id => (routes[id].steps, not @prefers_to_load(id)))
    else panic("a ring that doesn't use the variable needs it for some other function")
}

// For a ring that's too large to search. Goals take the shortest ways out first, so that the other
// functions can name a goal.
fn Chooser.settle_dead_ends(edit self) {
  ways_out = @open.keys().filter(id => not @settled_takers(id).is_empty())
  routes = shortest_routes(ways_out, id => @givers(id).filter(giver => @open.has(giver)))
  ids = routes.keys()
  for start in ids.filter(id => @holders[id].is_goal) + ids {
    var way_out = List<FunctionId>(), next: FunctionId? = start
    while next is some(id) and @open.has(id) {
      way_out.push(id)
      next = routes[id].via
    }

    for id in reverse way_out { @settle(id, :passes_to(@settled_takers(id)[0])) }
    @accept_offers()
  }
}
