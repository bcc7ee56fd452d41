// Chooses the function that each reason for a cell names. Following the reasons must never go in a
// circle, and should reach a *goal*: a function that shows by itself why the cell is needed.
import graph
import ./reach { Route, shortest_routes }
import ./usage { FunctionId, Routine }

// The most steps that are spent on trying a ring's reasons. It's enough for any five functions.
const max_search = 100_000

// A function that gets the cell, and the first choice of whom it names. That's none if it uses the
// variable, and otherwise an earlier holder or a function that gets the value. `loads_for` is one
// that it loads the value for.
pub data Holder { is_goal: Bool, first_choice: FunctionId?, loads_for: FunctionId? = none }

// A reason that a function could give.
data Offer { function: FunctionId, named: FunctionId }

// A holder is settled once it's in `reaches_goal`. It may only name a holder that was settled
// earlier, which rules out circles. `open` has the others in the ring that's being settled.
type Chooser {
  holders: Map<FunctionId, Holder>,
  functions: [Routine],
  takers: Map<FunctionId, List<FunctionId>> = Map(),  // The holders that each hands the cell to.
  named: Map<FunctionId, FunctionId> = Map(),
  reaches_goal: Map<FunctionId, Bool> = Map(),
  open: Set<FunctionId> = Set(),
  offers: Deque<Offer> = Deque(),
}

// Returns whom each holder names, unless it uses the variable.
pub fn choose(
  take holders: Map<FunctionId, Holder>,
  functions: [Routine],
) -> Map<FunctionId, FunctionId> {
  var chooser = Chooser { holders, functions }
  ids = chooser.holders.keys()
  links = ids.flat_map(taker => chooser.givers(taker).map(giver => (giver, taker)))
  for id in ids { chooser.takers[id] = [] }
  for (giver, taker) in links { chooser.takers[giver].push(taker) }
  chooser.prefer_holders(links)

  // Each ring comes after those that it hands the cell to. Most are just one function.
  for ring in graph.strongly_connected_components(ids, links) { chooser.settle_ring(ring) }
  chooser.named
}

fn Chooser.givers(self, taker: FunctionId) -> List<FunctionId> {
  @functions[taker].uses.map(use => use.inside).filter(id => @holders.has(id))
}

fn Chooser.prefers_to_load(self, id: FunctionId) -> Bool {
  @holders[id].first_choice is some(other) and not @holders.has(other)
}

// Turns each first choice to a holder, unless the first choices would then go in a circle.
fn Chooser.prefer_holders(edit self, links: [(FunctionId, FunctionId)]) {
  var positions = Map<FunctionId, Size>(), linked = graph.UnionFind()
  for at, id in @holders.keys() {
    positions[id] = at
    if @holders[id].first_choice is some(other) and @holders.has(other) {
      _ = linked.union(at, positions[other])
    }
  }

  for (giver, taker) in links {
    if @prefers_to_load(giver) and linked.union(positions[giver], positions[taker]) {
      @holders[giver].first_choice = taker
    }
  }
}

// Every function in a ring leads to all the others, so one way out through a goal settles them all.
fn Chooser.settle_ring(edit self, ring: [FunctionId]) {
  @open = Set.of(ring)
  for id in ring {
    if @holders[id].first_choice is none { @settle(id, none) }
    for taker in @settled_takers(id) { @offer(id, taker) }
  }

  @accept_offers()
  if @open.is_empty() { return }

  has_loading_goal = ring.any(id => @holders[id].is_goal and @holders[id].loads_for is not none)
  if not has_loading_goal and @search(ring) is some(best) {
    for id, named in best {
      @named[id] = named
      @reaches_goal[id] = @leads_to_goal(id, best) is some(true)
    }

    return
  }

  if has_loading_goal or ring.all(id => @settled_takers(id).is_empty()) {
    loader = @best_loader(ring)
    @settle(loader, @holders[loader].loads_for)
    @accept_offers()
  }

  @settle_dead_ends()
}

fn Chooser.settled_takers(self, id: FunctionId) -> List<FunctionId> {
  @takers[id].filter(taker => @reaches_goal.has(taker))
}

fn Chooser.open_takers(self, id: FunctionId) -> List<FunctionId> {
  @takers[id].filter(taker => @open.has(taker))
}

fn Chooser.would_reach_goal(self, id: FunctionId, named: FunctionId?) -> Bool {
  @holders[id].is_goal or (named is some(other) and @reaches_goal.get(other) is some(true))
}

fn Chooser.settle(edit self, id: FunctionId, named: FunctionId?) {
  _ = @open.swap_remove(id)
  @reaches_goal[id] = @would_reach_goal(id, named)
  if named is some(other) { @named[id] = other }
  for giver in @givers(id) { @offer(giver, id) }
}

// Only a reason that reaches a goal is offered, and first choices go ahead of the others.
fn Chooser.offer(edit self, function: FunctionId, named: FunctionId) {
  if not @would_reach_goal(function, named) { return }
  if @holders[function].first_choice == named {
    @offers.push_front(Offer { function, named })
  } else {
    @offers.push_back(Offer { function, named })
  }
}

fn Chooser.accept_offers(edit self) {
  while @offers.pop_front() is some(offer) {
    if @open.has(offer.function) { @settle(offer.function, offer.named) }
  }
}

// If no way out of a ring reaches a goal, some of its reasons can't either. There's no quick way to
// make those the fewest, so this tries every choice. It returns none if there are too many.
fn Chooser.search(self, ring: [FunctionId]) -> Map<FunctionId, FunctionId>? {
  var choices: List<Map<FunctionId, FunctionId>> = [Map()]
  for id in ring {
    var options = Set.of(@open_takers(id).filter(taker => taker != id))
    if (@settled_takers(id).first() else @holders[id].loads_for) is some(out) { options.add(out) }
    if choices.size * options.size > max_search / ring.size / ring.size { return none }
    choices = choices.flat_map(choice => options.map(option => {
      var longer = choice
      longer[id] = option
      longer
    }))
  }

  choices.retain(choice => ring.all(id => @leads_to_goal(id, choice) is not none))
  choices.min_by(
    choice => (
      ring.count(id => @leads_to_goal(id, choice) is some(false)),
      ring.count(id => not @holders.has(choice[id])),
      ring.count(id => choice[id] != @holders[id].first_choice),
    )
  )
}

// Follows a choice of reasons until it leaves their ring. Returns none if it goes in a circle.
fn Chooser.leads_to_goal(self, start: FunctionId, choice: Map<FunctionId, FunctionId>) -> Bool? {
  var id = start, has_met_goal = false
  for _ in 0..=choice.size {
    next = choice.get(id) else return has_met_goal
    has_met_goal = has_met_goal or @holders[id].is_goal
    id = next
  }

  none
}

// The loader that's nearest to a goal, since the functions on the way there will reach none.
fn Chooser.best_loader(self, ring: [FunctionId]) -> FunctionId {
  routes = shortest_routes(ring.filter(id => @holders[id].is_goal), id => @open_takers(id))
  loaders = ring.filter(id => @holders[id].loads_for is not none)
  loaders.min_by(id => (routes[id].steps, not @prefers_to_load(id)))
    else panic("a ring that doesn't use the variable needs it for some other function")
}

// For a ring that's too large to search. Goals take the shortest ways out first, so that the other
// functions can name a goal.
fn Chooser.settle_dead_ends(edit self) {
  ways_out = @open.keys().filter(id => not @settled_takers(id).is_empty())
  routes = shortest_routes(ways_out, id => @givers(id).filter(giver => @open.has(giver)))
  ids = routes.keys()
  for start in ids.filter(id => @holders[id].is_goal) + ids {
    var way_out = List<FunctionId>(), next: FunctionId? = start
    while next is some(id) and @open.has(id) {
      way_out.push(id)
      next = routes[id].via
    }

    for id in reverse way_out { @settle(id, @settled_takers(id)[0]) }
    @accept_offers()
  }
}
