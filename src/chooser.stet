// Picks one of each holder's true reasons for getting a cell. Following the reasons must never go
// in a circle, and should reach a goal.
//
// The holders are taken a *ring* at a time. That's a group in which each hands the cell to all the
// others, directly or not, and most rings are just one function. A holder is *settled* once it has
// its reason, and is *open* from when its ring's turn comes until then.
import graph
import ./reach { shortest_routes }
import ./reasons { Holder }
import ./receiving { Reason }
import ./usage { FunctionId, Routine }

// The most steps that are spent on searching one ring. It's enough for any five functions.
const max_search_steps = 100_000

// A reason for each of some holders.
type Choice = Map<FunctionId, Reason>

// Where following the reasons leads.
type Lead = goal | dead_end | circle

// A reason that a function could give, and that reaches a goal.
data Offer { function: FunctionId, reason: Reason }

type Chooser {
  holders: read Map<FunctionId, Holder>,
  functions: [Routine],
  instead_of_loading: Choice = Map(),  // The first choices that `prefer_passing` has changed.
  settled: Choice = Map(),
  reaching_goal: Set<FunctionId> = Set(),  // The settled holders whose reasons reach a goal.
  open: Set<FunctionId> = Set(),
  offers: Deque<Offer> = Deque(),
}

pub fn choose(holders: Map<FunctionId, Holder>, functions: [Routine]) -> Map<FunctionId, Reason> {
  var chooser = Chooser { holders, functions }
  ids = holders.keys()
  links = ids.flat_map(taker => chooser.givers(taker).map(giver => (giver, taker)))
  chooser.prefer_passing(links)

  // Each ring comes after those that it hands the cell to.
  for ring in graph.strongly_connected_components(ids, links) { chooser.settle_ring(ring) }
  chooser.settled
}

// The holders that hand this one the cell.
fn Chooser.givers(self, taker: FunctionId) -> List<FunctionId> {
  @functions[taker].uses.map(use => use.inside).filter(id => @holders.has(id))
}

fn Chooser.settled_takers(self, id: FunctionId) -> List<FunctionId> {
  @holders[id].takers_where(taker => @settled.has(taker))
}

fn Chooser.open_takers(self, id: FunctionId) -> List<FunctionId> {
  @holders[id].takers_where(taker => @open.has(taker))
}

fn Chooser.can_load(self, id: FunctionId) -> Bool { @holders[id].reason_to_load() is not none }

// The reason that a holder gives if nothing speaks against it. First choices never go in a circle,
// since a holder's first reason names an earlier receiver.
fn Chooser.first_choice(self, id: FunctionId) -> Reason {
  holder = @holders[id]
  if holder.uses_it { :uses_it } else { @instead_of_loading.get(id) else holder.reasons[0] }
}

fn Chooser.prefers_to_load(self, id: FunctionId) -> Bool { @first_choice(id) is :loads_for(_) }

// Turns each first choice of loading into passing the cell on, unless that would close a circle.
fn Chooser.prefer_passing(edit self, links: [(FunctionId, FunctionId)]) {
  var positions = Map<FunctionId, Size>(), linked = graph.UnionFind()
  for at, id in @holders.keys() {
    positions[id] = at
    if @first_choice(id) is :passes_to(taker) { _ = linked.union(at, positions[taker]) }
  }

  for (giver, taker) in links {
    if @prefers_to_load(giver) and linked.union(positions[giver], positions[taker]) {
      @instead_of_loading[giver] = :passes_to(taker)
    }
  }
}

// A ring's reasons have to end, at a use of the variable, at a load or outside the ring. Each of
// its functions leads to all the others, so if any can end there and reach a goal, they all can.
fn Chooser.settle_ring(edit self, ring: [FunctionId]) {
  @open = Set.of(ring)

  // The usual case: one of them uses the variable, or reaches a goal by naming a settled holder.
  @settle_by_uses_and_ways_out(ring)
  if @open.is_empty() { return }

  if ring.any(id => @holders[id].is_goal and @can_load(id)) {
    // The reasons can all end at a goal that loads the value.
    @settle_best_loader(ring)
  } else if @search(ring) is some(best) {
    // Some reasons can't reach a goal, and the ring is small enough to make those the fewest.
    @settle_together(best)
  } else {
    // Some can't, and the ring is too large to search.
    @settle_by_shortest_ways(ring)
  }
}

// This may only name a holder that's already settled, which rules out circles. It then offers this
// holder as a reason to those that hand it the cell.
fn Chooser.settle(edit self, id: FunctionId, reason: Reason) {
  _ = @open.swap_remove(id)
  @settled[id] = reason
  if @would_reach_goal(id, reason) { @reaching_goal.add(id) }
  for giver in @givers(id) { @offer(giver, :passes_to(id)) }
}

fn Chooser.would_reach_goal(self, id: FunctionId, reason: Reason) -> Bool {
  @holders[id].is_goal or (reason is :passes_to(taker) and @reaching_goal.has(taker))
}

// Only a reason that reaches a goal is offered, and first choices go ahead of the others.
fn Chooser.offer(edit self, function: FunctionId, reason: Reason) {
  if not @would_reach_goal(function, reason) { return }
  if @first_choice(function) == reason {
    @offers.push_front(Offer { function, reason })
  } else {
    @offers.push_back(Offer { function, reason })
  }
}

// Settles every open holder that can now reach a goal.
fn Chooser.accept_offers(edit self) {
  while @offers.pop_front() is some(offer) {
    if @open.has(offer.function) { @settle(offer.function, offer.reason) }
  }
}

// This settles the whole ring, or none of it.
fn Chooser.settle_by_uses_and_ways_out(edit self, ring: [FunctionId]) {
  for id in ring {
    if @holders[id].uses_it { @settle(id, :uses_it) }
    for taker in @settled_takers(id) { @offer(id, :passes_to(taker)) }
  }

  @accept_offers()
}

// The best loader is the nearest to a goal, since the functions between the two will reach none.
fn Chooser.settle_best_loader(edit self, ring: [FunctionId]) {
  routes = shortest_routes(ring.filter(id => @holders[id].is_goal), id => @open_takers(id))
  loaders = ring.filter(id => @can_load(id))
  best = loaders.min_by(id => (routes[id].steps, not @prefers_to_load(id)))
    else panic("a ring that doesn't use the variable needs it for some other function")

  @settle(best, @holders[best].reason_to_load() else panic("a loader has a reason to load"))
  @accept_offers()
}

// Goals take the shortest ways out first, so that the other functions can name a goal.
fn Chooser.settle_by_shortest_ways(edit self, ring: [FunctionId]) {
  // With no holder outside the ring to name, a load is the only way out.
  if ring.all(id => @settled_takers(id).is_empty()) { @settle_best_loader(ring) }

  ways_out = @open.keys().filter(id => not @settled_takers(id).is_empty())
  routes = shortest_routes(ways_out, id => @givers(id).filter(giver => @open.has(giver)))
  ids = routes.keys()
  for start in ids.filter(id => @holders[id].is_goal) + ids {
    var way_out = List<FunctionId>(), next: FunctionId? = start
    while next is some(id) and @open.has(id) {
      way_out.push(id)
      next = routes[id].via
    }

    for id in reverse way_out { @settle(id, :passes_to(@settled_takers(id)[0])) }
    @accept_offers()
  }
}

// There's no quick way to leave the fewest dead ends, so this tries every choice for the ring. It
// returns none if there are too many.
fn Chooser.search(self, ring: [FunctionId]) -> Choice? {
  // Judging a choice follows the reasons from each function, for up to once around the ring.
  steps_per_choice = ring.size * ring.size
  max_choices = max_search_steps / steps_per_choice

  var choices: List<Choice> = [Map()]
  for id in ring {
    options = @reasons_to_try(id)
    if choices.size * options.size > max_choices { return none }
    choices = choices.flat_map(choice => options.map(option => {
      var longer = choice
      longer[id] = option
      longer
    }))
  }

  choices.retain(choice => ring.all(id => @follow(id, choice) != :circle))
  choices.min_by(choice => @rank(ring, choice))
}

// No way out of a ring that's searched reaches a goal, so one for each function is enough to try.
fn Chooser.reasons_to_try(self, id: FunctionId) -> Set<Reason> {
  var options = Set<Reason>()
  for taker in @open_takers(id) {
    if taker != id { options.add(:passes_to(taker)) }
  }

  if @settled_takers(id).first() is some(taker) {
    options.add(:passes_to(taker))
  } else if @holders[id].reason_to_load() is some(reason) {
    options.add(reason)
  }

  options
}

// Lower is better. What matters most is that reasons reach a goal. After that, passing the cell on
// says more than a load does about why it's needed. Any tie then goes to the first choices.
fn Chooser.rank(self, ring: [FunctionId], choice: Choice) -> (Int, Int, Int) {
  dead_ends = ring.count(id => @follow(id, choice) == :dead_end)
  loads = ring.count(id => choice[id] is :loads_for(_))
  second_choices = ring.count(id => choice[id] != @first_choice(id))
  (dead_ends, loads, second_choices)
}

// Follows a choice of reasons until it leaves their ring.
fn Chooser.follow(self, start: FunctionId, choice: Choice) -> Lead {
  var id = start, lead = Lead.dead_end
  for _ in 0..=choice.size {
    reason = choice.get(id) else return lead
    if lead == :dead_end and @holders[id].is_goal { lead = :goal }
    :passes_to(taker) = reason else return lead
    id = taker
  }

  :circle
}

// For a choice of a whole ring's reasons that has no circle.
fn Chooser.settle_together(edit self, choice: Choice) {
  for id, reason in choice {
    @settled[id] = reason
    if @follow(id, choice) == :goal { @reaching_goal.add(id) }
  }

  @open.clear()
}
