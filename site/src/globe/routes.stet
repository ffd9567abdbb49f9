// How a flock chooses its route. This file knows only waypoints and kilometers on the globe, so
// nothing about a map can reach it.
pub module

// How many kilometers over land a hawk would fly to avoid one over water.
pub type WaterCost = Int where 1 <= it <= 20

// A straight flight from one waypoint to another.
pub data Leg { from: Size, to: Size, land_km: u16, water_km: u16 }

pub fn Leg.cost(self, water_cost: WaterCost) -> Int { Int(@land_km) + Int(@water_km) * water_cost }

// Each waypoint has a list of the legs that arrive at it.
pub type Network { pub readonly arrivals: List<List<Leg>> }
  claim every waypoint in 0..@arrivals.size {
    every leg in @arrivals[waypoint] { leg.to == waypoint and leg.from < @arrivals.size }
  }

pub fn Network.new(waypoint_count: Size) -> Network {
  claim result.arrivals.size == waypoint_count and every leg: Leg { not result.has(leg) }

  Network { arrivals: List.filled(waypoint_count, List<Leg>()) }
}

pub fn Network.add(edit self, leg: Leg) {
  require leg.from < @arrivals.size, leg.to < @arrivals.size

  claim @arrivals.size == (old @arrivals).size
  claim every other: Leg { @has(other) == (other == leg or (old self).has(other)) }

  @arrivals[leg.to].push(leg)
}

pub spec fn Network.has(self, leg: Leg) -> Bool {
  leg.to < @arrivals.size and @arrivals[leg.to].has(leg)
}

// Whether these are legs of the network that lead without a gap from `start` to `goal`.
pub spec fn Network.is_route(self, legs: [Leg], start: Int, goal: Int) -> Bool {
  (every i in 0..legs.size { @has(legs[i]) and legs[i].from == end_of(legs[..i], start) })
    and end_of(legs, start) == goal
}

spec fn end_of(legs: [Leg], start: Int) -> Int {
  if legs.is_empty() { start } else { legs[legs.size - 1].to }
}

// The brief's rule: the distance, with each kilometer of water counted several times.
pub spec fn effort(legs: [Leg], water_cost: Int) -> Int {
  legs.sum(leg => leg.land_km + leg.water_km * water_cost)
}

pub fn Network.cheapest_route(self, start: Size, goal: Size, water_cost: WaterCost) -> List<Leg>? {
  require start < @arrivals.size, goal < @arrivals.size

  // A flock's route really joins its two homes, and there's no cheaper one.
  claim if result is some(route) { @is_route(route, start, goal) }
  claim every other: List<Leg> {
    if @is_route(other, start, goal) {
      result is some(route) and effort(route, water_cost) <= effort(other, water_cost)
    }
  }

  // However the legs are laid out, even in circles that cost nothing, the page doesn't hang.
  claim terminates

  signposts = @signposts_to(goal, water_cost)
  prove every other: List<Leg> {
    if @is_route(other, start, goal) { can_arrive(signposts, start, effort(other, water_cost)) }
  } by {
    if @is_route(other, start, goal) {
      no_shortcut(self, signposts, other, start, goal, water_cost)
    }
  }

  var route = List<Leg>(), here = start
  loop {
    decreases (signposts[here]?.cost else 0, legs_left(signposts[here]))
    invariant here < @arrivals.size and @is_route(route, start, here)
    invariant if signposts[start] is some(first) {
      can_arrive(signposts, here, first.cost - effort(route, water_cost))
    } else {
      here == start
    }

    signpost = try signposts[here]
    leg = signpost.next else return route
    route.push(leg)
    here = leg.to
  }
}

// What it costs to reach the goal from a waypoint, and the leg to take. The goal has no leg.
// For the proof that a route ends, it also has how many legs were left when it was put up.
data Signpost { cost: Int, next: Leg?, legs_left: ProofOnly<Count> }
spec data Count { value: Int } where value >= 0

spec fn legs_left(signpost: Signpost?) -> Int {
  if signpost is some(known) { known.legs_left.value } else { 0 }
}

spec fn can_arrive(signposts: [Signpost?], from: Int, budget: Int) -> Bool {
  0 <= from < signposts.size and signposts[from] is some(signpost) and signpost.cost <= budget
}

// Following this waypoint's signpost costs no more than it says, and gets nearer to the goal.
spec fn Network.is_honest(
  self,
  signposts: [Signpost?],
  at: Int,
  goal: Int,
  water_cost: WaterCost,
) -> Bool {
  require 0 <= at < signposts.size

  signpost = signposts[at] else return true
  leg = signpost.next else return at == goal and signpost.cost == 0
  signpost.cost >= 0
    and @has(leg)
    and leg.from == at
    and can_arrive(signposts, leg.to, signpost.cost - leg.cost(water_cost))
    and (can_arrive(signposts, leg.to, signpost.cost - 1)
      or legs_left(signposts[leg.to]) < legs_left(signpost))
}

// None of these legs, followed by a journey that costs `onward`, beats the signpost where it
// starts.
spec fn offer_nothing(
  signposts: [Signpost?],
  legs: [Leg],
  onward: Int,
  water_cost: WaterCost,
) -> Bool {
  every leg in legs {
    can_arrive(signposts, leg.from, onward + leg.cost(water_cost))
  }
}

spec fn Network.is_settled(self, signposts: [Signpost?], at: Int, water_cost: WaterCost) -> Bool {
  require 0 <= at < signposts.size, at < @arrivals.size

  signpost = signposts[at] else return true
  offer_nothing(signposts, @arrivals[at], signpost.cost, water_cost)
}

// Once every waypoint is settled, no route undercuts the signpost at its start.
proof fn no_shortcut(
  network: Network,
  signposts: [Signpost?],
  legs: [Leg],
  start: Size,
  end: Size,
  water_cost: WaterCost,
) {
  require signposts.size == network.arrivals.size, end < signposts.size
  require every at in 0..signposts.size { network.is_settled(signposts, at, water_cost) }
  require network.is_route(legs, start, end)

  claim if signposts[end] is some(last) {
    can_arrive(signposts, start, last.cost + effort(legs, water_cost))
  }

  if legs.last() is some(leg) {
    no_shortcut(network, signposts, legs[..legs.size - 1], start, leg.from, water_cost)
  }
}

// This is Dijkstra's search, outward from the goal. The heap only suggests which waypoint to visit
// next, and `is_due` decides when the search is over, so the proof needs nothing from the heap.
fn Network.signposts_to(self, goal: Size, water_cost: WaterCost) -> List<Signpost?> {
  require goal < @arrivals.size

  claim terminates
  claim result.size == @arrivals.size and can_arrive(result, goal, 0)
  claim every at in 0..result.size { @is_honest(result, at, goal, water_cost) }
  claim every at in 0..result.size { @is_settled(result, at, water_cost) }

  var signposts = List<Signpost?>.filled(@arrivals.size, none)
  var is_due = List.filled(@arrivals.size, false)
  var nearest = Heap<(Int, Size)>()
  signposts[goal] = Signpost { cost: 0, next: none, legs_left: proof_only(Count { value: 0 }) }
  is_due[goal] = true

  loop {
    // A visit either improves a signpost, or leaves less to visit.
    decreases (
      unmarked(signposts),
      total_cost(signposts),
      is_due.count(due => due),
      nearest.items().size,
    )

    // Signposts are always honest, and a waypoint is unsettled only while it's due for a visit.
    invariant every at in 0..signposts.size { @is_honest(signposts, at, goal, water_cost) }
    invariant every at in 0..signposts.size { is_due[at] or @is_settled(signposts, at, water_cost) }

    here = nearest.pop(is_nearer)?.1 else (is_due.find(true) else return signposts)
    if not is_due[here] { continue }
    is_due[here] = false
    onward = signposts[here]?.cost else continue

    spec before = (signposts, is_due, nearest.items().size)
    for i, leg in @arrivals[here] {
      invariant if unmarked(signposts) == unmarked(before.0)
          and total_cost(signposts) == total_cost(before.0) {
        is_due == before.1 and nearest.items().size == before.2
      }

      invariant unmarked(signposts) < unmarked(before.0)
        or (unmarked(signposts) == unmarked(before.0)
          and total_cost(signposts) <= total_cost(before.0))
      invariant can_arrive(signposts, goal, 0) and signposts[here]?.cost == onward
      invariant every at in 0..signposts.size { @is_honest(signposts, at, goal, water_cost) }
      invariant every at in 0..signposts.size {
        at == here or is_due[at] or @is_settled(signposts, at, water_cost)
      }

      invariant offer_nothing(signposts, @arrivals[here][..i], onward, water_cost)

      cost = onward + leg.cost(water_cost)
      if signposts[leg.from] is some(known) and known.cost <= cost { continue }
      signposts[leg.from] = Signpost {
        cost,
        next: leg,
        legs_left: proof_only(Count { value: legs_left(signposts[here]) + 1 }),
      }

      is_due[leg.from] = true
      nearest.push((cost, leg.from), is_nearer)
    }
  }
}

spec fn unmarked(signposts: [Signpost?]) -> Int { signposts.count(signpost => signpost is none) }

spec fn total_cost(signposts: [Signpost?]) -> Int {
  signposts.sum(signpost => max(signpost?.cost else 0, 0))
}

fn is_nearer(a: (Int, Size), b: (Int, Size)) -> Bool { a.0 < b.0 }
