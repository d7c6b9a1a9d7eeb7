// Finding a way through the parked cars, or else the way with the fewest cars on it.
import ./lot
import ./roads { Road, RoadMap, Way, end_of }
import ./steering { Gear, Move, Node }

part proofs/routes

// `blockers` has the taken spaces that the car's body would cross, in the order that it meets them.
// `crosses` has the empty ones too.
pub data Route { moves: List<Move>, blockers: List<Int>, crosses: List<Int> }

pub fn Route.is_clear(self) -> Bool { @blockers.is_empty() }

// What a way costs: how many cars are on it, and then roughly how many seconds it takes.
data Cost { blockers: Int, seconds: Int }

// No detour is as bad as one more blocker.
fn is_cheaper(a: Cost, b: Cost) -> Bool {
  a.blockers < b.blockers or (a.blockers == b.blockers and a.seconds < b.seconds)
}

const gear_change_cost = 40

// The best way found to a node in one gear. `previous` is the state that `road` was taken from.
type Arrival { cost: Cost, blockers: List<Int>, previous: Int, road: Int }
  claim @cost.blockers == @blockers.size

// The best ways from one space to everywhere else.
pub type Routes { arrivals: List<Arrival?> }

fn state_of(node_number: Int, gear: Gear) -> Int { node_number * 2 + Int(gear) }

// A road that crosses no other car's space, and doesn't go through the stand.
pub spec fn is_open(road: Road, origin: Int, is_taken: [Bool]) -> Bool {
  every space in road.crosses {
    space == origin
      or (space != lot.stand_space and not (0 <= space < is_taken.size and is_taken[space]))
  }
}

spec fn is_clear_to(arrivals: [Arrival?], state: Int) -> Bool {
  0 <= state < arrivals.size and arrivals[state] is some(arrival) and arrival.cost.blockers == 0
}

// A clear way to the node was found, in one gear or the other.
pub spec fn Routes.reaches(self, node_number: Int) -> Bool {
  is_clear_to(@arrivals, node_number * 2) or is_clear_to(@arrivals, node_number * 2 + 1)
}

// The space is a blocker on the best way to somewhere.
pub spec fn Routes.meets(self, space: Int) -> Bool {
  any found in @arrivals { found is some(arrival) and arrival.blockers.has(space) }
}

// This is Dijkstra's search. It's sure to find a clear route if there is one. Otherwise it finds
// one with few blockers, though not always with the fewest. A car in a space that's `depth_limit`
// deep or more is never taken for a blocker, so a route has to go round it.
pub fn Routes.new(
  map: RoadMap,
  origin: Int,
  is_taken: [Bool],
  depth_limit: Int = Int.max_value(),
) -> Routes {
  spec home = map.numbers[map.spaces[origin].node]
  claim every way: Way {
    if map.has_way(home, way.roads) and way.roads.all(road => is_open(road, origin, is_taken)) {
      result.reaches(end_of(home, way.roads))
    }
  } by {
    ways_are_followed(result, map, home, way.roads, origin, is_taken)
  }

  claim every space: Int {
    if result.meets(space) {
      space != origin and 0 <= space < is_taken.size and is_taken[space]
    }
  }

  var arrivals = List<Arrival?>.filled(map.roads.size * 2, none), open = Heap<(Cost, Int)>()
  free = Cost { blockers: 0, seconds: 0 }
  for gear in Gear.all {
    start = state_of(map.numbers[map.spaces[origin].node], gear)
    arrivals[start] = Arrival { cost: free, blockers: [], previous: start, road: 0 }
    open.push((free, start), comes_first)
  }

  while open.pop(comes_first) is some((cost, state)) {
    // When the heap runs out, no open road is left that hasn't been followed.
    invariant is_nothing_dropped(map, arrivals, open.items(), none, origin, is_taken)

    here = copy arrivals[state] else continue
    if is_cheaper(here.cost, cost) { continue }
    spec in_hand: Int? = if here.cost.blockers == 0 { state } else { none }
    for number, road in map.roads[state / 2] {
      invariant here.cost.blockers > 0
        or are_followed(map.roads[state / 2][..number], arrivals, origin, is_taken)
      invariant is_nothing_dropped(map, arrivals, open.items(), in_hand, origin, is_taken)

      // The stand is seldom empty for long, so nobody plans to drive through it.
      if origin != lot.stand_space and road.crosses.has(lot.stand_space) { continue }
      met = road.crosses.filter(
        space => is_taken[space] and space != origin and not here.blockers.has(space)
      )
      if met.any(space => map.spaces[space].depth() >= depth_limit) { continue }
      total = Cost {
        blockers: here.cost.blockers + met.size,
        seconds: here.cost.seconds + driving_cost(road.move, Gear.all[state % 2]),
      }

      next = state_of(road.to, road.move.gear)
      if arrivals[next] is some(known) and not is_cheaper(total, known.cost) { continue }
      arrivals[next] = Arrival {
        cost: total,
        blockers: here.blockers + met,
        previous: state,
        road: number,
      }

      open.push((total, next), comes_first)
    }
  }

  Routes { arrivals }
}

fn comes_first(a: (Cost, Int), b: (Cost, Int)) -> Bool { is_cheaper(a.0, b.0) }

fn driving_cost(move: Move, last_gear: Gear) -> Int {
  seconds = (move.maneuver.length() / move.top_speed()).ceil().to_int_clamped()
  if move.gear == last_gear { seconds } else { seconds + gear_change_cost }
}

pub fn Routes.to(self, map: RoadMap, goal: Node) -> Route {
  claim result.is_clear() == @reaches(map.numbers[goal])
  claim every space in result.blockers { @meets(space) }

  var state = @best_state(map.numbers[goal])
  blockers = @arrival(state).blockers
  var taken = List<Road>()
  while @arrival(state).previous != state {
    arrival = @arrival(state)
    taken.push(map.roads[arrival.previous / 2][arrival.road])
    state = arrival.previous
  }

  taken.reverse()
  Route {
    moves: taken.map(road => road.move),
    blockers,
    crosses: taken.flat_map(road => road.crosses),
  }
}

// It's best to arrive going forward, unless backing in is cheaper or is the only way.
fn Routes.best_state(self, node_number: Int) -> Int {
  (forward, backward) = (state_of(node_number, :forward), state_of(node_number, :backward))
  ahead = @arrivals[forward] else return backward
  if @arrivals[backward] is some(back) and is_cheaper(back.cost, ahead.cost) {
    backward
  } else {
    forward
  }
}

fn Routes.arrival(self, state: Int) -> Arrival {
  @arrivals[state] else panic("the lot has a space that can't be reached")
}

pub spec fn has_open_way(map: RoadMap, origin: Int, end: Int, is_taken: [Bool]) -> Bool {
  any way: Way { is_open_way(map, origin, way, end, is_taken) }
}

pub spec fn is_open_way(map: RoadMap, origin: Int, way: Way, end: Int, is_taken: [Bool]) -> Bool {
  place = map.spaces.get(origin) else return false
  home = map.numbers.get(place.node) else return false
  map.has_way(home, way.roads)
    and end_of(home, way.roads) == end
    and way.roads.all(road => is_open(road, origin, is_taken))
}

// Whether any way from the space to `goal` is clear. It's much quicker than finding the best one.
pub fn is_reachable(map: RoadMap, origin: Int, goal: Node, is_taken: [Bool]) -> Bool {
  claim result == has_open_way(map, origin, map.numbers[goal], is_taken)

  (home, end) = (map.numbers[map.spaces[origin].node], map.numbers[goal])
  var is_reached = List.filled(map.roads.size, false), unexplored: List<Int> = [home]
  is_reached[home] = true
  prove is_open_way(map, origin, Way { roads: [] }, home, is_taken)
  while unexplored.pop() is some(node) {
    invariant is_reached.size == map.roads.size and is_reached[home]
    invariant every it in unexplored { has_open_way(map, origin, it, is_taken) }

    // Each node that's been reached is waiting its turn, or has had its open roads followed.
    invariant every it, reached in is_reached {
      not reached
        or unexplored.has(it)
        or (it != end and are_flooded(map.roads[it], is_reached, origin, is_taken))
    }

    if node == end { return true }
    for number, road in map.roads[node] {
      invariant every it in unexplored { has_open_way(map, origin, it, is_taken) }
      invariant are_flooded(map.roads[node][..number], is_reached, origin, is_taken)
      invariant every it, reached in is_reached {
        not reached
          or it == node
          or unexplored.has(it)
          or (it != end and are_flooded(map.roads[it], is_reached, origin, is_taken))
      }

      if is_reached[road.to] { continue }
      if road.crosses.any(it => it != origin and (it == lot.stand_space or is_taken[it])) {
        continue
      }

      proof way_goes_on(map, origin, node, road, is_taken)
      is_reached[road.to] = true
      unexplored.push(road.to)
    }
  }

  prove every way: Way { not is_open_way(map, origin, way, end, is_taken) } by {
    if is_open_way(map, origin, way, end, is_taken) {
      ways_are_flooded(map, home, way.roads, is_reached, origin, is_taken)
    }
  }

  false
}
