// Finding a way through the parked cars, or else the way with the fewest cars on it.
import ./lot
import ./roads { Road, RoadMap }
import ./steering { Gear, Move, Node }

// `blockers` has the taken spaces that the car's body would cross, in the order that it meets them.
// `crosses` has the empty ones too.
pub data Route { moves: List<Move>, blockers: List<Int>, crosses: List<Int> }

pub fn Route.is_clear(self) -> Bool { @blockers.is_empty() }

// Costs are roughly in seconds. No detour costs as much as one blocker does.
const blocker_cost = 100_000
const gear_change_cost = 40

// The best way found to a node in one gear. `previous` is the state that `road` was taken from.
data Arrival { cost: Int, blockers: List<Int>, previous: Int, road: Int }

// The best ways from one space to everywhere else.
pub type Routes { arrivals: List<Arrival?> }

fn state_of(node_number: Int, gear: Gear) -> Int { node_number * 2 + Int(gear) }

// This is Dijkstra's search. It's sure to find a clear route if there is one. Otherwise it finds
// one with few blockers, though not always with the fewest. A car in a space that's `depth_limit`
// deep or more is never taken for a blocker, so a route has to go round it.
pub fn Routes.new(
  map: RoadMap,
  origin: Int,
  is_taken: [Bool],
  depth_limit: Int = Int.max_value(),
) -> Routes {
  var arrivals = List<Arrival?>.filled(map.roads.size * 2, none), open = Heap<(Int, Int)>()
  for gear in Gear.all {
    start = state_of(map.numbers[map.spaces[origin].node], gear)
    arrivals[start] = Arrival { cost: 0, blockers: [], previous: start, road: 0 }
    open.push((0, start), is_cheaper)
  }

  while open.pop(is_cheaper) is some((cost, state)) {
    here = copy arrivals[state] else continue
    if here.cost < cost { continue }
    for number, road in map.roads[state / 2] {
      // The stand is seldom empty for long, so nobody plans to drive through it.
      if origin != lot.stand_space and road.crosses.has(lot.stand_space) { continue }
      met = road.crosses.filter(
        space => is_taken[space] and space != origin and not here.blockers.has(space)
      )
      if met.any(space => map.spaces[space].depth() >= depth_limit) { continue }
      total = cost + driving_cost(road.move, Gear.all[state % 2]) + met.size * blocker_cost
      next = state_of(road.to, road.move.gear)
      if arrivals[next] is some(known) and known.cost <= total { continue }
      arrivals[next] = Arrival {
        cost: total,
        blockers: here.blockers + met,
        previous: state,
        road: number,
      }

      open.push((total, next), is_cheaper)
    }
  }

  Routes { arrivals }
}

fn is_cheaper(a: (Int, Int), b: (Int, Int)) -> Bool { a.0 < b.0 }

fn driving_cost(move: Move, last_gear: Gear) -> Int {
  seconds = (move.maneuver.length() / move.top_speed()).ceil().to_int_clamped()
  if move.gear == last_gear { seconds } else { seconds + gear_change_cost }
}

pub fn Routes.to(self, map: RoadMap, goal: Node) -> Route {
  ends = Gear.all.map(gear => state_of(map.numbers[goal], gear))
  var state = ends.min_by(end => @arrivals[end]?.cost else Int.max_value()) else panic("no gears")
  blockers = @arrival(state).blockers
  var taken = List<Road>()
  while @arrival(state).previous != state {
    arrival = @arrival(state)
    taken.push(map.roads[arrival.previous / 2][arrival.road])
    state = arrival.previous
  }

  taken.reverse()
  Route {
    moves: taken.map(road => road.move),
    blockers,
    crosses: taken.flat_map(road => road.crosses),
  }
}

fn Routes.arrival(self, state: Int) -> Arrival {
  @arrivals[state] else panic("the lot has a space that can't be reached")
}
