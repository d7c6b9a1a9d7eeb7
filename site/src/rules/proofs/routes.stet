// Why the search never misses a clear route. None of this depends on the order of the heap.
part of routes

// Each state that has a clear way to it is waiting its turn, or is the one `in_hand`, or has had
// every open road from it followed.
spec fn is_nothing_dropped(
  map: RoadMap,
  arrivals: [Arrival?],
  waiting: [(Cost, Int)],
  in_hand: Int?,
  origin: Int,
  is_taken: [Bool],
) -> Bool {
  every state, found in arrivals {
    if found is some(arrival) and arrival.cost.blockers == 0 {
      state == in_hand
        or waiting.has((arrival.cost, state))
        or (map.roads.get(state / 2) is some(roads)
          and are_followed(roads, arrivals, origin, is_taken))
    }
  }
}

spec fn are_blockers_taken(arrivals: [Arrival?], origin: Int, is_taken: [Bool]) -> Bool {
  every found in arrivals {
    if found is some(arrival) {
      every space in arrival.blockers {
        space != origin and 0 <= space < is_taken.size and is_taken[space]
      }
    }
  }
}

// Once every open road has been followed from each node that was reached, so has every open way.
proof fn ways_are_followed(
  routes: Routes,
  map: RoadMap,
  home: Int,
  way: [Road],
  origin: Int,
  is_taken: [Bool],
) {
  require routes.reaches(home) and map.has_way(home, way)
  require way.all(road => is_open(road, origin, is_taken))
  require every node, roads in map.roads {
    not routes.reaches(node) or are_followed(roads, routes.arrivals, origin, is_taken)
  }

  claim routes.reaches(end_of(home, way))

  if way.size > 0 {
    ways_are_followed(routes, map, home, way[..way.size - 1], origin, is_taken)
  }
}

spec fn are_followed(roads: [Road], arrivals: [Arrival?], origin: Int, is_taken: [Bool]) -> Bool {
  every road in roads {
    not is_open(road, origin, is_taken) or is_clear_to(arrivals, road.to * 2 + Int(road.move.gear))
  }
}
