// Why the search never misses a clear route. None of this depends on the order of the heap.
part of routes

// Each state that has a clear way to it is waiting its turn, or is the one `in_hand`, or has had
// every open road from it followed.
spec fn is_nothing_dropped(
  map: RoadMap,
  arrivals: [Arrival?],
  waiting: [(Cost, Int)],
  in_hand: Int?,
  origin: Int,
  is_taken: [Bool],
) -> Bool {
  every state, found in arrivals {
    if found is some(arrival) and arrival.cost.blockers == 0 {
      state == in_hand
        or waiting.has((arrival.cost, state))
        or (map.roads.get(state / 2) is some(roads)
          and are_followed(roads, arrivals, origin, is_taken))
    }
  }
}

// Once every open road has been followed from each node that was reached, so has every open way.
proof fn ways_are_followed(
  routes: Routes,
  map: RoadMap,
  home: Int,
  way: [Road],
  origin: Int,
  is_taken: [Bool],
) {
  require routes.reaches(home) and map.has_way(home, way)
  require way.all(road => is_open(road, origin, is_taken))
  require every node, roads in map.roads {
    not routes.reaches(node) or are_followed(roads, routes.arrivals, origin, is_taken)
  }

  claim routes.reaches(end_of(home, way))

  if way.size > 0 {
    ways_are_followed(routes, map, home, way[..way.size - 1], origin, is_taken)
  }
}

spec fn are_followed(roads: [Road], arrivals: [Arrival?], origin: Int, is_taken: [Bool]) -> Bool {
  every road in roads {
    not is_open(road, origin, is_taken) or is_clear_to(arrivals, road.to * 2 + Int(road.move.gear))
  }
}

spec fn are_flooded(roads: [Road], is_reached: [Bool], origin: Int, is_taken: [Bool]) -> Bool {
  every road in roads {
    not is_open(road, origin, is_taken) or is_reached.get(road.to) == true
  }
}

// The same goes for the flood.
proof fn ways_are_flooded(
  map: RoadMap,
  home: Int,
  way: [Road],
  is_reached: [Bool],
  origin: Int,
  is_taken: [Bool],
) {
  require is_reached.get(home) == true and map.has_way(home, way)
  require way.all(road => is_open(road, origin, is_taken))
  require every node, roads in map.roads {
    is_reached.get(node) != true or are_flooded(roads, is_reached, origin, is_taken)
  }

  claim is_reached.get(end_of(home, way)) == true

  if way.size > 0 {
    ways_are_flooded(map, home, way[..way.size - 1], is_reached, origin, is_taken)
  }
}

// And the flood only goes where a car could.
proof fn way_goes_on(map: RoadMap, origin: Int, node: Int, road: Road, is_taken: [Bool]) {
  require has_open_way(map, origin, node, is_taken) and is_open(road, origin, is_taken)
  require map.roads.get(node) is some(leaving) and leaving.has(road)
  claim has_open_way(map, origin, road.to, is_taken)

  prove every way: Way {
    if is_open_way(map, origin, way, node, is_taken) {
      is_open_way(map, origin, Way { roads: way.roads + [road] }, road.to, is_taken)
    }
  }
}
