// Which ways through the lot are clear, going by the spaces that the cars have.
part of night

// The roads take the car from its space to `goal`, and cross neither the stand nor a space that
// another car has, unless that's one of the cars that have `gone`.
spec fn Night.is_clear_way(self, car: Int, way: Way, goal: Node, gone: [Int]) -> Bool {
  origin = @space_of(car) else return false
  place = @map.spaces.get(origin) else return false
  start = @map.numbers.get(place.node) else return false
  @map.has_way(start, way.roads)
    and @map.numbers.get(goal) == end_of(start, way.roads)
    and every road in way.roads {
      every space in road.crosses {
        space == origin or (space != lot.stand_space and @is_empty_without(space, gone))
      }
    }
}

spec fn Night.is_empty_without(self, space: Int, gone: [Int]) -> Bool {
  @map.spaces.get(space) is none or @car_in(space) is not some(car) or gone.has(car)
}

pub spec fn Night.has_way_without(self, car: Int, goal: Node, gone: [Int]) -> Bool {
  any way: Way { @is_clear_way(car, way, goal, gone) }
}

spec fn Night.has_clear_way(self, car: Int, goal: Node) -> Bool { @has_way_without(car, goal, []) }

fn Night.taken_spaces(self, gone: [Int]) -> List<Bool> {
  List.filled_by(@spaces().size, space => @car_in(space) is some(car) and not gone.has(car))
}

pub fn Night.can_reach(self, car: Int, goal: Node, gone: [Int]) -> Bool {
  claim result == @has_way_without(car, goal, gone)

  origin = @space_of(car) else return false
  is_taken = @taken_spaces(gone)
  end = @map.numbers[goal]
  prove every way: Way {
    @is_clear_way(car, way, goal, gone) == is_open_way(@map, origin, way, end, is_taken)
  }

  is_reachable(@map, origin, goal, is_taken)
}

fn Night.routes_from(self, origin: Int, depth_limit: Int = Int.max_value()) -> Routes {
  // The search misses no clear way, and is only ever blocked by other cars.
  claim every car in 0..@guests.size {
    every goal: Node {
      if @space_of(car) == origin and @has_clear_way(car, goal) {
        @map.numbers.get(goal) is some(node) and result.reaches(node)
      }
    }
  }

  claim every space: Int {
    if result.meets(space) { space != origin and @car_in(space) is not none }
  }

  Routes(@map, origin, @taken_spaces([]), depth_limit: depth_limit)
}

// The best of the ways that are clear once these cars have gone. There has to be one, since no
// space is shallow enough for its car to be taken for a blocker.
fn Night.route_without(self, car: Int, goal: Node, gone: [Int]) -> Route {
  origin = @space_of(car) else panic("only a car in a space has a route")
  Routes(@map, origin, @taken_spaces(gone), depth_limit: Int.min_value()).to(@map, goal)
}

fn Night.cars_on(self, route: Route) -> List<Int> {
  route.blockers.filter_map(space => @car_in(space))
}
