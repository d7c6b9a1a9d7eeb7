// The spaces that a car could be given, and the order that gives it one.
part of night

// A free space, and the best way to it.
pub data Option { space: Int, route: Route, blockers: List<Int> }

spec fn is_for_parking(space: Int) -> Bool { space != lot.stand_space and space != lot.curb_space }

// The free spaces that this car could be parked in, whether or not the way is clear.
pub fn Night.options(self, car: Int) -> List<Option> {
  claim every option in result {
    is_for_parking(option.space) and @car_in(option.space) is none
  }

  claim result.is_empty() or @space_of(car) is not none
  claim every space in 0..@map.spaces.size {
    if @space_of(car) is not none and is_for_parking(space) and @car_in(space) is none {
      result.any(option => option.space == space)
    }
  }

  // A space is cut off only if there's no clear way to it, and then some other car is marked.
  claim every option in result {
    0 <= option.space < @map.spaces.size
      and (option.route.is_clear() or not @has_clear_way(car, @map.spaces[option.space].node))
      and option.route.is_clear() == option.blockers.is_empty()
      and not option.blockers.has(car)
  }

  // Every marked car has to move, and moving them all is enough.
  claim every option in result {
    option.blockers.is_empty()
      or are_just_enough_to_reach(self, car, @map.spaces[option.space].node, option.blockers)
  }

  origin = @space_of(car) else return []
  routes = @routes_from(origin)
  var options = List<Option>()
  for space, place in @spaces() {
    if space is lot.stand_space | lot.curb_space or @car_in(space) is not none { continue }
    options.push(@option_by(car, space, routes.to(@map, place.node)))
  }

  options
}

// If some of the cars on the route needn't move, the option has a route that goes round them.
fn Night.option_by(self, car: Int, space: Int, route: Route) -> Option {
  if route.is_clear() { return Option { space, route, blockers: [] } }
  (goal, on_route) = (@spaces()[space].node, @cars_on(route))
  blockers = needed_to_reach(self, car, goal, on_route)
  if blockers == on_route { return Option { space, route, blockers } }
  spaces = blockers.filter_map(blocker => @space_of(blocker))
  Option {
    space,
    route: Route { ..@route_without(car, goal, blockers), blockers: spaces },
    blockers,
  }
}

// Has a valet move the car. It returns false, and does nothing, unless there's a clear way there.
pub fn Night.park(edit self, car: Int, space: Int) -> Bool {
  // A free space with a clear way to it is never refused.
  spec is_free =
    0 <= space < old @map.spaces.size and is_for_parking(space) and (old self).car_in(space) is none
  claim if is_free and (old self).has_clear_way(car, (old @map.spaces)[space].node) { result }
  claim if result {
    is_free
      and @asked_for() != car
      and (@space_of(car) == space
        or @berths[car] is :sent_home(_)
        or (@berths[car] is :left_for_guest(_) and (old self).space_of(car) == lot.curb_space))
  } else {
    identical(self, old self)
  }

  claim carries_on(old self, self, :order(car)) and @now == old @now
  claim if result { @has_every_jam_marked() and @has_request_marked() }

  option = @options(car).first_where(option => option.space == space) else return false
  if not option.route.is_clear() { return false }
  if @is_too_late_to_move(car, space, option.route.moves) {
    @leave_for_guest(car)
  } else {
    @move(car, space, option.route.moves)
  }

  @fetch_cars()
  true
}

fn Night.move(edit self, car: Int, space: Int, moves: [Move]) {
  require @car_in(space) is none
  proved require space != lot.stand_space and @space_of(car) is not none

  // Guests outside come first, and only the car that was asked for goes up to wait at the curb.
  proved require space != lot.curb_space
    or (@asked_for() == car and every other in 0..@guests.size { not @is_wanted(other) })
  claim carries_on(old self, self, :order(car)) and @now == old @now
  claim @space_of(car) == space and @asked_for() != car and identical(@jams, old @jams)

  poses = drive(moves)
  _ = @assign(car, space, poses, poses.size - 1)
  @berths[car] = :in_space(space)
  if @asked_for() == car { @request = none }
  @roll_line()
}
