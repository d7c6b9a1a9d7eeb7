// A car's way to the curb, and the cars that are marked for being on it.
part of night

// A car that can't go to the curb yet, with the cars that are in its way, nearest first. `moves`
// is the way that it would take, and `crosses` has the spaces that it and its blockers need empty.
pub data Jam { car: Int, blockers: List<Int>, moves: List<Move> = [], crosses: List<Int> = [] }

// The jams in the order that they're dealt with: the wanted cars', and then the one asked for.
pub fn Night.holdups(self) -> List<Jam> {
  if @request is some(request) { @jams + [request] } else { @jams }
}

// A wanted car is only still here if it has no clear way to the curb, and then it's in `jams`, with
// at least one other car marked. If it's parked, they're just the ones that have to move, and if
// it's in the line, any car at the curb is among them.
spec fn Night.has_every_jam_marked(self) -> Bool {
  (every car in 0..@guests.size { not @is_wanted(car) or @jams.any(jam => jam.car == car) })
    and every jam in @jams {
      @is_wanted(jam.car)
        and not @is_brought_up(jam.car)
        and not @has_clear_way(jam.car, lot.curb)
        and not jam.blockers.is_empty()
        and not jam.blockers.has(jam.car)
        and if @space_of(jam.car) is none {
          @car_in(lot.curb_space) is not some(at_curb) or jam.blockers.has(at_curb)
        } else {
          are_just_enough_to_leave(self, jam.car, jam.blockers)
        }
    }
}

// A car that's asked for is only still in its space if it has no clear way to the curb, and then
// just the cars that have to move are marked, or if some guest outside hasn't had a car sent for.
spec fn Night.has_request_marked(self) -> Bool {
  request = @request else return true
  0 <= request.car < @guests.size
    and @space_of(request.car) is some(space)
    and space != lot.curb_space
    and not @guests[request.car].has_left(@now)
    and not request.blockers.has(request.car)
    and request.blockers.is_empty() == @has_clear_way(request.car, lot.curb)
    and are_just_enough_to_leave(self, request.car, request.blockers)
    and not (request.blockers.is_empty() and @jams.is_empty())
}

// The route is clear if any is, and only other cars' spaces block it.
spec fn Night.is_fair_route(self, car: Int, route: Route) -> Bool {
  (route.is_clear() or not @has_clear_way(car, lot.curb))
    and every space in route.blockers { @car_in(space) is some(other) and other != car }
}

spec fn Night.are_fair(self, known: Map<Int, Route>) -> Bool {
  every car, route in known { @is_fair_route(car, route) }
}

// `known` has the routes to the curb that have been found so far, since jams often share blockers.
fn Night.way_out(self, car: Int, edit known: Map<Int, Route>) -> Jam {
  proved require @are_fair(known)
  claim @are_fair(known)
  claim result.car == car and not result.blockers.has(car)
  claim result.blockers.is_empty() or not @has_clear_way(car, lot.curb)
  claim if @space_of(car) is none and @car_in(lot.curb_space) is some(at_curb) {
    result.blockers.has(at_curb)
  }

  if @space_of(car) is none {
    var ahead = @line().filter(other => other < car).reversed()
    if @car_in(lot.curb_space) is some(at_curb) { ahead.push(at_curb) }
    return Jam { car, blockers: ahead }
  }

  route = @route_to_curb(car, edit known)
  var blockers = @cars_on(route), crosses = route.crosses, checked = 0

  // A blocker may be hemmed in by a car that the wanted one could have squeezed past.
  while checked < blockers.size {
    theirs = @route_to_curb(blockers[checked], edit known)
    blockers.append(@cars_on(theirs).filter(other => other != car and not blockers.has(other)))
    crosses.extend(theirs.crosses)
    checked += 1
  }

  Jam { car, blockers, moves: route.moves, crosses }
}

// A car in the line needs every car ahead of it to move, and any at the curb, so its marks are left
// as they are.
fn Night.without_needless_marks(self, jam: Jam) -> Jam {
  claim result.car == jam.car and (@space_of(jam.car) is not none or identical(result, jam))
  claim if result.blockers.is_empty() {
    @space_of(jam.car) is none or @has_clear_way(jam.car, lot.curb)
  }

  claim result.blockers.all(car => jam.blockers.has(car))
  claim if jam.blockers.is_empty() { result.blockers.is_empty() }
  claim @space_of(jam.car) is none or are_just_enough_to_leave(self, jam.car, result.blockers)

  if @space_of(jam.car) is none { return jam }
  needed = needed_to_leave(self, jam.car, jam.blockers)

  // Some car is still marked, or the way would have been clear.
  prove if needed.is_empty() { @has_clear_way(jam.car, lot.curb) }
  prove if needed.first() is some(first) { jam.blockers.filter(car => needed.has(car)).has(first) }
  if jam.blockers.all(car => needed.has(car)) { return jam }

  // The routes that were found went through cars that are now staying.
  route = @route_without(jam.car, lot.curb, needed)
  var crosses = route.crosses
  for i, car in needed {
    crosses.extend(@route_without(car, lot.curb, needed[..i]).crosses)
  }

  Jam { ..jam, blockers: jam.blockers.filter(car => needed.has(car)), moves: route.moves, crosses }
}

// A car only ever waits for cars that are less deep, so no two can be waiting for each other.
fn Night.route_to_curb(self, car: Int, edit known: Map<Int, Route>) -> Route {
  proved require @are_fair(known)
  claim @are_fair(known)
  claim @is_fair_route(car, result)

  origin = @space_of(car) else panic("only a car in a space has a route")
  if not known.has(car) {
    known[car] = @routes_from(origin, depth_limit: @spaces()[origin].depth()).to(@map, lot.curb)
  }

  known[car]
}
