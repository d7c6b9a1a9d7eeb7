// One night at the hall. Whatever the valets are asked to do is planned and booked there and then,
// so nothing has to be worked out between one arrival, departure or order and the next.
import ./blockers {
  are_just_enough_to_leave, are_just_enough_to_reach, marks_still_hold, needed_to_leave,
  needed_to_reach,
}
import ./box { Box, are_apart }
import ./calls { call_from }
import ./crew { Job, Valet }
import ./guests { Guest }
import ./line
import ./lot { Layout, Space }
import ./roads { RoadMap, Way, end_of }
import ./routes { Route, Routes, is_open_way, is_reachable }
import ./steering { Move, Node, drive }
import ./tickets { Ticket, TicketBook }
import ./traffic { Leg, Traffic }

part proofs/night

const seconds_to_get_in = 15
const seconds_to_hand_over = 45

// A guest whose car was brought up may have to walk to it from the hall's door.
const seconds_to_walk_up = 60

// How much later a leg is tried, each time that other cars are in its way.
const seconds_between_tries = 12

// Where a car will be once it has driven all the legs that are booked for it. A place in the line
// is never 0, since the stand is a space. So is the curb, for a car that has been brought up.
// Such a car is `left_for_guest` once its drive home is booked, until its guest is out.
pub type Berth =
  | expected
  | in_line(place: Int)
  | in_space(Int)
  | left_for_guest(handed_over: Int)
  | sent_home(handed_over: Int)

// A car that can't go to the curb yet, with the cars that are in its way, nearest first. `moves`
// is the way that it would take, and `crosses` has the spaces that it and its blockers need empty.
pub data Jam { car: Int, blockers: List<Int>, moves: List<Move> = [], crosses: List<Int> = [] }

// A free space, and the best way to it.
pub data Option { space: Int, route: Route, blockers: List<Int> }

// What comes of offering a coffee. It's `not_on_offer` to a guest who has no call, or has had one.
pub type CoffeeReply = taken | not_on_offer | cannot_stay | curb_is_needed

// A car has the same number as the guest who came in it.
pub type Night {
  pub readonly layout: Layout,
  pub readonly guests: List<Guest>,
  pub readonly now: Int,
  pub readonly berths: List<Berth>,
  pub readonly traffic: Traffic,
  pub readonly valets: List<Valet>,
  pub readonly tickets: TicketBook,
  pub readonly jams: List<Jam> = [],
  // The car that the player has asked for, until it sets off. It has no blockers if it's only
  // waiting for the guests outside.
  pub readonly request: Jam? = none,
  map: Frozen<RoadMap>,
}
  // The timetable keeps the cars off this lot's walls, and off all of them.
  claim @traffic.walls == @layout.walls().map(wall => wall.box())
  claim @berths.size == @guests.size and @traffic.tracks.size == @guests.size
  claim is_in_order_of_arrival(@guests)
  // A guest has a car here, and holds a ticket for it, from the second of arriving.
  claim every car, guest in @guests { (@berths[car] != :expected) == (guest.arrives_at <= @now) }
  claim every car, guest in @guests {
    (@tickets.ticket_for(car) is not none) == (guest.arrives_at <= @now)
  }
  // No ticket is for anything but a guest's car.
  claim every ticket: Ticket {
    if @tickets.car_for(ticket) is some(car) { 0 <= car < @guests.size }
  }
  // A car isn't sent for, and doesn't set off for home, until its own guest has come out.
  claim every car, guest in @guests {
    if @berths[car] is :sent_home(time) { guest.has_left(@now) and time >= guest.leaves_at }
  }
  claim every car, guest in @guests {
    if @berths[car] is :left_for_guest(time) { time >= guest.leaves_at }
  }
  // A guest has no wait only if the car is at the curb in the second that the guest comes out.
  claim every car, guest in @guests {
    if @berths[car] is :left_for_guest(time) | :sent_home(time) and time == guest.leaves_at {
      @traffic.pose_of(car, time) == lot.curb.pose()
    }
  }
  claim every car, guest in @guests {
    every leg in @traffic.tracks[car] { not leg.is_farewell or leg.start > guest.leaves_at }
  }
  // The car that was sent for is one that really drives away.
  claim every car, berth in @berths {
    if berth is :left_for_guest(_) | :sent_home(_) { @traffic.is_leaving(car) }
  }
  // Only a car that was brought up has its drive home booked before its guest is out.
  claim every car, guest in @guests {
    not @traffic.is_leaving(car)
      or guest.has_left(@now)
      or @berths[car] is :left_for_guest(_) | :in_space(lot.curb_space)
  }
  // A space holds one car at most.
  claim every a, berth in @berths {
    every b in 0..a { berth is not :in_space(_) or @berths[b] != berth }
  }
  // Nobody gets to the stand ahead of an earlier car.
  claim every a, berth in @berths {
    every b in 0..a {
      berth != :in_space(lot.stand_space) or @berths[b] is not :in_line(_)
    }
  }

fn is_in_order_of_arrival(guests: [Guest]) -> Bool {
  every later in 0..guests.size {
    every earlier in 0..later { guests[earlier].arrives_at <= guests[later].arrives_at }
  }
}

// What neither time nor an order for a car can change: the lot, the guests and when they leave,
// which car a ticket is for, and when a car was handed over. And only the car that was `moved`
// changes spaces, apart from the one that was asked for, which may go to the curb. No other comes
// to be asked for.
spec fn carries_on_moving(before: Night, after: Night, moved: Int?) -> Bool {
  after.guests == before.guests and keeps_record(before, after, moved, none)
}

// All of that but the guests. A car that was brought up may be `kept` at the curb for a coffee.
spec fn keeps_record(before: Night, after: Night, moved: Int?, kept: Int?) -> Bool {
  after.layout == before.layout
    and identical(after.map, before.map)
    and (every ticket: Ticket {
      before.tickets.car_for(ticket) is none
        or after.tickets.car_for(ticket) == before.tickets.car_for(ticket)
    })
    and (every car, berth in before.berths {
      (car == kept and before.is_brought_up(car) and after.is_brought_up(car)) or match berth {
        :sent_home(_) => after.berths[car] == berth
        :left_for_guest(time) => after.berths[car] == berth or after.berths[car] == :sent_home(time)
        :in_space(_) => after.berths[car] == berth
          or after.berths[car] is :sent_home(_)
          or car == moved
          or (car == before.asked_for() and after.space_of(car) == lot.curb_space)
        :expected | :in_line(_) => true
      }
    })
    and (after.asked_for() is none
      or after.asked_for() == before.asked_for()
      or after.asked_for() == moved)
}

spec fn carries_on(before: Night, after: Night) -> Bool { carries_on_moving(before, after, none) }

// No car touches a wall of the lot, at any second.
pub proof fn cars_miss_the_walls(night: Night, car: Int, time: Int) {
  require 0 <= car < night.guests.size
  claim if night.traffic.pose_of(car, time) is some(pose) {
    every wall in night.layout.walls() { are_apart(pose, wall.box()) }
  }
}

pub fn Night.new(layout: Layout, guests: [Guest], start: Int) -> Night {
  require is_in_order_of_arrival(guests) and guests.all(guest => guest.arrives_at > start)
  claim result.layout == layout and result.guests == guests and result.now == start
  claim result.has_every_jam_marked() and result.request is none

  Night {
    layout,
    guests,
    now: start,
    berths: guests.map(_ => Berth.expected),
    traffic: Traffic(layout.walls().map(wall => wall.box()), guests.size),
    valets: crew.hire(),
    tickets: TicketBook(),
    map: Frozen.of(RoadMap(layout)),
  }
}

pub fn Night.spaces(self) -> [Space] { @map.spaces }

pub fn Night.car_in(self, space: Int) -> Int? { @berths.find(:in_space(space)) }

pub fn Night.space_of(self, car: Int) -> Int? {
  if @berths[car] is :in_space(space) { space } else { none }
}

pub fn Night.asked_for(self) -> Int? { @request?.car }

// The car is at the curb or bound there, ahead of its guest.
pub fn Night.is_brought_up(self, car: Int) -> Bool {
  @berths[car] == :in_space(lot.curb_space) or @berths[car] is :left_for_guest(_)
}

// The jams in the order that they're dealt with: the wanted cars', and then the one asked for.
pub fn Night.holdups(self) -> List<Jam> {
  if @request is some(request) { @jams + [request] } else { @jams }
}

pub fn Night.handed_over_at(self, car: Int) -> Int? {
  if @berths[car] is :sent_home(time) { time } else { none }
}

// The last second at which a car is due to move.
pub fn Night.last_move(self) -> Int {
  List.filled_by(@guests.size, car => @traffic.free_from(car)).max() else 0
}

pub fn Night.is_over_at(self, time: Int) -> Bool {
  @berths.all(berth => berth is :sent_home(_)) and time >= @last_move()
}

// The next time that a guest comes or leaves.
pub fn Night.next_event(self) -> Int? {
  claim if result is some(next) { next > @now }
  claim every guest in @guests {
    (guest.arrives_at <= @now or (result is some(next) and next <= guest.arrives_at))
      and (guest.leaves_at <= @now or (result is some(next) and next <= guest.leaves_at))
  }

  @guests.flat_map(guest => [guest.arrives_at, guest.leaves_at]).filter(time => time > @now).min()
}

// The night turns out the same whatever size its steps are.
pub fn Night.advance_to(edit self, time: Int) {
  claim carries_on(old self, self) and @now == max(old @now, time)
  claim if (old self).has_every_jam_marked() { @has_every_jam_marked() }
  claim if (old self).has_request_marked() { @has_request_marked() }

  while @next_event() is some(next) and next <= time {
    // No event undoes what an earlier one settled.
    invariant carries_on(old self, self) and old @now <= @now <= max(old @now, time)

    invariant if (old self).has_every_jam_marked() { @has_every_jam_marked() }
    invariant if (old self).has_request_marked() { @has_request_marked() }

    @admit_arrivals_by(next)
    @fetch_cars()
  }

  @now = max(@now, time)
}

// The roads take the car from its space to `goal`, and cross neither the stand nor a space that
// another car has, unless that's one of the cars that have `gone`.
spec fn Night.is_clear_way(self, car: Int, way: Way, goal: Node, gone: [Int]) -> Bool {
  origin = @space_of(car) else return false
  place = @map.spaces.get(origin) else return false
  start = @map.numbers.get(place.node) else return false
  @map.has_way(start, way.roads)
    and @map.numbers.get(goal) == end_of(start, way.roads)
    and every road in way.roads {
      every space in road.crosses {
        space == origin or (space != lot.stand_space and @is_empty_without(space, gone))
      }
    }
}

spec fn Night.is_empty_without(self, space: Int, gone: [Int]) -> Bool {
  @map.spaces.get(space) is none or @car_in(space) is not some(car) or gone.has(car)
}

pub spec fn Night.has_way_without(self, car: Int, goal: Node, gone: [Int]) -> Bool {
  any way: Way { @is_clear_way(car, way, goal, gone) }
}

spec fn Night.has_clear_way(self, car: Int, goal: Node) -> Bool { @has_way_without(car, goal, []) }

fn Night.taken_spaces(self, gone: [Int]) -> List<Bool> {
  List.filled_by(@spaces().size, space => @car_in(space) is some(car) and not gone.has(car))
}

pub fn Night.can_reach(self, car: Int, goal: Node, gone: [Int]) -> Bool {
  claim result == @has_way_without(car, goal, gone)

  origin = @space_of(car) else return false
  is_taken = @taken_spaces(gone)
  end = @map.numbers[goal]
  prove every way: Way {
    @is_clear_way(car, way, goal, gone) == is_open_way(@map, origin, way, end, is_taken)
  }

  is_reachable(@map, origin, goal, is_taken)
}

// The best of the ways that are clear once these cars have gone. There has to be one, since no
// space is shallow enough for its car to be taken for a blocker.
fn Night.route_without(self, car: Int, goal: Node, gone: [Int]) -> Route {
  origin = @space_of(car) else panic("only a car in a space has a route")
  Routes(@map, origin, @taken_spaces(gone), depth_limit: Int.min_value()).to(@map, goal)
}

spec fn is_for_parking(space: Int) -> Bool { space != lot.stand_space and space != lot.curb_space }

// The free spaces that this car could be parked in, whether or not the way is clear.
pub fn Night.options(self, car: Int) -> List<Option> {
  claim every option in result {
    is_for_parking(option.space) and @car_in(option.space) is none
  }

  claim result.is_empty() or @space_of(car) is not none
  claim every space in 0..@map.spaces.size {
    if @space_of(car) is not none and is_for_parking(space) and @car_in(space) is none {
      result.any(option => option.space == space)
    }
  }

  // A space is cut off only if there's no clear way to it, and then some other car is marked.
  claim every option in result {
    0 <= option.space < @map.spaces.size
      and (option.route.is_clear() or not @has_clear_way(car, @map.spaces[option.space].node))
      and option.route.is_clear() == option.blockers.is_empty()
      and not option.blockers.has(car)
  }

  // Every marked car has to move, and moving them all is enough.
  claim every option in result {
    option.blockers.is_empty()
      or are_just_enough_to_reach(self, car, @map.spaces[option.space].node, option.blockers)
  }

  origin = @space_of(car) else return []
  routes = @routes_from(origin)
  var options = List<Option>()
  for space, place in @spaces() {
    if space is lot.stand_space | lot.curb_space or @car_in(space) is not none { continue }
    options.push(@option_by(car, space, routes.to(@map, place.node)))
  }

  options
}

// If some of the cars on the route needn't move, the option has a route that goes round them.
fn Night.option_by(self, car: Int, space: Int, route: Route) -> Option {
  if route.is_clear() { return Option { space, route, blockers: [] } }
  (goal, on_route) = (@spaces()[space].node, @cars_on(route))
  blockers = needed_to_reach(self, car, goal, on_route)
  if blockers == on_route { return Option { space, route, blockers } }
  spaces = blockers.filter_map(blocker => @space_of(blocker))
  Option {
    space,
    route: Route { ..@route_without(car, goal, blockers), blockers: spaces },
    blockers,
  }
}

// Has a valet move the car. It returns false, and does nothing, unless there's a clear way there.
pub fn Night.park(edit self, car: Int, space: Int) -> Bool {
  // A free space with a clear way to it is never refused.
  spec is_free =
    0 <= space < old @map.spaces.size and is_for_parking(space) and (old self).car_in(space) is none
  claim if is_free and (old self).has_clear_way(car, (old @map.spaces)[space].node) { result }
  claim if result {
    is_free
      and @asked_for() != car
      and (@space_of(car) == space
        or @berths[car] is :sent_home(_)
        or (@berths[car] is :left_for_guest(_) and (old self).space_of(car) == lot.curb_space))
  } else {
    identical(self, old self)
  }

  claim carries_on_moving(old self, self, car) and @now == old @now
  claim if result { @has_every_jam_marked() and @has_request_marked() }

  option = @options(car).first_where(option => option.space == space) else return false
  if not option.route.is_clear() { return false }
  if @is_too_late_to_move(car, space, option.route.moves) {
    @leave_for_guest(car)
  } else {
    @move(car, space, option.route.moves)
  }

  @fetch_cars()
  true
}

// Whether the car would still be at the curb, or bound there, when its guest came out. The guest
// gets it then, whatever its orders, and a valet's drive can't be taken back once it's booked.
fn Night.is_too_late_to_move(self, car: Int, space: Int, moves: [Move]) -> Bool {
  if not @is_brought_up(car) { return false }
  var trial = copy self
  poses = drive(moves)
  moves_off = trial.assign(car, space, poses, poses.size - 1) - (poses.size - 1)
  @guests[car].leaves_at < moves_off
}

fn Night.move(edit self, car: Int, space: Int, moves: [Move]) {
  require @car_in(space) is none
  proved require space != lot.stand_space and @space_of(car) is not none

  // Guests outside come first, and only the car that was asked for goes up to wait at the curb.
  proved require space != lot.curb_space
    or (@asked_for() == car and every other in 0..@guests.size { not @is_wanted(other) })
  claim carries_on_moving(old self, self, car) and @now == old @now
  claim @space_of(car) == space and @asked_for() != car and identical(@jams, old @jams)

  poses = drive(moves)
  _ = @assign(car, space, poses, poses.size - 1)
  @berths[car] = :in_space(space)
  if @asked_for() == car { @request = none }
  @roll_line()
}

pub fn Night.can_ask_for(self, car: Int) -> Bool {
  @space_of(car) is some(space) and space != lot.curb_space and not @guests[car].has_left(@now)
}

// Has the car brought up to the curb as soon as it can be, in place of any that hasn't set off.
// It returns false, and does nothing, unless the car can be asked for.
pub fn Night.ask_for(edit self, car: Int) -> Bool {
  claim result
    == ((old self).space_of(car) is some(space)
      and space != lot.curb_space
      and @now < @guests[car].leaves_at)
  claim if result {
    (@asked_for() == car or @space_of(car) == lot.curb_space)
      and @has_every_jam_marked()
      and @has_request_marked()
  } else {
    identical(self, old self)
  }

  claim carries_on_moving(old self, self, car) and @now == old @now

  if not @can_ask_for(car) { return false }
  @request = Jam { car, blockers: [] }
  @fetch_cars()
  true
}

pub fn Night.cancel_request(edit self) {
  claim identical(self, Night { ..old self, request: none })
  claim if (old self).has_every_jam_marked() { @has_every_jam_marked() }

  spec before = self
  @request = none
  proof ways_ignore_the_request(before, self)
}

// It does nothing unless the coffee is taken.
pub fn Night.offer_coffee(edit self, guest: Int) -> CoffeeReply {
  spec caller = (old @guests)[guest]
  spec is_on_offer = (old @tickets).ticket_for(guest) is some(ticket)
    and ticket % 3 == 0
    and caller.coffee_at is none
    and caller.leaves_at - 15 * 60 <= old @now < caller.leaves_at
  claim (result == :not_on_offer) == not is_on_offer

  // It's only turned down for the remark's span, or for a car whose drive home was booked.
  claim (result == :cannot_stay)
    == (is_on_offer and caller.leaves_at + 10 * 60 > caller.remark.span.to)
  claim if result == :curb_is_needed {
    (old self).is_brought_up(guest) and (old @traffic).is_leaving(guest)
  }

  claim if result == :taken {
    @guests[guest].coffee_at == @now
      and @guests[guest].leaves_at == caller.leaves_at + 10 * 60
      and @guests[guest].remark == caller.remark
      and @has_every_jam_marked()
      and @has_request_marked()
  } else {
    identical(self, old self)
  }

  // Nobody else's evening changes.
  claim every other, theirs in old @guests { other == guest or @guests[other] == theirs }
  claim keeps_record(old self, self, none, guest) and @now == old @now

  if call_from(self, guest, @now) is none or @guests[guest].coffee_at is not none {
    return :not_on_offer
  }

  lingering = @guests[guest].with_coffee(@now) else return :cannot_stay
  if @traffic.is_leaving(guest) and not @keep_at_curb(guest, lingering.leaves_at) {
    return :curb_is_needed
  }

  @guests[guest] = lingering
  @fetch_cars()
  :taken
}

// Has a car that was left for its guest wait for a later coming out. Other cars may have set off to
// pass there after it, and their drives stand. If there are none, it's an ordinary car at the curb
// again. It returns false, and does nothing, if one is due before it would be gone.
fn Night.keep_at_curb(edit self, car: Int, leaves_at: Int) -> Bool {
  proved require 0 <= car < @guests.size
    and @is_brought_up(car)
    and leaves_at > @guests[car].leaves_at
  claim identical(self, Night { ..old self, traffic: @traffic, berths: @berths })
  claim every other, berth in old @berths { other == car or @berths[other] == berth }
  claim if result {
    @is_brought_up(car)
      and (every leg in @traffic.tracks[car] { not leg.is_farewell or leg.start > leaves_at })
      and if @berths[car] is :left_for_guest(time) {
        time >= leaves_at and @traffic.pose_of(car, time) == lot.curb.pose()
      }
  } else {
    identical(self, old self)
  }

  if @car_in(lot.curb_space) is none and @traffic.rebook(car, none) {
    @berths[car] = :in_space(lot.curb_space)
    return true
  }

  [.., up, _] = @traffic.tracks[car] else panic("a car got to the curb without a drive")
  handed_over = max(leaves_at, up.end())
  if not @traffic.rebook(car, drive_off(handed_over)) { return false }
  @berths[car] = :left_for_guest(handed_over)
  true
}

fn Night.routes_from(self, origin: Int, depth_limit: Int = Int.max_value()) -> Routes {
  // The search misses no clear way, and is only ever blocked by other cars.
  claim every car in 0..@guests.size {
    every goal: Node {
      if @space_of(car) == origin and @has_clear_way(car, goal) {
        @map.numbers.get(goal) is some(node) and result.reaches(node)
      }
    }
  }

  claim every space: Int {
    if result.meets(space) { space != origin and @car_in(space) is not none }
  }

  Routes(@map, origin, @taken_spaces([]), depth_limit: depth_limit)
}

fn Night.cars_on(self, route: Route) -> List<Int> {
  route.blockers.filter_map(space => @car_in(space))
}

fn Night.admit_arrivals_by(edit self, time: Int) {
  proved require time >= @now
  claim carries_on(old self, self) and @now == time

  @now = time
  for car in 0..@guests.size {
    if @berths[car] != :expected or @guests[car].arrives_at > @now { continue }
    _ = @tickets.issue(car)
    @berths[car] = :in_line(line.place_count)
  }

  @roll_line()
}

// The cars at the stand and behind it, from front to back.
pub fn Night.line(self) -> List<Int> {
  claim if result.first() is some(first) {
    every car in 0..first {
      @berths[car] is not :in_line(_) and @berths[car] != :in_space(lot.stand_space)
    }
  }

  List
    .filled_by(@guests.size, car => car)
    .filter(car => @berths[car] is :in_line(_) or @berths[car] == :in_space(lot.stand_space))
}

fn Night.roll_line(edit self) {
  claim carries_on(old self, self) and @now == old @now
  claim identical(self, Night { ..old self, traffic: @traffic, berths: @berths })
  claim every car in 0..@guests.size { @is_brought_up(car) == (old self).is_brought_up(car) }

  for place, car in @line() {
    // Only the first in line can roll up to the stand, and nothing has moved by then.
    invariant place > 0 or @berths == old @berths

    :in_line(from) = @berths[car] else continue
    if place >= from { continue }
    _ = @book_soonest(car, Leg { start: @now, poses: drive(line.roll_forward(from, place)) })
    @berths[car] = if place == 0 { :in_space(lot.stand_space) } else { :in_line(place) }
  }
}

// The car's guest has come out, and the car hasn't been sent for.
spec fn Night.is_wanted(self, car: Int) -> Bool {
  0 <= car < @guests.size and @guests[car].has_left(@now) and @berths[car] is not :sent_home(_)
}

// No guest is outside while the car that was brought up for them is still anyone else's to move.
spec fn Night.are_waiting_cars_handed_over(self) -> Bool {
  every car in 0..@guests.size { not (@is_wanted(car) and @is_brought_up(car)) }
}

// A wanted car is only still here if it has no clear way to the curb, and then it's in `jams`, with
// at least one other car marked. If it's parked, they're just the ones that have to move, and if
// it's in the line, any car at the curb is among them.
spec fn Night.has_every_jam_marked(self) -> Bool {
  (every car in 0..@guests.size { not @is_wanted(car) or @jams.any(jam => jam.car == car) })
    and every jam in @jams {
      @is_wanted(jam.car)
        and not @is_brought_up(jam.car)
        and not @has_clear_way(jam.car, lot.curb)
        and not jam.blockers.is_empty()
        and not jam.blockers.has(jam.car)
        and if @space_of(jam.car) is none {
          @car_in(lot.curb_space) is not some(at_curb) or jam.blockers.has(at_curb)
        } else {
          are_just_enough_to_leave(self, jam.car, jam.blockers)
        }
    }
}

// A car that's asked for is only still in its space if it has no clear way to the curb, and then
// just the cars that have to move are marked, or if some guest outside hasn't had a car sent for.
spec fn Night.has_request_marked(self) -> Bool {
  request = @request else return true
  0 <= request.car < @guests.size
    and @space_of(request.car) is some(space)
    and space != lot.curb_space
    and not @guests[request.car].has_left(@now)
    and not request.blockers.has(request.car)
    and request.blockers.is_empty() == @has_clear_way(request.car, lot.curb)
    and are_just_enough_to_leave(self, request.car, request.blockers)
    and not (request.blockers.is_empty() and @jams.is_empty())
}

// The route is clear if any is, and only other cars' spaces block it.
spec fn Night.is_fair_route(self, car: Int, route: Route) -> Bool {
  (route.is_clear() or not @has_clear_way(car, lot.curb))
    and every space in route.blockers { @car_in(space) is some(other) and other != car }
}

spec fn Night.are_fair(self, known: Map<Int, Route>) -> Bool {
  every car, route in known { @is_fair_route(car, route) }
}

// The tickets of the guests whose cars haven't been sent for, starting with the longest wait.
fn Night.tickets_handed_in(self) -> List<Ticket> {
  List
    .filled_by(@guests.size, guest => guest)
    .filter(guest => @guests[guest].has_left(@now) and @berths[guest] is not :sent_home(_))
    .sorted_by(guest => @guests[guest].leaves_at)
    .filter_map(guest => @tickets.ticket_for(guest))
}

fn Night.wanted_cars(self) -> List<Int> {
  claim every car in result { @is_wanted(car) }
  claim every car in 0..@guests.size { not @is_wanted(car) or result.has(car) }

  @tickets_handed_in().filter_map(ticket => @tickets.car_for(ticket))
}

// Guests outside come first.
fn Night.fetch_cars(edit self) {
  claim @has_every_jam_marked() and @has_request_marked()
  claim carries_on(old self, self) and @now == old @now

  @hand_over_at_curb()
  @fetch_wanted_cars()
  @fetch_asked_car()
}

// Gives each guest who is out the car that was brought up for them.
fn Night.hand_over_at_curb(edit self) {
  claim @are_waiting_cars_handed_over()
  claim carries_on(old self, self) and @now == old @now

  if @car_in(lot.curb_space) is some(car) and @guests[car].has_left(@now) { @leave_for_guest(car) }
  for car in 0..@guests.size {
    // The only ones still to be handed over are further on, and have their drives home booked.
    invariant every other in 0..@guests.size {
      if @is_wanted(other) and @is_brought_up(other) {
        other >= car and @berths[other] is :left_for_guest(_)
      }
    }

    if @berths[car] is :left_for_guest(time) and @guests[car].has_left(@now) {
      @berths[car] = :sent_home(time)
    }
  }
}

fn Night.fetch_asked_car(edit self) {
  proved require @has_every_jam_marked()
  claim @has_every_jam_marked() and @has_request_marked()
  claim carries_on(old self, self) and @now == old @now

  car = @asked_for() else return
  if not @can_ask_for(car) { return @cancel_request() }
  var known = Map<Int, Route>()
  jam = @way_out(car, edit known)
  if jam.blockers.is_empty() and @jams.is_empty() {
    @move(car, lot.curb_space, jam.moves)
  } else {
    spec before = self
    @request = @without_needless_marks(jam)
    proof ways_ignore_the_request(before, self)
    proof marks_still_hold(before, self, car, @request?.blockers else [])
  }
}

// Sends for every wanted car that can get out. One that leaves may free another.
fn Night.fetch_wanted_cars(edit self) {
  proved require @are_waiting_cars_handed_over()
  claim @has_every_jam_marked()
  claim carries_on(old self, self) and @now == old @now

  loop {
    invariant carries_on(old self, self) and @now == old @now
    invariant @are_waiting_cars_handed_over()

    var known = Map<Int, Route>()
    jams = @wanted_cars().map(car => {
      invariant @are_fair(known)

      @way_out(car, edit known)
    })

    free = jams.first_where(jam => jam.blockers.is_empty()) else {
      spec before = self
      @jams = jams.map(jam => @without_needless_marks(jam))
      prove every jam in @jams {
        @space_of(jam.car) is none or are_just_enough_to_leave(self, jam.car, jam.blockers)
      } by {
        marks_still_hold(before, self, jam.car, jam.blockers)
      }

      return
    }

    @send_home(free.car, free.moves)
  }
}

// `known` has the routes to the curb that have been found so far, since jams often share blockers.
fn Night.way_out(self, car: Int, edit known: Map<Int, Route>) -> Jam {
  proved require @are_fair(known)
  claim @are_fair(known)
  claim result.car == car and not result.blockers.has(car)
  claim result.blockers.is_empty() or not @has_clear_way(car, lot.curb)
  claim if @space_of(car) is none and @car_in(lot.curb_space) is some(at_curb) {
    result.blockers.has(at_curb)
  }

  if @space_of(car) is none {
    var ahead = @line().filter(other => other < car).reversed()
    if @car_in(lot.curb_space) is some(at_curb) { ahead.push(at_curb) }
    return Jam { car, blockers: ahead }
  }

  route = @route_to_curb(car, edit known)
  var blockers = @cars_on(route), crosses = route.crosses, checked = 0

  // A blocker may be hemmed in by a car that the wanted one could have squeezed past.
  while checked < blockers.size {
    theirs = @route_to_curb(blockers[checked], edit known)
    blockers.append(@cars_on(theirs).filter(other => other != car and not blockers.has(other)))
    crosses.extend(theirs.crosses)
    checked += 1
  }

  Jam { car, blockers, moves: route.moves, crosses }
}

// A car in the line needs every car ahead of it to move, and any at the curb, so its marks are left
// as they are.
fn Night.without_needless_marks(self, jam: Jam) -> Jam {
  claim result.car == jam.car and (@space_of(jam.car) is not none or identical(result, jam))
  claim if result.blockers.is_empty() {
    @space_of(jam.car) is none or @has_clear_way(jam.car, lot.curb)
  }

  claim result.blockers.all(car => jam.blockers.has(car))
  claim if jam.blockers.is_empty() { result.blockers.is_empty() }
  claim @space_of(jam.car) is none or are_just_enough_to_leave(self, jam.car, result.blockers)

  if @space_of(jam.car) is none { return jam }
  needed = needed_to_leave(self, jam.car, jam.blockers)

  // Some car is still marked, or the way would have been clear.
  prove if needed.is_empty() { @has_clear_way(jam.car, lot.curb) }
  prove if needed.first() is some(first) { jam.blockers.filter(car => needed.has(car)).has(first) }
  if jam.blockers.all(car => needed.has(car)) { return jam }

  // The routes that were found went through cars that are now staying.
  route = @route_without(jam.car, lot.curb, needed)
  var crosses = route.crosses
  for i, car in needed {
    crosses.extend(@route_without(car, lot.curb, needed[..i]).crosses)
  }

  Jam { ..jam, blockers: jam.blockers.filter(car => needed.has(car)), moves: route.moves, crosses }
}

// A car only ever waits for cars that are less deep, so no two can be waiting for each other.
fn Night.route_to_curb(self, car: Int, edit known: Map<Int, Route>) -> Route {
  proved require @are_fair(known)
  claim @are_fair(known)
  claim @is_fair_route(car, result)

  origin = @space_of(car) else panic("only a car in a space has a route")
  if not known.has(car) {
    known[car] = @routes_from(origin, depth_limit: @spaces()[origin].depth()).to(@map, lot.curb)
  }

  known[car]
}

// Books the drive home for a car that's at the curb or bound there, which takes no valet. It's
// handed over in the first second that it and its guest are both there.
fn Night.leave_for_guest(edit self, car: Int) {
  proved require @space_of(car) == lot.curb_space
  claim identical(self, Night { ..old self, traffic: @traffic, berths: @berths })
  claim @berths[car] is :left_for_guest(_)
  claim every other, berth in old @berths { other == car or @berths[other] == berth }

  stops = @traffic.tracks[car].last()?.end() else panic("a car got to the curb without a drive")
  handed_over = max(@guests[car].leaves_at, stops)
  _ = @book_soonest(car, drive_off(handed_over))
  @berths[car] = :left_for_guest(handed_over)
}

fn drive_off(handed_over: Int) -> Leg {
  poses = List.filled(seconds_to_walk_up, lot.curb.pose()) + drive(lot.way_home)
  Leg { start: handed_over + 1, poses, is_farewell: true }
}

// The whole way home is one leg, so a car never holds up the curb for longer than was planned.
fn Night.send_home(edit self, car: Int, moves: [Move]) {
  proved require @is_wanted(car) and @are_waiting_cars_handed_over()
  claim carries_on(old self, self) and @now == old @now and @are_waiting_cars_handed_over()

  var poses = drive(moves)
  seconds_driven = poses.size - 1
  poses.grow_by(seconds_to_hand_over, lot.curb.pose())
  poses.append(drive(lot.way_home))
  @berths[car] = :sent_home(@assign(car, none, poses, seconds_driven))
  @roll_line()
}

// Gives the drive to the valet who can get to the car first, and returns when the valet gets out.
fn Night.assign(edit self, car: Int, space: Int?, poses: [Box], seconds_driven: Int) -> Int {
  proved require space is not none or @is_wanted(car)
  claim identical(self, Night { ..old self, traffic: @traffic, valets: @valets })
  claim result > @now + seconds_driven and @traffic.is_leaving(car) == (space is none)

  approaches = @valets.map(valet => valet.approach(poses[0], @now))
  soonest = approaches.min_by(walk => walk.end()) else panic("there are no valets")
  number = approaches.find(soonest) else panic("the walk is nobody's")
  earliest = soonest.end() + seconds_to_get_in
  starts = @book_soonest(car, Leg { start: earliest, poses, is_farewell: space is none })
  ends = starts + seconds_driven
  way_back = @valets[number].way_back(poses[seconds_driven], ends)
  @valets[number].jobs.push(Job { car, space, approach: soonest, starts, ends, way_back })
  ends
}

// Returns when the leg will start. Routes are planned round the cars' berths, so one always fits
// by the time that all the others have stopped.
fn Night.book_soonest(edit self, car: Int, take leg: Leg) -> Int {
  proved require not leg.is_farewell
    or (@guests.get(car) is some(guest)
      and leg.start > guest.leaves_at
      and (guest.has_left(@now) or @is_brought_up(car)))
  claim identical(self, Night { ..old self, traffic: @traffic })
  claim result >= old leg.start and @traffic.is_leaving(car) == old leg.is_farewell

  // From the end of its last drive, the car stands where this one begins.
  claim if (old @traffic.tracks)[car].last() is some(last) {
    every time in last.end()..result { @traffic.pose_of(car, time) == old leg.poses[0] }
  }

  quiet = @last_move()
  leg.start = max(leg.start, @traffic.free_from(car))
  while not @traffic.book(car, leg) {
    invariant identical(self, old self) and leg.start >= old leg.start

    if leg.start > quiet { panic("a route that was planned as clear isn't") }
    leg.start += seconds_between_tries
  }

  leg.start
}
