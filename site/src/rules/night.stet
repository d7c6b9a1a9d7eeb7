// One night at the hall. Whatever the valets are asked to do is planned and booked there and then,
// so nothing has to be worked out between one arrival, departure or order and the next.
//
// This file has the night's record, what always holds of it, and the passing of time. Each job that
// reads or changes the record is a part in night/.
import ./blockers {
  are_just_enough_to_leave, are_just_enough_to_reach, marks_still_hold, needed_to_leave,
  needed_to_reach,
}
import ./box { Box, are_apart }
import ./calls { call_from }
import ./crew { Job, Valet }
import ./guests { Guest }
import ./line
import ./lot { Layout, Space }
import ./numbers { numbers_below }
import ./roads { RoadMap, Way, end_of }
import ./routes { Route, Routes, is_open_way, is_reachable }
import ./steering { Move, Node, drive }
import ./tickets { Ticket, TicketBook }
import ./traffic { Leg, Traffic }

part night/arrivals, night/ways, night/parking, night/fetching, night/marks, night/requests
part night/curb, night/coffee, night/bookings, proofs/night

// Where a car will be once it has driven all the legs that are booked for it. A place in the line
// is never 0, since the stand is a space. So is the curb, for a car that has been brought up.
// Such a car is `left_for_guest` once its drive home is booked, until its guest is out.
pub type Berth =
  | expected
  | in_line(place: Int)
  | in_space(Int)
  | left_for_guest(handed_over: Int)
  | sent_home(handed_over: Int)

// A car has the same number as the guest who came in it.
pub type Night {
  pub readonly layout: Layout,
  pub readonly guests: List<Guest>,
  pub readonly now: Int,
  pub readonly berths: List<Berth>,
  pub readonly traffic: Traffic,
  pub readonly valets: List<Valet>,
  pub readonly tickets: TicketBook,
  pub readonly jams: List<Jam> = [],
  // The car that the player has asked for, until it sets off. It has no blockers if it's only
  // waiting for the guests outside.
  pub readonly request: Jam? = none,
  map: Frozen<RoadMap>,
}
  // The timetable keeps the cars off this lot's walls, and off all of them.
  claim @traffic.walls == @layout.walls().map(wall => wall.box())
  claim @berths.size == @guests.size and @traffic.tracks.size == @guests.size
  claim is_in_order_of_arrival(@guests)
  // A guest has a car here, and holds a ticket for it, from the second of arriving.
  claim every car, guest in @guests { (@berths[car] != :expected) == (guest.arrives_at <= @now) }
  claim every car, guest in @guests {
    (@tickets.ticket_for(car) is not none) == (guest.arrives_at <= @now)
  }
  // No ticket is for anything but a guest's car.
  claim every ticket: Ticket {
    if @tickets.car_for(ticket) is some(car) { 0 <= car < @guests.size }
  }
  // A car isn't sent for, and doesn't set off for home, until its own guest has come out.
  claim every car, guest in @guests {
    if @berths[car] is :sent_home(time) { guest.has_left(@now) and time >= guest.leaves_at }
  }
  claim every car, guest in @guests {
    if @berths[car] is :left_for_guest(time) { time >= guest.leaves_at }
  }
  // A guest has no wait only if the car is at the curb in the second that the guest comes out.
  claim every car, guest in @guests {
    if @berths[car] is :left_for_guest(time) | :sent_home(time) and time == guest.leaves_at {
      @traffic.pose_of(car, time) == lot.curb.pose()
    }
  }
  claim every car, guest in @guests {
    every leg in @traffic.tracks[car] { not leg.is_farewell or leg.start > guest.leaves_at }
  }
  // The car that was sent for is one that really drives away.
  claim every car, berth in @berths {
    if berth is :left_for_guest(_) | :sent_home(_) { @traffic.is_leaving(car) }
  }
  // Only a car that was brought up has its drive home booked before its guest is out.
  claim every car, guest in @guests {
    not @traffic.is_leaving(car)
      or guest.has_left(@now)
      or @berths[car] is :left_for_guest(_) | :in_space(lot.curb_space)
  }
  // A space holds one car at most.
  claim every a, berth in @berths {
    every b in 0..a { berth is not :in_space(_) or @berths[b] != berth }
  }
  // Nobody gets to the stand ahead of an earlier car.
  claim every a, berth in @berths {
    every b in 0..a {
      berth != :in_space(lot.stand_space) or @berths[b] is not :in_line(_)
    }
  }

fn is_in_order_of_arrival(guests: [Guest]) -> Bool {
  every later in 0..guests.size {
    every earlier in 0..later { guests[earlier].arrives_at <= guests[later].arrives_at }
  }
}

// Why the night has changed. What the clock and the valets do by themselves is `routine`.
spec type Step = routine | order(car: Int) | coffee(guest: Int)

// What no step can change: the lot, which car a ticket is for, and when a car was handed over.
spec fn carries_on(before: Night, after: Night, step: Step) -> Bool {
  after.layout == before.layout
    and identical(after.map, before.map)
    and (every ticket: Ticket {
      before.tickets.car_for(ticket) is none
        or after.tickets.car_for(ticket) == before.tickets.car_for(ticket)
    })
    // Only a coffee changes a guest, and only the one who takes it.
    and after.guests.size == before.guests.size
    and (every car, guest in before.guests { step == :coffee(car) or after.guests[car] == guest })
    // A parked car changes spaces only by an order, or by going to the curb when it's asked for. A
    // car that was brought up stays so through a coffee, but may be handed over later.
    and (every car, berth in before.berths {
      (step == :coffee(car) and before.is_brought_up(car) and after.is_brought_up(car))
        or match berth {
          :sent_home(_) => after.berths[car] == berth
          :left_for_guest(time) =>
            after.berths[car] == berth or after.berths[car] == :sent_home(time)
          :in_space(_) => after.berths[car] == berth
            or after.berths[car] is :sent_home(_)
            or step == :order(car)
            or (car == before.asked_for() and after.space_of(car) == lot.curb_space)
          :expected | :in_line(_) => true
        }
    })
    // No car comes to be asked for without an order.
    and (after.asked_for() is not some(car) or before.asked_for() == car or step == :order(car))
}

// No car touches a wall of the lot, at any second.
pub proof fn cars_miss_the_walls(night: Night, car: Int, time: Int) {
  require 0 <= car < night.guests.size
  claim if night.traffic.pose_of(car, time) is some(pose) {
    every wall in night.layout.walls() { are_apart(pose, wall.box()) }
  }
}

pub fn Night.new(layout: Layout, guests: [Guest], start: Int) -> Night {
  require is_in_order_of_arrival(guests) and guests.all(guest => guest.arrives_at > start)
  claim result.layout == layout and result.guests == guests and result.now == start
  claim result.has_every_jam_marked() and result.request is none

  Night {
    layout,
    guests,
    now: start,
    berths: guests.map(_ => Berth.expected),
    traffic: Traffic(layout.walls().map(wall => wall.box()), guests.size),
    valets: crew.hire(),
    tickets: TicketBook(),
    map: Frozen.of(RoadMap(layout)),
  }
}

pub fn Night.spaces(self) -> [Space] { @map.spaces }

pub fn Night.car_in(self, space: Int) -> Int? { @berths.find(:in_space(space)) }

pub fn Night.space_of(self, car: Int) -> Int? {
  if @berths[car] is :in_space(space) { space } else { none }
}

pub fn Night.handed_over_at(self, car: Int) -> Int? {
  if @berths[car] is :sent_home(time) { time } else { none }
}

// The last second at which a car is due to move.
pub fn Night.last_move(self) -> Int {
  List.filled_by(@guests.size, car => @traffic.free_from(car)).max() else 0
}

pub fn Night.is_over_at(self, time: Int) -> Bool {
  @berths.all(berth => berth is :sent_home(_)) and time >= @last_move()
}

// The next time that a guest comes or leaves.
pub fn Night.next_event(self) -> Int? {
  claim if result is some(next) { next > @now }
  claim every guest in @guests {
    (guest.arrives_at <= @now or (result is some(next) and next <= guest.arrives_at))
      and (guest.leaves_at <= @now or (result is some(next) and next <= guest.leaves_at))
  }

  @guests.flat_map(guest => [guest.arrives_at, guest.leaves_at]).filter(time => time > @now).min()
}

// The night turns out the same whatever size its steps are.
pub fn Night.advance_to(edit self, time: Int) {
  claim carries_on(old self, self, :routine) and @now == max(old @now, time)
  claim if (old self).has_every_jam_marked() { @has_every_jam_marked() }
  claim if (old self).has_request_marked() { @has_request_marked() }

  while @next_event() is some(next) and next <= time {
    // No event undoes what an earlier one settled.
    invariant carries_on(old self, self, :routine) and old @now <= @now <= max(old @now, time)

    invariant if (old self).has_every_jam_marked() { @has_every_jam_marked() }
    invariant if (old self).has_request_marked() { @has_request_marked() }

    @admit_arrivals_by(next)
    @fetch_cars()
  }

  @now = max(@now, time)
}
