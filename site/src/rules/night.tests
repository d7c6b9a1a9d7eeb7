import ./evening { at }
import ./helpers { night_of, packed_night, space_named }

test "a car comes to the stand, is parked, and is brought to the curb when its owner leaves" {
  var night = night_of([(at(6, 0), at(9, 0))])
  night.advance_to(at(6, 0) - 1)
  expect night.tickets.ticket_for(0) is none
  night.advance_to(at(6, 10))
  expect night.tickets.ticket_for(0) == 1
  expect night.traffic.pose_of(0, night.now) == lot.stand.pose()

  space = space_named(night, "E3")
  expect night.park(0, space)
  night.advance_to(at(9, 0) - 1)
  expect night.traffic.pose_of(0, night.now) == night.spaces()[space].node.pose()
  expect night.handed_over_at(0) is none

  night.advance_to(at(9, 0))
  handed_over = night.handed_over_at(0) else panic("the car wasn't sent for")
  expect at(9, 3) < handed_over < at(9, 8) and not night.is_over_at(night.now)
  expect night.traffic.pose_of(0, handed_over) == lot.curb.pose()
  night.advance_to(at(9, 15))
  expect night.is_over_at(night.now) and night.traffic.pose_of(0, night.now) is none
}

test "a buried car stays put, with its blockers marked, until they've been moved" {
  var night = packed_night()
  night.advance_to(at(9, 30))
  expect night.jams.map(jam => (jam.car, jam.blockers)) == [(0, [1, 2])]
  expect night.traffic.free_from(0) < at(7, 0)

  expect not night.park(1, space_named(night, "A1"))
  expect night.park(2, space_named(night, "A1"))
  expect night.jams.map(jam => jam.blockers) == [[1]]
  expect night.park(1, space_named(night, "B1"))
  expect night.jams.is_empty() and night.handed_over_at(0) is not none
}

test "a car can't be sent to a taken space, to the stand, or before it has come" {
  var night = packed_night()
  expect not night.park(2, space_named(night, "E1")) and not night.park(2, lot.stand_space)
  var early = night_of([(at(6, 0), at(9, 0))])
  expect not early.park(0, space_named(early, "A1"))
}

test "arrivals that aren't parked back into the street, and then out of sight" {
  var night = night_of(List.filled_by(9, car => (at(6, car), at(11, 0))))
  night.advance_to(at(7, 0))
  places = night.line().map(car => night.traffic.pose_of(car, night.now)?.center.x)
  expect places == [2080, 1560, 1040, 520, 520, 520, 520, none, none]
}

test "a guest whose car is still in the line is blocked by the cars ahead of it" {
  var night = night_of([(at(6, 0), at(11, 0)), (at(6, 5), at(11, 0)), (at(6, 10), at(8, 0))])
  night.advance_to(at(8, 0))
  expect night.jams.map(jam => (jam.car, jam.blockers)) == [(2, [1, 0])]
  expect night.park(0, space_named(night, "A1")) and night.park(1, space_named(night, "B1"))
  expect night.handed_over_at(2) is not none
}

test "with four cars to move at once, all three valets drive and the fourth car waits for one" {
  var night = night_of(List.filled_by(4, car => (at(6, car), at(11, 0))))
  night.advance_to(at(7, 0))
  for car, name in ["F3", "E3", "D3", "A1"] { expect night.park(car, space_named(night, name)) }
  expect night.valets.map(valet => valet.jobs.size).sorted() == [1, 1, 2]
  jobs = night.valets.flat_map(valet => valet.jobs).sorted_by(job => job.car)
  expect jobs[1].starts < jobs[0].ends
  expect jobs[3].starts > jobs[0].ends
}

test "a car that only hems in the blocker is marked too" {
  var night =
    night_of(List.filled_by(4, car => (at(6, car), if car == 0 { at(9, 0) } else { at(11, 0) })))
  night.advance_to(at(7, 0))
  for car, name in ["D3", "D2", "D1", "E3"] { expect night.park(car, space_named(night, name)) }
  night.advance_to(at(9, 0))
  own_way = night.routes_from(space_named(night, "D3")).to(night.map, lot.curb)
  expect night.cars_on(own_way) == [1]
  expect night.jams.map(jam => jam.blockers) == [[1, 2]]
}

test "a night turns out the same in one step as in many" {
  visits = List.filled_by(6, car => (at(6, car), at(9, 7 * (car % 4))))
  var at_once = night_of(visits), bit_by_bit = night_of(visits)
  at_once.advance_to(at(10, 0))
  for time in at(5, 0)..=at(10, 0) by 50 { bit_by_bit.advance_to(time) }
  expect at_once.traffic == bit_by_bit.traffic and at_once.valets == bit_by_bit.valets
  expect at_once.is_over_at(at(10, 0))
}
