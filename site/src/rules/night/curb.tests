import ../advice
import ../evening { at }
import ../guests { Occasion }
import ../helpers {
  farouk, leave_to_the_valets_until, left_to_the_valets, marked_for_request, night_of, space_named,
  stops_at_curb,
}
import ../watcher { expect_rules_kept }

test "a car at the curb goes home with its guest, and no valet" {
  var night = night_with_cars_in(Occasion.dinner.layout, [lot.curb_space], _ => at(9, 0))
  night.advance_to(at(9, 0) - 1)
  expect night.handed_over_at(0) is none and night.last_move() < at(7, 0)
  night.advance_to(at(9, 0))
  expect night.handed_over_at(0) == at(9, 0) and night.valets.all(valet => valet.jobs.is_empty())
  expect night.traffic.pose_of(0, at(9, 1)) == lot.curb.pose() and night.is_over_at(at(9, 5))
}

test "a guest who comes out while the car is on its way waits until it stops at the curb" {
  var night = left_to_the_valets(:dinner, 7, at(8, 28))
  expect night.ask_for(farouk)
  stops = stops_at_curb(night, farouk)
  expect at(8, 34) <= stops <= at(8, 36)
  leave_to_the_valets_until(edit night, at(8, 29))
  expect night.handed_over_at(farouk) == stops and night.jams.is_empty()
}

test "the car at the curb is marked for another that's asked for, and for a guest's in the line" {
  var night = night_of([(at(6, 0), at(11, 0)), (at(6, 5), at(11, 0)), (at(6, 10), at(8, 0))])
  night.advance_to(at(7, 0))
  expect not night.ask_for(1) and night.ask_for(0) and night.ask_for(1)
  expect marked_for_request(night) == ["the curb"] and advice.arrival(night) is none
  night.advance_to(at(8, 0))
  expect night.jams.map(jam => (jam.car, jam.blockers)) == [(2, [1, 0])]
  advice.leave_it_to_the_valets(edit night)
  expect night.handed_over_at(2) is not none and night.request is none
}

test "a guest who finds the car at the curb gets it, though it had an order to be parked again" {
  var night = left_to_the_valets(:dinner, 7, at(8, 16))
  expect night.ask_for(farouk)
  night.advance_to(at(8, 29) - each(1, 20, 40, 50, 60, 70, 80, 120))
  is_soon = night.now >= at(8, 29) - 40
  expect night.park(farouk, space_named(night, "F1"))
  is_left = night.is_brought_up(farouk)
  expect night.handed_over_at(farouk) is none and (is_left or not is_soon)
  night.advance_to(at(8, 29))
  is_standing = night.traffic.pose_of(farouk, at(8, 29) + 2) == lot.curb.pose()
  expect (night.handed_over_at(farouk) == at(8, 29)) == is_standing and is_standing == is_left
}

test "a car that's left for its guest isn't in the way of the next, which comes after it" {
  var night = night_of([(at(6, 0), at(9, 0) + 10), (at(6, 5), at(9, 0))])
  night.advance_to(at(7, 0))
  expect night.ask_for(0) and night.park(1, space_named(night, "A1"))
  night.advance_to(at(9, 0))
  advice.leave_it_to_the_valets(edit night)
  expect night.berths[0] == :left_for_guest(at(9, 0) + 10) and night.jams.is_empty()
  expect night.options(0) == [] and not night.ask_for(0)
  night.advance_to(at(10, 0))
  expect night.handed_over_at(0) == at(9, 0) + 10 and night.valets.sum(it => it.jobs.size) == 3
  expect_rules_kept(night)
}
