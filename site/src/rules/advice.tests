import ./evening { at }
import ./helpers {
  abara, chaudhry, leave_to_the_valets_until, left_to_the_valets, marked_for_request, mort,
  mort_leaves_at, night_of, packed_night, space_named, spaces_of,
}

test "a blocker comes before an arrival, and the outer blocker before the inner one" {
  var night = packed_night()
  expect most_pressing(night) is none
  night.advance_to(at(9, 0))
  expect most_pressing(night) == 2
  expect night.park(2, space_named(night, "A1"))
  expect most_pressing(night) == 1
  expect is_in_the_way(night.jams, 1, space_named(night, "D1"))
  expect not is_in_the_way(night.jams, 1, space_named(night, "B1"))
}

test "a blocker isn't moved into the way of a second guest, while there's anywhere else" {
  leavings = [at(9, 0), at(11, 0), at(11, 0), at(9, 1), at(11, 0), at(11, 0), at(11, 0), at(11, 0)]
  var night = night_of(List.filled_by(8, car => (at(6, car), leavings[car])))
  night.advance_to(at(7, 0))
  for car, name in ["D3", "D2", "D1", "F3", "F2", "E3", "E2", "E1"] {
    expect night.park(car, space_named(night, name))
  }

  night.advance_to(at(9, 1))
  ahead_of_second = space_named(night, "F1")
  expect useful_options(night, 2).any(option => option.space == ahead_of_second)
  expect is_in_the_way(night.jams, 2, ahead_of_second)
  expect valets_choice(night, 2) == space_named(night, "A1")
}

test "left to themselves, the valets fill a lane from the back" {
  var night = night_of([(at(6, 0), at(9, 0))])
  night.advance_to(at(6, 0))
  expect valets_choice(night, 0) == space_named(night, "D3")
}

test "a car at the curb is the first blocker offered, and stays parked once it's parked again" {
  var night = left_to_the_valets(:dinner, 7, at(7, 50))
  expect night.ask_for(abara)
  leave_to_the_valets_until(edit night, mort_leaves_at)
  expect night.jams.map(jam => (jam.car, jam.blockers)) == [(mort, [chaudhry, abara])]
  expect most_pressing(night) == abara
  leave_to_the_valets_until(edit night, at(11, 0))
  expect not night.is_brought_up(abara) and night.request is none
  expect night.traffic.tracks[abara].count(leg => leg.last_pose() == lot.curb.pose()) == 1
}

test "a waiting guest's blocker comes first, then the asked-for car's, and then an arrival" {
  var night = left_to_the_valets(:dinner, 7, at(7, 58))
  expect night.ask_for(4)
  night.advance_to(at(8, 21))
  expect night.car_in(lot.stand_space) == 14 and marked_for_request(night) == ["E1"]
  for name in ["D1", "E1", "the stand"] {
    car = most_pressing(night) else panic("no car is offered")
    expect spaces_of(night, [car]) == [name]
    expect night.park(car, valets_choice(night, car) else panic("it has nowhere to go"))
  }
}
