import ./evening { at }
import ./helpers { night_of, space_named }

// Car 0 is wanted at nine, and is behind cars 1 and 2. Car 3 comes just before that.
fn night_with_a_latecomer() -> Night {
  var night = night_of([
    (at(6, 0), at(9, 0)), (at(6, 1), at(11, 0)), (at(6, 2), at(9, 30)), (at(8, 59), at(11, 0)),
  ])
  night.advance_to(at(7, 0))
  for car, name in ["D3", "D2", "D1"] { expect night.park(car, space_named(night, name)) }
  night
}

test "an arrival stays in hand when a jam begins, and the blocker is offered next" {
  var night = night_with_a_latecomer()
  expect next_hand(night, none) is none
  night.advance_to(at(8, 59))
  arrival = next_hand(night, none)
  night.advance_to(at(9, 0))
  expect next_hand(night, arrival)?.car == 3
  expect night.park(3, space_named(night, "C1"))
  expect next_hand(night, none)?.car == 2
}

test "a car that the player picked stays in hand until its owner takes it" {
  var night = night_with_a_latecomer()
  picked = Hand.of(night, 2, true)
  night.advance_to(at(9, 29))
  expect next_hand(night, picked)?.car == 2
  night.advance_to(at(9, 30))
  expect next_hand(night, picked)?.car == 1
}
