import ./evening { at }
import ./helpers { left_to_the_valets, night_of }

test "a guest walks in, stays until the second that was fixed, and waits for the car" {
  var night = night_of([(at(6, 0), at(9, 0))])
  night.advance_to(at(10, 0))
  handed_over = night.handed_over_at(0) else panic("the car wasn't sent for")
  expect whereabouts(night, 0, at(6, 1)) == :away
  expect whereabouts(night, 0, at(6, 5)) is :going_in(_)
  expect whereabouts(night, 0, at(9, 0) - 1) == :inside
  expect whereabouts(night, 0, at(9, 0)) == :waiting(hall_door)
  expect whereabouts(night, 0, handed_over - 1) is :waiting(_)
  expect whereabouts(night, 0, handed_over) is :getting_in(_)
}

test "whichever spot they waited on, guests are in the car before it pulls away" {
  var night = night_of(List.filled_by(10, car => (at(6, car), at(8, 10 * car))))
  night.advance_to(at(11, 0))
  for guest in 0..10 {
    handed_over = night.handed_over_at(guest) else panic("the car wasn't sent for")
    expect night.traffic.pose_of(guest, handed_over + 45) == lot.curb.pose()
    expect whereabouts(night, guest, handed_over + 45) == :away
  }
}

test "a guest whose car never gets into the picture still goes to the party" {
  var night = night_of(List.filled_by(8, car => (at(6, car), at(11, 0))))
  night.advance_to(at(10, 0))
  expect night.traffic.pose_of(7, night.now) is none
  expect whereabouts(night, 7, night.now) == :inside
}

// A tip's bubble is this wide, in centimeters.
const bubble_width = 160

test "two guests who come out ten turns apart don't stand on one spot" {
  night = left_to_the_valets(:wedding, 28, at(9, 0))
  [:waiting(first), :waiting(second)] =
    [5, 22].map(it => whereabouts(night, it - 1, at(9, 0))) else panic("they aren't both waiting")
  expect first.y == second.y and (first.x - second.x).abs() >= bubble_width
}
