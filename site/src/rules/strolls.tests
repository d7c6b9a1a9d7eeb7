import random
import ./evening { at }
import ./helpers { left_to_the_valets, night_of }

test "a guest walks in, stays until the second that was fixed, and waits for the car" {
  var night = night_of([(at(6, 0), at(9, 0))])
  night.advance_to(at(10, 0))
  handed_over = night.handed_over_at(0) else panic("the car wasn't sent for")
  expect whereabouts(night, 0, at(6, 1)) == :away
  expect whereabouts(night, 0, at(6, 5)) is :going_in(_)
  expect whereabouts(night, 0, at(9, 0) - 1) == :inside
  expect whereabouts(night, 0, at(9, 0)) == :waiting(hall_door)
  expect whereabouts(night, 0, handed_over - 1) is :waiting(_)
  expect whereabouts(night, 0, handed_over) is :getting_in(_)
}

test "whichever spot they waited on, guests are in the car before it pulls away" {
  var night = night_of(List.filled_by(10, car => (at(6, car), at(8, 10 * car))))
  night.advance_to(at(11, 0))
  for guest in 0..10 {
    handed_over = night.handed_over_at(guest) else panic("the car wasn't sent for")
    expect night.traffic.pose_of(guest, handed_over + 45) == lot.curb.pose()
    expect whereabouts(night, guest, handed_over + 45) == :away
  }
}

test "a guest whose car never gets into the picture still goes to the party" {
  var night = night_of(List.filled_by(8, car => (at(6, car), at(11, 0))))
  night.advance_to(at(10, 0))
  expect night.traffic.pose_of(7, night.now) is none
  expect whereabouts(night, 7, night.now) == :inside
}

// A tip's bubble is this wide, in centimeters.
const bubble_width = 160

test "two guests who come out ten turns apart don't stand on one spot" {
  night = left_to_the_valets(:wedding, 28, at(9, 0))
  [:waiting(first), :waiting(second)] =
    [5, 22].map(it => whereabouts(night, it - 1, at(9, 0))) else panic("they aren't both waiting")
  expect first.y == second.y and (first.x - second.x).abs() >= bubble_width
}

fn is_waiting_at(night: Night, guest: Int, time: Int) -> Bool {
  whereabouts(night, guest, time) is :waiting(_)
}

// Where the guest sets off from, when the car comes.
fn last_stood_at(night: Night, guest: Int) -> Point {
  handed_over = night.handed_over_at(guest) else panic("the car wasn't sent for")
  :getting_in(point) = whereabouts(night, guest, handed_over) else panic("the guest has gone")
  point
}

// No car is parked, so each guest waits for all who arrived earlier. Some come out together.
test "guests keep their spots, and hide each other's tips only if all ten were taken" (seed: Int) {
  set_time_limit(120s)
  var rng = random.new(seed)
  gap = rng.between(1, 10)
  leavings = List.filled_by(rng.between(2, 18), _ => at(8, gap * rng.below(20)))
  var night = night_of(List.filled_by(leavings.size, guest => (at(6, guest), leavings[guest])))

  // This is what's drawn while the night is played, before anyone knows when the cars will come.
  var sightings = List<(Int, Point)>()
  for time in at(8, 0)..at(12, 0) by 4 * minute {
    night.advance_to(time)
    for guest, leaves_at in leavings {
      if whereabouts(night, guest, time) is :waiting(point) and time >= leaves_at + 3 * minute {
        sightings.push((guest, point))
      }
    }
  }

  spots = List.filled_by(leavings.size, guest => last_stood_at(night, guest))
  expect sightings.all(((guest, point)) => point == spots[guest])

  for guest, leaves_at in leavings {
    crowd = numbers_below(spots.size).filter(it => is_waiting_at(night, it, leaves_at))
    is_hiding = crowd.any(it => it != guest and spots[it].blocks_to(spots[guest]) < bubble_width)
    expect not is_hiding or Set.of(crowd.map(it => spots[it])).size == 10
  }
}
