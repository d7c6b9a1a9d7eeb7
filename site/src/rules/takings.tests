import ./evening { at }
import ./helpers { night_of, packed_night, space_named }

expect [0, 6, 13, 19, 20].map(minutes => tip_after(minutes * 60, 10)) == [10, 10, 5, 1, 0]
expect [49, 50, 69, 70, 89, 90].map(total => stars(:gala, total, 100)) == [0, 1, 1, 2, 2, 3]
expect Takings { tips: 3, street_fines: 2, fire_lane_fines: 2 }.total() == 0

test "a tip melts while the guest waits, and counts only once the car has come" {
  var night = packed_night()
  night.advance_to(at(9, 13))
  expect wait_of(night, 0, night.now) == 13 * 60 and tip_of(night, 0, night.now) == 5
  expect night.park(2, space_named(night, "A1")) and night.park(1, space_named(night, "B1"))
  expect takings_at(night, night.now).tips == 0

  var prompt = night_of([(at(6, 0), at(9, 0))])
  prompt.advance_to(at(11, 0))
  handed_over = prompt.handed_over_at(0) else panic("the car wasn't sent for")
  expect takings_at(prompt, handed_over - 1).tips == 0
  expect takings_at(prompt, handed_over) == Takings { tips: 10 }
  expect takings_at(prompt, at(11, 0)) == Takings { tips: 10 }
}

test "the fire lane costs a dollar for each ten minutes, until the car is moved" {
  var night = night_of([(at(6, 0), at(11, 0))])
  night.advance_to(at(6, 10))
  expect night.park(0, space_named(night, "fire lane 3"))
  night.advance_to(at(6, 48))
  expect night.park(0, space_named(night, "A1"))
  expect takings_at(night, at(6, 28)) == Takings { fire_lane_fines: 1 }
  expect takings_at(night, at(10, 0)) == Takings { fire_lane_fines: 3 }
}

test "three cars fit in the drive, and each one behind them costs a dollar for five minutes" {
  var night = night_of(List.filled_by(8, car => (at(6, 10 * car), at(11, 0))))
  night.advance_to(at(7, 20))
  expect takings_at(night, at(6, 30)) == Takings {}

  // Cars 3 to 6 take seven minutes between them to pull up, and car 7 never gets into the picture.
  expect takings_at(night, at(6, 39)).street_fines == 1
  expect takings_at(night, at(7, 20)).street_fines == (50 + 40 + 30 + 20 + 10 - 7) / 5
}
