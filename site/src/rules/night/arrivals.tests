import ../evening { at }
import ../helpers { night_of }

test "arrivals that aren't parked back into the street, and then out of sight" {
  var night = night_of(List.filled_by(9, car => (at(6, car), at(11, 0))))
  night.advance_to(at(7, 0))
  places = night.line().map(car => night.traffic.pose_of(car, night.now)?.center.x)
  expect places == [2080, 1560, 1040, 520, 520, 520, 520, none, none]
}
