import ../evening { at }
import ../helpers { night_of, space_named }

test "with four cars to move at once, all three valets drive and the fourth car waits for one" {
  var night = night_of(List.filled_by(4, car => (at(6, car), at(11, 0))))
  night.advance_to(at(7, 0))
  for car, name in ["F3", "E3", "D3", "A1"] { expect night.park(car, space_named(night, name)) }
  expect night.valets.map(valet => valet.jobs.size).sorted() == [1, 1, 2]
  jobs = night.valets.flat_map(valet => valet.jobs).sorted_by(job => job.car)
  expect jobs[1].starts < jobs[0].ends
  expect jobs[3].starts > jobs[0].ends
}
