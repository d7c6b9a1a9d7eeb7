import ./box { Point }
import ./steering { Node }

test "a walk turns its corners at a steady pace, and stops at the end" {
  walk = Walk.along(100, Point { x: 0, y: 0 }, Point { x: 300, y: 200 }, 10, 50)
  expect walk.end() == 20
  seen = [0, 11, 14, 17, 99].map(time => (Int(walk.point_at(time).x), Int(walk.point_at(time).y)))
  expect seen == [(0, 0), (50, 0), (100, 100), (150, 200), (300, 200)]
}

test "a valet runs to a car, drives it and comes back, and sets off again from where that has got to" {
  var valet = copy hire()[0]
  (from, to) = (lot.stand.pose(), Node { x: 16, y: 13, heading: :east }.pose())
  approach = valet.approach(from, 100)
  job = Job {
    car: 0,
    space: 1,
    approach,
    starts: 200,
    ends: 300,
    way_back: valet.way_back(to, 300),
  }

  valet.jobs.push(job)

  expect valet.activity(99) == :resting and valet.activity(100) == :running_to(job)
  expect valet.point_at(199) == drivers_door(from)
  expect valet.activity(200) == :driving(job) and valet.point_at(300) is none
  expect valet.activity(301) == :returning and valet.point_at(999) == valet.post
  expect valet.busy_until(100) == 300 and valet.busy_until(300) == 300
  expect valet.busy_until(301) is none

  expect valet.approach(from, 150).start == 301
  expect valet.approach(from, 320).point_at(320) == valet.point_at(320)
}
