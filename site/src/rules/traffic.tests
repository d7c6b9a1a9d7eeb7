import ./box { Box }

fn square(x: Int, y: Int) -> Box { Box.upright(x - 50, y - 50, x + 50, y + 50) }

fn parked(x: Int, y: Int) -> Leg { Leg { start: 0, poses: [square(x, y)] } }

// These go 20 cm a second, from -500 to 500, through the middle of the world.
fn eastward(start: Int) -> Leg {
  Leg { start, poses: List.filled_by(51, i => square(i * 20 - 500, 0)) }
}

fn southward(start: Int) -> Leg {
  Leg { start, poses: List.filled_by(51, i => square(0, i * 20 - 500)) }
}

test "a car is nowhere before its first leg, and stays where its last one ends" {
  var traffic = Traffic([], 1)
  expect traffic.book(0, eastward(10))
  expect traffic.pose_of(0, 9) is none
  expect traffic.pose_of(0, 15) == square(-400, 0)
  expect traffic.pose_of(0, 9999) == square(500, 0)
  expect traffic.free_from(0) == 61
}

test "two paths may cross, but not at the same time" {
  var traffic = Traffic([], 2)
  expect traffic.book(0, eastward(0))
  expect not traffic.book(1, southward(0))
  expect not traffic.book(1, southward(10))
  expect traffic.book(1, southward(11))
}

test "a car can't stop where another is due to drive later" {
  var traffic = Traffic([], 2)
  expect traffic.book(0, eastward(1000))
  expect not traffic.book(1, parked(0, 100))
  expect traffic.book(1, parked(0, 101))
}

test "a car that has driven away is in nobody's way, and can't come back" {
  var traffic = Traffic([], 2)
  expect traffic.book(0, Leg { ..eastward(0), is_farewell: true })
  expect traffic.book(1, eastward(6))
  expect not traffic.book(0, Leg { start: 9000, poses: [square(500, 0)] })
}

test "a leg can't clip a wall" {
  var traffic = Traffic([Box.upright(0, 50, 100, 150)], 1)
  expect not traffic.book(0, eastward(0))
}

test "a car can't jump, within a leg or between two" {
  var traffic = Traffic([], 1)
  expect not traffic.book(0, Leg { start: 0, poses: [square(0, 0), square(300, 0)] })
  expect traffic.book(0, parked(-480, 0))
  expect not traffic.book(0, eastward(5))
}
