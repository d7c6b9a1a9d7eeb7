import ./box { Box }

fn square(x: Int, y: Int) -> Box { Box.upright(x - 50, y - 50, x + 50, y + 50) }

fn parked(x: Int, y: Int) -> Leg { Leg { start: 0, poses: [square(x, y)] } }

// These go 20 cm a second, from -500 to 500, through the middle of the world.
fn eastward(start: Int) -> Leg {
  Leg { start, poses: List.filled_by(51, i => square(i * 20 - 500, 0)) }
}

fn southward(start: Int) -> Leg {
  Leg { start, poses: List.filled_by(51, i => square(0, i * 20 - 500)) }
}

test "a car is nowhere before its first leg, and stays where its last one ends" {
  var traffic = Traffic([], 1)
  expect traffic.book(0, eastward(10))
  expect traffic.pose_of(0, 9) is none
  expect traffic.pose_of(0, 15) == square(-400, 0)
  expect traffic.pose_of(0, 9999) == square(500, 0)
  expect traffic.free_from(0) == 61
}

test "a car stands on its ground from the second that it stops to the second that it moves off" {
  var traffic = Traffic([], 2)
  expect traffic.book(0, eastward(10))
  expect traffic.book(0, Leg {
    start: 100,
    poses: [square(500, 0), square(520, 0), square(540, 0)],
  })

  expect [9, 59, 60, 100, 101, 102].map(time => traffic.is_standing(0, time))
    == [false, false, true, true, false, true]

  expect traffic.has_other_standing_on(square(450, 0), 1, 60)
  expect not traffic.has_other_standing_on(square(450, 0), 1, 59)
  expect not traffic.has_other_standing_on(square(450, 0), 0, 60)
  expect not traffic.has_other_standing_on(square(350, 0), 1, 60)
}

test "two paths may cross, but not at the same time" {
  var traffic = Traffic([], 2)
  expect traffic.book(0, eastward(0))
  expect not traffic.book(1, southward(0))
  expect not traffic.book(1, southward(10))
  expect traffic.book(1, southward(11))
}

test "a car can't stop where another is due to drive later" {
  var traffic = Traffic([], 2)
  expect traffic.book(0, eastward(1000))
  expect not traffic.book(1, parked(0, 100))
  expect traffic.book(1, parked(0, 101))
}

test "a car that has driven away is in nobody's way, and can't come back" {
  var traffic = Traffic([], 2)
  expect traffic.book(0, Leg { ..eastward(0), is_farewell: true })
  expect traffic.book(1, eastward(6))
  expect not traffic.book(0, Leg { start: 9000, poses: [square(500, 0)] })
}

test "a leg can't clip a wall" {
  var traffic = Traffic([Box.upright(0, 50, 100, 150)], 1)
  expect not traffic.book(0, eastward(0))
}

test "a car can't jump, within a leg or between two" {
  var traffic = Traffic([], 1)
  expect not traffic.book(0, Leg { start: 0, poses: [square(0, 0), square(300, 0)] })
  expect traffic.book(0, parked(-480, 0))
  expect not traffic.book(0, eastward(5))
}

// Car 0 stands in the middle of the world, and drives off at 100. Car 1 comes through at 500.
fn one_after_another() -> Traffic {
  var traffic = Traffic([], 2)
  expect traffic.book(0, parked(0, 0)) and traffic.book(0, away(100))
  expect traffic.book(1, southward(475))
  traffic
}

fn away(start: Int) -> Leg {
  Leg { start, poses: eastward(0).poses[25..], is_farewell: true }
}

test "a leg can be put off, but not until another car is due, nor until it has gone by" {
  var traffic = one_after_another()
  for instead in [none, some(away(500)), some(away(900)), some(eastward(200)), some(away(0))] {
    expect not traffic.rebook(0, instead) and traffic == one_after_another()
  }

  expect traffic.rebook(0, away(400))
  expect traffic.pose_of(0, 400) == square(0, 0) and traffic.pose_of(0, 426) is none
}

test "a car whose leg is taken back stays where it was, and is in the way again" {
  var traffic = Traffic([], 2)
  expect traffic.book(0, parked(0, 0)) and traffic.book(0, away(100)) and traffic.rebook(0, none)
  expect traffic.pose_of(0, 9999) == square(0, 0) and not traffic.book(1, southward(475))
}
