const square = Box.upright(0, 0, 100, 100)

// A thin box that lies along the line x + y = 2 * middle.
fn slanted(middle: Int) -> Box {
  Box {
    center: Point { x: middle, y: middle },
    ahead: Point { x: 100, y: -100 },
    aside: Point { x: 10, y: 10 },
  }
}

test "boxes that only touch aren't apart" {
  expect not are_apart(square, Box.upright(100, 0, 200, 100))
  expect are_apart(square, Box.upright(101, 0, 201, 100))
}

test "a slanted box can pass a corner that its outline's bounds would hit" {
  expect are_apart(square, slanted(111))
  expect not are_apart(square, slanted(110))
}

test "boxes that cross aren't apart, though neither holds a corner of the other" {
  expect not are_apart(Box.upright(-100, -10, 100, 10), Box.upright(-10, -100, 10, 100))
}
