// Rectangles at any angle, and the test of whether two of them touch. Lengths are whole
// centimeters, with y pointing down, so the test has no rounding in it.

// Ten kilometers each way is far more than a lot needs, and keeps every product in range.
pub type Centimeters = Int where -1_000_000 <= it <= 1_000_000

pub data Point { x: Centimeters, y: Centimeters }

// `ahead` goes from the center to the middle of the front, and `aside` to the middle of one side.
pub data Box { center: Point, ahead: Point, aside: Point }

pub fn Point.dot(self, other: Point) -> Int { @x * other.x + @y * other.y }

// The distance for someone who can only go across and down.
pub fn Point.blocks_to(self, other: Point) -> Int { (@x - other.x).abs() + (@y - other.y).abs() }

pub fn Box.upright(left: Int, top: Int, right: Int, bottom: Int) -> Box {
  Box {
    center: Point { x: (left + right) / 2, y: (top + bottom) / 2 },
    ahead: Point { x: (right - left) / 2, y: 0 },
    aside: Point { x: 0, y: (bottom - top) / 2 },
  }
}

// Two boxes are apart if their shadows on some line don't meet. The first two lines settle most
// pairs, and the other four are square to the boxes' sides.
pub fn are_apart(a: Box, b: Box) -> Bool {
  has_gap(a, b, 1, 0)
    or has_gap(a, b, 0, 1)
    or has_gap(a, b, -a.ahead.y, a.ahead.x)
    or has_gap(a, b, -a.aside.y, a.aside.x)
    or has_gap(a, b, -b.ahead.y, b.ahead.x)
    or has_gap(a, b, -b.aside.y, b.aside.x)
}

fn has_gap(a: Box, b: Box, x: Centimeters, y: Centimeters) -> Bool {
  line = Point { x, y }
  (a.center.dot(line) - b.center.dot(line)).abs() > a.reach(line) + b.reach(line)
}

// Half the length of the box's shadow on a line.
fn Box.reach(self, line: Point) -> Int { @ahead.dot(line).abs() + @aside.dot(line).abs() }

pub proof fn apart_both_ways(a: Box, b: Box) { claim are_apart(a, b) == are_apart(b, a) }

// A spot on a box: `ahead / parts` of the way to its front, and `aside / parts` of the way to its
// side. `parts` may be as large as you like, so this reaches between the centimeters too.
pub data Spot { ahead: Int, aside: Int }

spec fn is_within(spot: Spot, parts: Int) -> Bool {
  parts > 0 and spot.ahead.abs() <= parts and spot.aside.abs() <= parts
}

// Where a spot is, multiplied by `parts`.
spec fn place(box: Box, spot: Spot, parts: Int) -> (Int, Int) {
  (
    parts * box.center.x + spot.ahead * box.ahead.x + spot.aside * box.aside.x,
    parts * box.center.y + spot.ahead * box.ahead.y + spot.aside * box.aside.y,
  )
}

// This is what "apart" is worth: no spot on one box is a spot on the other.
pub proof fn apart_boxes_share_no_spot(a: Box, b: Box, on_a: Spot, on_b: Spot, parts: Int) {
  require is_within(on_a, parts) and is_within(on_b, parts)
  claim if are_apart(a, b) { place(a, on_a, parts) != place(b, on_b, parts) }

  gap_separates(a, b, on_a, on_b, parts, 1, 0)
  gap_separates(a, b, on_a, on_b, parts, 0, 1)
  gap_separates(a, b, on_a, on_b, parts, -a.ahead.y, a.ahead.x)
  gap_separates(a, b, on_a, on_b, parts, -a.aside.y, a.aside.x)
  gap_separates(a, b, on_a, on_b, parts, -b.ahead.y, b.ahead.x)
  gap_separates(a, b, on_a, on_b, parts, -b.aside.y, b.aside.x)
}

proof fn gap_separates(
  a: Box,
  b: Box,
  on_a: Spot,
  on_b: Spot,
  parts: Int,
  x: Centimeters,
  y: Centimeters,
) {
  require is_within(on_a, parts) and is_within(on_b, parts)
  claim if has_gap(a, b, x, y) { place(a, on_a, parts) != place(b, on_b, parts) }

  spot_is_in_shadow(a, on_a, parts, x, y)
  spot_is_in_shadow(b, on_b, parts, x, y)

  // Multiplying by `parts` keeps the gap, so the two shadows still can't meet.
  spec line = Point { x, y }
  gap_survives_scaling(a.center.dot(line), b.center.dot(line), a.reach(line), b.reach(line), parts)
}

proof fn spot_is_in_shadow(box: Box, spot: Spot, parts: Int, x: Centimeters, y: Centimeters) {
  require is_within(spot, parts)

  spec at = place(box, spot, parts)
  spec line = Point { x, y }
  claim (at.0 * x + at.1 * y - parts * box.center.dot(line)).abs() <= parts * box.reach(line)
}

proof fn gap_survives_scaling(a: Int, b: Int, reach_a: Int, reach_b: Int, parts: Int) {
  require parts > 0
  claim if (a - b).abs() > reach_a + reach_b {
    (parts * a - parts * b).abs() > parts * reach_a + parts * reach_b
  }
}
