// How a car moves. Its rear axle rolls along straight lines and arcs, none tighter than its turning
// circle, between the points of a grid.
import math { pi }
import ./box { Box, Point }

// The grid's spacing, in centimeters. A parking space is two cells by four.
pub const cell = 130

pub const car_length = 460
pub const car_width = 176  // This includes the mirrors.
pub const turning_radius = 390.0
const axle_to_center = 130.0

// A pose is a little larger than the car, by enough to hold it for half a second either way.
const end_margin = 12.0
const side_margin = 8.0

// A second of the evening passes in a blink, so these speeds are in centimeters a second.
const straight_speed = 22.0
const reversing_speed = 17.0
const turning_speed = 10.0
const creeping_speed = 2.0
const acceleration = 0.9
const gear_change_seconds = 8

pub table Heading | x: Int | y: Int {
  east            | 1      | 0
  south           | 0      | 1
  west            | -1     | 0
  north           | 0      | -1
}

// A place for the middle of the rear axle, in cells, and the way that the car faces.
pub data Node { x: Int, y: Int, heading: Heading }

// `along` and `across` say how many cells the car goes ahead and to its right. A veer is two arcs
// that bend opposite ways, and so ends up facing the way that it began.
pub table Maneuver | along: Int | across: Int | quarter_turns: Int {
  straight         | 1          | 0           | 0
  turn_left        | 3          | -3          | -1
  turn_right       | 3          | 3           | 1
  veer_left        | 4          | -1          | 0
  veer_right       | 4          | 1           | 0
  swerve_left      | 5          | -2          | 0
  swerve_right     | 5          | 2           | 0
}

pub table Gear | sign: Int {
  forward      | 1
  backward     | -1
}

pub data Move { from: Node, maneuver: Maneuver, gear: Gear = :forward }

// The rear axle's middle in centimeters, and the car's direction in radians, clockwise from east.
data Stance { x: F64, y: F64, angle: F64 }

pub fn Move.to(self) -> Node {
  (heading, along, across) = (@from.heading, @maneuver.along * @gear.sign, @maneuver.across)
  Node {
    x: @from.x + heading.x * along - heading.y * across,
    y: @from.y + heading.y * along + heading.x * across,
    heading: Heading.all[(Int(heading) + @maneuver.quarter_turns * @gear.sign).floor_mod(4)],
  }
}

// Strings maneuvers together, going forward from `start`.
pub fn course(start: Node, maneuvers: [Maneuver]) -> List<Move> {
  var moves = List<Move>(), from = start
  for maneuver in maneuvers {
    move = Move { from, maneuver }
    from = move.to()
    moves.push(move)
  }

  moves
}

fn Maneuver.radius(self) -> F64 {
  if @quarter_turns != 0 { return turning_radius }
  F64(cell * (@along * @along + @across * @across)) / F64(4 * @across.abs())
}

pub fn Maneuver.length(self) -> F64 {
  if self == :straight { return F64(cell) }
  if @quarter_turns != 0 { return turning_radius * pi / 2.0 }
  2.0 * @radius() * (F64(cell * @along) / (2.0 * @radius())).asin()
}

// Where the maneuver has brought a car that began at the origin, facing east.
fn Maneuver.stance_after(self, distance: F64) -> Stance {
  if self == :straight { return Stance { x: distance, y: 0.0, angle: 0.0 } }
  (radius, side) = (@radius(), F64(@across).sign())
  if @quarter_turns != 0 or distance <= @length() / 2.0 { return arc(radius, side, distance) }

  // The second half of a veer is the first half, turned end for end.
  rest = arc(radius, side, @length() - distance)
  Stance { x: F64(cell * @along) - rest.x, y: F64(cell * @across) - rest.y, angle: rest.angle }
}

fn arc(radius: F64, side: F64, distance: F64) -> Stance {
  angle = distance / radius
  Stance { x: radius * angle.sin(), y: side * radius * (1.0 - angle.cos()), angle: side * angle }
}

fn Move.stance_after(self, distance: F64) -> Stance {
  local = @maneuver.stance_after(distance)
  (east, south, sign) = (F64(@from.heading.x), F64(@from.heading.y), F64(@gear.sign))
  Stance {
    x: F64(@from.x * cell) + east * local.x * sign - south * local.y,
    y: F64(@from.y * cell) + south * local.x * sign + east * local.y,
    angle: F64(Int(@from.heading)) * pi / 2.0 + local.angle * sign,
  }
}

pub fn Move.pose_after(self, distance: F64) -> Box {
  stance = @stance_after(distance)
  (cos, sin) = (stance.angle.cos(), stance.angle.sin())
  (half_length, half_width) = (F64(car_length / 2) + end_margin, F64(car_width / 2) + side_margin)
  Box {
    center: nearest_point(stance.x + cos * axle_to_center, stance.y + sin * axle_to_center),
    ahead: nearest_point(cos * half_length, sin * half_length),
    aside: nearest_point(-sin * half_width, cos * half_width),
  }
}

pub fn Node.pose(self) -> Box { Move { from: self, maneuver: :straight }.pose_after(0.0) }

fn nearest_point(x: F64, y: F64) -> Point {
  Point { x: x.round().to_int_clamped(), y: y.round().to_int_clamped() }
}

// The car's pose at each second of driving these moves. It stops to change gear, and at the end.
pub fn drive(moves: [Move]) -> List<Box> {
  var poses = List<Box>(), first = 0
  for i, move in moves {
    is_last = i + 1 == moves.size
    if not is_last and moves[i + 1].gear == move.gear { continue }
    poses.append(drive_in_one_gear(moves[first..i + 1]))
    poses.grow_by(if is_last { 1 } else { gear_change_seconds }, move.to().pose())
    first = i + 1
  }

  poses
}

fn drive_in_one_gear(moves: [Move]) -> List<Box> {
  var poses = List<Box>(), distance = 0.0, speed = 0.0
  for i, move in moves {
    while distance < move.maneuver.length() {
      poses.push(move.pose_after(distance))
      speed = min(speed + acceleration, safe_speed(moves[i..], distance))
      distance += speed
    }

    distance -= move.maneuver.length()
  }

  poses
}

// The fastest that the car can go, `distance` into these moves, and still brake for each curve and
// for the end.
fn safe_speed(moves: [Move], distance: F64) -> F64 {
  var speed = straight_speed, gap = -distance
  for move in moves {
    speed = min(speed, speed_before(move.top_speed(), gap))
    gap += move.maneuver.length()
  }

  min(speed, speed_before(creeping_speed, gap))
}

// The braking ends one step early, so that no step at speed overshoots into a curve.
fn speed_before(final_speed: F64, gap: F64) -> F64 {
  (final_speed * final_speed + 2.0 * acceleration * max(gap - straight_speed, 0.0)).sqrt()
}

pub fn Move.top_speed(self) -> F64 {
  if @maneuver != :straight { return turning_speed }
  if @gear == :forward { straight_speed } else { reversing_speed }
}
