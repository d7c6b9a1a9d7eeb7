import ./box { Box }
import ./traffic { Leg, Traffic }

const origin = Node { x: 0, y: 0, heading: :east }

fn any_move() -> Move {
  Move {
    from: Node { x: 2, y: 3, heading: Heading.all[each(0..4)] },
    maneuver: Maneuver.all[each(0..7)],
    gear: each(Gear.forward, Gear.backward),
  }
}

test "a right turn ends three cells over, and backing round it swings the other way" {
  expect Move { from: origin, maneuver: :turn_right }.to() == Node { x: 3, y: 3, heading: :south }
  backing = Move { from: origin, maneuver: :turn_right, gear: :backward }
  expect backing.to() == Node { x: -3, y: 3, heading: :north }
}

test "a car stands in the middle of its space" {
  expect origin.pose() == Box.upright(-112, -96, 372, 96)
}

test "every move's curve ends on its node" {
  move = any_move()
  expect move.pose_after(move.maneuver.length()) == move.to().pose()
}

test "the rear wheels never slide sideways, or turn inside the turning circle" {
  move = any_move()
  for step in 0..100 {
    length = move.maneuver.length() / 100.0
    (a, b) = (move.stance_after(F64(step) * length), move.stance_after(F64(step + 1) * length))
    facing = (a.angle + b.angle) / 2.0
    expect ((b.y - a.y) * facing.cos() - (b.x - a.x) * facing.sin()).abs() < 0.01
    expect ((b.x - a.x).hypot(b.y - a.y) - length).abs() < 0.01
    expect (b.angle - a.angle).abs() <= length / 390.0 + 0.000001
  }
}

fn holds(pose: Box, x: F64, y: F64) -> Bool {
  [pose.ahead, pose.aside].all(axis => {
    shadow = (x - F64(pose.center.x)) * F64(axis.x) + (y - F64(pose.center.y)) * F64(axis.y)
    shadow.abs() <= F64(axis.dot(axis))
  })
}

test "a pose holds the whole car for half a second either way, at top speed" {
  move = any_move()
  half_step = move.top_speed() / 2.0
  for percent in 10..=90 {
    distance = move.maneuver.length() * F64(percent) / 100.0
    for offset in [-half_step, half_step] {
      car = move.stance_after(distance + offset)
      for (ahead, aside) in [(360.0, 88.0), (360.0, -88.0), (-100.0, 88.0), (-100.0, -88.0)] {
        x = car.x + ahead * car.angle.cos() - aside * car.angle.sin()
        y = car.y + ahead * car.angle.sin() + aside * car.angle.cos()
        expect holds(move.pose_after(distance), x, y)
      }
    }
  }
}

test "any drive goes from its first node to its last in steps that can be booked" (
  first: Maneuver,
  rest: [(Maneuver, Gear); 6],
) {
  var moves = course(origin, [first])
  for (maneuver, gear) in rest {
    moves.push(Move { from: moves[moves.size - 1].to(), maneuver, gear })
  }

  leg = Leg { start: 0, poses: drive(moves) }
  expect leg.poses[0] == origin.pose() and leg.last_pose() == moves[6].to().pose()
  var traffic = Traffic([], 1)
  expect traffic.book(0, leg)
}
