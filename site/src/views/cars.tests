import test_tabs { css, wait }
import ../helpers { car_of, park_arrivals, place_of, start_night }
import ../rules/guests { Model, Occasion }
import ../rules/helpers as nights { new_night, space_named }
import ../rules/lot
import ../rules/steering { Gear, Heading, Maneuver, Move, Node, car_length, car_width, cell, drive }
import ../rules/traffic { Leg }

// Whether the pose holds all four corners of a full-size car that's drawn with this transform.
fn holds_car_at(pose: Box, transform: Str) -> Bool {
  numbers =
    transform.replace("(", " ").replace(")", " ").words().list().filter_map(it => it.to_float())
  (x, y, angle) = (numbers[0], numbers[1], numbers[2].to_radians())
  [(1, 1), (1, -1), (-1, 1), (-1, -1)].all(((end, side)) => {
    (ahead, aside) = (F64(end * car_length / 2), F64(side * car_width / 2))
    east = x + ahead * angle.cos() - aside * angle.sin() - F64(pose.center.x)
    south = y + ahead * angle.sin() + aside * angle.cos() - F64(pose.center.y)
    [pose.ahead, pose.aside].all(
      axis => (east * F64(axis.x) + south * F64(axis.y)).abs() <= F64(axis.dot(axis))
    )
  })
}

test "at any instant of any drive, the car is drawn inside its pose for the nearest second" (
  heading: Heading,
  steps: [(Maneuver, Gear); 4],
) {
  var moves = List<Move>()
  for (maneuver, gear) in steps {
    moves.push(Move { from: moves.last()?.to() else Node { x: 0, y: 0, heading }, maneuver, gear })
  }

  leg = Leg { start: 0, poses: drive(moves) }
  var traffic = Traffic([], 1)
  expect traffic.book(0, leg)
  for tenths in 0..=10 * leg.end() {
    drawn = placement_at(traffic, 0, F64(tenths) / 10.0) else panic("the car isn't drawn")
    expect holds_car_at(leg.poses[(tenths + 5) / 10], drawn.transform())
  }
}

test "the page draws a moving car along the drives that were booked for it" with test_tabs {
  var night = new_night(:dinner, 1)
  night.advance_to(Occasion.dinner.doors_open)
  expect night.park(0, space_named(night, "E2"))
  poses = night.traffic.tracks[0].flat_map(leg => leg.poses)

  tab = start_night(:dinner, 1)
  tab.click("Park in E2")
  var reached = 0, seen = Set<Text>()
  for _ in 0..60 {
    wait(250ms)
    transform = place_of(tab, car_of(1))
    reached += poses[reached..].find_where(pose => holds_car_at(pose, transform))
      else panic("the car has left its route")
    seen.add(transform)
  }

  expect seen.size > 20 and reached > poses.size - 10
}

test "every model, as the browser lays it out, is inside the pose that it was parked at"
    with test_tabs {
  set_time_limit(120s)
  night = new_night(:dinner, 1)
  names = ["D3", "E3", "F3", "D2", "E2", "F2", "D1", "A1", "B1", "C1", "aisle 3", "aisle 4"]
  expect Model.all.all(model => night.guests[..names.size].any(guest => guest.car.model == model))
  tab = start_night(:dinner, 1)
  park_arrivals(
    tab,
    List.filled_by(names.size, car => (night.guests[car].name[..], names[car][..])),
  )
  wait(30s)
  tab.click("Pause")

  picture = tab.bounding_box(css("svg.action"))
  scale = F64(lot.width * cell) / picture.width
  for car, name in names {
    pose = night.spaces()[space_named(night, name)].node.pose()
    across = F64((pose.ahead.x + pose.aside.x).abs())
    down = F64((pose.ahead.y + pose.aside.y).abs())
    parts = tab.bounding_boxes(css("{car_of(car + 1)} :not(.shadow, .beam)"))
    expect parts.any(part => max(part.width, part.height) * scale > 400.0)
    for part in parts {
      left = (part.x - picture.x) * scale - F64(pose.center.x)
      top = (part.y - picture.y) * scale - F64(pose.center.y)
      expect -across <= left and left + part.width * scale <= across
      expect -down <= top and top + part.height * scale <= down
    }
  }
}
