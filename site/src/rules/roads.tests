import ./guests { Occasion }
import ./numbers { numbers_below }

test "a sweep has every cell that a look at each centimeter finds" {
  sweep = sweeps[each(0..56)]
  expect cells_under(poses_along(sweep.move, 800)) == sweep.cells
}

test "rolling out of the stand crosses no other space, and nothing backs into the line" {
  map = RoadMap(Layout { rows: 3, west_depth: 1, east_depth: 3 })
  from_stand = map.roads[map.numbers[lot.stand]]
  expect from_stand.all(road => road.move.gear == :forward)
  expect from_stand.filter(road => road.move.maneuver == :straight).map(road => road.crosses)
    == [[0]]
}

// A valet keeps off the walls, the street and the line of arrivals, and stays in the picture.
fn forbidden_ground(layout: Layout) -> List<Area> {
  layout.walls() + [
    Area { left: -9, top: -9, right: 7, bottom: 99 },
    Area { left: -9, top: -9, right: 14, bottom: 9 },
    Area { left: -9, top: -9, right: 15, bottom: 7 },
    Area { left: lot.width, top: -9, right: 99, bottom: 99 },
  ]
}

// This tries the body itself against each wall and space, and knows nothing of cells or sweeps.
test "the map has every move that fits, and knows just which spaces the body crosses" {
  set_time_limit(120s)
  layout = Occasion.all[each(0..3)].layout
  map = RoadMap(layout)
  forbidden = forbidden_ground(layout).map(area => area.box())
  spaces = map.spaces.map(space => space.area().box())
  for from, number in map.numbers {
    var fitting = List<(Move, List<Int>)>()
    for maneuver in Maneuver.all {
      for gear in Gear.all {
        move = Move { from, maneuver, gear }
        poses = List.filled_by(41, i => move.pose_after(maneuver.length() * F64(i) / 40.0))
        if forbidden.any(area => poses.any(pose => not are_apart(pose, area))) { continue }
        crossed = numbers_below(spaces.size)
          .filter(space => poses.any(pose => not are_apart(pose, spaces[space])))
        fitting.push((move, crossed))
      }
    }

    expect map.roads[number].map(road => (road.move, road.crosses.sorted())) == fitting
    expect map.roads[number].all(road => road.to == map.numbers[road.move.to()])
  }
}
