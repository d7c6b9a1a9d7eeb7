test "a sweep has every cell that a look at each centimeter finds" {
  sweep = sweeps[each(0..14)]
  expect cells_under(poses_along(sweep.move, 800)) == sweep.cells
}

test "rolling out of the stand crosses no other space, and nothing backs into the line" {
  map = RoadMap(Layout { rows: 3, west_depth: 1, east_depth: 3 })
  from_stand = map.roads[map.numbers[lot.stand]]
  expect from_stand.all(road => road.move.gear == :forward)
  expect from_stand.filter(road => road.move.maneuver == :straight).map(road => road.crosses)
    == [[0]]
}
