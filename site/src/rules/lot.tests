import ./box { are_apart }

const small = Layout { rows: 3, west_depth: 1, east_depth: 3 }

test "a small lot has twelve stalls, four aisle spaces and the fire lane" {
  names = small.spaces().map(space => space.name).join(", ")
  expect names
    == "the stand, the curb, A1, B1, C1, D1, D2, D3, E1, E2, E3, F1, F2, F3, aisle 1, aisle 2, "
      + "aisle 3, aisle 4, fire lane 1, fire lane 2, fire lane 3, fire lane 4"
  expect small.stall_count() == 12
}

test "with every space taken, no car touches another or a wall" {
  layout = Layout { rows: each(3, 4), west_depth: each(1..4), east_depth: each(3, 4) }
  spaces = layout.spaces()
  for i, space in spaces {
    expect space.area().box().center == space.node.pose().center
    expect layout.walls().all(wall => are_apart(space.node.pose(), wall.box()))
    expect spaces[..i].all(other => are_apart(space.node.pose(), other.node.pose()))
  }
}
