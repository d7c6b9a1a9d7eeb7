import ./box { are_apart }
import ./guests { Occasion }
import ./lot { Layout }
import ./numbers { numbers_below }
import ./steering { drive }

const layout = Layout { rows: 4, west_depth: 3, east_depth: 4 }

fn number_of(map: RoadMap, name: Str) -> Int {
  map.spaces.find_where(space => space.name == name) else panic("no such space")
}

// The names of the spaces whose cars keep the car in `from` from getting to the curb.
fn in_the_way(from: Str, taken: [Str]) -> List<Text> {
  map = RoadMap(layout)
  routes = Routes(map, number_of(map, from), map.spaces.map(space => taken.has(space.name)))
  routes.to(map, lot.curb).blockers.map(space => map.spaces[space].name)
}

fn stalls() -> List<Text> {
  layout.spaces().filter(space => space.kind == :stall).map(space => space.name)
}

test "in a full lot, a car is blocked by just the ones ahead of it in its lane" {
  taken = stalls()
  names = taken.map(name => name[..])
  expect in_the_way("F1", names) == []
  expect in_the_way("F3", names) == ["F2", "F1"]
  expect in_the_way("D2", names) == ["D1"]
}

test "a car slips round its blocker if the next lanes are empty" {
  expect in_the_way("F4", ["F4", "F1"]) == []
}

test "a car in the aisle blocks the lane behind it, but not the one across from it" {
  taken = stalls()
  names = taken.map(name => name[..]) + ["aisle 3"]
  expect in_the_way("C1", names) == ["aisle 3"]
  expect in_the_way("G1", names) == []
}

test "the lot can be filled to its last aisle space" {
  map = RoadMap(layout)
  var is_taken = map.spaces.map(_ => false)
  order =
    numbers_below(map.spaces.size)[1..].reversed().sorted_by(i => map.spaces[i].kind != :stall)
  for space in order.filter(i => map.spaces[i].kind != :fire_lane) {
    expect Routes(map, lot.stand_space, is_taken).to(map, map.spaces[space].node).is_clear()
    is_taken[space] = true
  }
}

// A lot with fewer cars has all the same ways out, and more.
test "with every space taken, each car has a way out past cars that are less deep" {
  map = RoadMap(Occasion.all[each(0..3)].layout)
  for origin, space in map.spaces {
    routes = Routes(map, origin, map.spaces.map(_ => true), depth_limit: space.depth())
    expect routes.to(map, lot.curb).blockers.all(other => map.spaces[other].depth() < space.depth())
  }
}

test "a route joins its two ends, and touches no wall and no car but its blockers" (
  is_taken: [Bool; 40],
  from: u8,
  to: u8,
) {
  map = RoadMap(layout)
  (origin, goal) = (Int(from) % 40, 1 + Int(to) % 39)
  if origin == goal { return }
  route = Routes(map, origin, is_taken).to(map, map.spaces[goal].node)
  poses = drive(route.moves)
  expect poses.first() == map.spaces[origin].node.pose()
  expect poses.last() == map.spaces[goal].node.pose()
  expect route.blockers.all(space => is_taken[space] and space != origin)
  for wall in layout.walls() { expect poses.all(pose => are_apart(pose, wall.box())) }
  for number, space in map.spaces {
    if number == origin or not is_taken[number] or route.blockers.has(number) { continue }
    parked = space.node.pose()
    expect poses.all(pose => are_apart(pose, parked))
  }
}
