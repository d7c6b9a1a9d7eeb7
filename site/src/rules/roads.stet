// Every move that fits in an empty lot, and which spaces the car's body crosses in making it.
import ./box { Box, are_apart }
import ./lot { Area, Layout, Space }
import ./steering { Gear, Heading, Maneuver, Move, Node, cell }

// `to` is a position in RoadMap.roads, and `crosses` has space numbers.
pub data Road { move: Move, to: Int, crosses: List<Int> }

// `roads` lists the moves that start at each node, and `numbers` says where a node is in that list.
pub data RoadMap { spaces: List<Space>, numbers: Map<Node, Int>, roads: List<List<Road>> }

// Any run of roads, however long. A List couldn't always be made one road longer.
pub spec data Way { roads: List<Road> }

// The number of the node that these roads end at, for a car that sets off from node `start`.
pub spec fn end_of(start: Int, way: [Road]) -> Int { way.last()?.to else start }

// Each of the roads is on the map, and starts where the one before it ends.
pub spec fn RoadMap.has_way(self, start: Int, way: [Road]) -> Bool {
  every i, road in way {
    @roads.get(if i == 0 { start } else { way[i - 1].to }) is some(leaving) and leaving.has(road)
  }
}

type Ground = barred | open | space(Int)

// A move from the origin, and the cells that the car passes over.
data Sweep { move: Move, cells: List<(Int, Int)> }

const sweeps: List<Sweep> = all_sweeps()

fn all_sweeps() -> List<Sweep> {
  var found = List<Sweep>()
  for heading in Heading.all {
    for maneuver in Maneuver.all {
      for gear in Gear.all {
        move = Move { from: Node { x: 0, y: 0, heading }, maneuver, gear }
        found.push(Sweep { move, cells: cells_under(poses_along(move, 40)) })
      }
    }
  }

  found
}

fn poses_along(move: Move, steps: Size) -> List<Box> {
  List.filled_by(steps + 1, i => move.pose_after(move.maneuver.length() * F64(i) / F64(steps)))
}

fn cells_under(poses: [Box]) -> List<(Int, Int)> {
  var cells = Set<(Int, Int)>()
  for pose in poses {
    (middle_x, middle_y) = (Int(pose.center.x).floor_div(cell), Int(pose.center.y).floor_div(cell))
    for x in middle_x - 3..=middle_x + 3 {
      for y in middle_y - 3..=middle_y + 3 {
        square = Area { left: x, top: y, right: x + 1, bottom: y + 1 }
        if not cells.has((x, y)) and not are_apart(pose, square.box()) { cells.add((x, y)) }
      }
    }
  }

  cells.map(it => it).sorted()
}

// Explores outward from the stand.
pub fn RoadMap.new(layout: Layout) -> RoadMap {
  spaces = layout.spaces()
  ground = survey_ground(layout.walls(), spaces)
  var nodes: List<Node> = [lot.stand], numbers = Map<Node, Int>(), roads = List<List<Road>>()
  numbers[lot.stand] = 0

  while roads.size < nodes.size {
    from = nodes[roads.size]
    var leaving = List<Road>()
    for sweep in sweeps {
      if sweep.move.from.heading != from.heading { continue }
      crosses = spaces_crossed(ground, from, sweep) else continue
      move = Move { ..sweep.move, from }
      to = numbers.get_or_insert(move.to(), nodes.size)
      if to == nodes.size { nodes.push(move.to()) }
      leaving.push(Road { move, to, crosses })
    }

    roads.push(leaving)
  }

  RoadMap { spaces, numbers, roads }
}

// What's in each cell, row by row.
fn survey_ground(walls: [Area], spaces: [Space]) -> List<Ground> {
  List.filled_by(lot.width * lot.height, i => {
    (x, y) = (i % lot.width, i / lot.width)
    if spaces.find_where(space => space.area().has(x, y)) is some(number) { return :space(number) }
    if is_kept_for_arrivals(x, y) or walls.any(wall => wall.has(x, y)) { :barred } else { :open }
  })
}

// Valets stay out of the street, and out of the line behind the stand.
fn is_kept_for_arrivals(x: Int, y: Int) -> Bool {
  x < lot.street_east + 2 or (x < lot.stand.x and y <= lot.stand.y)
}

// This is none if the move would leave the pavement.
fn spaces_crossed(ground: [Ground], from: Node, sweep: Sweep) -> List<Int>? {
  var crossed = List<Int>()
  for (across, down) in sweep.cells {
    (x, y) = (from.x + across, from.y + down)
    if not (0 <= x < lot.width and 0 <= y < lot.height) { return none }
    match ground[y * lot.width + x] {
      :barred => return none
      :open => {}
      :space(number) => if not crossed.has(number) { crossed.push(number) }
    }
  }

  crossed
}
