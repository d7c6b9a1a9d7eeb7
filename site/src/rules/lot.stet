// The ground plan, in cells. A street runs up the west side, a drive leaves it and passes the front
// of the hall, and an aisle goes south from the drive, with lanes of cars on both sides.
import ./box { Box }
import ./steering { Move, Node, cell, course, Maneuver }

pub const width = 43
pub const height = 25

pub const street_east = 5
pub const drive_north = 6
pub const drive_south = 11
pub const lanes_north = 12
pub const aisle_west = 19
pub const aisle_middle = 22
pub const aisle_east = 25

// Arrivals wait for a space at the stand, and guests get their cars back at the curb.
pub const stand = Node { x: 15, y: 8, heading: :east }
pub const curb = Node { x: 29, y: 8, heading: :east }
pub const stand_space = 0
pub const curb_space = 1

// The fire lane runs along the drive's south edge.
const fire_lane_y = drive_south - 1

const curb_pose = curb.pose()

pub fn is_in_street(pose: Box) -> Bool { pose.center.x < street_east * cell }

// These three are for a car that has stopped. One that's driving may pass over any of this ground.
pub fn is_at_curb(pose: Box) -> Bool { pose == curb_pose }

pub fn is_level_with_stand(pose: Box) -> Bool { pose.center.y == stand.y * cell }

pub fn is_in_fire_lane(pose: Box) -> Bool { pose.center.y == fire_lane_y * cell }

// The way out, from the curb until the car is out of sight.
pub const way_home: List<Move> = course(curb, List.filled(18, Maneuver.straight))

// Each side of the aisle has `rows` lanes, and a lane holds as many cars as that side is deep. A
// larger lot would run into the street, or out of the picture.
pub data Layout { rows: Int, west_depth: Int, east_depth: Int }
  where 1 <= rows <= 4 and 1 <= west_depth <= 3 and 1 <= east_depth <= 4

pub type Kind = stand | curb | stall | aisle | fire_lane

// A car in a space always stands on `node`, with its nose toward the way out.
pub data Space { name: Text, kind: Kind, node: Node }

// How far in the space is. Even in a full lot, a car can get out past only cars that are less deep.
pub fn Space.depth(self) -> Int {
  match @kind {
    :curb => -width
    :stand | :fire_lane => -@node.x
    :aisle => @node.y
    :stall => height + (@node.x - aisle_middle).abs()
  }
}

pub data Area { left: Int, top: Int, right: Int, bottom: Int }

pub fn Area.has(self, x: Int, y: Int) -> Bool { @left <= x < @right and @top <= y < @bottom }

pub fn Area.box(self) -> Box {
  // The box covers just the area's cells.
  claim result.ahead.y == 0 and result.aside.x == 0
  claim result.center.x - result.ahead.x == @left * cell
  claim result.center.x + result.ahead.x == @right * cell
  claim result.center.y - result.aside.y == @top * cell
  claim result.center.y + result.aside.y == @bottom * cell

  Box.upright(@left * cell, @top * cell, @right * cell, @bottom * cell)
}

pub fn Space.area(self) -> Area {
  x = @node.x + @node.heading.x
  y = @node.y + @node.heading.y
  (across, down) = (1 + @node.heading.x.abs(), 1 + @node.heading.y.abs())
  Area { left: x - across, top: y - down, right: x + across, bottom: y + down }
}

pub fn Layout.stall_count(self) -> Int { @rows * (@west_depth + @east_depth) }

pub fn Layout.lanes(self) -> Area {
  Area {
    left: aisle_west - 4 * @west_depth,
    top: lanes_north,
    right: aisle_east + 4 * @east_depth,
    bottom: lanes_north + 2 * @rows,
  }
}

// The aisle runs on past the last lane, which leaves room to pull forward before backing in.
pub fn Layout.aisle(self) -> Area {
  Area { left: aisle_west, top: drive_south, right: aisle_east, bottom: @lanes().bottom + 4 }
}

// All the ground that a car must keep off: the hall, its lawns and its hedges.
pub fn Layout.walls(self) -> List<Area> {
  (lanes, far) = (@lanes(), 60)
  [
    Area { left: street_east, top: -far, right: far, bottom: drive_north },
    Area { left: street_east, top: drive_south, right: lanes.left, bottom: far },
    Area { left: lanes.right, top: drive_south, right: far, bottom: far },
    Area { left: lanes.left, top: drive_south, right: aisle_west, bottom: lanes.top },
    Area { left: aisle_east, top: drive_south, right: lanes.right, bottom: lanes.top },
    Area { left: lanes.left, top: lanes.bottom, right: aisle_west, bottom: far },
    Area { left: aisle_east, top: lanes.bottom, right: lanes.right, bottom: far },
    Area { left: aisle_west, top: @aisle().bottom, right: aisle_east, bottom: far },
  ]
}

// The street, the drive, the lanes and the aisle.
spec fn is_paved(layout: Layout, x: Int, y: Int) -> Bool {
  x < street_east
    or drive_north <= y < drive_south
    or layout.lanes().has(x, y)
    or layout.aisle().has(x, y)
}

// Every cell of the picture is either pavement or in a wall, so the walls have no gap in them.
pub proof fn walls_are_all_but_the_pavement(layout: Layout, x: Int, y: Int) {
  require 0 <= x < width and 0 <= y < height
  claim layout.walls().any(wall => wall.has(x, y)) != is_paved(layout, x, y)
}

// A space is known by its position in this list.
pub fn Layout.spaces(self) -> List<Space> {
  claim result.count(space => space.kind == :stall) == @stall_count()

  [Space { name: "the stand", kind: :stand, node: stand }]
    + [Space { name: "the curb", kind: :curb, node: curb }]
    + @stalls()
    + @aisle_spaces()
    + fire_lane()
}

// Lanes are lettered from the top, west side first. A1 is at the aisle, and A2 is behind it.
fn Layout.stalls(self) -> List<Space> {
  claim result.size == @stall_count() and result.all(space => space.kind == :stall)

  var stalls = List<Space>()
  for lane in 0..2 * @rows {
    invariant stalls.size == min(lane, @rows) * @west_depth + max(lane - @rows, 0) * @east_depth

    is_west = lane < @rows
    y = lanes_north + 1 + 2 * (lane % @rows)
    for depth in 1..=(if is_west { @west_depth } else { @east_depth }) {
      node = if is_west {
        Node { x: aisle_west + 1 - 4 * depth, y, heading: :east }
      } else {
        Node { x: aisle_east - 1 + 4 * depth, y, heading: :west }
      }

      stalls.push(Space { name: "{Char(u8(lane) + 'A')}{depth}", kind: :stall, node })
    }
  }

  stalls
}

// These line both edges of the aisle, and leave one car's width down the middle.
fn Layout.aisle_spaces(self) -> List<Space> {
  claim result.all(space => space.kind == :aisle)

  var spaces = List<Space>()
  aisle = @aisle()
  for from_end in reverse 0..(aisle.bottom - lanes_north) / 4 {
    for x in [aisle_west + 1, aisle_east - 1] {
      node = Node { x, y: aisle.bottom - 1 - 4 * from_end, heading: :north }
      spaces.push(Space { name: "aisle {spaces.size + 1}", kind: :aisle, node })
    }
  }

  spaces
}

fn fire_lane() -> List<Space> {
  claim result.all(space => space.kind == :fire_lane)

  var spaces = List<Space>()
  for x in [10, 14, 29, 33] {
    node = Node { x, y: fire_lane_y, heading: :east }
    spaces.push(Space { name: "fire lane {spaces.size + 1}", kind: :fire_lane, node })
  }

  spaces
}
