// People on foot, who go straight from one corner of a path to the next.
import ./box { Box, Point }

// Each stretch between two corners goes either across or down. `speed` is in centimeters a second.
pub data Walk { start: Int, corners: List<Point>, speed: Int }

// A walk that does all of its north and south along the line x = `spine`.
pub fn Walk.along(spine: Int, from: Point, to: Point, start: Int, speed: Int) -> Walk {
  if from.y == to.y { return Walk { start, corners: [from, to], speed } }
  corners = [from, Point { x: spine, y: from.y }, Point { x: spine, y: to.y }, to]
  Walk { start, corners, speed }
}

pub fn Walk.end(self) -> Int {
  claim if @speed > 0 { result >= @start }

  var length = 0
  for i in 1..@corners.size { length += @corners[i - 1].blocks_to(@corners[i]) }
  @start + length.ceil_div(@speed)
}

pub fn Walk.point_at(self, time: Int) -> Point {
  var left = max(time - @start, 0) * @speed
  for i in 1..@corners.size {
    (from, to) = (@corners[i - 1], @corners[i])
    length = from.blocks_to(to)
    if left < length {
      return Point {
        x: from.x + (to.x - from.x) * left / length,
        y: from.y + (to.y - from.y) * left / length,
      }
    }

    left -= length
  }

  @corners[@corners.size - 1]
}

// Just outside the left side of the car, which is in the gap between two lanes.
pub fn drivers_door(pose: Box) -> Point {
  Point { x: pose.center.x - pose.aside.x * 4 / 3, y: pose.center.y - pose.aside.y * 4 / 3 }
}
