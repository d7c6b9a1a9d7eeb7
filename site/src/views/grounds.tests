import test_tabs { css, open_tab }
import ../rules/guests { Occasion }

// The corners of an outline, in cells. A rounded corner is cut straight across.
fn corners_of(path: Str) -> List<(Int, Int)> {
  words = path.split(' ').list()
  var corners = List<(Int, Int)>()
  for i, word in words {
    if word.to_int() is not none { continue }
    numbers = words[i + 1..].filter_map(later => later.to_int())
    (x, y) = corners.last() else (0, 0)
    corners.push(match word {
      "M" => (numbers[0], numbers[1])
      "H" => (numbers[0], y)
      "V" => (x, numbers[0])
      "q" => (x + numbers[2], y + numbers[3])
      "Z" => corners[0]
      else => panic("the outline has a command that this test can't follow")
    })
  }

  corners
}

// A line going east from the middle of the cell crosses the outline an odd number of times.
fn is_inside(corners: [(Int, Int)], x: Int, y: Int) -> Bool {
  var crossings = 0
  for i in 1..corners.size {
    (from, to) = (corners[i - 1], corners[i])
    if (from.1 <= y) != (to.1 <= y) and min(from.0, to.0) > x { crossings += 1 }
  }

  crossings % 2 == 1
}

test "the pavement that's drawn is just the ground that has no wall on it" with test_tabs {
  occasion = Occasion.all[each(0..3)]
  tab = open_tab("/")
  tab.click(occasion.title)
  corners = corners_of(tab.attribute(css(".pavement"), "d") else "")
  for x in 0..lot.width {
    for y in 0..lot.height {
      is_wall = occasion.layout.walls().any(wall => wall.has(x, y))
      expect (x, y, is_inside(corners, x, y)) == (x, y, not is_wall)
    }
  }
}
