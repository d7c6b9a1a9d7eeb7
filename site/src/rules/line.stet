// The line of arrivals, which goes back from the stand, down the drive and into the street.
import ./lot
import ./steering { Maneuver, Move, Node, course }

// Place 0 is the stand. The place after the last is out of sight, where a car waits for room.
pub const place_count = 7

const entrance = Node { x: 4, y: 29, heading: :north }

// The stretch that leads up to each place from the one behind it.
const stretches: List<List<Maneuver>> = [
  ahead(4),
  ahead(4),
  [:turn_right],
  ahead(4),
  ahead(4),
  ahead(4),
  ahead(6),
]

fn ahead(cells: Size) -> List<Maneuver> { List.filled(cells, Maneuver.straight) }

// The moves from one place in the line to another that's nearer the stand.
pub fn roll_forward(from: Int, to: Int) -> List<Move> {
  moves = course(entrance, stretches[to..].reversed().flat_map(stretch => stretch))
  moves[stretches[from..].sum(stretch => stretch.size)..]
}

expect roll_forward(place_count, 0).last()?.to() == lot.stand
expect roll_forward(3, 2).map(move => move.maneuver) == [:turn_right]
