// Where a guest is on foot: going in, in the hall, or waiting by the curb.
import ./box { Point }
import ./evening { minute }
import ./footpath { Walk, drivers_door }
import ./lot
import ./night { Night }
import ./numbers { numbers_below }
import ./steering { cell }

pub const hall_door = Point { x: lot.aisle_middle * cell, y: 4 * cell }

const strolling_speed = 14
const hurrying_speed = 26
const terrace = 9 * cell / 2
const waiting_spots = 10
const down_the_street = Point { x: lot.street_east * cell, y: (lot.height + 1) * cell }

// However long the line is, no guest sits in it for more than this.
const patience = 15 * minute

pub type Whereabouts = away | going_in(Point) | inside | waiting(Point) | getting_in(Point)

pub fn whereabouts(night: Night, guest: Int, time: Int) -> Whereabouts {
  // Nobody is seen coming out before the remark's span, or is still in the hall at its end.
  spec span = night.guests[guest].remark.span
  claim if result is :waiting(_) | :getting_in(_) { time >= span.from }
  claim if result is :going_in(_) | :inside { time < span.to }
  claim if time == night.guests[guest].leaves_at {
    if night.handed_over_at(guest) == time {
      result is :getting_in(_)
    } else {
      result is :waiting(_)
    }
  }

  // Whatever happens to the car, its guest goes in, and stays until it's time to leave.
  claim if night.guests[guest].arrives_at + patience <= time < night.guests[guest].leaves_at {
    result is :going_in(_) | :inside
  }

  if night.guests[guest].has_left(time) { return on_the_way_home(night, guest, time) }
  walk = walk_from_car(night, guest)
  if time < walk.start {
    :away
  } else if time < walk.end() {
    :going_in(walk.point_at(time))
  } else {
    :inside
  }
}

// A guest steps out wherever the line first stops, and leaves the car to the valets. One who runs
// out of patience before that walks up from further down the street than the picture shows.
fn walk_from_car(night: Night, guest: Int) -> Walk {
  gives_up = night.guests[guest].arrives_at + patience
  if night.traffic.tracks[guest].first() is some(leg) and leg.end() <= gives_up {
    return walk_in(drivers_door(leg.last_pose()), leg.end())
  }

  walk_in(down_the_street, gives_up)
}

fn walk_in(from: Point, start: Int) -> Walk {
  x = max(from.x, lot.street_east * cell + 50)
  corners = [
    from,
    Point { x, y: from.y },
    Point { x, y: terrace },
    Point { x: hall_door.x, y: terrace },
    hall_door,
  ]
  Walk { start, corners, speed: strolling_speed }
}

fn on_the_way_home(night: Night, guest: Int, time: Int) -> Whereabouts {
  leaves_at = night.guests[guest].leaves_at
  spot = Point { x: 25 * cell + spot_of(night, guest) * 170, y: 11 * cell / 2 }
  stroll = Walk.along(hall_door.x, hall_door, spot, leaves_at, strolling_speed)
  if night.handed_over_at(guest) is some(handed_over) and handed_over <= time {
    walk = walk_to_car(stroll.point_at(handed_over), spot, handed_over)
    return if time < walk.end() { :getting_in(walk.point_at(time)) } else { :away }
  }

  :waiting(stroll.point_at(time))
}

// A guest who hasn't got to the spot yet goes along the row of spots as far as the car.
fn walk_to_car(from: Point, spot: Point, start: Int) -> Walk {
  // A guest who has had no wait still takes some time to get to the car.
  claim if from == hall_door and from != spot and result.end() returns end { end > start }

  door = drivers_door(lot.curb.pose())
  if from == spot { return Walk.along(spot.x, spot, door, start, hurrying_speed) }
  corners = [from, Point { x: from.x, y: spot.y }, Point { x: door.x, y: spot.y }, door]
  Walk { start, corners, speed: hurrying_speed }
}

// A guest holds a spot from the second of coming out `until` the car comes, if that's known yet.
data Wait { from: Int, until: Int? }

fn Wait.goes_on_at(self, time: Int) -> Bool { @until is not some(end) or time < end }

// A car that's sent for later comes later too, so no order changes a spot that has been taken.
fn spot_of(night: Night, guest: Int) -> Int {
  turns = numbers_below(night.guests.size).sorted_by(it => night.guests[it].leaves_at)
  turn = turns.find(guest) else panic("the guest has no turn")
  waits = turns[..turn + 1].map(it => Wait {
    from: night.guests[it].leaves_at,
    until: night.handed_over_at(it),
  })

  choose_spots(waits)[turn]
}

// One of the guests who have these spots is still on `spot` at this time.
fn is_held(waits: [Wait], spots: [Int], time: Int, spot: Int) -> Bool {
  any turn, theirs in spots { theirs == spot and waits[turn].goes_on_at(time) }
}

// An earlier guest is on the spot, and hasn't had a car, when the guest with this turn comes out.
spec fn finds_taken(waits: [Wait], spots: [Int], turn: Int, spot: Int) -> Bool {
  any earlier in 0..turn {
    spots[earlier] == spot and not (waits[earlier].until is some(end) and end <= waits[turn].from)
  }
}

spec fn are_shared_only_when_full(waits: [Wait], spots: [Int]) -> Bool {
  every turn, spot in spots {
    not finds_taken(waits, spots, turn, spot)
      or every other in 0..waiting_spots { finds_taken(waits, spots, turn, other) }
  }
}

// The spots go in rotation. A guest who finds somebody on hers takes the free one nearest the door.
fn choose_spots(waits: [Wait]) -> List<Int> {
  claim result.size == waits.size and result.all(spot => 0 <= spot < waiting_spots)

  // Guests share a spot only if every spot was taken when the later one came out.
  claim are_shared_only_when_full(waits, result)

  var spots = List<Int>()
  for turn, wait in waits {
    usual = turn % waiting_spots
    if not is_held(waits, spots, wait.from, usual) {
      spots.push(usual)
      continue
    }

    are_held = List.filled_by(waiting_spots, spot => is_held(waits, spots, wait.from, spot))
    spots.push(are_held.find(false) else usual)
  }

  spots
}
