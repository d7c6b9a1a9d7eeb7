import random { Rng }
import ./evening { at }
import ./helpers { night_of, space_named }

test "a car comes to the stand, is parked, and is brought to the curb when its owner leaves" {
  var night = night_of([(at(6, 0), at(9, 0))])
  night.advance_to(at(6, 0) - 1)
  expect night.tickets.ticket_for(0) is none
  night.advance_to(at(6, 10))
  expect night.tickets.ticket_for(0) == 1
  expect night.traffic.pose_of(0, night.now) == lot.stand.pose()

  space = space_named(night, "E3")
  expect night.park(0, space)
  night.advance_to(at(9, 0) - 1)
  expect night.traffic.pose_of(0, night.now) == night.spaces()[space].node.pose()
  expect night.handed_over_at(0) is none

  night.advance_to(at(9, 0))
  handed_over = night.handed_over_at(0) else panic("the car wasn't sent for")
  expect at(9, 3) < handed_over < at(9, 8) and not night.is_over_at(night.now)
  expect night.traffic.pose_of(0, handed_over) == lot.curb.pose()
  night.advance_to(at(9, 15))
  expect night.is_over_at(night.now) and night.traffic.pose_of(0, night.now) is none
}

test "a night turns out the same in one step as in many" {
  visits = List.filled_by(6, car => (at(6, car), at(9, 7 * (car % 4))))
  var at_once = night_of(visits), bit_by_bit = night_of(visits)
  at_once.advance_to(at(10, 0))
  for time in at(5, 0)..=at(10, 0) by 50 { bit_by_bit.advance_to(time) }
  expect at_once.traffic == bit_by_bit.traffic and at_once.valets == bit_by_bit.valets
  expect at_once.is_over_at(at(10, 0))
}

// The parts' tests share what follows.

// Some of the lot's spaces, in any order: anything from a fifth of them to nearly all.
fn draw_spaces(layout: Layout, edit rng: Rng) -> List<Int> {
  count = layout.spaces().size
  rng.sample(numbers_below(count), rng.between(count / 5, count - 1))
}

// The lot at seven o'clock, with car 0 standing in the first of these spaces, and so on. Each car
// is wanted at the time that `leaves_at` gives for it.
fn night_with_cars_in(layout: Layout, spaces: [Int], leaves_at: fn(Int) -> Int) -> Night {
  empty = night_of(List.filled_by(spaces.size, car => (at(6, 0), leaves_at(car))), layout: layout)
  var traffic = empty.traffic, tickets = empty.tickets
  for car, space in spaces {
    expect traffic.book(car, Leg { start: at(6, 0), poses: [empty.spaces()[space].node.pose()] })
    _ = tickets.issue(car)
  }

  berths = spaces.map(space => Berth.in_space(space))
  Night { ..empty, now: at(7, 0), traffic, tickets, berths }
}

// Everywhere that a car can get to without crossing any of these spaces. It's a plain flood, which
// shares nothing with the search but the map, and roads.tests checks that.
fn reachable_from(map: RoadMap, origin: Int, taken: [Int]) -> Set<Node> {
  start = map.spaces[origin].node
  var reached = Set.of([start]), unexplored: List<Node> = [start]
  while unexplored.pop() is some(node) {
    for road in map.roads[map.numbers[node]] {
      is_shut = road.crosses.any(
        space => space != origin and (taken.has(space) or space == lot.stand_space)
      )
      if is_shut or reached.has(road.move.to()) { continue }
      reached.add(road.move.to())
      unexplored.push(road.move.to())
    }
  }

  reached
}
