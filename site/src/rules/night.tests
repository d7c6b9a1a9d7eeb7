import random { Rng }
import ./evening { at }
import ./guests { Occasion }
import ./helpers { night_of, packed_night, space_named }

test "a car comes to the stand, is parked, and is brought to the curb when its owner leaves" {
  var night = night_of([(at(6, 0), at(9, 0))])
  night.advance_to(at(6, 0) - 1)
  expect night.tickets.ticket_for(0) is none
  night.advance_to(at(6, 10))
  expect night.tickets.ticket_for(0) == 1
  expect night.traffic.pose_of(0, night.now) == lot.stand.pose()

  space = space_named(night, "E3")
  expect night.park(0, space)
  night.advance_to(at(9, 0) - 1)
  expect night.traffic.pose_of(0, night.now) == night.spaces()[space].node.pose()
  expect night.handed_over_at(0) is none

  night.advance_to(at(9, 0))
  handed_over = night.handed_over_at(0) else panic("the car wasn't sent for")
  expect at(9, 3) < handed_over < at(9, 8) and not night.is_over_at(night.now)
  expect night.traffic.pose_of(0, handed_over) == lot.curb.pose()
  night.advance_to(at(9, 15))
  expect night.is_over_at(night.now) and night.traffic.pose_of(0, night.now) is none
}

test "a buried car stays put, with its blockers marked, until they've been moved" {
  var night = packed_night()
  night.advance_to(at(9, 30))
  expect night.jams.map(jam => (jam.car, jam.blockers)) == [(0, [1, 2])]
  expect night.traffic.free_from(0) < at(7, 0)

  expect not night.park(1, space_named(night, "A1"))
  expect night.park(2, space_named(night, "A1"))
  expect night.jams.map(jam => jam.blockers) == [[1]]
  expect night.park(1, space_named(night, "B1"))
  expect night.jams.is_empty() and night.handed_over_at(0) is not none
}

test "a car can't be parked in a taken space, at the stand or the curb, or before it has come" {
  var night = packed_night()
  expect not night.park(2, lot.curb_space)
  expect not night.park(2, space_named(night, "E1")) and not night.park(2, lot.stand_space)
  var early = night_of([(at(6, 0), at(9, 0))])
  expect not early.park(0, space_named(early, "A1"))
}

test "arrivals that aren't parked back into the street, and then out of sight" {
  var night = night_of(List.filled_by(9, car => (at(6, car), at(11, 0))))
  night.advance_to(at(7, 0))
  places = night.line().map(car => night.traffic.pose_of(car, night.now)?.center.x)
  expect places == [2080, 1560, 1040, 520, 520, 520, 520, none, none]
}

test "a guest whose car is still in the line is blocked by the cars ahead of it" {
  var night = night_of([(at(6, 0), at(11, 0)), (at(6, 5), at(11, 0)), (at(6, 10), at(8, 0))])
  night.advance_to(at(8, 0))
  expect night.jams.map(jam => (jam.car, jam.blockers)) == [(2, [1, 0])]
  expect night.park(0, space_named(night, "A1")) and night.park(1, space_named(night, "B1"))
  expect night.handed_over_at(2) is not none
}

test "with four cars to move at once, all three valets drive and the fourth car waits for one" {
  var night = night_of(List.filled_by(4, car => (at(6, car), at(11, 0))))
  night.advance_to(at(7, 0))
  for car, name in ["F3", "E3", "D3", "A1"] { expect night.park(car, space_named(night, name)) }
  expect night.valets.map(valet => valet.jobs.size).sorted() == [1, 1, 2]
  jobs = night.valets.flat_map(valet => valet.jobs).sorted_by(job => job.car)
  expect jobs[1].starts < jobs[0].ends
  expect jobs[3].starts > jobs[0].ends
}

test "a car that only hems in the blocker is marked too" {
  var night =
    night_of(List.filled_by(4, car => (at(6, car), if car == 0 { at(9, 0) } else { at(11, 0) })))
  night.advance_to(at(7, 0))
  for car, name in ["D3", "D2", "D1", "E3"] { expect night.park(car, space_named(night, name)) }
  night.advance_to(at(9, 0))
  own_way = night.routes_from(space_named(night, "D3")).to(night.map, lot.curb)
  expect night.cars_on(own_way) == [1]
  expect night.jams.map(jam => jam.blockers) == [[1, 2]]
}

test "two cars aren't marked as being in the way of only each other" {
  names = ["F4", "G4", "F3", "G3", "H3", "H2", "H1", "G1", "aisle 4"]
  var night = night_of(
    List.filled_by(names.size, car => (at(6, car), if car == 4 { at(9, 0) } else { at(11, 0) })),
    layout: Occasion.gala.layout,
  )
  night.advance_to(at(7, 0))
  for car, name in names { expect night.park(car, space_named(night, name)) }
  night.advance_to(at(9, 0))

  // H2 could back out through H3, if H3 weren't waiting for H2 to go first.
  marked = night.jams[0].blockers
  expect marked.map(car => names[car]) == ["H2", "H1", "aisle 4"]
  for i, car in marked.reversed() { expect night.park(car, space_named(night, "A{3 - i}")) }
  expect night.handed_over_at(4) is not none
}

test "a night turns out the same in one step as in many" {
  visits = List.filled_by(6, car => (at(6, car), at(9, 7 * (car % 4))))
  var at_once = night_of(visits), bit_by_bit = night_of(visits)
  at_once.advance_to(at(10, 0))
  for time in at(5, 0)..=at(10, 0) by 50 { bit_by_bit.advance_to(time) }
  expect at_once.traffic == bit_by_bit.traffic and at_once.valets == bit_by_bit.valets
  expect at_once.is_over_at(at(10, 0))
}

// Some of the lot's spaces, in any order: anything from a fifth of them to nearly all.
fn draw_spaces(layout: Layout, edit rng: Rng) -> List<Int> {
  count = layout.spaces().size
  rng.sample(numbers_below(count), rng.between(count / 5, count - 1))
}

// The lot at seven o'clock, with car 0 standing in the first of these spaces, and so on. Each car
// is wanted at the time that `leaves_at` gives for it.
fn night_with_cars_in(layout: Layout, spaces: [Int], leaves_at: fn(Int) -> Int) -> Night {
  empty = night_of(List.filled_by(spaces.size, car => (at(6, 0), leaves_at(car))), layout: layout)
  var traffic = empty.traffic, tickets = empty.tickets
  for car, space in spaces {
    expect traffic.book(car, Leg { start: at(6, 0), poses: [empty.spaces()[space].node.pose()] })
    _ = tickets.issue(car)
  }

  berths = spaces.map(space => Berth.in_space(space))
  Night { ..empty, now: at(7, 0), traffic, tickets, berths }
}

// Everywhere that a car can get to without crossing any of these spaces. It's a plain flood, which
// shares nothing with the search but the map, and roads.tests checks that.
fn reachable_from(map: RoadMap, origin: Int, taken: [Int]) -> Set<Node> {
  start = map.spaces[origin].node
  var reached = Set.of([start]), unexplored: List<Node> = [start]
  while unexplored.pop() is some(node) {
    for road in map.roads[map.numbers[node]] {
      is_shut = road.crosses.any(
        space => space != origin and (taken.has(space) or space == lot.stand_space)
      )
      if is_shut or reached.has(road.move.to()) { continue }
      reached.add(road.move.to())
      unexplored.push(road.move.to())
    }
  }

  reached
}

test "on any lot, a space is refused only if there's no clear way, and its marked cars are why" (
  occasion: Occasion,
  seed: Int,
) {
  set_time_limit(120s)
  var rng = random.new(seed)
  taken = draw_spaces(occasion.layout, edit rng)
  night = night_with_cars_in(occasion.layout, taken, _ => at(11, 0))
  reached = reachable_from(night.map, taken[0], taken)
  options = night.options(0)
  free = numbers_below(night.spaces().size).filter(space => not taken.has(space))
  expect options.map(option => option.space)
    == free.filter(space => space != lot.stand_space and space != lot.curb_space)

  for option in options {
    goal = night.spaces()[option.space].node
    var after = copy night
    is_parked = after.park(0, option.space)
    expect is_parked == reached.has(goal) and is_parked == option.blockers.is_empty()
    if is_parked {
      expect after.traffic.pose_of(0, after.last_move()) == goal.pose()
      continue
    }

    expect after.traffic == night.traffic and after.berths == night.berths
    marked = option.blockers.map(car => taken[car])
    expect reachable_from(night.map, taken[0], taken.filter(it => not marked.has(it))).has(goal)
    expect marked.all(space => space != taken[0] and option.route.crosses.has(space))
  }
}

test "on any lot, a wanted car is held only if it has no way out, and goes once its marked cars do" (
  occasion: Occasion,
  seed: Int,
) {
  set_time_limit(120s)
  var rng = random.new(seed)
  taken = draw_spaces(occasion.layout, edit rng)
  var night =
    night_with_cars_in(occasion.layout, taken, car => at(if car == 0 { 9 } else { 11 }, 0))
  night.advance_to(at(9, 0))
  has_way_out = reachable_from(night.map, taken[0], taken).has(lot.curb)
  expect (night.handed_over_at(0) is not none) == has_way_out
  expect night.jams.map(jam => jam.car) == if has_way_out { [] } else { [0] }
  marked = (night.jams.first() else return).blockers
  expect not marked.is_empty() and not marked.has(0) and Set.of(marked).size == marked.size

  // The same lot again, where the marked cars are wanted too. They have to drive out past the rest.
  var cleared = night_with_cars_in(
    occasion.layout,
    taken,
    car => at(if car == 0 or marked.has(car) { 9 } else { 11 }, 0),
  )
  cleared.advance_to(at(9, 0))
  expect cleared.handed_over_at(0) is not none
  expect marked.all(car => cleared.handed_over_at(car) is not none)
}

test "a refusal doesn't name a car that there's a way round, once the others have gone" {
  names = ["F1", "F2", "F3", "E3", "D1", "D2", "aisle 1", "aisle 2", "aisle 3"]
  empty = night_of([])
  taken = names.map(name => space_named(empty, name))
  night = night_with_cars_in(empty.layout, taken, _ => at(11, 0))
  refused = night.options(0).filter(option => option.space == space_named(night, "D3"))
  expect refused.flat_map(option => option.blockers).map(car => names[car]) == ["D2", "F2"]
}

test "on any lot, a refused space would still be cut off if any one of its marked cars stayed" (
  occasion: Occasion,
  seed: Int,
) {
  set_time_limit(120s)
  var rng = random.new(seed)
  taken = draw_spaces(occasion.layout, edit rng)
  night = night_with_cars_in(occasion.layout, taken, _ => at(11, 0))
  for car in 0..min(taken.size, 4) {
    for option in night.options(car) {
      marked = option.blockers.map(other => taken[other])
      goal = night.spaces()[option.space].node
      for stays in marked {
        standing = taken.filter(space => space == stays or not marked.has(space))
        expect not reachable_from(night.map, taken[car], standing).has(goal)
      }

      // The way that's drawn goes there, and through no car that isn't marked.
      expect option.route.moves.last()?.to() == goal
      expect option.route.crosses.all(it => it == taken[car] or marked.has(it) or not taken.has(it))
    }
  }
}

// Whether the cars in `movers` can all drive out, in some order, and then the one in `wanted` can.
fn can_all_drive_out(map: RoadMap, taken: [Int], movers: [Int], wanted: Int) -> Bool {
  if movers.is_empty() { return reachable_from(map, wanted, taken).has(lot.curb) }
  first = movers.first_where(it => reachable_from(map, it, taken).has(lot.curb)) else return false
  can_all_drive_out(map, taken.filter(it => it != first), movers.filter(it => it != first), wanted)
}

test "on any lot, with any cars wanted, the marked cars are enough and none of them is needless" (
  occasion: Occasion,
  seed: Int,
) {
  set_time_limit(120s)
  var rng = random.new(seed)
  drawn = draw_spaces(occasion.layout, edit rng)
  var night = night_with_cars_in(occasion.layout, drawn, car => at(if car < 6 { 9 } else { 11 }, 0))
  night.advance_to(at(9, 0))
  taken = List.filled_by(drawn.size, car => night.space_of(car)).filter_map(space => space)
  for jam in night.jams {
    (wanted, marked) = (drawn[jam.car], jam.blockers.map(car => drawn[car]))
    expect can_all_drive_out(night.map, taken, marked, wanted)
    for stays in marked {
      expect not can_all_drive_out(night.map, taken, marked.filter(it => it != stays), wanted)
    }

    // They're still enough with a car in every space that the player is told is out of the way.
    others = numbers_below(night.spaces().size).filter(it => not jam.crosses.has(it))
    expect can_all_drive_out(night.map, taken + others, marked, wanted)
    expect jam.crosses.all(it => it == wanted or marked.has(it) or not taken.has(it))
    expect jam.moves.first()?.from == night.spaces()[wanted].node
    expect jam.moves.last()?.to() == lot.curb

    // Each car that it waits for is less deep, so no chain of waiting comes back round to it.
    expect marked.all(space => night.spaces()[space].depth() < night.spaces()[wanted].depth())
  }
}

test "on any lot, a car at the curb is marked for every wanted car" (
  occasion: Occasion,
  seed: Int,
) {
  set_time_limit(120s)
  var rng = random.new(seed)
  others = draw_spaces(occasion.layout, edit rng).filter(space => space != lot.curb_space)
  var night = night_with_cars_in(
    occasion.layout,
    [lot.curb_space] + others,
    car => at(if 1 <= car <= 3 { 9 } else { 11 }, 0),
  )
  night.advance_to(at(9, 0))
  expect night.jams.map(jam => jam.car) == [1, 2, 3]
  expect night.jams.all(jam => jam.blockers.has(0))
}

test "a car at the curb goes home with its guest, and no valet" {
  var night = night_with_cars_in(Occasion.dinner.layout, [lot.curb_space], _ => at(9, 0))
  night.advance_to(at(9, 0) - 1)
  expect night.handed_over_at(0) is none and night.last_move() < at(7, 0)
  night.advance_to(at(9, 0))
  expect night.handed_over_at(0) == at(9, 0) and night.valets.all(valet => valet.jobs.is_empty())
  expect night.traffic.pose_of(0, at(9, 1)) == lot.curb.pose() and night.is_over_at(at(9, 5))
}
