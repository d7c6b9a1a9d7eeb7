import random
import ../advice
import ../evening { at }
import ../guests { Occasion }
import ../helpers { left_to_the_valets, night_of, packed_night, space_named, spaces_of }

test "a buried car stays put, with its blockers marked, until they've been moved" {
  var night = packed_night()
  night.advance_to(at(9, 30))
  expect night.jams.map(jam => (jam.car, jam.blockers)) == [(0, [1, 2])]
  expect night.traffic.free_from(0) < at(7, 0)

  expect not night.park(1, space_named(night, "A1"))
  expect night.park(2, space_named(night, "A1"))
  expect night.jams.map(jam => jam.blockers) == [[1]]
  expect night.park(1, space_named(night, "B1"))
  expect night.jams.is_empty() and night.handed_over_at(0) is not none
}

test "a guest whose car is still in the line is blocked by the cars ahead of it" {
  var night = night_of([(at(6, 0), at(11, 0)), (at(6, 5), at(11, 0)), (at(6, 10), at(8, 0))])
  night.advance_to(at(8, 0))
  expect night.jams.map(jam => (jam.car, jam.blockers)) == [(2, [1, 0])]
  expect night.park(0, space_named(night, "A1")) and night.park(1, space_named(night, "B1"))
  expect night.handed_over_at(2) is not none
}

test "a car that only hems in the blocker is marked too" {
  var night =
    night_of(List.filled_by(4, car => (at(6, car), if car == 0 { at(9, 0) } else { at(11, 0) })))
  night.advance_to(at(7, 0))
  for car, name in ["D3", "D2", "D1", "E3"] { expect night.park(car, space_named(night, name)) }
  night.advance_to(at(9, 0))
  own_way = night.routes_from(space_named(night, "D3")).to(night.map, lot.curb)
  expect night.cars_on(own_way) == [1]
  expect night.jams.map(jam => jam.blockers) == [[1, 2]]
}

test "two cars aren't marked as being in the way of only each other" {
  names = ["F4", "G4", "F3", "G3", "H3", "H2", "H1", "G1", "aisle 4"]
  var night = night_of(
    List.filled_by(names.size, car => (at(6, car), if car == 4 { at(9, 0) } else { at(11, 0) })),
    layout: Occasion.gala.layout,
  )
  night.advance_to(at(7, 0))
  for car, name in names { expect night.park(car, space_named(night, name)) }
  night.advance_to(at(9, 0))

  // H2 could back out through H3, if H3 weren't waiting for H2 to go first.
  marked = night.jams[0].blockers
  expect marked.map(car => names[car]) == ["H2", "H1", "aisle 4"]
  for i, car in marked.reversed() { expect night.park(car, space_named(night, "A{3 - i}")) }
  expect night.handed_over_at(4) is not none
}

test "Aunt Bea's car is dug out through its own lane, and the next lane is left alone" {
  var night = left_to_the_valets(:gala, 57, at(8, 21) + 37)
  [jam] = night.jams else panic("there isn't just one jam")
  expect night.guests[jam.car].name == "Aunt Bea" and spaces_of(night, [jam.car]) == ["G4"]
  expect spaces_of(night, jam.blockers) == ["G3", "G2", "G1", "aisle 4"]

  for name in ["aisle 4", "G1", "G2", "G3"] {
    car = advice.most_pressing(night) else panic("no car is offered")
    expect spaces_of(night, [car]) == [name]
    expect night.park(car, advice.valets_choice(night, car) else panic("it has nowhere to go"))
  }

  expect night.jams.is_empty()
}

test "Mrs. Rossi's car waits for two cars in the aisle, and not for the one across from it" {
  night = left_to_the_valets(:wedding, 33, at(8, 42) + 49)
  [jam] = night.jams else panic("there isn't just one jam")
  expect night.guests[jam.car].name == "Mrs. Rossi" and spaces_of(night, [jam.car]) == ["C1"]
  expect spaces_of(night, jam.blockers) == ["aisle 3", "aisle 1"]
}

test "on any lot, a wanted car is held only if it has no way out, and goes once its marked cars do" (
  occasion: Occasion,
  seed: Int,
) {
  set_time_limit(120s)
  var rng = random.new(seed)
  taken = draw_spaces(occasion.layout, edit rng)
  var night =
    night_with_cars_in(occasion.layout, taken, car => at(if car == 0 { 9 } else { 11 }, 0))
  night.advance_to(at(9, 0))
  has_way_out = reachable_from(night.map, taken[0], taken).has(lot.curb)
  expect (night.handed_over_at(0) is not none) == has_way_out
  expect night.jams.map(jam => jam.car) == if has_way_out { [] } else { [0] }
  marked = (night.jams.first() else return).blockers
  expect not marked.is_empty() and not marked.has(0) and Set.of(marked).size == marked.size

  // The same lot again, where the marked cars are wanted too. They have to drive out past the rest.
  var cleared = night_with_cars_in(
    occasion.layout,
    taken,
    car => at(if car == 0 or marked.has(car) { 9 } else { 11 }, 0),
  )
  cleared.advance_to(at(9, 0))
  expect cleared.handed_over_at(0) is not none
  expect marked.all(car => cleared.handed_over_at(car) is not none)
}

// Whether the cars in `movers` can all drive out, in some order, and then the one in `wanted` can.
fn can_all_drive_out(map: RoadMap, taken: [Int], movers: [Int], wanted: Int) -> Bool {
  if movers.is_empty() { return reachable_from(map, wanted, taken).has(lot.curb) }
  first = movers.first_where(it => reachable_from(map, it, taken).has(lot.curb)) else return false
  can_all_drive_out(map, taken.filter(it => it != first), movers.filter(it => it != first), wanted)
}

test "on any lot, with any cars wanted, the marked cars are enough and none of them is needless" (
  occasion: Occasion,
  seed: Int,
) {
  set_time_limit(120s)
  var rng = random.new(seed)
  drawn = draw_spaces(occasion.layout, edit rng)
  var night = night_with_cars_in(occasion.layout, drawn, car => at(if car < 6 { 9 } else { 11 }, 0))
  night.advance_to(at(9, 0))
  taken = List.filled_by(drawn.size, car => night.space_of(car)).filter_map(space => space)
  for jam in night.jams {
    (wanted, marked) = (drawn[jam.car], jam.blockers.map(car => drawn[car]))
    expect can_all_drive_out(night.map, taken, marked, wanted)
    for stays in marked {
      expect not can_all_drive_out(night.map, taken, marked.filter(it => it != stays), wanted)
    }

    // They're still enough with a car in every space that the player is told is out of the way.
    others = numbers_below(night.spaces().size).filter(it => not jam.crosses.has(it))
    expect can_all_drive_out(night.map, taken + others, marked, wanted)
    expect jam.crosses.all(it => it == wanted or marked.has(it) or not taken.has(it))
    expect jam.moves.first()?.from == night.spaces()[wanted].node
    expect jam.moves.last()?.to() == lot.curb

    // Each car that it waits for is less deep, so no chain of waiting comes back round to it.
    expect marked.all(space => night.spaces()[space].depth() < night.spaces()[wanted].depth())
  }
}

test "on any lot, a car at the curb is marked for every wanted car" (
  occasion: Occasion,
  seed: Int,
) {
  set_time_limit(120s)
  var rng = random.new(seed)
  others = draw_spaces(occasion.layout, edit rng).filter(space => space != lot.curb_space)
  var night = night_with_cars_in(
    occasion.layout,
    [lot.curb_space] + others,
    car => at(if 1 <= car <= 3 { 9 } else { 11 }, 0),
  )
  night.advance_to(at(9, 0))
  expect night.jams.map(jam => jam.car) == [1, 2, 3]
  expect night.jams.all(jam => jam.blockers.has(0))
}
