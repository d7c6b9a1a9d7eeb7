import random
import ../evening { at }
import ../guests { Occasion }
import ../helpers { night_of, packed_night, space_named }

test "a car can't be parked in a taken space, at the stand or the curb, or before it has come" {
  var night = packed_night()
  expect not night.park(2, lot.curb_space)
  expect not night.park(2, space_named(night, "E1")) and not night.park(2, lot.stand_space)
  var early = night_of([(at(6, 0), at(9, 0))])
  expect not early.park(0, space_named(early, "A1"))
}

test "on any lot, a space is refused only if there's no clear way, and its marked cars are why" (
  occasion: Occasion,
  seed: Int,
) {
  set_time_limit(120s)
  var rng = random.new(seed)
  taken = draw_spaces(occasion.layout, edit rng)
  night = night_with_cars_in(occasion.layout, taken, _ => at(11, 0))
  reached = reachable_from(night.map, taken[0], taken)
  options = night.options(0)
  free = numbers_below(night.spaces().size).filter(space => not taken.has(space))
  expect options.map(option => option.space)
    == free.filter(space => space != lot.stand_space and space != lot.curb_space)

  for option in options {
    goal = night.spaces()[option.space].node
    var after = copy night
    is_parked = after.park(0, option.space)
    expect is_parked == reached.has(goal) and is_parked == option.blockers.is_empty()
    if is_parked {
      expect after.traffic.pose_of(0, after.last_move()) == goal.pose()
      continue
    }

    expect after.traffic == night.traffic and after.berths == night.berths
    marked = option.blockers.map(car => taken[car])
    expect reachable_from(night.map, taken[0], taken.filter(it => not marked.has(it))).has(goal)
    expect marked.all(space => space != taken[0] and option.route.crosses.has(space))
  }
}

test "a refusal doesn't name a car that there's a way round, once the others have gone" {
  names = ["F1", "F2", "F3", "E3", "D1", "D2", "aisle 1", "aisle 2", "aisle 3"]
  empty = night_of([])
  taken = names.map(name => space_named(empty, name))
  night = night_with_cars_in(empty.layout, taken, _ => at(11, 0))
  refused = night.options(0).filter(option => option.space == space_named(night, "D3"))
  expect refused.flat_map(option => option.blockers).map(car => names[car]) == ["D2", "F2"]
}

test "on any lot, a refused space would still be cut off if any one of its marked cars stayed" (
  occasion: Occasion,
  seed: Int,
) {
  set_time_limit(120s)
  var rng = random.new(seed)
  taken = draw_spaces(occasion.layout, edit rng)
  night = night_with_cars_in(occasion.layout, taken, _ => at(11, 0))
  for car in 0..min(taken.size, 4) {
    for option in night.options(car) {
      marked = option.blockers.map(other => taken[other])
      goal = night.spaces()[option.space].node
      for stays in marked {
        standing = taken.filter(space => space == stays or not marked.has(space))
        expect not reachable_from(night.map, taken[car], standing).has(goal)
      }

      // The way that's drawn goes there, and through no car that isn't marked.
      expect option.route.moves.last()?.to() == goal
      expect option.route.crosses.all(it => it == taken[car] or marked.has(it) or not taken.has(it))
    }
  }
}
