// Which of the cars on a route really have to move. The search that finds them looks at one car's
// route at a time, so it can't see that moving some of them opens a way round the others.
import ./lot
import ./night { Night }
import ./steering { Node }

part proofs/blockers

// The `movers` can drive out one after another, in this order, and then the car can.
pub spec fn frees(night: Night, movers: [Int], car: Int) -> Bool {
  (every i, mover in movers { night.has_way_without(mover, lot.curb, movers[..i]) })
    and night.has_way_without(car, lot.curb, movers)
}

pub spec fn are_among(cars: [Int], others: [Int]) -> Bool {
  every car in cars { others.has(car) }
}

// The marked cars can all drive out, and then the car can. With any one of them left standing, it
// couldn't, whichever of the others went and in whatever order.
pub spec fn are_just_enough_to_leave(night: Night, car: Int, marked: [Int]) -> Bool {
  (any movers: List<Int> {
    are_among(movers, marked) and are_among(marked, movers) and frees(night, movers, car)
  })
    and every movers: List<Int> {
      if are_among(movers, marked) and frees(night, movers, car) { are_among(marked, movers) }
    }
}

// The way to `goal` is clear once the marked cars have gone, and isn't if any one of them stays.
pub spec fn are_just_enough_to_reach(night: Night, car: Int, goal: Node, marked: [Int]) -> Bool {
  night.has_way_without(car, goal, marked) and every gone: List<Int> {
    if are_among(gone, marked) and night.has_way_without(car, goal, gone) {
      are_among(marked, gone)
    }
  }
}

// Those of the cars `on_route` that the car can't leave without, in an order that they can go in.
pub fn needed_to_leave(night: Night, car: Int, on_route: [Int]) -> List<Int> {
  claim are_among(result, on_route) and frees(night, result, car)
  claim every movers: List<Int> {
    if are_among(movers, result) and frees(night, movers, car) { are_among(result, movers) }
  }

  var needed = order_of_leaving(night, car, on_route) else panic("the marked cars aren't enough")
  for i, stays in on_route {
    // A car that was needed when it was tried is still needed once others have been dropped.
    invariant every movers: List<Int> {
      if are_among(movers, needed) and frees(night, movers, car) {
        every tried in on_route[..i] { movers.has(tried) or not needed.has(tried) }
      }
    }

    if not needed.has(stays) { continue }
    others = needed.filter(it => it != stays)
    if order_of_leaving(night, car, others) is some(fewer) { needed = fewer }
  }

  needed
}

// Sends out whichever of the `marked` cars can go, until the car can. It's none if it never can.
fn order_of_leaving(night: Night, car: Int, marked: [Int]) -> List<Int>? {
  claim if result is some(order) { are_among(order, marked) and frees(night, order, car) }
  claim every movers: List<Int> {
    if are_among(movers, marked) and frees(night, movers, car) { result is not none }
  }

  var gone = List<Int>()
  while not night.can_reach(car, lot.curb, gone) {
    invariant are_among(gone, marked)

    next = marked.last_where(it => not gone.has(it) and night.can_reach(it, lot.curb, gone)) else {
      prove every movers: List<Int> {
        if are_among(movers, marked) { not frees(night, movers, car) }
      } by {
        stuck_cars_stay(night, car, marked, gone, movers)
      }

      return none
    }

    gone.push(next)
  }

  gone
}

// Those of the cars `on_route` that the car can't get to `goal` without.
pub fn needed_to_reach(night: Night, car: Int, goal: Node, on_route: [Int]) -> List<Int> {
  claim are_among(result, on_route) and are_just_enough_to_reach(night, car, goal, result)

  if not night.can_reach(car, goal, on_route) { panic("the marked cars aren't enough") }
  var needed = on_route.list()
  for i, stays in on_route {
    // Here too, dropping a car never makes an earlier one needless.
    invariant every gone: List<Int> {
      if are_among(gone, needed) and night.has_way_without(car, goal, gone) {
        every tried in on_route[..i] { gone.has(tried) or not needed.has(tried) }
      }
    }

    others = needed.filter(it => it != stays)
    prove every gone: List<Int> {
      if are_among(gone, others) and night.has_way_without(car, goal, gone) {
        night.has_way_without(car, goal, others)
      }
    } by {
      ways_stay_clear(night, car, goal, gone, others)
    }

    if night.can_reach(car, goal, others) { needed = others }
  }

  needed
}

// Which cars have to move depends on nothing but which ways are clear.
pub proof fn marks_still_hold(before: Night, after: Night, car: Int, marked: [Int]) {
  require every mover: Int {
    every gone: List<Int> {
      before.has_way_without(mover, lot.curb, gone) == after.has_way_without(mover, lot.curb, gone)
    }
  }

  claim are_just_enough_to_leave(before, car, marked)
    == are_just_enough_to_leave(after, car, marked)

  prove every movers: List<Int> { frees(before, movers, car) == frees(after, movers, car) }
}
