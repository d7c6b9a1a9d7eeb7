// Which of the cars on a route really have to move.
import ./lot
import ./night { Night }
import ./steering { Node }

// The `movers` can drive out one after another, in this order, and then the car can.
pub spec fn frees(night: Night, movers: [Int], car: Int) -> Bool {
  (every i, mover in movers { night.has_way_without(mover, lot.curb, movers[..i]) })
    and night.has_way_without(car, lot.curb, movers)
}

pub spec fn are_among(cars: [Int], others: [Int]) -> Bool {
  every car in cars { others.has(car) }
}

// The marked cars can all drive out, and then the car can. With any one of them left standing, it
// couldn't, whichever of the others went and in whatever order.
pub spec fn are_just_enough_to_leave(night: Night, car: Int, marked: [Int]) -> Bool {
  (any movers: List<Int> {
    are_among(movers, marked) and are_among(marked, movers) and frees(night, movers, car)
  })
    and every movers: List<Int> {
      if are_among(movers, marked) and frees(night, movers, car) { are_among(marked, movers) }
    }
}

// The way to `goal` is clear once the marked cars have gone, and isn't if any one of them stays.
pub spec fn are_just_enough_to_reach(night: Night, car: Int, goal: Node, marked: [Int]) -> Bool {
  night.has_way_without(car, goal, marked) and every gone: List<Int> {
    if are_among(gone, marked) and night.has_way_without(car, goal, gone) {
      are_among(marked, gone)
    }
  }
}
