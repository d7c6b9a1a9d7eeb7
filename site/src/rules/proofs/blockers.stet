// Why sending out whichever car can go is as good as trying every order.
part of blockers

// No way is shut by more cars going.
proof fn ways_stay_clear(night: Night, car: Int, goal: Node, fewer: [Int], more: [Int]) {
  require are_among(fewer, more) and night.has_way_without(car, goal, fewer)
  claim night.has_way_without(car, goal, more)
}

// Once every marked car that can go has gone, no other order would have got any further.
proof fn stuck_cars_stay(night: Night, car: Int, marked: [Int], gone: [Int], movers: [Int]) {
  require are_among(movers, marked) and not night.has_way_without(car, lot.curb, gone)
  require every it in marked {
    gone.has(it) or not night.has_way_without(it, lot.curb, gone)
  }

  claim not frees(night, movers, car)

  if frees(night, movers, car) {
    all_have_gone(night, marked, gone, movers, movers.size)

    // So any way that the movers would open for the car is open already.
    ways_stay_clear(night, car, lot.curb, movers, gone)
  }
}

proof fn all_have_gone(night: Night, marked: [Int], gone: [Int], movers: [Int], count: Int) {
  require are_among(movers, marked) and 0 <= count <= movers.size
  require every i, mover in movers { night.has_way_without(mover, lot.curb, movers[..i]) }
  require every it in marked {
    gone.has(it) or not night.has_way_without(it, lot.curb, gone)
  }

  claim are_among(movers[..count], gone)

  if count > 0 {
    all_have_gone(night, marked, gone, movers, count - 1)
    ways_stay_clear(night, movers[count - 1], lot.curb, movers[..count - 1], gone)
  }
}
