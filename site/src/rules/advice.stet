// Which car needs a decision next, and what a valet would do with it if left to choose. The valets
// pay no attention to remarks, so a player who does can beat them.
import ./lot
import ./night { Night, Option }

// The car that most needs a space: one that's in a waiting guest's way, or else the one at the
// stand.
pub fn most_pressing(night: Night) -> Int? {
  for jam in night.jams {
    movable = jam.blockers.last_where(car => valets_choice(night, car) is not none)
    if movable is not none { return movable }
  }

  night.car_in(lot.stand_space)
}

// Whether a car in this space would be on the way out of a wanted car that's waited as long as any
// that `car` is blocking. Heeding the later ones too could leave nowhere to go.
pub fn is_in_the_way(night: Night, car: Int, space: Int) -> Bool {
  count = 1 + (night.jams.find_where(jam => jam.blockers.has(car)) else night.jams.size - 1)
  night.jams[..count].any(jam => jam.car != car and jam.crosses.has(space))
}

// The spaces that the car can get to, and where it would be out of the way.
pub fn useful_options(night: Night, car: Int) -> List<Option> {
  night.options(car)
    .filter(option => option.route.is_clear() and not is_in_the_way(night, car, option.space))
}

// The space that's furthest in, so that no empty one gets shut off. The fire lane comes last.
pub fn valets_choice(night: Night, car: Int) -> Int? {
  best = try useful_options(night, car).min_by(option => {
    space = night.spaces()[option.space]
    depth = if space.kind == :stall {
      (space.node.x - lot.aisle_middle).abs()
    } else {
      space.node.y
    }

    (Int(space.kind), -depth)
  })

  best.space
}

// Makes every choice that can be made now. The limit is for two jams that undo each other's work.
pub fn leave_it_to_the_valets(edit night: Night) {
  for _ in 0..night.guests.size {
    car = most_pressing(night) else return
    space = valets_choice(night, car) else return
    _ = night.park(car, space)
  }
}
