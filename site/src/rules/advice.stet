// Which car needs a decision next, and what a valet would do with it if left to choose. The valets
// pay no attention to remarks, so a player who does can beat them.
import ./lot
import ./night { Jam, Night, Option }

// The car that most needs a space: one that's in a waiting guest's way, or else in the way of the
// car that's asked for, or else the arrival.
pub fn most_pressing(night: Night) -> Int? {
  for jam in night.holdups() {
    movable = jam.blockers.last_where(car => valets_choice(night, car) is not none)
    if movable is not none { return movable }
  }

  arrival(night)
}

// The car at the stand, unless it's asked for. Giving it a space would cancel that.
pub fn arrival(night: Night) -> Int? {
  car = try night.car_in(lot.stand_space)
  if night.asked_for() == car { none } else { car }
}

// Whether the car would be on another's way out, in this space.
pub fn is_in_the_way(jams: [Jam], car: Int, space: Int) -> Bool {
  jams.any(jam => jam.car != car and jam.crosses.has(space))
}

// The spaces that the car can get to, and where it wouldn't hold up the guest that it's blocking or
// anyone who has waited longer. Heeding the later guests too could leave it nowhere to go.
pub fn useful_options(night: Night, car: Int) -> List<Option> {
  jams = night.holdups()
  count = 1 + (jams.find_where(jam => jam.blockers.has(car)) else jams.size - 1)
  night.options(car).filter(
    option => option.route.is_clear() and not is_in_the_way(jams[..count], car, option.space)
  )
}

// The space that's furthest in, so that no empty one gets shut off. The fire lane comes after the
// stalls and the aisle, and a space that's in anyone's way comes last.
pub fn valets_choice(night: Night, car: Int) -> Int? {
  claim result != lot.curb_space

  jams = night.holdups()
  chosen = try useful_options(night, car).min_by(option => {
    space = night.spaces()[option.space]
    depth = if space.kind == :stall {
      (space.node.x - lot.aisle_middle).abs()
    } else {
      space.node.y
    }

    (is_in_the_way(jams, car, option.space), Int(space.kind), -depth)
  })

  chosen.space
}

// Makes every choice that can be made now. The limit is for two jams that undo each other's work.
pub fn leave_it_to_the_valets(edit night: Night) {
  for _ in 0..night.guests.size {
    car = most_pressing(night) else return
    space = valets_choice(night, car) else return
    _ = night.park(car, space)
  }
}
