// The car that the player is choosing a space for.
import ./advice
import ./night { Night, Option }

// `is_picked` is true if the player reached for this car, and false if the game offered it.
pub data Hand { car: Int, is_picked: Bool, options: List<Option> }

pub fn Hand.of(night: Night, car: Int, is_picked: Bool) -> Hand {
  Hand { car, is_picked, options: night.options(car) }
}

pub fn Hand.has_somewhere_to_go(self) -> Bool { @options.any(option => option.route.is_clear()) }

pub fn Hand.option_for(self, space: Int) -> read Option? {
  @options.first_where(option => option.space == space)
}

// The hand after the night has changed. It keeps its car for as long as that makes sense, so that a
// click that was meant for one car doesn't move another.
pub fn next_hand(night: Night, held: Hand?) -> Hand? {
  if held is some(hand) and night.space_of(hand.car) is not none {
    kept = Hand.of(night, hand.car, hand.is_picked)
    if kept.is_picked or (needs_moving(night, kept.car) and kept.has_somewhere_to_go()) {
      return kept
    }
  }

  Hand.of(night, try advice.most_pressing(night), false)
}

// The hand after a coffee, which never takes a car out of it, whatever has come to be marked.
pub fn same_hand(night: Night, held: Hand?) -> Hand? {
  claim if held is some(hand) {
    result?.car == hand.car and result?.is_picked == hand.is_picked
  }

  if held is some(hand) { Hand.of(night, hand.car, hand.is_picked) } else { next_hand(night, none) }
}

fn needs_moving(night: Night, car: Int) -> Bool {
  advice.arrival(night) == car or night.holdups().any(jam => jam.blockers.has(car))
}
