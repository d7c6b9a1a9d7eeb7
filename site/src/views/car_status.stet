// What the page shows to be so of each car, on the lot and in the panels alike.
import ../game
import ../rules/lot
import ../saved

// The valets pencil in the time once a car has been given a space.
pub fn is_time_known(car: Int) -> Bool {
  saved.shows_times
    or game.night.is_brought_up(car)
    or (game.night.space_of(car) else lot.stand_space) != lot.stand_space
}

// The minute that the car's guest has rung down for.
pub fn named_time(car: Int) -> Int? {
  game.standing_calls.first_where(call => call.car == car)?.named
}

pub fn is_wanted(car: Int) -> Bool { game.night.jams.any(jam => jam.car == car) }

pub fn is_blocker(car: Int) -> Bool {
  game.holdups.any(jam => jam.blockers.has(car))
    or (game.previewed is some(option) and option.blockers.has(car))
}
