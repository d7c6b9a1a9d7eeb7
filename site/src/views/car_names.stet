// Cars as a sentence names them.
import ../game

// "the red sedan, the blue wagon and the gold pickup"
pub fn car_list(cars: [Int]) -> Text {
  names = cars.map(car => "the {game.night.guests[car].car.words()}")
  if names.size < 2 { return names.join("") }
  "{names[..names.size - 1].join(", ")} and {names[names.size - 1]}"
}
