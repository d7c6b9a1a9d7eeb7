// A phone's crop leaves out the street, so a sign at that edge says what's in it.
import ../game
import ../rules/lot
import ../rules/night { Night }
import ../rules/numbers { numbers_below }
import ../rules/takings { has_tipped }
import ./car_status { is_blocker, is_wanted }

// This counts the cars that are still rolling up it, and those further down than the picture shows.
fn cars_in_street(night: Night, time: Int) -> List<Int> {
  numbers_below(night.guests.size).filter(car => if night.traffic.pose_of(car, time) is some(pose) {
    lot.is_in_street(pose)
  } else {
    night.guests[car].arrives_at <= time and not has_tipped(night, car, time)
  })
}

pub view StreetSign() {
  live cars = cars_in_street(game.night, game.second)
  live has_wanted = @cars.any(is_wanted)
  live has_blocker = @cars.any(is_blocker)

  if not @cars.is_empty() {
    <div class="street-sign">
      <p><span aria-hidden="true">"← "</span><b>"{@cars.size}"</b>" in the street"</p>
      if @has_wanted or @has_blocker {
        <ul>
          if @has_wanted { <li class="wanted">"WANTED"</li> }
          if @has_blocker { <li class="blocker" aria-label="In the way">"✕"</li> }
        </ul>
      }
    </div>
  }
}
