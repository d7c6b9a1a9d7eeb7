// A phone's crop leaves out the street, so a sign at that edge says what's in it.
import ../game
import ../rules/takings { cars_in_street }
import ./tags { is_blocker, is_wanted }

pub view StreetSign() {
  live cars = cars_in_street(game.night, game.second)
  live has_wanted = @cars.any(is_wanted)
  live has_blocker = @cars.any(is_blocker)

  if not @cars.is_empty() {
    <div class="street-sign">
      <p><span aria-hidden="true">"← "</span><b>"{@cars.size}"</b>" in the street"</p>
      if @has_wanted or @has_blocker {
        <ul>
          if @has_wanted { <li class="wanted">"WANTED"</li> }
          if @has_blocker { <li class="blocker" aria-label="In the way">"✕"</li> }
        </ul>
      }
    </div>
  }
}
