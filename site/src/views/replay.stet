// The night again, sped up. Each drive leaves a trail, as headlights do in a long exposure.
import icons { Icon }
import ../game
import ../rules/evening { clock, minute }
import ../rules/traffic { Leg }
import ./paths { trail }

const afterglow = 12 * minute

pub view Trails() {
  for car, legs in game.night.traffic.tracks key car {
    for leg in legs key leg.start { <Trail leg={leg}/> }
  }
}

view Trail(leg: Leg) {
  live seconds_driven = (game.second - leg.start + 1).clamp(0, leg.poses.size)
  live is_fresh = game.second < leg.end() + afterglow

  if @seconds_driven > 0 {
    <polyline
      class="trail"
      class.fresh={@is_fresh}
      class.homeward={leg.is_farewell}
      points={trail(leg.poses[..@seconds_driven])}
    />
  }
}

pub view ReplayControls() {
  <div class="replay">
    <button on.click={game.toggle_replay()}>
      if game.is_paused {
        <Icon name={icons.play}/>"Play the replay"
      } else {
        <Icon name={icons.pause}/>"Pause the replay"
      }
    </button>
    <input
      type="range"
      aria-label="Time in the replay"
      aria-valuetext={clock(game.second)}
      min={game.occasion.doors_open / minute}
      max={game.night.last_move().ceil_div(minute)}
      value={game.second.ceil_div(minute)}
      on.input={game.seek(value * minute)}
    />
  </div>
}
