// The guests and the valets, who are drawn larger than life so that they can be seen.
import ../game
import ../rules/box { Point }
import ../rules/strolls { whereabouts }
import ../rules/takings { bonus_of, has_tipped, tip_of }
import ./hall { seat_of }

const outfits: List<Literal> = [
  "#1d2438", "#2f8f83", "#7b4fb0", "#33363f", "#d9799b", "#3f73c9", "#e2c36b",
]

const hair: List<Literal> = ["#2a1b14", "#d8b26a", "#dcdcdc", "#6b3a1e", "#111"]

pub view People() {
  for guest in 0..game.night.guests.size { <Partygoer guest={guest}/> }
  for valet in game.night.valets key valet.name {
    if valet.point_at(game.second) is some(point) {
      <g class="valet" transform="translate({point.x} {point.y})">
        <circle fill="#e0362f" stroke="#ffe3a3" stroke-width="10" r="48"/>
        <text>{valet.name.first_bytes(1)}</text>
      </g>
    }
  }
}

view Partygoer(guest: Int) {
  live place = whereabouts(game.night, guest, game.second)

  match @place {
    :away => {}
    :inside => <Figure guest={guest} at={seat_of(guest)}/>
    :going_in(point) | :getting_in(point) => <Figure guest={guest} at={point}/>
    :waiting(point) => {
      <Figure guest={guest} at={point}/>
      <TipBubble guest={guest} at={point}/>
    }
  }
  <Thanks guest={guest}/>
}

view Figure(guest: Int, at: Point) {
  <g class="guest" transform="translate({at.x} {at.y})">
    <ellipse fill={outfits[guest % outfits.size]} stroke="#fff8" stroke-width="5" rx="46" ry="33"/>
    <circle fill={hair[guest % hair.size]} r="23"/>
  </g>
}

// What the tip would be if the car came now.
view TipBubble(guest: Int, at: Point) {
  live tip = tip_of(game.night, guest, game.second)
  live is_melting = @tip < game.night.guests[guest].car.model.whole_tip

  <g class="bubble" class.melting={@is_melting} transform="translate({at.x} {at.y - 112})">
    <path d="M -56 -50 h 112 q 24 0 24 24 v 52 q 0 24 -24 24 h -34 l -22 26 l -22 -26 h -34 q -24 0 -24 -24 v -52 q 0 -24 24 -24"/>
    <text>"${@tip}"</text>
  </g>
}

const seconds_of_thanks = 120

view Thanks(guest: Int) {
  live is_fresh = has_tipped(game.night, guest, game.second)
    and not has_tipped(game.night, guest, game.second - seconds_of_thanks)

  if @is_fresh {
    tipped_at = game.night.handed_over_at(guest) else panic("a guest tipped without a car")
    age = F64(game.second - tipped_at) / F64(seconds_of_thanks)
    tip = tip_of(game.night, guest, game.second) + bonus_of(game.night, guest, game.second)
    <text
      class="thanks"
      class.stingy={tip == 0}
      x="4330"
      y={(1000.0 - age * 150.0).round()}
      opacity={min(3.0 - 3.0 * age, 1.0)}
    >
      if tip == 0 { "No tip!" } else { "+${tip}" }
    </text>
  }
}
