// What's written and drawn on top of the cars. It stays upright, however they turn.
import ../game
import ../rules/evening { Span, clock, minute }
import ../rules/lot
import ./car_status { is_blocker, is_time_known, is_wanted, named_time }
import ./cars { Placement, placed_at, placement_at }
import ./hues { hue_of }

// The earliest that the owner will leave, with a plus if it could be much later.
fn shorthand(span: Span) -> Text {
  if span.to - span.from > 45 * minute { "{clock(span.from)}+" } else { clock(span.from) }
}

type Mark = plain | in_hand | wanted | asked | blocker

fn mark_of(car: Int) -> Mark {
  if game.hand?.car == car { return :in_hand }
  if is_blocker(car) { return :blocker }
  if is_wanted(car) { :wanted } else if game.night.asked_for() == car { :asked } else { :plain }
}

pub view Tags() {
  for car in 0..game.night.guests.size {
    if game.night.handed_over_at(car) is none { <Tag car={car}/> }
  }
}

view Tag(car: Int) {
  live placement = placement_at(game.night.traffic, car, game.time)
  live mark = mark_of(car)
  live destination = game.night.space_of(car) else lot.stand_space
  live has_order =
    game.second < game.night.traffic.free_from(car) and @destination != lot.stand_space
  live wears_label = not @has_order or game.night.traffic.is_standing(car, game.second)

  <g class="tag" data-ticket={game.night.tickets.ticket_for(car)}>
    if @has_order { <Reservation car={car} space={@destination}/> }
    if @placement is some(place) {
      if @mark != :plain { <Ring class="ring {@mark.name}" at={place}/> }
      if @wears_label { <Label car={car} at={place}/> }
      if is_blocker(car) { <Cross at={place}/> }
    }
  </g>
}

// The space that a car is bound for. Its label would be taken for that of any car standing there.
view Reservation(car: Int, space: Int) {
  live pose = game.night.spaces()[space].node.pose()
  live is_taken = game.night.traffic.has_other_standing_on(@pose, car, game.second)

  <Ring class="reserved" at={placed_at(@pose)}/>
  if not @is_taken {
    <g opacity="0.6"><Label car={car} at={placed_at(@pose)}/></g>
  }
}

view Ring(at: Placement, ...rect) {
  <rect transform={at.transform()} x="-250" y="-112" width="500" height="224" rx="70" .../>
}

view Label(car: Int, at: Placement) {
  span = game.night.guests[car].remark.span

  <g transform="translate({at.x.round()} {at.y.round()})">
    if is_wanted(car) {
      <rect class="label" fill="#fff" x="-150" y="-50" width="300" height="100" rx="26"/>
      <text class="call">"WANTED"</text>
    } else if game.night.asked_for() == car {
      <rect class="label asked" x="-175" y="-50" width="350" height="100" rx="26"/>
      <text class="asked">
        if named_time(car) is some(named) { "ASKED {clock(named)}" } else { "ASKED FOR" }
      </text>
    } else if named_time(car) is some(named) {
      <rect class="label rung" x="-140" y="-50" width="280" height="100" rx="50"/>
      <text class="rung">{clock(named)}</text>
    } else if is_time_known(car) {
      <rect
        class="label"
        fill="hsl({hue_of(span.middle())} 90% 76%)"
        x="-122"
        y="-50"
        width="244"
        height="100"
        rx="26"
      />
      <text>{shorthand(span)}</text>
    }
  </g>
}

view Cross(at: Placement) {
  <g class="cross" transform="translate({at.x.round() + 128.0} {at.y.round() - 76.0})">
    <circle r="50"/>
    <path d="M -19 -19 L 19 19 M 19 -19 L -19 19"/>
  </g>
}
