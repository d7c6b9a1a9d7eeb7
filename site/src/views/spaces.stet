// The spaces, which are the lot's only controls. A car is picked up by the space that it's in, so
// one that's driving past can't catch a click that was meant for something else.
import ../game
import ../rules/advice
import ../rules/lot { Space }
import ./grounds { Patch }

type Offer = nothing | open | in_the_way | cut_off | pick_up | car(Int)

fn offer_at(space: Int) -> Offer {
  if game.night.car_in(space) is some(car) {
    return if game.can_pick(car) { :car(car) } else { :nothing }
  }

  if space == lot.curb_space and game.can_bring_up { return :pick_up }
  hand = game.hand else return :nothing
  option = hand.option_for(space) else return :nothing
  if not option.route.is_clear() { return :cut_off }
  if advice.is_in_the_way(game.holdups, hand.car, space) { :in_the_way } else { :open }
}

fn label_of(offer: Offer, space: Space) -> Text {
  match offer {
    :nothing => space.name
    :open => "Park in {space.name}"
    :in_the_way => "Park in {space.name}, in the way of a wanted car"
    :cut_off => "Park in {space.name}, which is cut off"
    :pick_up => "Bring it up to {space.name}"
    :car(car) => "Move the {game.night.guests[car].car.words()} from {space.name}"
  }
}

table class_of(offer: Offer) -> Literal {
  :nothing    => "idle"
  :open       => "open"
  :in_the_way => "in-the-way"
  :cut_off    => "cut-off"
  :pick_up    => "pick-up"
  :car(_)     => "taken"
}

// An order puts the next car in hand at once, so the rest of a double click would be an order for
// that one. These are real milliseconds, which a pause doesn't stop.
const double_click_time = 500.0

// How many pixels a finger may slip between two taps that were meant for one spot.
const finger_slip = 16.0

data Click { space: Int, at: F64, finger: (F64, F64)? }

// The last half second's clicks that gave an order, or were on the pick-up.
var first_clicks: List<Click> = []

fn click(space: Int, event: PointerEvent) {
  finger: (F64, F64)? = if event.touch { (event.client_x, event.client_y) } else { none }
  @first_clicks.retain(first => event.time_stamp - first.at <= double_click_time)
  for first in @first_clicks {
    if first.space == space or event.click_count > 1 or are_close(first.finger, finger) { return }
  }

  if space == lot.curb_space or offer_at(space) is :open | :in_the_way {
    @first_clicks.push(Click { space, at: event.time_stamp, finger })
  }

  game.choose(space)
}

fn are_close(first: (F64, F64)?, second: (F64, F64)?) -> Bool {
  first is some(a) and second is some(b) and (a.0 - b.0).hypot(a.1 - b.1) <= finger_slip
}

pub view Spaces() {
  for number, space in game.night.spaces() key number {
    <SpaceButton number={number} space={space}/>
  }
}

view SpaceButton(number: Int, space: Space) {
  live offer = offer_at(number)
  live middle = space.node.pose().center

  <g
    class="space {class_of(@offer)}"
    role="button"
    tabindex={if @offer == :nothing { -1 } else { 0 }}
    aria-label={label_of(@offer, space)}
    aria-disabled={@offer == :nothing}
    on.click={click(number, event)}
    on.keydown.enter={if not event.repeat { game.choose(number) }}
    on.keydown.space.prevent={if not event.repeat { game.choose(number) }}
    on.pointerenter={game.point_at(number)}
    on.pointerleave={game.point_at(none)}
    on.focus={game.point_at(number)}
    on.blur={game.point_at(none)}
  >
    <Patch class="target" area={space.area()}/>
    <Patch class="glow" area={space.area()} inset={22} rx="36"/>
    if space.kind != :fire_lane and @offer is :open | :in_the_way | :cut_off {
      <text transform="translate({@middle.x} {@middle.y}) rotate({if space.kind == :aisle { -90 } else { 0 }})">
        {space.name}
      </text>
    }
  </g>
}
