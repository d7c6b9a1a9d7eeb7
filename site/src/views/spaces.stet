// The spaces, which are the lot's only controls. A car is picked up by the space that it's in, so
// one that's driving past can't catch a click that was meant for something else.
import ../game
import ../rules/advice
import ../rules/lot { Space }
import ./double_clicks
import ./grounds { Patch }

// What a click on a space would do. `bring_up` is the empty curb, which the lot calls the pick-up.
type Offer = nothing | open | in_the_way | cut_off | bring_up | car(Int)

fn offer_at(space: Int) -> Offer {
  if game.night.car_in(space) is some(car) {
    return if game.can_pick(car) { :car(car) } else { :nothing }
  }

  if space == lot.curb_space and game.can_bring_up { return :bring_up }
  hand = game.hand else return :nothing
  option = hand.option_for(space) else return :nothing
  if not option.route.is_clear() { return :cut_off }
  if advice.is_in_the_way(game.holdups, hand.car, space) { :in_the_way } else { :open }
}

fn label_of(offer: Offer, space: Space) -> Text {
  match offer {
    :nothing => space.name
    :open => "Park in {space.name}"
    :in_the_way => "Park in {space.name}, in the way of a wanted car"
    :cut_off => "Park in {space.name}, which is cut off"
    :bring_up => "Bring it up to {space.name}"
    :car(car) => "Move the {game.night.guests[car].car.words()} from {space.name}"
  }
}

table class_of(offer: Offer) -> Literal {
  :nothing    => "idle"
  :open       => "open"
  :in_the_way => "in-the-way"
  :cut_off    => "cut-off"
  :bring_up   => "bring-up"
  :car(_)     => "taken"
}

fn click(space: Int, event: PointerEvent) {
  if double_clicks.is_repeat(space, event) { return }
  if is_guarded(space) { double_clicks.watch_for_repeat(space, event) }
  game.choose(space)
}

// Whether a click here has its repeat dropped. That's so for one that gives an order, and for any
// at the curb, where the rule is that a quick second click does nothing, whatever the first did.
fn is_guarded(space: Int) -> Bool {
  offer_at(space) is :open | :in_the_way or space == lot.curb_space
}

pub view Spaces() {
  for number, space in game.night.spaces() key number {
    <SpaceButton number={number} space={space}/>
  }
}

view SpaceButton(number: Int, space: Space) {
  live offer = offer_at(number)
  live middle = space.node.pose().center

  <g
    class="space {class_of(@offer)}"
    role="button"
    tabindex={if @offer == :nothing { -1 } else { 0 }}
    aria-label={label_of(@offer, space)}
    aria-disabled={@offer == :nothing}
    on.click={click(number, event)}
    on.keydown.enter={if not event.repeat { game.choose(number) }}
    on.keydown.space.prevent={if not event.repeat { game.choose(number) }}
    on.pointerenter={game.point_at(number)}
    on.pointerleave={game.point_at(none)}
    on.focus={game.point_at(number)}
    on.blur={game.point_at(none)}
  >
    <Patch class="target" area={space.area()}/>
    <Patch class="glow" area={space.area()} inset={22} rx="36"/>
    if space.kind != :fire_lane and @offer is :open | :in_the_way | :cut_off {
      <text transform="translate({@middle.x} {@middle.y}) rotate({if space.kind == :aisle { -90 } else { 0 }})">
        {space.name}
      </text>
    }
  </g>
}
