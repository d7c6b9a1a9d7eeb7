// The page's state: which night is on show, what time it is there, and what the player is holding.
import router
import ./rules/advice
import ./rules/calls { calls_at }
import ./rules/evening { at }
import ./rules/guests { Occasion, guest_list }
import ./rules/hand { Hand, next_hand, same_hand }
import ./rules/lot
import ./rules/night { CoffeeReply, Night, Option }
import ./rules/takings { par, stars, takings_at }
import ./saved

// Behind the menu, the valets work a night by themselves.
pub type Phase = menu | playing | replay

// How many seconds of the evening go by in a real one.
const thinking_pace = 30.0
const driving_pace = 70.0
const idle_pace = 200.0
const hurried_pace = 320.0
const replay_pace = 480.0

// This has to be the query that layouts.css calls sideways.
const sideways_phone = "(orientation: landscape) and (max-width: 980px) and (max-height: 500px)"

const sample_occasion = Occasion.wedding
const sample_start = at(7, 20)

pub var phase = Phase.menu
pub var occasion = sample_occasion
pub var night = sample_night()

// The night is only brought up to this time when something happens, since that redraws a lot.
pub var time = F64(sample_start)
pub live second = @time.to_int_clamped()

var seed = 0

pub var hand: Hand? = none
pub var is_paused = false
pub var is_hurrying = false

// The space that the pointer or the focus is on, and the last one that couldn't be reached.
var pointed_space: Int? = none
pub var refused_space: Int? = none

// The route to draw, which is the one being pointed at, or else the one that was just refused.
pub live previewed: Option? = option_for(@pointed_space) else option_for(@refused_space)

fn option_for(space: Int?) -> Option? { (try @hand).option_for(try space) }

live next_event = @night.next_event()
live last_move = @night.last_move()
pub live standing_calls = calls_at(@night.guests, @night.tickets, @second)

pub live holdups = @night.holdups()
pub live has_blocked_car = @holdups.any(jam => not jam.blockers.is_empty())

pub live has_unanswered_call =
  @standing_calls.any(call => @night.asked_for() != call.car and not @night.is_brought_up(call.car))

live is_deciding =
  @phase == :playing and (@hand is not none or @has_blocked_car or @has_unanswered_call)

// The clock never passes an arrival or a departure that the night hasn't dealt with.
tested claim (@next_event else Int.max_value()) > @second

// The replay aside, the night never runs ahead of the clock either.
tested claim @phase == :replay or @night.now <= @second

// A newcomer gets as long as it takes to read the first ticket.
pub live is_waiting_for_first_choice = @phase == :playing
  and @night.space_of(0) == lot.stand_space
  and @second >= @night.traffic.free_from(0)
  and not @is_hurrying

fn new_night(chosen: Occasion, seed: Int) -> Night {
  Night(chosen.layout, guest_list(chosen, seed), chosen.doors_open - 1)
}

fn sample_night() -> Night {
  var sample = new_night(sample_occasion, 3)
  while sample.next_event() is some(next) and next < sample_start {
    sample.advance_to(next)
    advice.leave_it_to_the_valets(edit sample)
  }

  sample
}

pub fn show_menu() { show(:menu, sample_occasion, sample_night(), sample_start) }

// An address that ends in ?guests=12 always brings the same guests.
pub fn start(chosen: Occasion) {
  @seed = router.query("guests")?.to_int() else Random.below(1_000_000)
  @occasion = chosen
  start_again()
}

pub fn start_again() {
  show(:playing, @occasion, new_night(@occasion, @seed), @occasion.doors_open)
  catch_up()

  // The button that starts a night may be a scroll below all that's needed to play it.
  if Window.matches_media(sideways_phone) { Window.scroll("html", 0, 0) }
}

fn show(next_phase: Phase, chosen: Occasion, take shown: Night, from: Int) {
  @phase = next_phase
  @occasion = chosen
  @night = shown
  @time = F64(from)
  @hand = none
  @is_paused = false
  @is_hurrying = false
  @pointed_space = none
  @refused_space = none
}

// A night that's half played isn't saved.
task guard_the_night {
  run while @phase == :playing

  await router.ask_before_leaving("Walk out on this night? Its tips won't count.")
}

task run_clock {
  run while not @is_paused

  var last_frame = await Window.next_frame()
  loop {
    frame = await Window.next_frame()

    // A hidden tab gets no frames, so a long gap counts as a short one.
    pass_time(min(frame - last_frame, 250.0) / 1000.0 * pace())
    last_frame = frame
  }
}

fn pace() -> F64 {
  if @phase == :replay { return replay_pace }
  if @is_waiting_for_first_choice { return 0.0 }
  if @is_hurrying { return hurried_pace }
  if @is_deciding { return thinking_pace }
  if @second < @last_move { driving_pace } else { idle_pace }
}

fn pass_time(seconds: F64) {
  // Stopping at the next event keeps a fast clock from running on into a guest's wait.
  @time = min(@time + seconds, F64(@next_event else Int.max_value()))
  if @next_event == @second { catch_up() }
  if @night.is_over_at(@second) { end_night() }
}

fn end_night() {
  match @phase {
    :menu => show_menu()
    :playing => {
      dollars = takings_at(@night, @last_move).total()
      saved.record(@occasion, saved.Best { dollars, stars: stars(@occasion, dollars, par(@night)) })

      show(:replay, @occasion, @night, @occasion.doors_open)
    }
    :replay => seek(@last_move)
  }
}

pub fn seek(to: Int) {
  @time = F64(to.clamp(@occasion.doors_open, @last_move))
  @is_paused = true
}

// Playing from the end starts over.
pub fn toggle_replay() {
  if @second >= @last_move { seek(@occasion.doors_open) }
  @is_paused = not @is_paused
}

fn catch_up() {
  @night.advance_to(@second)
  if @phase == :menu {
    advice.leave_it_to_the_valets(edit @night)
  } else {
    hold(next_hand(@night, @hand))
  }
}

fn hold(take held: Hand?) {
  if held?.car != @hand?.car { @refused_space = none }
  @hand = held
}

// A car can't be picked while it's on its way to a space, so a double click doesn't undo an order.
pub fn can_pick(car: Int) -> Bool {
  space = @night.space_of(car) else return false
  space == lot.stand_space or @second >= @night.traffic.free_from(car)
}

pub fn pick(car: Int) {
  if can_pick(car) { hold(Hand.of(@night, car, true)) }
}

pub fn put_down() { hold(next_hand(@night, none)) }

pub fn point_at(space: Int?) { @pointed_space = space }

// A taken space picks up its car, or puts it down again. A free one is where to send the one in
// hand.
pub fn choose(space: Int) {
  if @night.car_in(space) is some(car) {
    if car == @hand?.car { put_down() } else { pick(car) }
  } else if space == lot.curb_space {
    bring_up()
  } else {
    park_in(space)
  }
}

// An order takes effect at the night's own time, which lags behind the clock between events. So the
// night is brought up to the clock first, or a drive could be booked in the past.
fn give_order<T>(order: fn(edit Night) -> T) -> T {
  @night.advance_to(@second)
  order(edit @night)
}

fn park_in(space: Int) {
  car = @hand?.car else return
  is_parked = give_order(it => it.park(car, space))
  @refused_space = if is_parked { none } else { space }
  if is_parked { put_down() }
}

pub live can_bring_up = @hand is some(held) and @night.can_ask_for(held.car)

pub fn bring_up() {
  car = @hand?.car else return
  if give_order(it => it.ask_for(car)) { put_down() }
}

// This books no drive and records no time, so it doesn't matter that the night lags behind.
pub fn leave_parked() {
  @night.cancel_request()
  hold(next_hand(@night, @hand))
}

pub fn offer_coffee(guest: Int) -> CoffeeReply {
  reply = give_order(it => it.offer_coffee(guest))
  hold(same_hand(@night, @hand))
  reply
}

pub fn let_valet_choose() {
  car = @hand?.car else return
  if advice.valets_choice(@night, car) is some(space) { park_in(space) }
}

pub fn set_paused(is_on: Bool) { @is_paused = is_on }

pub fn toggle_hurry() { @is_hurrying = not @is_hurrying }
