// The valets' desk, beside the lot: the ticket in hand, who is waiting, and who is doing what.
import ../game
import ../rules/calls { Call }
import ../rules/crew { Valet }
import ../rules/evening { clock, minute }
import ../rules/lot
import ../rules/night { CoffeeReply, Jam }
import ../rules/numbers { numbers_below }
import ../rules/takings { has_tipped, tip_of, wait_of }
import ./car_names { car_list }
import ./cars { CarPicture }
import ./ticket { Ticket }

pub view Desk() {
  if game.hand is some(hand) {
    <Ticket hand={hand}/>
  } else if game.has_blocked_car {
    <p class="lull">
      "There's nowhere to put the marked cars. Shuffle others to make room, or wait."
    </p>
  } else if game.has_unanswered_call {
    <p class="lull">
      "A guest has rung down. To earn the bonus, have the car waiting at the curb."
    </p>
  } else {
    <p class="lull">"Nothing needs you just now. To get ahead, click a parked car and move it."</p>
  }
  <Calls/>
  if game.night.request is some(request) { <Request request={request}/> }
  <LeftForGuests/>
  <WaitingGuests/>
  <Line/>
  <section aria-label="Valets">
    <h2>"Valets"</h2>
    <ul class="valets">
      for valet in game.night.valets key valet.name {
        <li><b>{valet.name}</b>" {doing(valet)}{backlog(valet)}"</li>
      }
    </ul>
  </section>
}

fn doing(valet: Valet) -> Text {
  match valet.activity(game.second) {
    :resting => "is free"
    :returning => "is jogging back"
    :running_to(job) => "is getting {car_list([job.car])}"
    :driving(job) => if job.space == lot.curb_space {
      "is bringing up {car_list([job.car])}"
    } else if job.space is some(space) {
      "is parking in {game.night.spaces()[space].name}"
    } else {
      "is driving to the curb"
    }
  }
}

fn backlog(valet: Valet) -> Text {
  if valet.busy_until(game.second) is some(end) { ", busy until {clock(end)}" } else { "" }
}

// These come below the ticket, so that a call doesn't move its buttons under the pointer.
view Calls() {
  if not game.standing_calls.is_empty() {
    <section aria-label="Calls">
      <h2>"Calls"</h2>
      <ul class="calls">
        for call in game.standing_calls key call.car { <Caller call={call}/> }
      </ul>
    </section>
  }
}

view Caller(call: Call) {
  var reply: CoffeeReply? = none
  live guest = game.night.guests[call.car]

  // The row takes the focus when its Coffee button goes, so that the keyboard keeps its place.
  <li tabindex="-1">
    <button
      class="plain caller"
      aria-disabled={not game.can_pick(call.car)}
      on.click={game.pick(call.car)}
    >
      <CarPicture car={@guest.car}/>
      <span><b>{@guest.name}</b>" "<small>{whereabouts_of(call.car)}</small></span>
      " "
      <b class="named">{clock(call.named)}</b>
    </button>
    if @guest.has_had_coffee(game.second) {
      <small class="having-coffee" role="status">"Having coffee"</small>
    } else {
      <button
        class="small coffee"
        aria-label="Coffee for {@guest.name}"
        on.click={@reply = game.offer_coffee(call.car)}
      >
        "Coffee"
      </button>
    }
    if @reply is some(reply) and refusal(reply) is some(words) {
      <small class="no-coffee" role="status">{words}</small>
    }
  </li>
}

table refusal(reply: CoffeeReply) -> Str? {
  :cannot_stay            => "“No coffee, thank you. I can't stay that long.”"
  :curb_is_needed         => "“No coffee, thank you. There's a car coming up behind mine.”"
  :taken or :not_on_offer => none
}

fn whereabouts_of(car: Int) -> Text {
  if game.night.berths[car] is :left_for_guest(_) { return "Left at the curb" }
  space = game.night.space_of(car) else return "In line"
  place = game.night.spaces()[space]
  if not game.can_pick(car) { return "On its way to {place.name}" }
  if place.kind is :stand | :curb { "At {place.name}" } else { "In {place.name}" }
}

view Request(request: Jam) {
  live guest = game.night.guests[request.car]

  <section aria-label="Asked for">
    <h2>"Asked for"</h2>
    <div class="request">
      <CarPicture car={@guest.car}/>
      <div>
        <b>"{@guest.name}'s {@guest.car.words()}"</b>
        <small>
          if request.blockers.is_empty() {
            "Guests outside come first"
          } else {
            "Blocked by {blockers_words(request.blockers)}"
          }
        </small>
        <button class="small" on.click={game.leave_parked()}>"Leave it parked"</button>
      </div>
    </div>
  </section>
}

// This says why an order to park a car again hasn't moved it.
view LeftForGuests() {
  for car, berth in game.night.berths key car {
    if berth is :left_for_guest(_) {
      <p class="left-for-guest" role="status">
        "{game.night.guests[car].name} will be out before a valet can move {car_list([car])} off the curb, so it's left there."
      </p>
    }
  }
}

view WaitingGuests() {
  live waiting = numbers_below(game.night.guests.size)
    .filter(
      guest => game.night.guests[guest].has_left(game.second)
        and not has_tipped(game.night, guest, game.second)
    )
    .sorted_by(guest => game.night.guests[guest].leaves_at)

  if not @waiting.is_empty() {
    <section aria-label="At the curb">
      <h2>"At the curb"</h2>
      <ul class="waiting">
        for guest in @waiting { <WaitingGuest guest={guest}/> }
      </ul>
    </section>
  }
}

view WaitingGuest(guest: Int) {
  live jam = game.night.jams.first_where(jam => jam.car == guest)
  live minutes = wait_of(game.night, guest, game.second) / minute

  <li class.jammed={@jam is not none}>
    <CarPicture car={game.night.guests[guest].car}/>
    <div>
      <b>{game.night.guests[guest].name}</b>
      <small>
        if @jam is some(jam) {
          "Blocked by {blockers_words(jam.blockers)}"
        } else if game.night.handed_over_at(guest) is some(due) {
          "On its way, due {clock(due)}"
        }
      </small>
    </div>
    <div class="meter">
      <b>"${tip_of(game.night, guest, game.second)}"</b>
      <small>"{@minutes} min"</small>
    </div>
  </li>
}

fn blockers_words(cars: [Int]) -> Text {
  if cars.size > 2 { "{cars.size} cars" } else { car_list(cars) }
}

const remarks_overheard = 2

// Hearing the next remarks early lets the player save a space.
view Line() {
  live behind = game.night.line().filter(car => car != game.hand?.car)

  if not @behind.is_empty() {
    <section aria-label="In line">
      <h2>"In line: {@behind.size}"</h2>
      <ul class="line">
        for car in @behind[..min(@behind.size, remarks_overheard)] {
          <li>
            <CarPicture car={game.night.guests[car].car}/>
            <q>{game.night.guests[car].remark.words}</q>
          </li>
        }
      </ul>
    </section>
  }
}
