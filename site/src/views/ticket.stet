// The ticket for the car in hand, with its owner's remark and what to do about it.
import ../game
import ../rules/advice
import ../rules/calls { will_ring }
import ../rules/evening { clock }
import ../rules/hand { Hand }
import ../rules/lot
import ./car_names { car_list }
import ./car_status { is_time_known, named_time }
import ./cars { CarPicture }

pub view Ticket(hand: Hand) {
  live guest = game.night.guests[hand.car]
  live number = game.night.tickets.ticket_for(hand.car) else panic("a car in hand has no ticket")
  live can_delegate = advice.valets_choice(game.night, hand.car) is not none

  <article class="ticket" aria-label="Ticket" key={hand.car}>
    <header>
      <div>
        <span class="serial">"No. {@number.zero_pad(3)}"</span>
        if named_time(hand.car) is some(named) {
          <span class="stamp">"Rang for {clock(named)}"</span>
        } else if will_ring(game.night.tickets, hand.car) {
          <span class="stamp">"Will ring down"</span>
        }
        <h2>{@guest.name}</h2>
        <small>"{@guest.car.words()}, tips up to ${@guest.car.model.whole_tip}"</small>
      </div>
      <CarPicture car={@guest.car}/>
    </header>
    <blockquote>"“{@guest.remark.words}”"</blockquote>
    if is_time_known(hand.car) { <p class="pencil">"Leaves {@guest.remark.span.words()}"</p> }
    <footer>
      <p role="status" class.refused={refusal(hand) is not none}>
        {refusal(hand) else instruction(hand)}
      </p>
      <div class="row">
        <button class="small" disabled={not @can_delegate} on.click={game.let_valet_choose()}>
          "Valet's choice"
        </button>
        if game.can_bring_up {
          <button
            class="small"
            data-tip="Have it waiting at the curb"
            data-tip-keys="B"
            on.click={game.bring_up()}
          >
            "Bring it up"
          </button>
        }
        if hand.is_picked {
          <button class="small" on.click={game.put_down()}>"Never mind"</button>
        }
      </div>
    </footer>
  </article>
}

fn instruction(hand: Hand) -> Text {
  if not hand.has_somewhere_to_go() { return "It can't get to any space. Move another car first." }
  if advice.useful_options(game.night, hand.car).is_empty() {
    return "Every space that it can get to is in a wanted car's way. Make room, or wait for some."
  }

  if game.night.jams.first_where(jam => jam.blockers.has(hand.car)) is some(jam) {
    return "It's blocking {game.night.guests[jam.car].name}. Choose a space out of the way."
  }

  if game.night.request is some(request) {
    if request.car == hand.car { return "It's asked for. Giving it a space cancels that." }
    if request.blockers.has(hand.car) {
      return "It's blocking {car_list([request.car])}, which you asked for. Choose a space out of the way."
    }
  }

  if game.night.space_of(hand.car) == lot.stand_space {
    "When will they leave? Choose a space."
  } else {
    "Choose a new space for it."
  }
}

fn refusal(hand: Hand) -> Text? {
  option = try hand.option_for(try game.refused_space)
  if option.blockers.is_empty() { return none }
  "No way through to {game.night.spaces()[option.space].name}, because of {car_list(option.blockers)}."
}
