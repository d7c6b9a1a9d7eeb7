// The valets' desk, beside the lot: the ticket in hand, who is waiting, and who is doing what.
import ../game
import ../rules/crew { Valet }
import ../rules/evening { minute }
import ../rules/takings { has_tipped, tip_of, wait_of }
import ./ticket { CarPicture, Ticket, car_list }

pub view Desk() {
  if game.hand is some(hand) {
    <Ticket hand={hand}/>
  } else if not game.night.jams.is_empty() {
    <p class="lull">
      "There's nowhere to put the marked cars. Shuffle others to make room, or wait."
    </p>
  } else {
    <p class="lull">"Nothing needs you just now. To get ahead, click a parked car and move it."</p>
  }
  <Curb/>
  <Line/>
  <section aria-label="Valets">
    <h2>"Valets"</h2>
    <ul class="valets">
      for valet in game.night.valets key valet.name {
        <li><b>{valet.name}</b>" {doing(valet)}"</li>
      }
    </ul>
  </section>
}

fn doing(valet: Valet) -> Text {
  match valet.activity(game.second) {
    :resting => "is free"
    :returning => "is jogging back"
    :running_to(job) => "is getting {car_list([job.car])}"
    :driving(job) => if job.space is some(space) {
      "is parking in {game.night.spaces()[space].name}"
    } else {
      "is driving to the curb"
    }
  }
}

view Curb() {
  live waiting = List
    .filled_by(game.night.guests.size, guest => guest)
    .filter(
      guest => game.night.guests[guest].has_left(game.second)
        and not has_tipped(game.night, guest, game.second)
    )
    .sorted_by(guest => game.night.guests[guest].leaves_at)

  if not @waiting.is_empty() {
    <section aria-label="At the curb">
      <h2>"At the curb"</h2>
      <ul class="curb">
        for guest in @waiting { <Waiting guest={guest}/> }
      </ul>
    </section>
  }
}

view Waiting(guest: Int) {
  live jam = game.night.jams.first_where(jam => jam.car == guest)
  live minutes = wait_of(game.night, guest, game.second) / minute

  <li class.jammed={@jam is not none}>
    <CarPicture car={game.night.guests[guest].car}/>
    <div>
      <b>{game.night.guests[guest].name}</b>
      <small>
        if @jam is some(jam) { "Blocked by {blockers_words(jam.blockers)}" } else { "On its way" }
      </small>
    </div>
    <div class="meter">
      <b>"${tip_of(game.night, guest, game.second)}"</b>
      <small>"{@minutes} min"</small>
    </div>
  </li>
}

fn blockers_words(cars: [Int]) -> Text {
  if cars.size > 2 { "{cars.size} cars" } else { car_list(cars) }
}

const remarks_overheard = 2

// Hearing the next remarks early lets the player save a space.
view Line() {
  live behind = game.night.line().filter(car => car != game.hand?.car)

  if not @behind.is_empty() {
    <section aria-label="In line">
      <h2>"In line: {@behind.size}"</h2>
      <ul class="line">
        for car in @behind[..min(@behind.size, remarks_overheard)] {
          <li>
            <CarPicture car={game.night.guests[car].car}/>
            <q>{game.night.guests[car].remark.words}</q>
          </li>
        }
      </ul>
    </section>
  }
}
