// The end of the night: what was earned, and a line for each guest.
import fields
import extra/data_table
import ../game
import ../rules/calls { rings_at }
import ../rules/evening { clock, minute }
import ../rules/takings {
  bonus_of, par, possible_tips, star_marks, stars, takings_at, tip_of, wait_of,
}

table verdict(star_count: Int) -> Str {
  0    => "The manager would like a word."
  1    => "Everyone got home. Eventually."
  2    => "A respectable night's parking."
  else => "They'll be asking for you by name."
}

pub view Stars(count: Int) {
  <span class="stars" role="img" aria-label="{count} of 3 stars">
    "{"★".repeat(count)}"<span class="unlit">"{"★".repeat(3 - count)}"</span>
  </span>
}

pub view Receipt() {
  live takings = takings_at(game.night, game.night.last_move())
  live par_dollars = par(game.night)
  live star_count = stars(game.occasion, @takings.total(), @par_dollars)

  <article class="receipt" aria-label="Receipt">
    <h2>{game.occasion.title}</h2>
    <Stars count={@star_count}/>
    <p class="verdict">{verdict(@star_count)}</p>
    <dl>
      <div>
        <dt>"Tips, of a possible ${possible_tips(game.night)}"</dt><dd>"${@takings.tips}"</dd>
      </div>
      <div><dt>"Ready and waiting"</dt><dd>"${@takings.bonuses}"</dd></div>
      <div><dt>"Blocking the street"</dt><dd>{charge(@takings.street_fines)}</dd></div>
      <div><dt>"Standing in the drive"</dt><dd>{charge(@takings.drive_fines)}</dd></div>
      <div><dt>"Using the fire lane"</dt><dd>{charge(@takings.fire_lane_fines)}</dd></div>
      <div><dt>"Standing at the curb"</dt><dd>{charge(@takings.curb_fines)}</dd></div>
      <div><dt>"Coffees"</dt><dd>{charge(@takings.coffees)}</dd></div>
      if @takings.paid_by_hall() > 0 {
        <div><dt>"Fines paid by the hall"</dt><dd>"+${@takings.paid_by_hall()}"</dd></div>
      }
      <div class="total"><dt>"Take-home"</dt><dd>"${@takings.total()}"</dd></div>
    </dl>
    if star_marks(game.occasion).get(@star_count) is some(mark) {
      <p class="next-star">"The next star is at ${(@par_dollars * mark).ceil_div(100)}."</p>
    }
  </article>
  <div class="again">
    <button class="primary" on.click={game.show_menu()}>"Work another night"</button>
    <button on.click={game.start_again()}>"Same guests again"</button>
  </div>
}

fn charge(dollars: Int) -> Text {
  if dollars == 0 { "$0" } else { "−${dollars}" }
}

// Times are kept as numbers, so that their columns sort properly.
data Stub {
  ticket: Int,
  name: Text,
  remark: Text,
  meant: Int,
  rang: Int?,
  coffee: Int?,
  left: Int,
  waited: Int,
  tip: Int,
  bonus: Int,
  guest: Int,
}

Stub is fields.Fields

fn stub_of(number: Int) -> Stub {
  (guest, end) = (game.night.guests[number], game.night.last_move())
  Stub {
    ticket: game.night.tickets.ticket_for(number) else panic("a guest had no ticket"),
    name: guest.name,
    remark: guest.remark.words,
    meant: guest.remark.span.from,
    rang: rings_at(game.night.guests, game.night.tickets, number),
    coffee: guest.coffee_at,
    left: guest.leaves_at,
    waited: wait_of(game.night, number, end),
    tip: tip_of(game.night, number, end),
    bonus: bonus_of(game.night, number, end),
    guest: number,
  }
}

pub view Stubs() {
  live stubs = List.filled_by(game.night.guests.size, stub_of)
  live columns = [
    data_table.column("ticket", "No.", width: 64),
    data_table.column("name", "Guest", width: 170, cell_class: "card-top"),
    data_table.column("remark", "Said", sortable: false, width: 250, cell_class: "wrap"),
    data_table.column("meant", "Meant", width: 130),
    data_table.column("rang", "Rang", width: 90),
    data_table.column("coffee", "Coffee", width: 90),
    data_table.column("left", "Left", width: 90),
    data_table.column("waited", "Waited", width: 100),
    data_table.column("tip", "Tip", width: 110),
    data_table.column("bonus", "Bonus", width: 100),
  ]
  live table = data_table.table(
    @stubs,
    stub => "{stub.ticket}",
    @columns,
    default_sort: "left",
    is_paged: false,
  )

  <section class="stubs">
    <h2>"The ticket stubs"</h2>
    <data_table.Table table={@table} label="Ticket stubs">
      view cell(stub, field) {
        guest = game.night.guests[stub.guest]
        match field {
          "meant" => "{guest.remark.span.words()}"
          "rang" => if stub.rang is some(time) { "{clock(time)}" } else { "—" }
          "coffee" => if stub.coffee is some(time) { "{clock(time)}" } else { "—" }
          "left" => "{clock(stub.left)}"
          "waited" => "{stub.waited / minute} min"
          "tip" => <span class.short={stub.tip < guest.car.model.whole_tip}>
            "${stub.tip} of ${guest.car.model.whole_tip}"
          </span>
          "bonus" => if stub.bonus > 0 { "${stub.bonus}" } else { "—" }
          else => "{@table.cell_text(stub, field)}"
        }
      }
    </data_table.Table>
  </section>
}
