// The top of the page: the clock, the evening's program, the takings and the clock's controls.
import icons { Icon }
import widgets/dialog
import ../game
import ../rules/evening { Highlight, Span, at, clock }
import ../rules/takings { takings_at }
import ./car_status { is_time_known }
import ./hues { hue_of }

// Nobody leaves before eight, so the hours up to then are squeezed into a fifth of the strip.
fn percent(time: Int) -> F64 {
  arrivals = Span { from: game.occasion.doors_open, to: at(8, 0) }
  departures = Span { from: at(8, 0), to: at(12, 0) }
  (20.0 * share(arrivals, time) + 80.0 * share(departures, time)).round_to(1)
}

fn share(span: Span, time: Int) -> F64 {
  (F64(time - span.from) / F64(span.to - span.from)).clamp(0.0, 1.0)
}

pub view Masthead() {
  <header class="masthead">
    <hgroup>
      <h1>"The Valet's Packed Lot"</h1>
      <p role="timer" aria-label="Time">{clock(game.second)}</p>
    </hgroup>
    <Program/>
  </header>
}

view Program() {
  <div class="program">
    <div class="band"></div>
    // These are the colors of the times on the cars.
    for quarter in 0..16 {
      from = at(8, 15 * quarter)
      <Stretch
        class="band"
        span={Span { from, to: at(8, 15 * quarter + 15) }}
        style.background-color="hsl({hue_of(from + 450)} 90% 76%)"
      />
    }
    if game.hand is some(hand) and is_time_known(hand.car) {
      <Stretch class="penciled" span={game.night.guests[hand.car].remark.span}/>
    }
    <ol aria-label="Program">
      for highlight in Highlight.all {
        <li style.left="{percent(highlight.time)}%">
          <b>{highlight.label}</b>" "<span>{clock(highlight.time)}</span>
        </li>
      }
    </ol>
    <div class="needle" style.left="{percent(game.second)}%"></div>
  </div>
}

view Stretch(span: Span, ...div) {
  <div
    style.left="{percent(span.from)}%"
    style.right="{(100.0 - percent(span.to)).round_to(1)}%"
    ...
  ></div>
}

pub view Till() {
  live takings = takings_at(game.night, game.second)

  <div class="till">
    <dl>
      <div><dt>"Tips"</dt><dd class="tips">"${@takings.earned()}"</dd></div>
      <div>
        <dt>"Fines"</dt>
        <dd class="fines" class.owed={@takings.fines() > 0}>"${@takings.fines()}"</dd>
      </div>
    </dl>
    if game.phase == :playing { <Controls/> }
  </div>
}

view Controls() {
  <div class="controls">
    <button
      class="icon"
      aria-label="Pause"
      data-tip="Pause"
      data-tip-keys="P"
      aria-pressed={game.is_paused}
      on.click={game.set_paused(not game.is_paused)}
    >
      <Icon name={icons.pause}/>
    </button>
    <button
      class="icon"
      aria-label="Hurry"
      data-tip="Hurry"
      data-tip-keys="H"
      aria-pressed={game.is_hurrying}
      on.click={game.toggle_hurry()}
    >
      <Icon name={icons.fast_forward}/>
    </button>
    <button class="icon" aria-label="Walk out" data-tip="Walk out" on.click={walk_out()}>
      <Icon name={icons.door_open}/>
    </button>
  </div>
}

action walk_out() {
  skip if running

  was_paused = game.is_paused
  game.set_paused(true)
  if await dialog.confirm(
    "Walk out on this night?",
    detail: "Its tips won't count.",
    accept: "Leave",
    decline: "Stay",
  ) {
    game.show_menu()
  } else {
    game.set_paused(was_paused)
  }
}
