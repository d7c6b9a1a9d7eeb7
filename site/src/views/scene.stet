// The view from overhead. What seldom changes has a layer of its own, so that a moving car doesn't
// make the browser paint the garden again.
import ../game
import ../rules/evening { Highlight, at }
import ../rules/lot
import ./cars { CarBody, Headlights, placement_at }
import ./grounds { Ground, Markings, Nightfall, height, width }
import ./hall { Hall }
import ./paths { Paths }
import ./people { People }
import ./replay { Trails }
import ./spaces { Spaces }
import ./street { StreetSign }
import ./tags { Tags }

pub view Scene() {
  live dusk = F64(game.second - at(6, 0)) / F64(at(8, 0) - at(6, 0))
  live darkness = (@dusk.clamp(0.0, 1.0) * 40.0).round() / 40.0

  // The crop in layouts.css shows only these columns of cells, which have all the spaces in them.
  live first_column = min(game.night.layout.lanes().left, 9) - 1
  live columns = max(game.night.layout.lanes().right, 37) + 1 - @first_column

  <div
    class="scene"
    style.--columns={@columns}
    style.--first-column={@first_column}
    style.--all-columns={lot.width}
  >
    <svg viewBox="0 0 {width} {height}" aria-hidden="true">
      <Ground layout={game.night.layout}/>
      <Nightfall layout={game.night.layout} darkness={@darkness}/>
      <Markings layout={game.night.layout}/>
      <Hall
        is_cake_cut={game.second >= Highlight.cake.time}
        is_band_playing={Highlight.band.time <= game.second < Highlight.lights_up.time}
      />
    </svg>
    <svg class="action" viewBox="0 0 {width} {height}" role="group" aria-label="The lot">
      <Headlights/>
      if game.phase == :replay { <Trails/> }
      if game.phase == :playing { <Spaces/> }
      for car in 0..game.night.guests.size { <Vehicle car={car}/> }
      <Paths/>
      <People/>
      <Tags/>
    </svg>
    <StreetSign/>
    if game.phase == :playing and game.is_paused {
      <p class="caption">"Paused. You can still give orders."</p>
    } else if game.is_waiting_for_first_choice {
      <p class="caption">"Click a green space. The clock will wait for this first one."</p>
    }
  </div>
}

view Vehicle(car: Int) {
  live placement = placement_at(game.night.traffic, car, game.time)

  if @placement is some(at) {
    <g class="car" data-ticket={game.night.tickets.ticket_for(car)} transform={at.transform()}>
      <CarBody car={game.night.guests[car].car} motion={at.motion}/>
    </g>
  }
}
