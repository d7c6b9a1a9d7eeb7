// Lines on the pavement: where a car would go, and where one that's wanted or asked for can't yet.
import ../game
import ../rules/box { Box }
import ../rules/hand { Hand }
import ../rules/night { Option }
import ../rules/steering { Move, car_length, car_width, drive }
import ./cars { placed_at }

// The points of a polyline through the middle of the car.
pub fn trail(poses: [Box]) -> Text {
  var points = List<Text>()
  for i, pose in poses {
    if i % 4 == 0 or i + 1 == poses.size { points.push("{pose.center.x},{pose.center.y}") }
  }

  points.join(" ")
}

pub view Paths() {
  for jam in game.night.jams key jam.car { <WayOut class="wanted-way" moves={jam.moves}/> }
  if game.night.request is some(request) { <WayOut class="asked-way" moves={request.moves}/> }
  if game.previewed is some(option) { <Preview option={option}/> }
}

view WayOut(moves: List<Move>, ...polyline) {<polyline points={trail(drive(moves))} .../>}

// The outlines show all the ground that the body would sweep, nose and tail included.
view Preview(option: Option) {
  live poses = drive(option.route.moves)

  <g class="preview" class.blocked={not option.route.is_clear()}>
    for i in 0..@poses.size.ceil_div(9) { <Outline pose={@poses[i * 9]}/> }
    <polyline points={trail(@poses)}/>
  </g>
}

view Outline(pose: Box) {
  <rect
    transform={placed_at(pose).transform()}
    x={-car_length / 2}
    y={-car_width / 2}
    width={car_length}
    height={car_width}
    rx="50"
  />
}
