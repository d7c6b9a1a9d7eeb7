// A car from above, and where to put it.
import ../rules/box { Box }
import ../rules/guests { Car }
import ../rules/shapes { shape_of }
import ../rules/traffic { Traffic }

pub type Motion = still | forward | backward

pub data Placement { x: F64, y: F64, degrees: F64, motion: Motion }

pub fn Placement.transform(self) -> Text {
  "translate({@x.to_fixed(0)} {@y.to_fixed(0)}) rotate({@degrees.to_fixed(1)})"
}

// Poses are a second apart, and a frame usually falls between two of them.
pub fn placement_at(traffic: Traffic, car: Int, time: F64) -> Placement? {
  second = time.to_int_clamped()
  from = try traffic.pose_of(car, second)
  blend(from, traffic.pose_of(car, second + 1) else from, time - F64(second))
}

pub fn placed_at(pose: Box) -> Placement { blend(pose, pose, 0.0) }

fn blend(from: Box, to: Box, part: F64) -> Placement {
  (east, south) = (between(from.ahead.x, to.ahead.x, part), between(from.ahead.y, to.ahead.y, part))
  Placement {
    x: between(from.center.x, to.center.x, part),
    y: between(from.center.y, to.center.y, part),
    degrees: south.atan2(east).to_degrees(),
    motion: motion_between(from, to),
  }
}

fn between(from: Int, to: Int, part: F64) -> F64 { F64(from) + F64(to - from) * part }

fn motion_between(from: Box, to: Box) -> Motion {
  progress = to.center.dot(from.ahead) - from.center.dot(from.ahead)
  if progress == 0 { :still } else if progress > 0 { :forward } else { :backward }
}

// A car is drawn at the origin, facing east.
fn outline(back: Int, front: Int) -> Text {
  "M {back + 36} -80 H {front - 76} Q {front} -80 {front} -26 V 26 Q {front} 80 {front - 76} 80"
    + " H {back + 36} Q {back} 80 {back} 44 V -44 Q {back} -80 {back + 36} -80"
}

pub view Headlights() {
  <linearGradient id="beam">
    <stop offset="0" stop-color="#fff3c8" stop-opacity="0.5"/>
    <stop offset="1" stop-color="#fff3c8" stop-opacity="0"/>
  </linearGradient>
}

pub view CarBody(car: Car, motion: Motion = :still) {
  shape = shape_of(car.model)
  (back, front) = (shape.back, shape.front)

  if motion != :still {
    <path class="beam" fill="url(#beam)" d="M {front - 16} -66 l 480 -110 v 352 l -480 -110 Z"/>
  }
  <path class="shadow" d={outline(back, front)}/>
  <rect fill={car.paint.color} x={shape.glass.1 - 44} y="-88" width="20" height="176" rx="8"/>
  <path class="body" fill={car.paint.color} d={outline(back, front)}/>
  <path
    class="creases"
    d="M {shape.glass.1 + 8} -44 L {front - 26} -32 M {shape.glass.1 + 8} 44 L {front - 26} 32"
  />
  <rect
    class="glass"
    x={shape.glass.0}
    y="-68"
    width={shape.glass.1 - shape.glass.0}
    height="136"
    rx="34"
  />
  <Top car={car} from={shape.roof.0} to={shape.roof.1}/>
  <path class="headlamps" d="M {front - 30} -62 l 16 18 M {front - 30} 62 l 16 -18"/>
  <path class="tail-lamps {motion.name}" d="M {back + 8} -58 v 24 M {back + 8} 58 v -24"/>
}

view Top(car: Car, from: Int, to: Int) {
  if car.model == :convertible {
    <rect fill="#5b3a26" x={from} y="-62" width={to - from} height="124" rx="22"/>
    for y in [-54, 8] {
      <rect fill="#d9b384" x="-40" y={y} width="62" height="46" rx="14"/>
      <rect fill="#d9b384" x="-110" y={y} width="48" height="46" rx="14"/>
    }
  } else {
    <rect fill={car.paint.color} x={from} y="-60" width={to - from} height="120" rx="22"/>
    <rect fill="#fff2" x={from + 10} y="-50" width={to - from - 20} height="100" rx="16"/>
  }
  if car.model == :pickup {
    <rect fill="#0007" x="-214" y="-64" width="166" height="128" rx="8"/>
    <path class="creases" d="M -204 -32 h 146 M -204 0 h 146 M -204 32 h 146"/>
  }
  if car.model == :wagon { <path class="creases" d="M -170 -44 h 210 M -170 44 h 210"/> }
}

// A car by itself, for the ticket and the desk.
pub view CarPicture(car: Car) {
  <svg class="car-picture" viewBox="-250 -110 500 220" aria-hidden="true"><CarBody car={car}/></svg>
}
