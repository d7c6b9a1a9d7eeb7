// The banquet hall with its roof off, and the terrace in front of it.
import math { tau }
import ../rules/box { Point }
import ../rules/strolls { hall_door }

const table_xs = [2480, 3240, 2080, 3640, 1680, 1280]
const table_y = 250
const seats_at_a_table = 6

// The guest's chair. The tables nearest the door fill first.
pub fn seat_of(guest: Int) -> Point {
  angle = tau * F64(guest % seats_at_a_table) / F64(seats_at_a_table)
  Point {
    x: table_xs[guest / seats_at_a_table] + (angle.sin() * 132.0).to_int_clamped(),
    y: table_y + (angle.cos() * 132.0).to_int_clamped(),
  }
}

pub view Hall(is_cake_cut: Bool, is_band_playing: Bool) {
  <pattern id="parquet" width="120" height="120" patternUnits="userSpaceOnUse">
    <rect fill="#c08f58" width="120" height="120"/>
    <path fill="#b6834d" d="M 0 0 h 60 v 120 h 60 v -60 h -120 Z"/>
  </pattern>
  <rect
    fill="url(#parquet)"
    stroke="#2b2229"
    stroke-width="44"
    x="1020"
    y="-60"
    width="4180"
    height="570"
  />
  <path class="windows" d="M 1130 510 H 2600 M 3120 510 H 5120"/>
  <rect fill="#a3242f" x={hall_door.x - 120} y="300" width="240" height="470"/>
  <path class="ropes" d="M {hall_door.x - 120} 530 v 240 M {hall_door.x + 120} 530 v 240"/>
  for seat in 0..table_xs.size * seats_at_a_table {
    <circle fill="#7c4a2d" cx={seat_of(seat).x} cy={seat_of(seat).y} r="30"/>
  }
  for x in table_xs {
    <circle fill="#fbf3e2" stroke="#0002" stroke-width="10" cx={x} cy={table_y} r="92"/>
    <circle fill="#f2b544" stroke="#ffd98a88" stroke-width="26" cx={x} cy={table_y} r="12"/>
  }
  <Cake is_cut={is_cake_cut}/>
  <DanceFloor is_lit={is_band_playing}/>
}

view Cake(is_cut: Bool) {
  <g transform="translate({hall_door.x} 130)">
    <rect fill="#fbf3e2" x="-130" y="-80" width="260" height="160" rx="14"/>
    <circle fill="#f2a7bb" stroke="#d9738f" stroke-width="8" r="62"/>
    <circle fill="#fff0f3" r="34"/>
    if is_cut { <path fill="#fbf3e2" d="M 0 0 L 72 10 L 60 74 H -30 Z"/> }
  </g>
}

view DanceFloor(is_lit: Bool) {
  for tile in 0..18 {
    <rect
      fill={
        if is_lit {
          "hsl({tile * 100 % 360} 42% 58%)"
        } else {
          "hsl(25 30% {30 + (tile + tile / 6) % 2 * 40}%)"
        }
      }
      x={3960 + tile % 6 * 120}
      y={70 + tile / 6 * 120}
      width="116"
      height="116"
    />
  }
  <rect fill="#4a2b3c" x="4780" y="20" width="398" height="450"/>
  for (x, y, radius) in [(5040, 250, 52), (4970, 180, 34), (4970, 320, 34)] key y {
    <circle fill="#efe6d4" stroke="#c9a24a" stroke-width="10" cx={x} cy={y} r={radius}/>
  }
  <path fill="#17141a" d="M 4820 50 h 170 q 0 70 -70 70 t -60 50 h -40 Z"/>
}
