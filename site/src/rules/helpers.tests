// Nights for the rules' tests: small ones whose times a test chooses, and the game's own.
import random
import ./advice
import ./calls { calls_at }
import ./evening { Span, at }
import ./guests { Car, Guest, Occasion, guest_list }
import ./lot { Layout }
import ./night { CoffeeReply, Night }
import ./numbers { numbers_below }
import ./remarks { Remark }

const small_lot = Layout { rows: 3, west_depth: 1, east_depth: 3 }

// Each visit is when a guest arrives, and when that guest leaves, with `to_spare` seconds of the
// remark's span still to go.
pub fn night_of(visits: [(Int, Int)], layout: Layout = small_lot, to_spare: Int = 60) -> Night {
  guests = visits.map(((arrives, leaves)) => {
    remark = Remark { words: "Soon.", span: Span { from: leaves, to: leaves + to_spare } }
    Guest("Ann", Car { paint: :red, model: :sedan }, remark, arrives, 0)
  })

  Night(layout, guests, at(5, 0))
}

pub fn space_named(night: Night, name: Str) -> Int {
  night.spaces().find_where(space => space.name == name) else panic("no such space")
}

// Cars 0 to 8 fill the three deep lanes, from the back. Car 0 is in D3, and is wanted at nine.
pub fn packed_night() -> Night {
  var night = night_of(
    List.filled_by(9, car => (at(6, 5 * car), if car == 0 { at(9, 0) } else { at(11, car) }))
  )
  for car, name in ["D3", "D2", "D1", "E3", "E2", "E1", "F3", "F2", "F1"] {
    night.advance_to(at(6, 5 * car))
    if not night.park(car, space_named(night, name)) { panic("{name} can't be reached") }
  }

  night
}

// The night that `?guests=` brings, just before its doors open.
pub fn new_night(occasion: Occasion, seed: Int) -> Night {
  Night(occasion.layout, guest_list(occasion, seed), occasion.doors_open - 1)
}

// Valet's choice has been taken for every car that was offered before `time`, as it was offered.
pub fn left_to_the_valets(occasion: Occasion, seed: Int, time: Int) -> Night {
  var night = new_night(occasion, seed)
  leave_to_the_valets_until(edit night, time)
  night
}

pub fn leave_to_the_valets_until(edit night: Night, time: Int) {
  advice.leave_it_to_the_valets(edit night)
  while night.next_event() is some(next) and next < time {
    night.advance_to(next)
    advice.leave_it_to_the_valets(edit night)
  }

  night.advance_to(time)
}

pub fn spaces_of(night: Night, cars: [Int]) -> List<Text> {
  cars.map(car => night.spaces()[night.space_of(car) else panic("the car has no space")].name)
}

// Some of the cars at the dinner with guest list 7, and where the valets put them.
pub const xiang = 0     // D3
pub const mort = 3      // D2, and out at 8:11:38
pub const abara = 6     // A1
pub const chaudhry = 9  // D1
pub const farouk = 11   // F1, and out at 8:29:00

pub const mort_leaves_at = at(8, 11) + 38

// A caller at the dinner with guest list 100.
pub const fontaine = 11
pub const fontaine_would_leave_at = at(9, 4) + 8

// Orders are given as each guest comes or leaves, and at some moment in the minutes before. `check`
// gets the night as it was before and after each.
pub fn ask_at_random(
  occasion: Occasion,
  seed: Int,
  diligence: F64,
  check: fn(Night, Night),
) -> Night {
  var night = new_night(occasion, seed), rng = random.new(seed)
  while night.next_event() is some(event) {
    for time in [max(event - rng.between(1, 200), night.now), event] {
      before = copy night
      night.advance_to(time)
      if rng.chance(diligence) { advice.leave_it_to_the_valets(edit night) }
      inside = numbers_below(night.guests.size).filter(car => night.can_ask_for(car))
      soonest = inside.min_by(car => night.guests[car].leaves_at)
      match rng.below(8) {
        0 | 1 | 2 => if soonest is some(car) { expect night.ask_for(car) }
        3 => if rng.choice(inside) is some(car) { expect night.ask_for(car) }
        4 => night.cancel_request()
        5 => if night.car_in(lot.curb_space) is some(car)
            and rng.choice(night.options(car)) is some(option) {
          expect night.park(car, option.space) == option.blockers.is_empty()
        }
        else => {}
      }

      check(before, night)
    }
  }

  night.advance_to(night.last_move())
  night
}

// This player brings callers' cars up, orders them off the curb at the last moment, and offers
// coffees to anyone. `check` gets the night as it was before and after each offer.
pub fn serve_at_random(
  occasion: Occasion,
  seed: Int,
  check: fn(Night, Int, CoffeeReply, Night),
) -> Night {
  var night = new_night(occasion, seed), rng = random.new(seed)
  while night.next_event() is some(event) {
    night.advance_to(min(night.now + rng.between(20, 200), event))
    if rng.chance(0.7) { advice.leave_it_to_the_valets(edit night) }
    if rng.chance(0.3)
        and rng.choice(calls_at(night.guests, night.tickets, night.now)) is some(call) {
      _ = night.ask_for(call.car)
    }

    if night.car_in(lot.curb_space) is some(car)
        and night.guests[car].leaves_at < night.now + 90
        and advice.valets_choice(night, car) is some(space) {
      expect night.park(car, space)
    }

    for guest in 0..night.guests.size {
      if not rng.chance(if night.berths[guest] is :left_for_guest(_) { 0.8 } else { 0.04 }) {
        continue
      }

      before = copy night
      reply = night.offer_coffee(guest)
      check(before, guest, reply, night)
    }
  }

  night.advance_to(night.last_move())
  night
}

pub fn marked_for_request(night: Night) -> List<Text> {
  spaces_of(night, (night.request else panic("no car is asked for")).blockers)
}

// The second that the car's last drive ends, which has to be at the curb.
pub fn stops_at_curb(night: Night, car: Int) -> Int {
  time = night.traffic.free_from(car) - 1
  expect night.is_brought_up(car) and night.traffic.pose_of(car, time) == lot.curb.pose()
  time
}
