// Nights played from start to finish, by the valets or at random, and held to the brief throughout.
import codec
import random
import sha256
import ./advice { leave_it_to_the_valets }
import ./box { are_apart }
import ./calls { call_from }
import ./evening { at }
import ./guests { Occasion }
import ./helpers { ask_at_random, left_to_the_valets, new_night, serve_at_random }
import ./lot
import ./night { CoffeeReply, Night }
import ./numbers { numbers_below }
import ./strolls { whereabouts }
import ./takings { takings_at }
import ./watcher { expect_cars_where_recorded, expect_past_unchanged, expect_rules_kept }

test "everyone gets home when the night is left to the valets" {
  set_time_limit(120s)
  var night = new_night(Occasion.all[each(0..3)], each(1, 2, 3))
  while night.next_event() is some(time) {
    night.advance_to(time)
    leave_it_to_the_valets(edit night)
  }

  night.advance_to(night.last_move())
  expect_rules_kept(night)
}

fn play_at_random(occasion: Occasion, seed: Int, orders_per_event: Int) {
  var night = new_night(occasion, seed), rng = random.new(seed)
  while night.next_event() is some(time) {
    before = copy night
    night.advance_to(time)
    for _ in 0..orders_per_event {
      anyone = rng.below(night.guests.size)
      car = if rng.chance(0.7) { night.car_in(lot.stand_space) else anyone } else { anyone }
      option = rng.choice(night.options(car)) else continue
      expect night.park(car, option.space) == option.blockers.is_empty()
    }

    expect_cars_where_recorded(night)
    expect_past_unchanged(before, night)
  }

  night.advance_to(night.last_move())
  expect_rules_kept(night)
}

test "everyone gets home when the player does nothing, or sends any car anywhere" {
  set_time_limit(120s)
  seed = each(0..4)
  play_at_random(Occasion.all[seed % 3], seed, each(0, 1, 3))
}

test "everyone gets home from a dinner with any guests, when cars are sent anywhere" (seed: Int) {
  set_time_limit(120s)
  play_at_random(:dinner, seed, 3)
}

test "everyone gets home when any car is asked for at any time, whether or not the valets help" {
  set_time_limit(120s)
  seed = each(0..12)
  occasion: Occasion = if seed < 8 { :dinner } else { Occasion.all[1 + seed % 2] }
  night = ask_at_random(occasion, seed, each(0.3, 1.0), (before, after) => {
    expect_cars_where_recorded(after)
    expect_past_unchanged(before, after)
  })

  expect_rules_kept(night)
}

// Whether another car is booked to touch one that stands at the curb, between these times.
fn is_curb_needed(night: Night, car: Int, from: Int, to: Int) -> Bool {
  any other in 0..night.guests.size {
    other != car and any time in from..to {
      night.traffic.pose_of(other, time) is some(pose) and not are_apart(pose, lot.curb.pose())
    }
  }
}

// A coffee is only turned down for a reason, changes nothing if it is, and moves no car if it
// isn't.
fn expect_fair_reply(before: Night, car: Int, reply: CoffeeReply, after: Night) {
  guest = before.guests[car]
  later = guest.leaves_at + 600
  is_offered = call_from(before.guests, before.tickets, car, before.now) is not none
    and guest.coffee_at is none
  expect (reply == :not_on_offer) == not is_offered
  expect (reply == :cannot_stay) == (is_offered and not guest.remark.span.has(later))
  if reply == :curb_is_needed {
    drives_off = before.traffic.tracks[car].last()?.start else panic("the car has no drive")
    expect is_curb_needed(before, car, drives_off, later + 120)
  }

  if reply != :taken {
    expect after == before
    return
  }

  expect after.guests[car].leaves_at == later and after.valets == before.valets
  expect_cars_where_recorded(after)
  for other, legs in before.traffic.tracks {
    expect after.traffic.tracks[other].filter(leg => other != car or not leg.is_farewell)
      == legs.filter(leg => other != car or not leg.is_farewell)
    expect whereabouts(after, other, after.now) == whereabouts(before, other, after.now)
  }
}

test "everyone gets home, and each reply is fair, when anyone is offered a coffee at any time" {
  set_time_limit(240s)
  var seen = Set<(CoffeeReply, Bool, Bool)>()

  // At dinner 378, a car comes through the curb while the one before it is still driving off.
  for seed in numbers_below(12) + [378] {
    occasion: Occasion = if seed is 8..=11 { Occasion.all[1 + seed % 2] } else { :dinner }
    night = serve_at_random(occasion, seed, (before, car, reply, after) => {
      expect_fair_reply(before, car, reply, after)
      seen.add(
        (reply, before.berths[car] is :left_for_guest(_), after.berths[car] is :left_for_guest(_))
      )
    })

    expect_rules_kept(night)
  }

  // These nights have each way that it can go for a car that was left for its guest.
  expect seen.has((:taken, true, false)) and seen.has((:taken, true, true))
  expect seen.has((:curb_is_needed, true, true)) and seen.has((:cannot_stay, true, true))
}

// Every drive of the night, and what it earned.
fn fingerprint(night: Night) -> Text {
  drives = night.traffic.tracks.flat_map(
    legs => legs.map(
      leg => "{leg.start} {leg.end()} {leg.last_pose().center.x} {leg.last_pose().center.y}"
    )
  )
  takings = takings_at(night, night.now)
  "{codec.hex(sha256.sha256(drives.join(" ").bytes)[..4])} +{takings.earned()} -{takings.fines()}"
}

// The same orders have to go on giving the same night, so these values don't change.
test "six nights with no coffee have their recorded drives and takings, with requests or without" {
  set_time_limit(120s)
  expect Occasion.all.map(it => fingerprint(left_to_the_valets(it, 100, at(14, 0))))
    == ["bb36ef86 +140 -2", "10aa8649 +236 -7", "b5463c39 +211 -8"]
  expect Occasion.all.map(it => fingerprint(ask_at_random(it, 1, 0.8, (_, _) => {})))
    == ["77854ab2 +128 -19", "ff71990b +183 -66", "594fdaee +73 -251"]
}
