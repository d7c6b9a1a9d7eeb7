import random
import ./calls { Call, call_from, calls_at }
import ./evening { at }
import ./helpers {
  abara, ask_at_random, chaudhry, farouk, fontaine, leave_to_the_valets_until, left_to_the_valets,
  mort, mort_leaves_at, new_night, night_of, packed_night, serve_at_random, space_named, spaces_of,
}
import ./numbers { numbers_below }

expect [0, 6, 13, 19, 20].map(minutes => tip_after(minutes * 60, 10)) == [10, 10, 5, 1, 0]
expect [44, 45, 64, 65, 79, 80].map(total => stars(:gala, total, 100)) == [0, 1, 1, 2, 2, 3]
expect Takings { tips: 20, street_fines: 1, drive_fines: 2, fire_lane_fines: 4 }.total() == 13
expect Takings { tips: 3, street_fines: 2, fire_lane_fines: 2 }.total() == 0
expect Takings { tips: 3, bonuses: 5, street_fines: 4, curb_fines: 1 }.total() == 3
expect Takings { tips: 3, coffees: 4 }.paid_by_hall() == 1

test "a tip melts while the guest waits, and counts only once the car has come" {
  var night = packed_night()
  night.advance_to(at(9, 13))
  expect wait_of(night, 0, night.now) == 13 * 60 and tip_of(night, 0, night.now) == 5
  expect night.park(2, space_named(night, "A1")) and night.park(1, space_named(night, "B1"))
  expect takings_at(night, night.now).tips == 0

  var prompt = night_of([(at(6, 0), at(9, 0))])
  prompt.advance_to(at(11, 0))
  handed_over = prompt.handed_over_at(0) else panic("the car wasn't sent for")
  expect takings_at(prompt, handed_over - 1).tips == 0

  // The car stood at the stand from 6:20 until just after nine. Its time at the curb is free.
  expect takings_at(prompt, handed_over) == Takings { tips: 10, drive_fines: 160 / 5 }
  expect takings_at(prompt, at(11, 0)) == Takings { tips: 10, drive_fines: 160 / 5 }
}

test "the fire lane costs a dollar for each ten minutes, until the car is moved" {
  var night = night_of([(at(6, 0), at(11, 0))])
  night.advance_to(at(6, 10))
  expect night.park(0, space_named(night, "fire lane 3"))
  night.advance_to(at(6, 48))
  expect night.park(0, space_named(night, "A1"))
  expect takings_at(night, at(6, 28)) == Takings { fire_lane_fines: 1 }
  expect takings_at(night, at(10, 0)) == Takings { fire_lane_fines: 3 }
}

test "three cars fit in the drive, and each one behind them costs a dollar for five minutes" {
  var night = night_of(List.filled_by(8, car => (at(6, 10 * car), at(11, 0))))
  night.advance_to(at(7, 20))
  expect takings_at(night, at(6, 30)) == Takings { drive_fines: 2 }

  // Cars 3 to 6 take seven minutes between them to pull up, and car 7 never gets into the picture.
  expect takings_at(night, at(6, 39)).street_fines == 1
  expect takings_at(night, at(7, 20)).street_fines == (50 + 40 + 30 + 20 + 10 - 7) / 5
}

test "the drive is free for twenty minutes, and then its cars' seconds are added up" {
  var night = new_night(:dinner, 7)
  night.advance_to(at(7, 0))
  expect night.guests[..3].map(it => it.arrives_at) == [at(6, 15), at(6, 23) + 40, at(6, 35) + 13]
  expect takings_at(night, at(6, 40) - 1).drive_fines == 0
  expect takings_at(night, at(6, 40)).drive_fines == 1
  expect takings_at(night, at(7, 0)).drive_fines == (1500 + 980 + 287) / 300
  expect takings_at(night, at(7, 0)).street_fines == 15
}

test "a night whose cars are parked as they come has no fine for the drive" {
  night = left_to_the_valets(:dinner, 100, at(13, 0))
  expect night.is_over_at(night.now) and takings_at(night, night.now).drive_fines == 0
}

test "a car at the stand is fined until it moves off, though it has an order or is wanted" {
  var night = night_of([(at(6, 0), at(9, 0))])

  // This is a second short of a dollar, so the valet's run to the car makes one.
  time = at(each(6, 8), 25) - 1
  night.advance_to(time)
  before = takings_at(night, time).drive_fines
  expect night.park(0, space_named(night, "E3"))
  night.advance_to(at(11, 0))
  expect takings_at(night, night.now).drive_fines == before + 1

  var wanted = night_of([(at(6, 0), time)])
  wanted.advance_to(at(11, 0))
  expect takings_at(wanted, wanted.now).drive_fines == before + 1
}

// The rules for fines as a watcher would apply them, one second of one car at a time.
fn fine_for_second(night: Night, car: Int, time: Int) -> Str {
  (legs, since_arriving) = (night.traffic.tracks[car], time - night.guests[car].arrives_at)
  if since_arriving < 0 or legs.any(leg => leg.start <= time < leg.end()) { return "none" }
  if legs.all(leg => leg.start > time) { return "street" }
  pose = night.traffic.pose_of(car, time) else return "none"
  match (pose.center.x, pose.center.y) {
    (520, _) => "street"
    (2080 | 1560 | 1040, 1040) if since_arriving >= 20 * 60 => "drive"
    (1430 | 1950 | 3900 | 4420, 1300) => "fire lane"
    else => "none"
  }
}

test "at every second of a careless night, the fines are those that a watcher would count" {
  set_time_limit(120s)
  seed = each(0..6)
  var night = new_night(Occasion.all[seed % 3], seed), rng = random.new(seed)
  while night.next_event() is some(time) {
    night.advance_to(time)
    car = night.car_in(lot.stand_space) else continue
    if rng.chance(0.6) and rng.choice(night.options(car)) is some(option) {
      _ = night.park(car, option.space)
    }
  }

  var in_street = 0, in_drive = 0, in_fire_lane = 0
  for time in at(5, 0)..night.last_move() + 60 {
    fines = takings_at(night, time)
    expect (fines.street_fines, fines.drive_fines, fines.fire_lane_fines)
      == (in_street / 300, in_drive / 300, in_fire_lane / 600)
    for car in 0..night.guests.size {
      match fine_for_second(night, car, time) {
        "street" => in_street += 1
        "drive" => in_drive += 1
        "fire lane" => in_fire_lane += 1
        else => {}
      }
    }
  }

  expect in_drive > 300
}

test "the seventh dinner takes home $148 with nothing asked for, and its stars count the callers" {
  night = left_to_the_valets(:dinner, 7, at(13, 0))
  takings = takings_at(night, night.now)
  expect (takings.total(), takings.bonuses, takings.curb_fines) == (148, 0, 0)
  expect (possible_tips(night), par(night)) == (167, 167 + 25)
  expect [148, 163, 164].map(total => stars(:dinner, total, par(night))) == [1, 1, 2]
}

test "the gala's stars are at $170, $246 and $302" {
  night = new_night(:gala, 7)
  expect (caller_count(night.guests), possible_tips(night)) == (11, 322)
  expect [169, 170, 245, 246, 301, 302].map(total => stars(:gala, total, par(night)))
    == [0, 1, 1, 2, 2, 3]
}

// What came in during this second.
fn given_at(night: Night, time: Int) -> (Int, Int) {
  (before, after) = (takings_at(night, time - 1), takings_at(night, time))
  (after.tips - before.tips, after.bonuses - before.bonuses)
}

test "a car that's waiting earns the whole tip and the bonus, as its guest comes out" {
  var night = left_to_the_valets(:dinner, 7, at(8, 16))
  expect night.ask_for(farouk)
  leave_to_the_valets_until(edit night, at(13, 0))
  expect given_at(night, at(8, 29)) == (10, 5) and wait_of(night, farouk, night.now) == 0
  expect takings_at(night, night.now).bonuses == 5 and takings_at(night, night.now).curb_fines == 0
}

test "a guest who didn't ring gives the bonus, if the car is waiting" {
  var night = left_to_the_valets(:dinner, 7, at(7, 58))
  expect night.ask_for(mort) and night.park(chaudhry, space_named(night, "fire lane 1"))
  night.advance_to(mort_leaves_at)
  expect given_at(night, mort_leaves_at) == (6, 5)
}

test "a car that's still on its way earns no bonus, and the wait runs until it stops" {
  var night = left_to_the_valets(:dinner, 7, at(8, 28))
  expect night.ask_for(farouk)
  stops = night.traffic.free_from(farouk) - 1
  leave_to_the_valets_until(edit night, at(13, 0))
  expect wait_of(night, farouk, night.now) == stops - at(8, 29)
  expect given_at(night, stops) == (10, 0) and takings_at(night, night.now).bonuses == 0
}

test "a car that stops in the very second earns the bonus, and one that's a second late doesn't" {
  var trial = night_of([(at(6, 0), at(11, 0))])
  trial.advance_to(at(6, 10))
  expect trial.ask_for(0)
  late = each(-1, 0, 1)
  var night = night_of([(at(6, 0), trial.last_move() - 1 - late)])
  night.advance_to(at(6, 10))
  expect night.ask_for(0)
  night.advance_to(at(7, 0))
  expect wait_of(night, 0, night.now) == max(late, 0)
  expect takings_at(night, night.now) == Takings { tips: 10, bonuses: if late > 0 { 0 } else { 5 } }
}

test "the curb's first dollar comes fifteen minutes after a car stops there" {
  var night = left_to_the_valets(:dinner, 7, at(7, 50))
  expect night.ask_for(abara)
  stops = night.traffic.free_from(abara) - 1
  leave_to_the_valets_until(edit night, at(13, 0))
  expect [899, 900].map(it => takings_at(night, stops + it).curb_fines) == [0, 1]
  expect takings_at(night, night.now).drive_fines == 0
}

test "a car's free minutes at the curb last the night, and its fine stops when its guest is out" {
  var night = night_of([(at(6, 0), at(9, 0))])
  night.advance_to(at(6, 10))
  expect night.ask_for(0)
  night.advance_to(at(6, 30))
  expect night.park(0, space_named(night, "A1"))
  night.advance_to(at(8, 0))
  expect night.ask_for(0)
  stops = night.last_move() - 1
  night.advance_to(at(11, 0))
  [_, up, back, ..] = night.traffic.tracks[0] else panic("the car wasn't parked again")
  seconds = (back.start - up.end()) + (at(9, 0) - stops)
  expect takings_at(night, night.now).curb_fines == (seconds - 600) / 300
}

test "at every second of a night of bets, the curb's fine and the bonuses are a watcher's" {
  set_time_limit(120s)
  (overstayed, bonuses) = watch_the_curb(ask_at_random(:dinner, each(0..4), 0.8, (_, _) => {}))
  expect overstayed > 300 and bonuses > 0
}

// Holds the takings to a watcher's at every second, and returns the seconds fined and the bonuses.
fn watch_the_curb(night: Night) -> (Int, Int) {
  var stood = night.guests.map(_ => 0), overstayed = 0, bonuses = 0
  for time in at(6, 0)..night.last_move() + 60 {
    standing = numbers_below(stood.size).filter(
      car => night.traffic.pose_of(car, time) == lot.curb.pose()
        and not night.traffic.tracks[car].any(
          leg => leg.start <= time < leg.end() and not leg.is_farewell
        )
    )
    bonuses += 5 * standing.count(car => night.guests[car].leaves_at == time)
    takings = takings_at(night, time)
    expect (takings.curb_fines, takings.bonuses) == (overstayed / 300, bonuses)
    for car in standing.filter(car => time < night.guests[car].leaves_at) {
      stood[car] += 1
      if stood[car] > 600 { overstayed += 1 }
    }
  }

  (overstayed, bonuses)
}

test "on a night of coffees, the curb's fine and the bonuses are a watcher's, and each costs $2 once" {
  set_time_limit(120s)
  var watched = List<(Int, Int)>()
  for seed in 0..3 {
    var taken_at = List<Int>()
    night = serve_at_random(:dinner, seed, (before, _, reply, _) => {
      if reply == :taken { taken_at.push(before.now) }
    })

    watched.push(watch_the_curb(night))
    expect not taken_at.is_empty()
    for time in taken_at.flat_map(it => [it - 1, it]) + [night.now] {
      expect takings_at(night, time).coffees == 2 * taken_at.count(it => it <= time)
    }
  }

  expect watched.any(((overstayed, bonuses)) => overstayed > 300 and bonuses > 0)
}

// The takings, once the rest of the night has been left to the valets.
fn finish(edit night: Night) -> Takings {
  leave_to_the_valets_until(edit night, at(13, 0))
  takings_at(night, night.now)
}

test "the hundredth dinner takes home $138, or $136 with a coffee for Mr. Fontaine" {
  var night = left_to_the_valets(:dinner, 100, at(8, 50))
  has_coffee = each(false, true)
  if has_coffee { expect night.offer_coffee(fontaine) == :taken }
  takings = finish(edit night)
  expect (takings.coffees, takings.total()) == if has_coffee { (2, 136) } else { (0, 138) }
}

test "at the fifteenth gala, Capt. Vance's car stops at the curb at 9:19:32, and the take-home is $94" {
  set_time_limit(120s)
  var night = left_to_the_valets(:gala, 15, at(8, 50))
  vance = night.guests.find_where(guest => guest.name == "Capt. Vance") else panic("he didn't come")
  expect night.handed_over_at(vance) == at(9, 19) + 32
  expect finish(edit night).total() == 94
  expect night.traffic.pose_of(vance, at(9, 19) + 31) != lot.curb.pose()
  expect night.traffic.pose_of(vance, at(9, 19) + 32) == lot.curb.pose()
}

test "Mrs. Ivanova's coffee puts her call after Mr. Thackeray's, and her tip goes from $7 to $10" {
  var night = left_to_the_valets(:dinner, 100, at(7, 53))
  [hers, his] =
    calls_at(night.guests, night.tickets, night.now) else panic("there aren't two calls")
  expect [hers, his].map(call => (night.guests[call.car].name, call.named))
    == [("Mrs. Ivanova", at(8, 0)), ("Mr. Thackeray", at(8, 7))]
  var without = copy night
  expect night.offer_coffee(hers.car) == :taken
  expect calls_at(night.guests, night.tickets, night.now)
    == [his, Call { car: hers.car, named: at(8, 10) }]

  _ = finish(edit night)
  _ = finish(edit without)
  expect night.guests[hers.car].leaves_at == at(8, 10) + 50
  expect (tip_of(without, hers.car, at(13, 0)), tip_of(night, hers.car, at(13, 0))) == (7, 10)
}

test "a coffee gives Mr. Fontaine's car the time to earn its bonus" {
  var night = left_to_the_valets(:dinner, 100, at(9, 2))
  has_coffee = each(false, true)
  if has_coffee { expect night.offer_coffee(fontaine) == :taken }
  expect spaces_of(night, [fontaine]) == ["B1"] and night.ask_for(fontaine)
  expect night.traffic.free_from(fontaine) - 1 == at(9, 8) + 8
  takings = finish(edit night)
  expect takings.bonuses == if has_coffee { 5 } else { 0 }
  if has_coffee {
    expect given_at(night, at(9, 14) + 8) == (8, 5) and takings.total() == 141
  }
}

test "Uncle Mort's car stands at the curb through his coffee, is fined for it, and earns one bonus" {
  var night = left_to_the_valets(:dinner, 5, at(10, 7))
  car = night.tickets.car_for(15) else panic("there's no such ticket")
  expect night.guests[car].name == "Uncle Mort"
    and call_from(night.guests, night.tickets, car, night.now)?.named == at(10, 21)
  expect night.ask_for(car) and night.traffic.free_from(car) - 1 == at(10, 13) + 40
  leave_to_the_valets_until(edit night, at(10, 15))
  expect night.offer_coffee(car) == :taken

  takings = finish(edit night)
  out = at(10, 31) + 40
  expect every time in at(10, 13) + 40..out + 1 {
    night.traffic.pose_of(car, time) == lot.curb.pose()
  }

  expect given_at(night, out) == (15, 5)
  expect (takings.bonuses, takings.curb_fines, takings.coffees, takings.total()) == (5, 1, 2, 167)
}
