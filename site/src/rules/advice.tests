import random
import ./box { are_apart }
import ./calls { call_from }
import ./evening { at }
import ./guests { Occasion }
import ./helpers {
  abara, ask_at_random, chaudhry, farouk, leave_to_the_valets_until, left_to_the_valets, mort,
  mort_leaves_at, new_night, night_of, packed_night, serve_at_random, space_named, spaces_of, xiang,
}
import ./night { CoffeeReply }
import ./numbers { numbers_below }
import ./strolls { hall_door, whereabouts }

test "a blocker comes before an arrival, and the outer blocker before the inner one" {
  var night = packed_night()
  expect most_pressing(night) is none
  night.advance_to(at(9, 0))
  expect most_pressing(night) == 2
  expect night.park(2, space_named(night, "A1"))
  expect most_pressing(night) == 1
  expect is_in_the_way(night.jams, 1, space_named(night, "D1"))
  expect not is_in_the_way(night.jams, 1, space_named(night, "B1"))
}

test "a blocker isn't moved into the way of a second guest, while there's anywhere else" {
  leavings = [at(9, 0), at(11, 0), at(11, 0), at(9, 1), at(11, 0), at(11, 0), at(11, 0), at(11, 0)]
  var night = night_of(List.filled_by(8, car => (at(6, car), leavings[car])))
  night.advance_to(at(7, 0))
  for car, name in ["D3", "D2", "D1", "F3", "F2", "E3", "E2", "E1"] {
    expect night.park(car, space_named(night, name))
  }

  night.advance_to(at(9, 1))
  ahead_of_second = space_named(night, "F1")
  expect useful_options(night, 2).any(option => option.space == ahead_of_second)
  expect is_in_the_way(night.jams, 2, ahead_of_second)
  expect valets_choice(night, 2) == space_named(night, "A1")
}

test "left to themselves, the valets fill a lane from the back" {
  var night = night_of([(at(6, 0), at(9, 0))])
  night.advance_to(at(6, 0))
  expect valets_choice(night, 0) == space_named(night, "D3")
}

test "Aunt Bea's car is dug out through its own lane, and the next lane is left alone" {
  var night = left_to_the_valets(:gala, 57, at(8, 21) + 37)
  [jam] = night.jams else panic("there isn't just one jam")
  expect night.guests[jam.car].name == "Aunt Bea" and spaces_of(night, [jam.car]) == ["G4"]
  expect spaces_of(night, jam.blockers) == ["G3", "G2", "G1", "aisle 4"]

  for name in ["aisle 4", "G1", "G2", "G3"] {
    car = most_pressing(night) else panic("no car is offered")
    expect spaces_of(night, [car]) == [name]
    expect night.park(car, valets_choice(night, car) else panic("it has nowhere to go"))
  }

  expect night.jams.is_empty()
}

test "Mrs. Rossi's car waits for two cars in the aisle, and not for the one across from it" {
  night = left_to_the_valets(:wedding, 33, at(8, 42) + 49)
  [jam] = night.jams else panic("there isn't just one jam")
  expect night.guests[jam.car].name == "Mrs. Rossi" and spaces_of(night, [jam.car]) == ["C1"]
  expect spaces_of(night, jam.blockers) == ["aisle 3", "aisle 1"]
}

fn marked_for_request(night: Night) -> List<Text> {
  spaces_of(night, (night.request else panic("no car is asked for")).blockers)
}

// The second that the car's last drive ends, which has to be at the curb.
fn stops_at_curb(night: Night, car: Int) -> Int {
  time = night.traffic.free_from(car) - 1
  expect night.is_brought_up(car) and night.traffic.pose_of(car, time) == lot.curb.pose()
  time
}

test "a car that's asked for is left at the curb, and its valet goes back" {
  var night = left_to_the_valets(:dinner, 7, at(8, 16))
  expect night.ask_for(farouk) and night.request is none and not night.ask_for(farouk)
  expect stops_at_curb(night, farouk) <= at(8, 23)
  expect night.valets.count(it => it.activity(at(8, 20)) is :driving(job) and job.car == farouk)
    == 1
  expect night.valets.all(valet => valet.activity(at(8, 25)) is :resting)
  leave_to_the_valets_until(edit night, at(8, 29))
  expect night.handed_over_at(farouk) == at(8, 29)
}

test "a guest who comes out while the car is on its way waits until it stops at the curb" {
  var night = left_to_the_valets(:dinner, 7, at(8, 28))
  expect night.ask_for(farouk)
  stops = stops_at_curb(night, farouk)
  expect at(8, 34) <= stops <= at(8, 36)
  leave_to_the_valets_until(edit night, at(8, 29))
  expect night.handed_over_at(farouk) == stops and night.jams.is_empty()
}

test "a blocked car that's asked for goes up by itself once its blocker has a space" {
  var night = left_to_the_valets(:dinner, 7, at(7, 58))
  expect night.ask_for(mort) and marked_for_request(night) == ["D1"]
  expect most_pressing(night) == chaudhry
  expect night.park(chaudhry, space_named(night, "fire lane 1"))
  expect night.request is none and stops_at_curb(night, mort) <= mort_leaves_at
}

test "asking for another car replaces the first, and cancelling moves nothing" {
  var night = left_to_the_valets(:dinner, 7, at(7, 58))
  before = copy night
  expect night.ask_for(mort) and night.ask_for(xiang)
  expect night.asked_for() == xiang and marked_for_request(night) == ["D2", "D1"]
  night.cancel_request()
  expect night.holdups().is_empty() and most_pressing(night) is none
  expect night.traffic == before.traffic and night.berths == before.berths
}

test "a car whose guest comes out before it sets off is an ordinary wanted car" {
  var night = left_to_the_valets(:dinner, 7, at(7, 58))
  expect night.ask_for(mort)
  night.advance_to(mort_leaves_at)
  expect night.request is none and not night.ask_for(mort)
  expect night.jams.map(jam => (jam.car, jam.blockers)) == [(mort, [chaudhry])]
}

test "a car at the curb is the first blocker offered, and stays parked once it's parked again" {
  var night = left_to_the_valets(:dinner, 7, at(7, 50))
  expect night.ask_for(abara)
  leave_to_the_valets_until(edit night, mort_leaves_at)
  expect night.jams.map(jam => (jam.car, jam.blockers)) == [(mort, [chaudhry, abara])]
  expect most_pressing(night) == abara
  leave_to_the_valets_until(edit night, at(11, 0))
  expect not night.is_brought_up(abara) and night.request is none
  expect night.traffic.tracks[abara].count(leg => leg.last_pose() == lot.curb.pose()) == 1
}

test "a car with a clear way stays put until the guests outside have been sent for" {
  var night = left_to_the_valets(:dinner, 7, mort_leaves_at)
  expect night.ask_for(farouk) and marked_for_request(night) == []
  expect spaces_of(night, [farouk]) == ["F1"] and night.traffic.free_from(farouk) < night.now
  expect night.park(chaudhry, space_named(night, "fire lane 1"))
  his_time = night.handed_over_at(mort) else panic("his car wasn't sent for")
  hers = stops_at_curb(night, farouk)
  expect hers > his_time and night.traffic.pose_of(mort, hers) != lot.curb.pose()
}

test "giving the asked-for car a space cancels the request" {
  var night = left_to_the_valets(:dinner, 7, mort_leaves_at)
  expect night.ask_for(farouk) and night.park(farouk, space_named(night, "fire lane 4"))
  leave_to_the_valets_until(edit night, at(8, 28))
  expect night.request is none and spaces_of(night, [farouk]) == ["fire lane 4"]
}

test "a waiting guest's blocker comes first, then the asked-for car's, and then an arrival" {
  var night = left_to_the_valets(:dinner, 7, at(7, 58))
  expect night.ask_for(4)
  night.advance_to(at(8, 21))
  expect night.car_in(lot.stand_space) == 14 and marked_for_request(night) == ["E1"]
  for name in ["D1", "E1", "the stand"] {
    car = most_pressing(night) else panic("no car is offered")
    expect spaces_of(night, [car]) == [name]
    expect night.park(car, valets_choice(night, car) else panic("it has nowhere to go"))
  }
}

test "the car at the curb is marked for another that's asked for, and for a guest's in the line" {
  var night = night_of([(at(6, 0), at(11, 0)), (at(6, 5), at(11, 0)), (at(6, 10), at(8, 0))])
  night.advance_to(at(7, 0))
  expect not night.ask_for(1) and night.ask_for(0) and night.ask_for(1)
  expect marked_for_request(night) == ["the curb"] and arrival(night) is none
  night.advance_to(at(8, 0))
  expect night.jams.map(jam => (jam.car, jam.blockers)) == [(2, [1, 0])]
  leave_it_to_the_valets(edit night)
  expect night.handed_over_at(2) is not none and night.request is none
}

test "a guest who finds the car at the curb gets it, though it had an order to be parked again" {
  var night = left_to_the_valets(:dinner, 7, at(8, 16))
  expect night.ask_for(farouk)
  night.advance_to(at(8, 29) - each(1, 20, 40, 50, 60, 70, 80, 120))
  is_soon = night.now >= at(8, 29) - 40
  expect night.park(farouk, space_named(night, "F1"))
  is_left = night.is_brought_up(farouk)
  expect night.handed_over_at(farouk) is none and (is_left or not is_soon)
  night.advance_to(at(8, 29))
  is_standing = night.traffic.pose_of(farouk, at(8, 29) + 2) == lot.curb.pose()
  expect (night.handed_over_at(farouk) == at(8, 29)) == is_standing and is_standing == is_left
}

test "a car that's left for its guest isn't in the way of the next, which comes after it" {
  var night = night_of([(at(6, 0), at(9, 0) + 10), (at(6, 5), at(9, 0))])
  night.advance_to(at(7, 0))
  expect night.ask_for(0) and night.park(1, space_named(night, "A1"))
  night.advance_to(at(9, 0))
  leave_it_to_the_valets(edit night)
  expect night.berths[0] == :left_for_guest(at(9, 0) + 10) and night.jams.is_empty()
  expect night.options(0) == [] and not night.ask_for(0)
  night.advance_to(at(10, 0))
  expect night.handed_over_at(0) == at(9, 0) + 10 and night.valets.sum(it => it.jobs.size) == 3
  expect_rules_kept(night)
}

// Car 2's guest has rung for ten seconds past nine. At nine it's at the curb, and an order to park
// it again has come too late. Cars 0 and 1 are in A1 and B1, and car 0 is wanted at `wanted_at`.
fn left_for_a_caller(wanted_at: Int) -> Night {
  visits = [(at(6, 0), wanted_at), (at(6, 1), at(11, 0)), (at(6, 2), at(9, 0) + 10)]
  var night = night_of(visits, to_spare: 600)
  night.advance_to(at(7, 0))
  expect night.park(0, space_named(night, "A1")) and night.park(1, space_named(night, "B1"))
  expect night.ask_for(2)
  night.advance_to(at(9, 0))
  expect night.park(2, space_named(night, "C1")) and night.berths[2] is :left_for_guest(_)
  night
}

test "a car that was left for its guest waits through a coffee, and goes home with that guest" {
  var night = left_for_a_caller(at(10, 0))
  expect night.offer_coffee(2) == :taken and spaces_of(night, [2]) == ["the curb"]
  leave_to_the_valets_until(edit night, at(12, 0))
  expect night.handed_over_at(2) == at(9, 10) + 10
  expect every time in at(9, 0)..at(9, 11) { night.traffic.pose_of(2, time) == lot.curb.pose() }
  expect_rules_kept(night)
}

test "meanwhile it's marked for a guest who comes out, and can be parked again" {
  var night = left_for_a_caller(at(9, 2))
  expect night.offer_coffee(2) == :taken
  night.advance_to(at(9, 2))
  expect night.jams.map(jam => (jam.car, jam.blockers)) == [(0, [2])]
  expect night.park(2, space_named(night, "C1")) and spaces_of(night, [2]) == ["C1"]
  leave_to_the_valets_until(edit night, at(12, 0))
  expect_rules_kept(night)
}

test "its guest turns the coffee down if another car has set off for the curb, wanted or asked for" {
  is_wanted = each(true, false)
  var night = left_for_a_caller(at(if is_wanted { 9 } else { 10 }, 0))
  if not is_wanted { expect night.ask_for(1) }
  before = copy night
  expect night.offer_coffee(2) == :curb_is_needed and night == before
  leave_to_the_valets_until(edit night, at(12, 0))
  expect night.handed_over_at(2) == at(9, 0) + 10
  expect_rules_kept(night)
}

test "but takes it if that car won't be there until afterward" {
  var night = left_for_a_caller(at(10, 0))
  for name in ["F3", "D3", "E3"] { expect night.park(1, space_named(night, name)) }
  expect night.ask_for(1) and stops_at_curb(night, 1) > at(9, 13)
  expect night.offer_coffee(2) == :taken and night.berths[2] == :left_for_guest(at(9, 10) + 10)
  night.advance_to(at(9, 30))
  leave_to_the_valets_until(edit night, at(12, 0))
  expect night.handed_over_at(2) == at(9, 10) + 10
  expect_rules_kept(night)
}

// The first second from `time` on at which the car is standing at the curb, as a watcher sees it.
fn next_stands_at_curb(night: Night, car: Int, time: Int) -> Int {
  for second in time..night.last_move() {
    is_rolling =
      night.traffic.tracks[car].any(leg => not leg.is_farewell and leg.start <= second < leg.end())
    if not is_rolling and night.traffic.pose_of(car, second) == lot.curb.pose() { return second }
  }

  panic("the car never came to the curb")
}

// Checks a finished night against the brief, second by second, as someone watching it would.
fn expect_rules_kept(night: Night) {
  expect night.is_over_at(night.now)
  for car, guest in night.guests {
    handed_over = night.handed_over_at(car) else panic("a car was left behind")
    expect night.traffic.pose_of(car, handed_over) == lot.curb.pose()
    expect night.tickets.car_for(night.tickets.ticket_for(car) else panic("no ticket")) == car
    expect handed_over >= guest.leaves_at and guest.remark.span.has(guest.leaves_at)
    expect whereabouts(night, car, guest.remark.span.from - 1) == :inside
    expect whereabouts(night, car, guest.remark.span.to) != :inside

    // Only a guest whose car is standing at the curb is spared the wait, which ends when it stops.
    is_ready = next_stands_at_curb(night, car, guest.leaves_at) == guest.leaves_at
    expect (handed_over == guest.leaves_at) == is_ready
    expect whereabouts(night, car, guest.leaves_at)
      == if is_ready { :getting_in(hall_door) } else { :waiting(hall_door) }
    legs = night.traffic.tracks[car]
    if legs.last() is some(last) and last.poses[0] == lot.curb.pose() {
      expect handed_over == next_stands_at_curb(night, car, guest.leaves_at)
    }

    // The car is still rolling until the second that it's due. A drive's very last second may be
    // less than the centimeter that poses are rounded to, so this looks at the one before.
    if not is_ready {
      expect night.traffic.pose_of(car, handed_over - 2) != lot.curb.pose()
    }

    // The car doesn't pull away until its guest is in it.
    var last_second = handed_over
    while night.traffic.pose_of(car, last_second + 1) == lot.curb.pose() { last_second += 1 }
    expect whereabouts(night, car, last_second) == :away
  }

  // No car appears or vanishes where it could be seen to.
  picture = lot.Area { left: 0, top: 0, right: lot.width, bottom: lot.height }.box()
  for legs in night.traffic.tracks {
    expect are_apart(legs[0].poses[0], picture)
    expect are_apart(legs[legs.size - 1].last_pose(), picture)
  }

  for valet in night.valets {
    expect every i in 1..valet.jobs.size { valet.jobs[i - 1].ends < valet.jobs[i].approach.start }
    expect valet.jobs.all(job => job.approach.end() < job.starts)
    for job in valet.jobs {
      goal = night.spaces()[job.space else lot.curb_space].node.pose()
      expect night.traffic.pose_of(job.car, job.ends) == goal
    }
  }

  for time in at(5, 0)..night.now by 7 {
    poses = List
      .filled_by(night.guests.size, car => night.traffic.pose_of(car, time))
      .filter_map(pose => pose)
    for i, pose in poses { expect poses[..i].all(other => are_apart(pose, other)) }
  }
}

// The record of who is where agrees with the timetable that the picture is drawn from.
fn expect_cars_where_recorded(night: Night) {
  end = night.last_move()
  for car, berth in night.berths {
    pose = night.traffic.pose_of(car, end)
    match berth {
      :in_space(space) => expect pose == night.spaces()[space].node.pose()
      :in_line(_) => expect night.spaces().all(space => pose != space.node.pose())
      :expected | :left_for_guest(_) | :sent_home(_) => expect pose is none
    }
  }

  // A car at the curb is in everyone's way. Apart from it, a wanted car that's still in the line is
  // behind just the cars that came before it.
  at_curb = night.car_in(lot.curb_space)
  if at_curb is some(car) { expect night.holdups().all(jam => jam.blockers.has(car)) }
  for jam in night.jams.filter(jam => night.space_of(jam.car) is none) {
    ahead = jam.blockers.filter(car => car != at_curb)
    expect ahead.reversed() + [jam.car] == night.line()[..ahead.size + 1]
  }
}

// What has been watched stays as it was, so the replay shows the night that was played.
fn expect_past_unchanged(before: Night, after: Night) {
  for car, legs in after.traffic.tracks {
    booked = before.traffic.tracks[car].size
    expect legs[..booked] == before.traffic.tracks[car]
    expect legs[booked..].all(leg => leg.start >= after.now)
    expect whereabouts(after, car, before.now) == whereabouts(before, car, before.now)
  }
}

test "the valets get everyone home" {
  set_time_limit(120s)
  var night = new_night(Occasion.all[each(0..3)], each(1, 2, 3))
  while night.next_event() is some(time) {
    night.advance_to(time)
    leave_it_to_the_valets(edit night)
  }

  night.advance_to(night.last_move())
  expect_rules_kept(night)
}

test "so does a player who does nothing, or sends any car anywhere" {
  set_time_limit(120s)
  seed = each(0..4)
  play_at_random(Occasion.all[seed % 3], seed, each(0, 1, 3))
}

test "and so does one who has any guests at all to dinner" (seed: Int) {
  set_time_limit(120s)
  play_at_random(:dinner, seed, 3)
}

fn play_at_random(occasion: Occasion, seed: Int, orders_per_event: Int) {
  var night = new_night(occasion, seed), rng = random.new(seed)
  while night.next_event() is some(time) {
    before = copy night
    night.advance_to(time)
    for _ in 0..orders_per_event {
      anyone = rng.below(night.guests.size)
      car = if rng.chance(0.7) { night.car_in(lot.stand_space) else anyone } else { anyone }
      option = rng.choice(night.options(car)) else continue
      expect night.park(car, option.space) == option.blockers.is_empty()
    }

    expect_cars_where_recorded(night)
    expect_past_unchanged(before, night)
  }

  night.advance_to(night.last_move())
  expect_rules_kept(night)
}

test "so does one who asks for any car at any time, whether or not the valets help" {
  set_time_limit(120s)
  seed = each(0..12)
  occasion: Occasion = if seed < 8 { :dinner } else { Occasion.all[1 + seed % 2] }
  night = ask_at_random(occasion, seed, each(0.3, 1.0), (before, after) => {
    expect_cars_where_recorded(after)
    expect_past_unchanged(before, after)
  })

  expect_rules_kept(night)
}

// Whether another car is booked to touch one that stands at the curb, between these times.
fn is_curb_needed(night: Night, car: Int, from: Int, to: Int) -> Bool {
  any other in 0..night.guests.size {
    other != car and any time in from..to {
      night.traffic.pose_of(other, time) is some(pose) and not are_apart(pose, lot.curb.pose())
    }
  }
}

// A coffee is only turned down for a reason, changes nothing if it is, and moves no car if it
// isn't.
fn expect_fair_reply(before: Night, car: Int, reply: CoffeeReply, after: Night) {
  guest = before.guests[car]
  later = guest.leaves_at + 600
  is_offered = call_from(before.guests, before.tickets, car, before.now) is not none
    and guest.coffee_at is none
  expect (reply == :not_on_offer) == not is_offered
  expect (reply == :cannot_stay) == (is_offered and not guest.remark.span.has(later))
  if reply == :curb_is_needed {
    drives_off = before.traffic.tracks[car].last()?.start else panic("the car has no drive")
    expect is_curb_needed(before, car, drives_off, later + 120)
  }

  if reply != :taken {
    expect after == before
    return
  }

  expect after.guests[car].leaves_at == later and after.valets == before.valets
  expect_cars_where_recorded(after)
  for other, legs in before.traffic.tracks {
    expect after.traffic.tracks[other].filter(leg => other != car or not leg.is_farewell)
      == legs.filter(leg => other != car or not leg.is_farewell)
    expect whereabouts(after, other, after.now) == whereabouts(before, other, after.now)
  }
}

test "and so does one who offers a coffee to anyone at any time" {
  set_time_limit(240s)
  var seen = Set<(CoffeeReply, Bool, Bool)>()

  // At dinner 378, a car comes through the curb while the one before it is still driving off.
  for seed in numbers_below(12) + [378] {
    occasion: Occasion = if seed is 8..=11 { Occasion.all[1 + seed % 2] } else { :dinner }
    night = serve_at_random(occasion, seed, (before, car, reply, after) => {
      expect_fair_reply(before, car, reply, after)
      seen.add(
        (reply, before.berths[car] is :left_for_guest(_), after.berths[car] is :left_for_guest(_))
      )
    })

    expect_rules_kept(night)
  }

  // These nights have each way that it can go for a car that was left for its guest.
  expect seen.has((:taken, true, false)) and seen.has((:taken, true, true))
  expect seen.has((:curb_is_needed, true, true)) and seen.has((:cannot_stay, true, true))
}
