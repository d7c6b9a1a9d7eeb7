import ../calls { rings_at }
import ../evening { at }
import ../helpers {
  farouk, fontaine, fontaine_would_leave_at, leave_to_the_valets_until, left_to_the_valets,
  night_of, space_named, spaces_of, stops_at_curb,
}
import ../strolls { hall_door, whereabouts }
import ../watcher { expect_rules_kept }

test "a coffee keeps Mr. Fontaine in for ten more minutes, even in his last second, and only once" {
  time = each(at(8, 49) + 8, at(8, 50), fontaine_would_leave_at - 1)
  var night = left_to_the_valets(:dinner, 100, time)
  before = copy night
  expect night.guests[fontaine].name == "Mr. Fontaine" and night.offer_coffee(fontaine) == :taken
  expect night.traffic == before.traffic and night.berths == before.berths
  expect night.offer_coffee(fontaine) == :not_on_offer

  leave_to_the_valets_until(edit night, at(13, 0))
  expect whereabouts(night, fontaine, at(9, 14) + 7) == :inside
  expect whereabouts(night, fontaine, at(9, 14) + 8) == :waiting(hall_door)

  // It's all one call, and the record still has the minute that he named first.
  expect rings_at(night.guests, night.tickets, fontaine) == at(8, 49) + 8
  for second in at(8, 40)..at(9, 20) {
    named = if second < time { at(9, 4) } else { at(9, 14) }
    is_listed = at(8, 49) + 8 <= second < at(9, 14) + 8
    expect call_from(night.guests, night.tickets, fontaine, second)?.named
      == if is_listed { named } else { none }
  }
}

test "there's no coffee before a guest rings, once the guest is out, or for one who doesn't ring" {
  var night = left_to_the_valets(:dinner, 100, each(at(8, 49) + 7, fontaine_would_leave_at))
  before = copy night
  for guest in 0..night.guests.size {
    if guest == fontaine or (guest + 1) % 3 != 0 {
      expect night.offer_coffee(guest) == :not_on_offer and night == before
    }
  }
}

test "a guest takes a coffee that ends with the remark's span, and not one that's a second over" {
  to_spare = each(1, 599, 600, 601)
  var night = night_of(List.filled_by(3, car => (at(6, car), at(9, 0))), to_spare: to_spare)
  night.advance_to(at(8, 50))
  expect night.offer_coffee(2) == if to_spare < 600 { :cannot_stay } else { :taken }
  expect night.guests[2].leaves_at == if to_spare < 600 { at(9, 0) } else { at(9, 10) }
}

test "Mrs. Farouk, who'll be gone by half past eight, turns down a coffee at 8:14" {
  var night = left_to_the_valets(:dinner, 7, at(8, 14))
  before = copy night
  expect night.offer_coffee(farouk) == :cannot_stay and night == before
}

// Car 2's guest has rung for ten seconds past nine. At nine it's at the curb, and an order to park
// it again has come too late. Cars 0 and 1 are in A1 and B1, and car 0 is wanted at `wanted_at`.
fn left_for_a_caller(wanted_at: Int) -> Night {
  visits = [(at(6, 0), wanted_at), (at(6, 1), at(11, 0)), (at(6, 2), at(9, 0) + 10)]
  var night = night_of(visits, to_spare: 600)
  night.advance_to(at(7, 0))
  expect night.park(0, space_named(night, "A1")) and night.park(1, space_named(night, "B1"))
  expect night.ask_for(2)
  night.advance_to(at(9, 0))
  expect night.park(2, space_named(night, "C1")) and night.berths[2] is :left_for_guest(_)
  night
}

test "a car that was left for its guest waits through a coffee, and goes home with that guest" {
  var night = left_for_a_caller(at(10, 0))
  expect night.offer_coffee(2) == :taken and spaces_of(night, [2]) == ["the curb"]
  leave_to_the_valets_until(edit night, at(12, 0))
  expect night.handed_over_at(2) == at(9, 10) + 10
  expect every time in at(9, 0)..at(9, 11) { night.traffic.pose_of(2, time) == lot.curb.pose() }
  expect_rules_kept(night)
}

test "a car that waits at the curb through a coffee is marked for a guest outside, and can be moved" {
  var night = left_for_a_caller(at(9, 2))
  expect night.offer_coffee(2) == :taken
  night.advance_to(at(9, 2))
  expect night.jams.map(jam => (jam.car, jam.blockers)) == [(0, [2])]
  expect night.park(2, space_named(night, "C1")) and spaces_of(night, [2]) == ["C1"]
  leave_to_the_valets_until(edit night, at(12, 0))
  expect_rules_kept(night)
}

test "a guest whose car was left at the curb turns a coffee down if another car has set off for it" {
  is_wanted = each(true, false)
  var night = left_for_a_caller(at(if is_wanted { 9 } else { 10 }, 0))
  if not is_wanted { expect night.ask_for(1) }
  before = copy night
  expect night.offer_coffee(2) == :curb_is_needed and night == before
  leave_to_the_valets_until(edit night, at(12, 0))
  expect night.handed_over_at(2) == at(9, 0) + 10
  expect_rules_kept(night)
}

test "a guest whose car was left at the curb takes a coffee if the next car is due after it's gone" {
  var night = left_for_a_caller(at(10, 0))
  for name in ["F3", "D3", "E3"] { expect night.park(1, space_named(night, name)) }
  expect night.ask_for(1) and stops_at_curb(night, 1) > at(9, 13)
  expect night.offer_coffee(2) == :taken and night.berths[2] == :left_for_guest(at(9, 10) + 10)
  night.advance_to(at(9, 30))
  leave_to_the_valets_until(edit night, at(12, 0))
  expect night.handed_over_at(2) == at(9, 10) + 10
  expect_rules_kept(night)
}
