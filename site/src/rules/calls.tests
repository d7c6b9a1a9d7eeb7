import ./evening { at }
import ./guests { Occasion }
import ./helpers {
  farouk, fontaine, fontaine_would_leave_at, leave_to_the_valets_until, left_to_the_valets, mort,
  new_night, night_of,
}
import ./strolls { hall_door, whereabouts }

test "Mrs. Farouk rings at 8:14 for 8:29, and Uncle Mort never rings" {
  night = left_to_the_valets(:dinner, 7, at(8, 14))
  expect calls_at(night.guests, night.tickets, at(8, 14) - 1) == []
  expect calls_at(night.guests, night.tickets, at(8, 14))
    == [Call { car: farouk, named: at(8, 29) }]
  expect night.guests[farouk].name == "Mrs. Farouk" and night.tickets.ticket_for(farouk) == 12
  expect calls_at(night.guests, night.tickets, at(8, 29) - 1).size == 1
    and calls_at(night.guests, night.tickets, at(8, 29)) == []
  expect night.guests[mort].name == "Uncle Mort"
    and rings_at(night.guests, night.tickets, mort) is none
}

test "calls are listed soonest first, and name the minute that the guest's second is in" {
  leavings = [at(9, 10) + 59, at(9, 2) + 1, at(9, 10)]
  var night = night_of(List.filled_by(9, car => (at(6, car), leavings[car / 3])))
  night.advance_to(at(8, 0))
  expect calls_at(night.guests, night.tickets, at(8, 55) + 58).map(call => call.car) == [5, 8]
  expect calls_at(night.guests, night.tickets, at(8, 55) + 59).map(call => (call.car, call.named))
    == [(5, at(9, 2)), (2, at(9, 10)), (8, at(9, 10))]
}

test "every caller has a ticket in time to ring, and the callers are counted before they come" (
  occasion: Occasion,
  seed: Int,
) {
  night = new_night(occasion, seed)
  expect night.guests.all(guest => guest.arrives_at < guest.leaves_at - notice)
  expect caller_count(night.guests) == [5, 8, 11][Int(occasion)]
}

test "a coffee keeps Mr. Fontaine in for ten more minutes, even in his last second, and only once" {
  time = each(at(8, 49) + 8, at(8, 50), fontaine_would_leave_at - 1)
  var night = left_to_the_valets(:dinner, 100, time)
  before = copy night
  expect night.guests[fontaine].name == "Mr. Fontaine" and night.offer_coffee(fontaine) == :taken
  expect night.traffic == before.traffic and night.berths == before.berths
  expect night.offer_coffee(fontaine) == :not_on_offer

  leave_to_the_valets_until(edit night, at(13, 0))
  expect whereabouts(night, fontaine, at(9, 14) + 7) == :inside
  expect whereabouts(night, fontaine, at(9, 14) + 8) == :waiting(hall_door)

  // It's all one call, and the record still has the minute that he named first.
  expect rings_at(night.guests, night.tickets, fontaine) == at(8, 49) + 8
  for second in at(8, 40)..at(9, 20) {
    named = if second < time { at(9, 4) } else { at(9, 14) }
    is_listed = at(8, 49) + 8 <= second < at(9, 14) + 8
    expect call_from(night.guests, night.tickets, fontaine, second)?.named
      == if is_listed { named } else { none }
  }
}

test "there's no coffee before a guest rings, once the guest is out, or for one who doesn't ring" {
  var night = left_to_the_valets(:dinner, 100, each(at(8, 49) + 7, fontaine_would_leave_at))
  before = copy night
  for guest in 0..night.guests.size {
    if guest == fontaine or (guest + 1) % 3 != 0 {
      expect night.offer_coffee(guest) == :not_on_offer and night == before
    }
  }
}

test "a guest takes a coffee that ends with the remark's span, and not one that's a second over" {
  to_spare = each(1, 599, 600, 601)
  var night = night_of(List.filled_by(3, car => (at(6, car), at(9, 0))), to_spare: to_spare)
  night.advance_to(at(8, 50))
  expect night.offer_coffee(2) == if to_spare < 600 { :cannot_stay } else { :taken }
  expect night.guests[2].leaves_at == if to_spare < 600 { at(9, 0) } else { at(9, 10) }
}

test "Mrs. Farouk, who'll be gone by half past eight, turns down a coffee at 8:14" {
  var night = left_to_the_valets(:dinner, 7, at(8, 14))
  before = copy night
  expect night.offer_coffee(farouk) == :cannot_stay and night == before
}
