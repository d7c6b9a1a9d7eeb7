import ./evening { at }
import ./guests { Occasion }
import ./helpers { farouk, left_to_the_valets, mort, new_night, night_of }

test "Mrs. Farouk rings at 8:14 for 8:29, and Uncle Mort never rings" {
  night = left_to_the_valets(:dinner, 7, at(8, 14))
  expect calls_at(night.guests, night.tickets, at(8, 14) - 1) == []
  expect calls_at(night.guests, night.tickets, at(8, 14))
    == [Call { car: farouk, named: at(8, 29) }]
  expect night.guests[farouk].name == "Mrs. Farouk" and night.tickets.ticket_for(farouk) == 12
  expect calls_at(night.guests, night.tickets, at(8, 29) - 1).size == 1
    and calls_at(night.guests, night.tickets, at(8, 29)) == []
  expect night.guests[mort].name == "Uncle Mort"
    and rings_at(night.guests, night.tickets, mort) is none
}

test "calls are listed soonest first, and name the minute that the guest's second is in" {
  leavings = [at(9, 10) + 59, at(9, 2) + 1, at(9, 10)]
  var night = night_of(List.filled_by(9, car => (at(6, car), leavings[car / 3])))
  night.advance_to(at(8, 0))
  expect calls_at(night.guests, night.tickets, at(8, 55) + 58).map(call => call.car) == [5, 8]
  expect calls_at(night.guests, night.tickets, at(8, 55) + 59).map(call => (call.car, call.named))
    == [(5, at(9, 2)), (2, at(9, 10)), (8, at(9, 10))]
}

test "every caller has a ticket in time to ring, and the callers are counted before they come" (
  occasion: Occasion,
  seed: Int,
) {
  night = new_night(occasion, seed)
  expect night.guests.all(guest => guest.arrives_at < guest.leaves_at - notice)
  expect caller_count(night.guests) == [5, 8, 11][Int(occasion)]
}
