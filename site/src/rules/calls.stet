// Guests who ring down to say when they're coming out. A call changes nothing in the night, so
// calls are worked out from its record, for any moment of it.
import ./evening { minute }
import ./night { Night }

// How long before coming out a guest rings.
pub const notice = 15 * minute

const tickets_per_caller = 3

// `named` is the first second of the minute that the guest named.
pub data Call { car: Int, named: Int }

pub fn will_ring(night: Night, guest: Int) -> Bool {
  night.tickets.ticket_for(guest) is some(ticket) and ticket % tickets_per_caller == 0
}

// Each guest will have one ticket, so this is known before anyone has come.
pub fn caller_count(night: Night) -> Int { night.guests.size / tickets_per_caller }

pub fn rings_at(night: Night, guest: Int) -> Int? {
  if will_ring(night, guest) { night.guests[guest].leaves_at - notice } else { none }
}

// A call stands from the second of ringing until the guest comes out.
pub fn call_from(night: Night, guest: Int, time: Int) -> Call? {
  spec caller = night.guests[guest]
  claim (result is not none)
    == (night.tickets.ticket_for(guest) is some(ticket)
      and ticket % 3 == 0
      and caller.leaves_at - 15 * 60 <= time < caller.leaves_at)

  // The guest comes out in the minute that was named.
  claim if result is some(call) {
    call.car == guest and call.named % 60 == 0 and call.named <= caller.leaves_at < call.named + 60
  }

  leaves_at = night.guests[guest].leaves_at
  if time < (try rings_at(night, guest)) or time >= leaves_at { return none }
  Call { car: guest, named: leaves_at - leaves_at.floor_mod(minute) }
}

// The calls that stand at this time, soonest first.
pub fn calls_at(night: Night, time: Int) -> List<Call> {
  claim every call in result { call_from(night, call.car, time) == call }
  claim every guest in 0..night.guests.size {
    if call_from(night, guest, time) is some(call) { result.has(call) }
  }

  claim every i in 1..result.size { result[i - 1].named <= result[i].named }

  List
    .filled_by(night.guests.size, guest => guest)
    .filter_map(guest => call_from(night, guest, time))
    .sorted_by(call => call.named)
}
