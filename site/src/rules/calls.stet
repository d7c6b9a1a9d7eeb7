// Guests who ring down to say when they're coming out. A call changes nothing in the night, so
// calls are worked out from its guests and their tickets, for any moment of it.
import ./evening { minute }
import ./guests { Guest }
import ./numbers { numbers_below }
import ./tickets { TicketBook }

// How long before coming out a guest rings, unless a coffee makes it longer.
pub const notice = 15 * minute

const tickets_per_caller = 3

// `named` is the first second of the minute that the guest named.
pub data Call { car: Int, named: Int }

pub fn will_ring(tickets: TicketBook, guest: Int) -> Bool {
  tickets.ticket_for(guest) is some(ticket) and ticket % tickets_per_caller == 0
}

// Each guest will have one ticket, so this is known before anyone has come.
pub fn caller_count(guests: [Guest]) -> Int { guests.size / tickets_per_caller }

pub fn rings_at(guests: [Guest], tickets: TicketBook, guest: Int) -> Int? {
  if will_ring(tickets, guest) { guests[guest].would_leave_at - notice } else { none }
}

// A call stands from the second of ringing until the guest comes out.
pub fn call_from(guests: [Guest], tickets: TicketBook, guest: Int, time: Int) -> Call? {
  spec caller = guests[guest]
  claim (result is not none)
    == (tickets.ticket_for(guest) is some(ticket)
      and ticket % 3 == 0
      and caller.would_leave_at - 15 * 60 <= time < caller.leaves_at)

  // The guest comes out in the last minute that was named. One that was named before a coffee is
  // ten minutes sooner.
  spec added = if caller.coffee_at is some(taken) and time < taken { 10 * 60 } else { 0 }
  claim if result is some(call) {
    call.car == guest
      and call.named % 60 == 0
      and call.named + added <= caller.leaves_at < call.named + added + 60
  }

  due = guests[guest].due_as_of(time)
  if time < (try rings_at(guests, tickets, guest)) or time >= due { return none }
  Call { car: guest, named: due - due.floor_mod(minute) }
}

// The calls that stand at this time, soonest first.
pub fn calls_at(guests: [Guest], tickets: TicketBook, time: Int) -> List<Call> {
  claim every call in result { call_from(guests, tickets, call.car, time) == call }
  claim every guest in 0..guests.size {
    if call_from(guests, tickets, guest, time) is some(call) { result.has(call) }
  }

  claim every i in 1..result.size { result[i - 1].named <= result[i].named }

  numbers_below(guests.size)
    .filter_map(guest => call_from(guests, tickets, guest, time))
    .sorted_by(call => call.named)
}
