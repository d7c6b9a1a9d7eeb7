// The book of numbered tickets. A guest is given one half, and the other goes with the keys.

pub type Ticket = Int where it >= 1

// Ticket 1 is for `cars[0]`, and so on, so no ticket can be for two cars.
pub type TicketBook { cars: List<Int> = [] }
  // Nor can a car have two tickets.
  claim every later in 0..@cars.size {
    every earlier in 0..later { @cars[earlier] != @cars[later] }
  }

pub fn TicketBook.new() -> TicketBook { TicketBook {} }

pub fn TicketBook.car_for(self, ticket: Ticket) -> Int? { @cars.get(ticket - 1) }

pub fn TicketBook.ticket_for(self, car: Int) -> Ticket? {
  claim every ticket: Ticket { (result == ticket) == (@car_for(ticket) == car) }

  1 + (try @cars.find(car))
}

// A car that already has a ticket keeps it.
pub fn TicketBook.issue(edit self, car: Int) -> Ticket {
  claim @car_for(result) == car
  claim every ticket: Ticket {
    ticket == result or @car_for(ticket) == (old self).car_for(ticket)
  }

  claim (old self).car_for(result) is none or (old self).car_for(result) == car

  if @ticket_for(car) is some(ticket) { return ticket }
  @cars.push(car)
  @cars.size
}
