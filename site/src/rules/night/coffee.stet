// Offering a coffee, which keeps a guest who has rung down in the hall for longer.
part of night

// What comes of offering a coffee. It's `not_on_offer` to a guest who has no call, or has had one.
pub type CoffeeReply = taken | not_on_offer | cannot_stay | curb_is_needed

// It does nothing unless the coffee is taken.
pub fn Night.offer_coffee(edit self, guest: Int) -> CoffeeReply {
  spec caller = (old @guests)[guest]
  spec is_on_offer = (old @tickets).ticket_for(guest) is some(ticket)
    and ticket % 3 == 0
    and caller.coffee_at is none
    and caller.leaves_at - 15 * 60 <= old @now < caller.leaves_at
  claim (result == :not_on_offer) == not is_on_offer

  // It's only turned down for the remark's span, or for a car whose drive home was booked.
  claim (result == :cannot_stay)
    == (is_on_offer and caller.leaves_at + 10 * 60 > caller.remark.span.to)
  claim if result == :curb_is_needed {
    (old self).is_brought_up(guest) and (old @traffic).is_leaving(guest)
  }

  claim if result == :taken {
    @guests[guest].coffee_at == @now
      and @guests[guest].leaves_at == caller.leaves_at + 10 * 60
      and @guests[guest].remark == caller.remark
      and @has_every_jam_marked()
      and @has_request_marked()
  } else {
    identical(self, old self)
  }

  // Nobody else's evening changes.
  claim every other, theirs in old @guests { other == guest or @guests[other] == theirs }
  claim carries_on(old self, self, :coffee(guest)) and @now == old @now

  if call_from(@guests, @tickets, guest, @now) is none or @guests[guest].coffee_at is not none {
    return :not_on_offer
  }

  lingering = @guests[guest].with_coffee(@now) else return :cannot_stay
  if @traffic.is_leaving(guest) and not @keep_at_curb(guest, lingering.leaves_at) {
    return :curb_is_needed
  }

  @guests[guest] = lingering
  @fetch_cars()
  :taken
}
