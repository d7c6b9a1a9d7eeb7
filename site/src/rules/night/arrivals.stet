// The line of arrivals, which rolls up to the stand without a valet.
part of night

fn Night.admit_arrivals_by(edit self, time: Int) {
  proved require time >= @now
  claim carries_on(old self, self, :routine) and @now == time

  @now = time
  for car in 0..@guests.size {
    if @berths[car] != :expected or @guests[car].arrives_at > @now { continue }
    _ = @tickets.issue(car)
    @berths[car] = :in_line(line.place_count)
  }

  @roll_line()
}

// The cars at the stand and behind it, from front to back.
pub fn Night.line(self) -> List<Int> {
  claim if result.first() is some(first) {
    every car in 0..first {
      @berths[car] is not :in_line(_) and @berths[car] != :in_space(lot.stand_space)
    }
  }

  numbers_below(@guests.size)
    .filter(car => @berths[car] is :in_line(_) or @berths[car] == :in_space(lot.stand_space))
}

fn Night.roll_line(edit self) {
  claim carries_on(old self, self, :routine) and @now == old @now
  claim identical(self, Night { ..old self, traffic: @traffic, berths: @berths })
  claim every car in 0..@guests.size { @is_brought_up(car) == (old self).is_brought_up(car) }

  for place, car in @line() {
    // Only the first in line can roll up to the stand, and nothing has moved by then.
    invariant place > 0 or @berths == old @berths

    :in_line(from) = @berths[car] else continue
    if place >= from { continue }
    _ = @book_soonest(car, Leg { start: @now, poses: drive(line.roll_forward(from, place)) })
    @berths[car] = if place == 0 { :in_space(lot.stand_space) } else { :in_line(place) }
  }
}
