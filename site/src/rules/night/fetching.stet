// Sending for the cars of the guests who have come out.
part of night

const seconds_to_hand_over = 45

// The car's guest has come out, and the car hasn't been sent for.
spec fn Night.is_wanted(self, car: Int) -> Bool {
  0 <= car < @guests.size and @guests[car].has_left(@now) and @berths[car] is not :sent_home(_)
}

// Guests outside come first.
fn Night.fetch_cars(edit self) {
  claim @has_every_jam_marked() and @has_request_marked()
  claim carries_on(old self, self, :routine) and @now == old @now

  @hand_over_at_curb()
  @fetch_wanted_cars()
  @fetch_asked_car()
}

// The tickets of the guests whose cars haven't been sent for, starting with the longest wait.
fn Night.tickets_handed_in(self) -> List<Ticket> {
  numbers_below(@guests.size)
    .filter(guest => @guests[guest].has_left(@now) and @berths[guest] is not :sent_home(_))
    .sorted_by(guest => @guests[guest].leaves_at)
    .filter_map(guest => @tickets.ticket_for(guest))
}

fn Night.wanted_cars(self) -> List<Int> {
  claim every car in result { @is_wanted(car) }
  claim every car in 0..@guests.size { not @is_wanted(car) or result.has(car) }

  @tickets_handed_in().filter_map(ticket => @tickets.car_for(ticket))
}

// Sends for every wanted car that can get out. One that leaves may free another.
fn Night.fetch_wanted_cars(edit self) {
  proved require @are_waiting_cars_handed_over()
  claim @has_every_jam_marked()
  claim carries_on(old self, self, :routine) and @now == old @now

  loop {
    invariant carries_on(old self, self, :routine) and @now == old @now
    invariant @are_waiting_cars_handed_over()

    var known = Map<Int, Route>()
    jams = @wanted_cars().map(car => {
      invariant @are_fair(known)

      @way_out(car, edit known)
    })

    free = jams.first_where(jam => jam.blockers.is_empty()) else {
      spec before = self
      @jams = jams.map(jam => @without_needless_marks(jam))
      prove every jam in @jams {
        @space_of(jam.car) is none or are_just_enough_to_leave(self, jam.car, jam.blockers)
      } by {
        marks_still_hold(before, self, jam.car, jam.blockers)
      }

      return
    }

    @send_home(free.car, free.moves)
  }
}

// The whole way home is one leg, so a car never holds up the curb for longer than was planned.
fn Night.send_home(edit self, car: Int, moves: [Move]) {
  proved require @is_wanted(car) and @are_waiting_cars_handed_over()
  claim carries_on(old self, self, :routine)
    and @now == old @now
    and @are_waiting_cars_handed_over()

  var poses = drive(moves)
  seconds_driven = poses.size - 1
  poses.grow_by(seconds_to_hand_over, lot.curb.pose())
  poses.append(drive(lot.way_home))
  @berths[car] = :sent_home(@assign(car, none, poses, seconds_driven))
  @roll_line()
}
