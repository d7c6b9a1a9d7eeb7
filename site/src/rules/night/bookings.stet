// Booking a drive: which valet takes it, and the first second that it fits the timetable.
part of night

const seconds_to_get_in = 15

// How much later a leg is tried, each time that other cars are in its way.
const seconds_between_tries = 12

// Gives the drive to the valet who can get to the car first, and returns when the valet gets out.
fn Night.assign(edit self, car: Int, space: Int?, poses: [Box], seconds_driven: Int) -> Int {
  proved require space is not none or @is_wanted(car)
  claim identical(self, Night { ..old self, traffic: @traffic, valets: @valets })
  claim result > @now + seconds_driven and @traffic.is_leaving(car) == (space is none)

  approaches = @valets.map(valet => valet.approach(poses[0], @now))
  soonest = approaches.min_by(walk => walk.end()) else panic("there are no valets")
  number = approaches.find(soonest) else panic("the walk is nobody's")
  earliest = soonest.end() + seconds_to_get_in
  starts = @book_soonest(car, Leg { start: earliest, poses, is_farewell: space is none })
  ends = starts + seconds_driven
  way_back = @valets[number].way_back(poses[seconds_driven], ends)
  @valets[number].jobs.push(Job { car, space, approach: soonest, starts, ends, way_back })
  ends
}

// Returns when the leg will start. Routes are planned round the cars' berths, so one always fits
// by the time that all the others have stopped.
fn Night.book_soonest(edit self, car: Int, take leg: Leg) -> Int {
  proved require not leg.is_farewell
    or (@guests.get(car) is some(guest)
      and leg.start > guest.leaves_at
      and (guest.has_left(@now) or @is_brought_up(car)))
  claim identical(self, Night { ..old self, traffic: @traffic })
  claim result >= old leg.start and @traffic.is_leaving(car) == old leg.is_farewell

  // From the end of its last drive, the car stands where this one begins.
  claim if (old @traffic.tracks)[car].last() is some(last) {
    every time in last.end()..result { @traffic.pose_of(car, time) == old leg.poses[0] }
  }

  quiet = @last_move()
  leg.start = max(leg.start, @traffic.free_from(car))
  while not @traffic.book(car, leg) {
    invariant identical(self, old self) and leg.start >= old leg.start

    if leg.start > quiet { panic("a route that was planned as clear isn't") }
    leg.start += seconds_between_tries
  }

  leg.start
}
