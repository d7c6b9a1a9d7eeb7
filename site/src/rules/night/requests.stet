// Asking for a car before its guest is out. Once it has set off, curb.stet takes over.
part of night

pub fn Night.asked_for(self) -> Int? { @request?.car }

pub fn Night.can_ask_for(self, car: Int) -> Bool {
  @space_of(car) is some(space) and space != lot.curb_space and not @guests[car].has_left(@now)
}

// Has the car brought up to the curb as soon as it can be, in place of any that hasn't set off.
// It returns false, and does nothing, unless the car can be asked for.
pub fn Night.ask_for(edit self, car: Int) -> Bool {
  claim result
    == ((old self).space_of(car) is some(space)
      and space != lot.curb_space
      and @now < @guests[car].leaves_at)
  claim if result {
    (@asked_for() == car or @space_of(car) == lot.curb_space)
      and @has_every_jam_marked()
      and @has_request_marked()
  } else {
    identical(self, old self)
  }

  claim carries_on(old self, self, :order(car)) and @now == old @now

  if not @can_ask_for(car) { return false }
  @request = Jam { car, blockers: [] }
  @fetch_cars()
  true
}

pub fn Night.cancel_request(edit self) {
  claim identical(self, Night { ..old self, request: none })
  claim if (old self).has_every_jam_marked() { @has_every_jam_marked() }

  spec before = self
  @request = none
  proof ways_ignore_the_request(before, self)
}

fn Night.fetch_asked_car(edit self) {
  proved require @has_every_jam_marked()
  claim @has_every_jam_marked() and @has_request_marked()
  claim carries_on(old self, self, :routine) and @now == old @now

  car = @asked_for() else return
  if not @can_ask_for(car) { return @cancel_request() }
  var known = Map<Int, Route>()
  jam = @way_out(car, edit known)
  if jam.blockers.is_empty() and @jams.is_empty() {
    @move(car, lot.curb_space, jam.moves)
  } else {
    spec before = self
    @request = @without_needless_marks(jam)
    proof ways_ignore_the_request(before, self)
    proof marks_still_hold(before, self, car, @request?.blockers else [])
  }
}
