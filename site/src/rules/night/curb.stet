// A car that has been brought up to the curb, and how it's handed over to its guest there.
part of night

// A guest whose car was brought up may have to walk to it from the hall's door.
const seconds_to_walk_up = 60

// The car is at the curb or bound there, ahead of its guest.
pub fn Night.is_brought_up(self, car: Int) -> Bool {
  @berths[car] == :in_space(lot.curb_space) or @berths[car] is :left_for_guest(_)
}

// No guest is outside while the car that was brought up for them is still anyone else's to move.
spec fn Night.are_waiting_cars_handed_over(self) -> Bool {
  every car in 0..@guests.size { not (@is_wanted(car) and @is_brought_up(car)) }
}

// Gives each guest who is out the car that was brought up for them.
fn Night.hand_over_at_curb(edit self) {
  claim @are_waiting_cars_handed_over()
  claim carries_on(old self, self, :routine) and @now == old @now

  if @car_in(lot.curb_space) is some(car) and @guests[car].has_left(@now) { @leave_for_guest(car) }
  for car in 0..@guests.size {
    // The only ones still to be handed over are further on, and have their drives home booked.
    invariant every other in 0..@guests.size {
      if @is_wanted(other) and @is_brought_up(other) {
        other >= car and @berths[other] is :left_for_guest(_)
      }
    }

    if @berths[car] is :left_for_guest(time) and @guests[car].has_left(@now) {
      @berths[car] = :sent_home(time)
    }
  }
}

// Whether the car would still be at the curb, or bound there, when its guest came out. The guest
// gets it then, whatever its orders, and a valet's drive can't be taken back once it's booked.
fn Night.is_too_late_to_move(self, car: Int, space: Int, moves: [Move]) -> Bool {
  if not @is_brought_up(car) { return false }
  var trial = copy self
  poses = drive(moves)
  moves_off = trial.assign(car, space, poses, poses.size - 1) - (poses.size - 1)
  @guests[car].leaves_at < moves_off
}

// Books the drive home for a car that's at the curb or bound there, which takes no valet.
fn Night.leave_for_guest(edit self, car: Int) {
  proved require @space_of(car) == lot.curb_space
  claim identical(self, Night { ..old self, traffic: @traffic, berths: @berths })
  claim @berths[car] is :left_for_guest(_)
  claim every other, berth in old @berths { other == car or @berths[other] == berth }

  handed_over = @handover_time(car, @guests[car].leaves_at)
  _ = @book_soonest(car, drive_off(handed_over))
  @berths[car] = :left_for_guest(handed_over)
}

// Has a car that was left for its guest wait for a later coming out. Other cars may have set off to
// pass there after it, and their drives stand. If there are none, it's an ordinary car at the curb
// again. It returns false, and does nothing, if one is due before it would be gone.
fn Night.keep_at_curb(edit self, car: Int, leaves_at: Int) -> Bool {
  proved require 0 <= car < @guests.size
    and @is_brought_up(car)
    and leaves_at > @guests[car].leaves_at
  claim identical(self, Night { ..old self, traffic: @traffic, berths: @berths })
  claim every other, berth in old @berths { other == car or @berths[other] == berth }
  claim if result {
    @is_brought_up(car)
      and (every leg in @traffic.tracks[car] { not leg.is_farewell or leg.start > leaves_at })
      and if @berths[car] is :left_for_guest(time) {
        time >= leaves_at and @traffic.pose_of(car, time) == lot.curb.pose()
      }
  } else {
    identical(self, old self)
  }

  if @car_in(lot.curb_space) is none and @traffic.rebook(car, none) {
    @berths[car] = :in_space(lot.curb_space)
    return true
  }

  handed_over = @handover_time(car, leaves_at)
  if not @traffic.rebook(car, drive_off(handed_over)) { return false }
  @berths[car] = :left_for_guest(handed_over)
  true
}

// The first second that a car which was brought up and its guest are both at the curb.
fn Night.handover_time(self, car: Int, leaves_at: Int) -> Int {
  up = @traffic.tracks[car].last_where(leg => not leg.is_farewell)
    else panic("a car got to the curb without a drive")
  max(leaves_at, up.end())
}

fn drive_off(handed_over: Int) -> Leg {
  poses = List.filled(seconds_to_walk_up, lot.curb.pose()) + drive(lot.way_home)
  Leg { start: handed_over + 1, poses, is_farewell: true }
}
