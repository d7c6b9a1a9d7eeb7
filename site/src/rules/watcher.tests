// Checks of a night as someone watching it would make them, which several files of tests share.
import ./box { are_apart }
import ./evening { at }
import ./lot
import ./night { Night }
import ./strolls { hall_door, whereabouts }

// The first second from `time` on at which the car is standing at the curb, as a watcher sees it.
fn next_stands_at_curb(night: Night, car: Int, time: Int) -> Int {
  for second in time..night.last_move() {
    is_rolling =
      night.traffic.tracks[car].any(leg => not leg.is_farewell and leg.start <= second < leg.end())
    if not is_rolling and night.traffic.pose_of(car, second) == lot.curb.pose() { return second }
  }

  panic("the car never came to the curb")
}

// Checks a finished night against the brief, second by second, as someone watching it would.
pub fn expect_rules_kept(night: Night) {
  expect night.is_over_at(night.now)
  for car, guest in night.guests {
    handed_over = night.handed_over_at(car) else panic("a car was left behind")
    expect night.traffic.pose_of(car, handed_over) == lot.curb.pose()
    expect night.tickets.car_for(night.tickets.ticket_for(car) else panic("no ticket")) == car
    expect handed_over >= guest.leaves_at and guest.remark.span.has(guest.leaves_at)
    expect whereabouts(night, car, guest.remark.span.from - 1) == :inside
    expect whereabouts(night, car, guest.remark.span.to) != :inside

    // Only a guest whose car is standing at the curb is spared the wait, which ends when it stops.
    is_ready = next_stands_at_curb(night, car, guest.leaves_at) == guest.leaves_at
    expect (handed_over == guest.leaves_at) == is_ready
    expect whereabouts(night, car, guest.leaves_at)
      == if is_ready { :getting_in(hall_door) } else { :waiting(hall_door) }
    legs = night.traffic.tracks[car]
    if legs.last() is some(last) and last.poses[0] == lot.curb.pose() {
      expect handed_over == next_stands_at_curb(night, car, guest.leaves_at)
    }

    // The car is still rolling until the second that it's due. A drive's very last second may be
    // less than the centimeter that poses are rounded to, so this looks at the one before.
    if not is_ready {
      expect night.traffic.pose_of(car, handed_over - 2) != lot.curb.pose()
    }

    // The car doesn't pull away until its guest is in it.
    var last_second = handed_over
    while night.traffic.pose_of(car, last_second + 1) == lot.curb.pose() { last_second += 1 }
    expect whereabouts(night, car, last_second) == :away
  }

  // No car appears or vanishes where it could be seen to.
  picture = lot.Area { left: 0, top: 0, right: lot.width, bottom: lot.height }.box()
  for legs in night.traffic.tracks {
    expect are_apart(legs[0].poses[0], picture)
    expect are_apart(legs[legs.size - 1].last_pose(), picture)
  }

  for valet in night.valets {
    expect every i in 1..valet.jobs.size { valet.jobs[i - 1].ends < valet.jobs[i].approach.start }
    expect valet.jobs.all(job => job.approach.end() < job.starts)
    for job in valet.jobs {
      goal = night.spaces()[job.space else lot.curb_space].node.pose()
      expect night.traffic.pose_of(job.car, job.ends) == goal
    }
  }

  for time in at(5, 0)..night.now by 7 {
    poses = List
      .filled_by(night.guests.size, car => night.traffic.pose_of(car, time))
      .filter_map(pose => pose)
    for i, pose in poses { expect poses[..i].all(other => are_apart(pose, other)) }
  }
}

// The record of who is where agrees with the timetable that the picture is drawn from.
pub fn expect_cars_where_recorded(night: Night) {
  end = night.last_move()
  for car, berth in night.berths {
    pose = night.traffic.pose_of(car, end)
    match berth {
      :in_space(space) => expect pose == night.spaces()[space].node.pose()
      :in_line(_) => expect night.spaces().all(space => pose != space.node.pose())
      :expected | :left_for_guest(_) | :sent_home(_) => expect pose is none
    }
  }

  // A car at the curb is in everyone's way. Apart from it, a wanted car that's still in the line is
  // behind just the cars that came before it.
  at_curb = night.car_in(lot.curb_space)
  if at_curb is some(car) { expect night.holdups().all(jam => jam.blockers.has(car)) }
  for jam in night.jams.filter(jam => night.space_of(jam.car) is none) {
    ahead = jam.blockers.filter(car => car != at_curb)
    expect ahead.reversed() + [jam.car] == night.line()[..ahead.size + 1]
  }
}

// What has been watched stays as it was, so the replay shows the night that was played.
pub fn expect_past_unchanged(before: Night, after: Night) {
  for car, legs in after.traffic.tracks {
    booked = before.traffic.tracks[car].size
    expect legs[..booked] == before.traffic.tracks[car]
    expect legs[booked..].all(leg => leg.start >= after.now)
    expect whereabouts(after, car, before.now) == whereabouts(before, car, before.now)
  }
}
