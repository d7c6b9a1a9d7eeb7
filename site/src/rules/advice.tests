import random
import ./box { are_apart }
import ./evening { at }
import ./guests { Occasion, guest_list }
import ./helpers { night_of, packed_night, space_named }
import ./strolls { whereabouts }

test "a blocker comes before an arrival, and the outer blocker before the inner one" {
  var night = packed_night()
  expect most_pressing(night) is none
  night.advance_to(at(9, 0))
  expect most_pressing(night) == 2
  expect night.park(2, space_named(night, "A1"))
  expect most_pressing(night) == 1
  expect is_in_the_way(night.jams, 1, space_named(night, "D1"))
  expect not is_in_the_way(night.jams, 1, space_named(night, "B1"))
}

test "a blocker isn't moved into the way of a second guest, while there's anywhere else" {
  leavings = [at(9, 0), at(11, 0), at(11, 0), at(9, 1), at(11, 0), at(11, 0), at(11, 0), at(11, 0)]
  var night = night_of(List.filled_by(8, car => (at(6, car), leavings[car])))
  night.advance_to(at(7, 0))
  for car, name in ["D3", "D2", "D1", "F3", "F2", "E3", "E2", "E1"] {
    expect night.park(car, space_named(night, name))
  }

  night.advance_to(at(9, 1))
  ahead_of_second = space_named(night, "F1")
  expect useful_options(night, 2).any(option => option.space == ahead_of_second)
  expect is_in_the_way(night.jams, 2, ahead_of_second)
  expect valets_choice(night, 2) == space_named(night, "A1")
}

test "left to themselves, the valets fill a lane from the back" {
  var night = night_of([(at(6, 0), at(9, 0))])
  night.advance_to(at(6, 0))
  expect valets_choice(night, 0) == space_named(night, "D3")
}

fn new_night(occasion: Occasion, seed: Int) -> Night {
  Night(occasion.layout, guest_list(occasion, seed), occasion.doors_open - 1)
}

// Checks a finished night against the brief, second by second, as someone watching it would.
fn expect_rules_kept(night: Night) {
  expect night.is_over_at(night.now)
  for car, guest in night.guests {
    handed_over = night.handed_over_at(car) else panic("a car was left behind")
    expect night.traffic.pose_of(car, handed_over) == lot.curb.pose()
    expect night.tickets.car_for(night.tickets.ticket_for(car) else panic("no ticket")) == car
    expect handed_over > guest.leaves_at and guest.remark.span.has(guest.leaves_at)
    expect whereabouts(night, car, guest.remark.span.from - 1) is not :waiting(_)
    expect whereabouts(night, car, guest.leaves_at) is :waiting(_)
    expect whereabouts(night, car, guest.remark.span.to) != :inside
  }

  for valet in night.valets {
    expect every i in 1..valet.jobs.size { valet.jobs[i - 1].ends < valet.jobs[i].approach.start }
    expect valet.jobs.all(job => job.approach.end() < job.starts)
  }

  for time in at(5, 0)..night.now by 7 {
    poses = List
      .filled_by(night.guests.size, car => night.traffic.pose_of(car, time))
      .filter_map(pose => pose)
    for i, pose in poses { expect poses[..i].all(other => are_apart(pose, other)) }
  }
}

test "the valets get everyone home" {
  set_time_limit(120s)
  var night = new_night(Occasion.all[each(0..3)], each(1, 2, 3))
  while night.next_event() is some(time) {
    night.advance_to(time)
    leave_it_to_the_valets(edit night)
  }

  night.advance_to(night.last_move())
  expect_rules_kept(night)
}

test "so does a player who does nothing, or sends any car anywhere" {
  set_time_limit(120s)
  (seed, orders_per_event) = (each(0..4), each(0, 1, 3))
  var night = new_night(Occasion.all[seed % 3], seed), rng = random.new(seed)
  while night.next_event() is some(time) {
    night.advance_to(time)
    for _ in 0..orders_per_event {
      anyone = rng.below(night.guests.size)
      car = if rng.chance(0.7) { night.car_in(lot.stand_space) else anyone } else { anyone }
      option = rng.choice(night.options(car)) else continue
      expect night.park(car, option.space) == option.blockers.is_empty()
    }
  }

  night.advance_to(night.last_move())
  expect_rules_kept(night)
}
