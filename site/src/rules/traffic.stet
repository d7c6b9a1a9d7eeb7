// Where every car is at every second of the night. A car only ever moves by a leg that's been
// booked here, and both the live picture and the replay are drawn from these legs.
import ./box { Box, are_apart }

// A stretch of driving, with one pose for each second from `start` on. Afterward the car stays at
// the last pose, unless it's driving away for good. Its end has to be a time too.
pub data Leg { start: Int, poses: List<Box>, is_farewell: Bool = false }
  where poses.size > 0 and start <= Int.max_value() - poses.size

pub fn Leg.end(self) -> Int { @start + @poses.size - 1 }

pub fn Leg.last_pose(self) -> Box { @poses[@poses.size - 1] }

fn Leg.pose_at(self, time: Int) -> Box? {
  if time <= @end() { return @poses[max(time - @start, 0)] }
  if @is_farewell { none } else { @last_pose() }
}

// Where a car that drives these legs is. It's none before the car has come, and once it has gone.
fn pose_at(legs: [Leg], time: Int) -> Box? {
  leg = try legs.last_where(leg => leg.start <= time)
  leg.pose_at(time)
}

fn are_clear(a: Box?, b: Box?) -> Bool {
  if a is some(first) and b is some(second) { are_apart(first, second) } else { true }
}

// The furthest that a corner may go in a second, across plus down. Without a limit, a car could
// hop over another between two poses.
pub const longest_step = 36

fn is_small_step(from: Box, to: Box) -> Bool {
  from.center.blocks_to(to.center) + from.ahead.blocks_to(to.ahead) + from.aside.blocks_to(to.aside)
    <= longest_step
}

fn is_smooth(poses: [Box]) -> Bool {
  every i in 1..poses.size { is_small_step(poses[i - 1], poses[i]) }
}

fn follows(before: Leg, after: Leg) -> Bool {
  not before.is_farewell and before.end() < after.start and before.last_pose() == after.poses[0]
}

fn misses_walls(leg: Leg, walls: [Box]) -> Bool {
  leg.poses.all(pose => walls.all(wall => are_apart(pose, wall)))
}

// `tracks` has each car's legs, by the car's number.
pub type Traffic { pub readonly walls: List<Box>, pub readonly tracks: List<List<Leg>> }
  // No two cars touch, at any second of the night.
  claim every a in 0..@tracks.size {
    every b in 0..@tracks.size {
      every time: Int {
        a == b or are_clear(pose_at(@tracks[a], time), pose_at(@tracks[b], time))
      }
    }
  }
  // No car touches a wall, or jumps within a leg.
  claim every legs in @tracks {
    every leg in legs { misses_walls(leg, @walls) and is_smooth(leg.poses) }
  }
  // Each leg starts where the one before it stopped.
  claim every legs in @tracks {
    every i in 1..legs.size { follows(legs[i - 1], legs[i]) }
  }

pub fn Traffic.new(take walls: List<Box>, car_count: Size) -> Traffic {
  claim result.walls == old walls
  claim result.tracks.size == car_count and result.tracks.all(legs => legs.is_empty())

  Traffic { walls, tracks: List.filled(car_count, List<Leg>()) }
}

pub fn Traffic.pose_of(self, car: Int, time: Int) -> Box? {
  claim if result is some(pose) { @walls.all(wall => are_apart(pose, wall)) }

  pose_at(@tracks[car], time)
}

// A car stands from the second that it stops to the second that it moves off.
pub fn Traffic.is_standing(self, car: Int, time: Int) -> Bool {
  pose = @pose_of(car, time) else return false
  @pose_of(car, time - 1) == pose or @pose_of(car, time + 1) == pose
}

// Whether any car but this one is standing on some of that ground.
pub fn Traffic.has_other_standing_on(self, ground: Box, car: Int, time: Int) -> Bool {
  any other in 0..@tracks.size {
    other != car and not are_clear(ground, @pose_of(other, time)) and @is_standing(other, time)
  }
}

pub fn Traffic.is_leaving(self, car: Int) -> Bool {
  @tracks.get(car) is some(legs) and legs.last() is some(leg) and leg.is_farewell
}

// The first second at which the car could start another leg.
pub fn Traffic.free_from(self, car: Int) -> Int {
  if @tracks[car].last() is some(leg) { leg.end() + 1 } else { 0 }
}

// Adds the leg to the car's night, if the car can drive it and then stay where it ends.
pub fn Traffic.book(edit self, car: Int, leg: Leg) -> Bool {
  require 0 <= car < @tracks.size
  spec before = old @tracks
  spec is_drivable = misses_walls(leg, old @walls)
    and is_smooth(leg.poses)
    and (before[car].is_empty() or follows(before[car][before[car].size - 1], leg))
  spec is_clear = every other in 0..before.size {
    other == car or is_clear_of(leg, before[other], leg.start)
  }

  claim result == (is_drivable and is_clear)
  claim if result { @tracks[car] == before[car] + [leg] } else { identical(self, old self) }
  claim @walls == old @walls and @tracks.size == before.size
  claim every other in 0..before.size { other == car or @tracks[other] == before[other] }

  if @tracks[car].last() is some(last) and not follows(last, leg) { return false }
  for other, legs in @tracks {
    if other != car and meets(leg, legs, leg.start) { return false }
  }

  if not misses_walls(leg, @walls) or not is_smooth(leg.poses) { return false }
  @tracks[car].push(leg)
  true
}

// Takes back the car's last leg, and books the one `instead` if there is one. It returns false, and
// does nothing, if the car would then be standing or driving where another is due.
pub fn Traffic.rebook(edit self, car: Int, instead: Leg?) -> Bool {
  require 0 <= car < @tracks.size
  spec before = old @tracks
  spec earlier = before[car][..before[car].size - 1]
  claim if not result {
    identical(self, old self)
  } else if instead is some(leg) {
    @tracks[car] == earlier + [leg]
  } else {
    @tracks[car] == earlier
  }

  claim @walls == old @walls and @tracks.size == before.size
  claim every other in 0..before.size { other == car or @tracks[other] == before[other] }

  [.., kept, dropped] = @tracks[car] else panic("a car's first leg can't be taken back")
  if instead is some(leg)
      and not (follows(kept, leg) and misses_walls(leg, @walls) and is_smooth(leg.poses)) {
    return false
  }

  last = instead else kept
  from = min(dropped.start, instead?.start else dropped.start)
  for other, legs in @tracks {
    if other != car and meets(last, legs, from) { return false }
  }

  spec checked = last
  _ = @tracks[car].pop()
  if instead is some(leg) { @tracks[car].push(leg) }

  // The car is where it always was until `from`, and after that it's where it was just checked.
  prove every time: Int {
    time >= from or pose_at(@tracks[car], time) == pose_at(before[car], time)
  }

  prove every time: Int {
    if pose_at(@tracks[car], time) returns pose { time < from or pose == checked.pose_at(time) }
  }

  prove every other in 0..before.size {
    every time: Int {
      other == car or time < from or are_clear(checked.pose_at(time), pose_at(before[other], time))
    }
  }

  prove every other in 0..before.size {
    every time: Int {
      other == car or are_clear(pose_at(@tracks[car], time), pose_at(before[other], time))
    }
  }

  prove every other in 0..before.size {
    every time: Int {
      other == car or are_clear(pose_at(before[other], time), pose_at(@tracks[car], time))
    }
  }

  true
}

// Until the leg starts, its car stands where it begins.
spec fn is_clear_of(leg: Leg, legs: [Leg], from: Int) -> Bool {
  every time: Int {
    time < from or are_clear(leg.pose_at(time), pose_at(legs, time))
  }
}

fn meets(leg: Leg, legs: [Leg], from: Int) -> Bool {
  claim result == not is_clear_of(leg, legs, from)

  last = legs.last() else return false

  // Once both cars have stopped or gone, every second is like the one before.
  settled = max(max(leg.end(), last.end()) + 1, from)
  prove every time: Int {
    time < settled or pose_at(legs, time) == pose_at(legs, settled)
  }

  for time in from..settled + 1 {
    if not are_clear(leg.pose_at(time), pose_at(legs, time)) { return true }
  }

  false
}
