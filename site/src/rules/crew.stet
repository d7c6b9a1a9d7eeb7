// The three valets. Each runs to a car, drives it, and jogs back unless there's another to fetch.
import ./box { Box, Point }
import ./footpath { Walk, drivers_door }
import ./lot
import ./steering { cell }

const running_speed = 28

// `space` is none if the car is going to its owner. The valet drives from `starts` until `ends`.
pub data Job { car: Int, space: Int?, approach: Walk, starts: Int, ends: Int, way_back: Walk }

pub data Valet { name: Text, post: Point, jobs: List<Job> = [] }

pub type Activity = resting | running_to(Job) | driving(Job) | returning

pub fn hire() -> List<Valet> {
  names = ["Mo", "Pia", "Sam"]
  List.filled_by(3, i => Valet {
    name: names[i],
    post: Point { x: 17 * cell + i * 110, y: 5 * cell + 50 },
  })
}

fn run(from: Point, to: Point, start: Int) -> Walk {
  Walk.along(lot.aisle_west * cell, from, to, start, running_speed)
}

// The run that would take this valet to the car, as soon as the jobs in hand are done.
pub fn Valet.approach(self, car: Box, now: Int) -> Walk {
  claim result.start >= now and result.speed > 0

  last = @jobs.last() else return run(@post, drivers_door(car), now)
  start = max(now, last.ends + 1)
  run(last.way_back.point_at(start), drivers_door(car), start)
}

pub fn Valet.way_back(self, car: Box, start: Int) -> Walk { run(drivers_door(car), @post, start) }

fn Valet.job_at(self, time: Int) -> read Job? {
  @jobs.last_where(job => job.approach.start <= time)
}

pub fn Valet.activity(self, time: Int) -> Activity {
  job = @job_at(time) else return :resting
  if time < job.starts { return :running_to(job) }
  if time <= job.ends { return :driving(job) }
  if time < job.way_back.end() { :returning } else { :resting }
}

// The second that the last of the valet's drives ends, unless they're all over by this time.
pub fn Valet.busy_until(self, time: Int) -> Int? {
  claim (result is none) == @jobs.all(job => job.ends < time)
  claim if result is some(end) {
    @jobs.any(job => job.ends == end) and @jobs.all(job => job.ends <= end)
  }

  @jobs.map(job => job.ends).filter(end => end >= time).max()
}

// This is none while the valet is in a car.
pub fn Valet.point_at(self, time: Int) -> Point? {
  job = @job_at(time) else return @post
  if time < job.starts { return job.approach.point_at(time) }
  if time <= job.ends { none } else { job.way_back.point_at(time) }
}
