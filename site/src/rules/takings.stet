// Tips and fines, in dollars. They're worked out from the night's record, for any moment of it.
import ./box { Box }
import ./evening { minute }
import ./guests { Occasion }
import ./lot
import ./night { Night }
import ./steering { cell }

// A tip is whole up to the first of these waits, and has melted away by the second.
pub const prompt_wait = 6 * minute
pub const hopeless_wait = 20 * minute

// Each of these stretches, added up over all the cars, costs a dollar.
pub const street_allowance = 5 * minute
pub const fire_lane_allowance = 10 * minute

pub fn tip_after(wait: Int, best_tip: u8) -> Int {
  claim 0 <= result <= best_tip
  claim if wait <= prompt_wait { result == best_tip }
  claim if wait >= hopeless_wait { result == 0 }

  left = hopeless_wait - wait.clamp(prompt_wait, hopeless_wait)
  (best_tip * left).ceil_div(hopeless_wait - prompt_wait)
}

pub proof fn dawdling_never_pays(shorter: Int, longer: Int, best_tip: u8) {
  claim if shorter <= longer { tip_after(shorter, best_tip) >= tip_after(longer, best_tip) }
}

// How long the guest has stood at the curb, which stops growing once the car has come.
pub fn wait_of(night: Night, guest: Int, time: Int) -> Int {
  max(min(time, night.handed_over_at(guest) else time) - night.guests[guest].leaves_at, 0)
}

// What the guest gave, or would give if the car came now.
pub fn tip_of(night: Night, guest: Int, time: Int) -> Int {
  tip_after(wait_of(night, guest, time), night.guests[guest].car.model.best_tip)
}

pub fn has_tipped(night: Night, guest: Int, time: Int) -> Bool {
  night.handed_over_at(guest) is some(handed_over) and handed_over <= time
}

pub data Takings { tips: Int = 0, street_fines: Int = 0, fire_lane_fines: Int = 0 }

pub fn Takings.fines(self) -> Int { @street_fines + @fire_lane_fines }

// The hall pays any fines that the tips don't cover.
pub fn Takings.total(self) -> Int { max(@tips - @fines(), 0) }

pub fn takings_at(night: Night, time: Int) -> Takings {
  var tips = 0, in_street = 0, in_fire_lane = 0
  for car, legs in night.traffic.tracks {
    if has_tipped(night, car, time) { tips += tip_of(night, car, time) }

    // Before its first leg, a car is waiting further down the street than the picture shows.
    in_street += max(min(time, legs.first()?.start else time) - night.guests[car].arrives_at, 0)
    for i, leg in legs {
      if leg.is_farewell { continue }
      standing = max(min(time, legs.get(i + 1)?.start else time) - leg.end(), 0)
      if is_in_street(leg.last_pose()) { in_street += standing }
      if is_in_fire_lane(leg.last_pose()) { in_fire_lane += standing }
    }
  }

  Takings {
    tips,
    street_fines: in_street / street_allowance,
    fire_lane_fines: in_fire_lane / fire_lane_allowance,
  }
}

pub fn is_in_street(pose: Box) -> Bool { pose.center.x < lot.street_east * cell }

fn is_in_fire_lane(pose: Box) -> Bool {
  not is_in_street(pose) and pose.center.y == (lot.drive_south - 1) * cell
}

pub fn best_possible(night: Night) -> Int {
  night.guests.sum(guest => Int(guest.car.model.best_tip))
}

// The share of the best possible tips that earns each star, in percent. A small lot forgives
// careless parking, so it asks for more.
pub table star_marks(occasion: Occasion) -> [Int; 3] {
  :dinner  => [65, 85, 97]
  :wedding => [55, 80, 94]
  :gala    => [50, 70, 90]
}

pub fn stars(occasion: Occasion, total: Int, best: Int) -> Int {
  star_marks(occasion).count(mark => total * 100 >= best * mark)
}
