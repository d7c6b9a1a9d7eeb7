// Tips, bonuses and fines, in dollars. They're worked out from the night's record, for any moment
// of it.
import ./box { Box }
import ./calls { caller_count }
import ./evening { minute }
import ./guests { Occasion }
import ./lot
import ./night { Night }

// A tip is whole up to the first of these waits, and has melted away by the second.
pub const prompt_wait = 6 * minute
pub const hopeless_wait = 20 * minute

// Each of these stretches, added up over all the cars, costs a dollar.
pub const street_allowance = 5 * minute
pub const drive_allowance = 5 * minute
pub const fire_lane_allowance = 10 * minute
pub const curb_allowance = 5 * minute

// The drive is free for this long after a car's guest arrived.
pub const drive_grace = 20 * minute

// Each car may stand at the curb for this long in all, however many times it's brought up.
pub const curb_grace = 10 * minute

// A guest who finds the car standing at the curb gives this as well as the tip.
pub const ready_bonus = 5

pub const coffee_price = 2

pub fn tip_after(wait: Int, whole_tip: u8) -> Int {
  claim 0 <= result <= whole_tip
  claim if wait <= prompt_wait { result == whole_tip }
  claim if wait >= hopeless_wait { result == 0 }

  left = hopeless_wait - wait.clamp(prompt_wait, hopeless_wait)
  (whole_tip * left).ceil_div(hopeless_wait - prompt_wait)
}

pub proof fn dawdling_never_pays(shorter: Int, longer: Int, whole_tip: u8) {
  claim if shorter <= longer {
    tip_after(shorter, whole_tip) >= tip_after(longer, whole_tip)
  }
}

// How long the guest has stood at the curb, which stops growing once the car has come.
pub fn wait_of(night: Night, guest: Int, time: Int) -> Int {
  max(min(time, night.handed_over_at(guest) else time) - night.guests[guest].leaves_at, 0)
}

// What the guest gave, or would give if the car came now.
pub fn tip_of(night: Night, guest: Int, time: Int) -> Int {
  tip_after(wait_of(night, guest, time), night.guests[guest].car.model.whole_tip)
}

pub fn has_tipped(night: Night, guest: Int, time: Int) -> Bool {
  night.handed_over_at(guest) is some(handed_over) and handed_over <= time
}

// The bonus that the guest has given by this time.
pub fn bonus_of(night: Night, guest: Int, time: Int) -> Int {
  // It's only for a car that was at the curb as its guest came out, and it comes with the whole
  // tip.
  claim result == 0
    or (result == 5
      and night.traffic.pose_of(guest, night.guests[guest].leaves_at) == lot.curb.pose()
      and has_tipped(night, guest, time)
      and tip_of(night, guest, time) == night.guests[guest].car.model.whole_tip)

  leaves_at = night.guests[guest].leaves_at
  if night.handed_over_at(guest) == leaves_at and leaves_at <= time { ready_bonus } else { 0 }
}

pub data Takings {
  tips: Int = 0,
  bonuses: Int = 0,
  street_fines: Int = 0,
  drive_fines: Int = 0,
  fire_lane_fines: Int = 0,
  curb_fines: Int = 0,
  coffees: Int = 0,
}

pub fn Takings.earned(self) -> Int { @tips + @bonuses }

// The coffees count as fines.
pub fn Takings.fines(self) -> Int {
  @street_fines + @drive_fines + @fire_lane_fines + @curb_fines + @coffees
}

// The hall pays any fines that the tips and bonuses don't cover.
pub fn Takings.paid_by_hall(self) -> Int { max(@fines() - @earned(), 0) }

pub fn Takings.total(self) -> Int {
  // The receipt's lines add up to the take-home, which is never below nothing.
  claim result
    == @tips
      + @bonuses
      - @street_fines
      - @drive_fines
      - @fire_lane_fines
      - @curb_fines
      - @coffees
      + @paid_by_hall()
  claim result >= 0 and @paid_by_hall() >= 0 and (result == 0 or @paid_by_hall() == 0)

  max(@earned() - @fines(), 0)
}

pub fn takings_at(night: Night, time: Int) -> Takings {
  // Each car's bonus is counted once.
  claim result.bonuses == range_list(0, night.guests.size).sum(car => bonus_of(night, car, time))

  // Each coffee is charged once, from the second that it's taken.
  claim result.coffees
    == 2 * night.guests.count(it => it.coffee_at is some(taken) and taken <= time)

  var tips = 0, bonuses = 0, in_street = 0, in_drive = 0, in_fire_lane = 0, at_curb = 0
  for car in 0..night.guests.size {
    if has_tipped(night, car, time) { tips += tip_of(night, car, time) }
    bonuses += bonus_of(night, car, time)
    var own_at_curb = 0
    for stay in fined_stays(night, car, time) {
      seconds = max(stay.to - stay.from, 0)
      match stay.place {
        :street => in_street += seconds
        :drive => in_drive += seconds
        :fire_lane => in_fire_lane += seconds
        :curb => own_at_curb += seconds
      }
    }

    at_curb += max(own_at_curb - curb_grace, 0)
  }

  Takings {
    tips,
    bonuses,
    street_fines: in_street / street_allowance,
    drive_fines: in_drive / drive_allowance,
    fire_lane_fines: in_fire_lane / fire_lane_allowance,
    curb_fines: at_curb / curb_allowance,
    coffees: coffee_price * night.guests.count(guest => guest.has_had_coffee(time)),
  }
}

type FinedPlace = street | drive | fire_lane | curb

// The seconds from `from` up to `to`. There may be none.
data Stay { place: FinedPlace, from: Int, to: Int }

// Where the car has been fined for standing, up to this time. Its free minutes at the curb are yet
// to be taken off.
fn fined_stays(night: Night, car: Int, time: Int) -> List<Stay> {
  // No second of a car's night is fined twice.
  claim every later, stay in result {
    every earlier in 0..later { result[earlier].to <= stay.from }
  }

  claim every stay in result {
    stay.to <= time
      and (stay.place != :drive or stay.from >= night.guests[car].arrives_at + drive_grace)
      and (stay.place != :curb or stay.to <= night.guests[car].leaves_at)
  }

  (legs, arrives_at) = (night.traffic.tracks[car], night.guests[car].arrives_at)

  // Before its first leg, a car is waiting further down the street than the picture shows.
  var stays: List<Stay> = [
    Stay { place: :street, from: arrives_at, to: min(time, legs.first()?.start else time) },
  ]
  for i, leg in legs {
    invariant if legs.get(i) is some(next) { stays.all(stay => stay.to <= next.start) }

    if leg.is_farewell { continue }
    place = fined_place_at(leg.last_pose()) else continue
    from = if place == :drive { max(leg.end(), arrives_at + drive_grace) } else { leg.end() }
    until = if place == :curb { min(time, night.guests[car].leaves_at) } else { time }
    stays.push(Stay { place, from, to: min(until, legs.get(i + 1)?.start else time) })
  }

  stays
}

// The curb is on the same straight as the stand, so it has to be told from the drive first.
fn fined_place_at(pose: Box) -> FinedPlace? {
  if lot.is_in_street(pose) { return :street }
  if lot.is_at_curb(pose) { return :curb }
  if lot.is_level_with_stand(pose) { return :drive }
  if lot.is_in_fire_lane(pose) { :fire_lane } else { none }
}

pub fn possible_tips(night: Night) -> Int {
  night.guests.sum(guest => Int(guest.car.model.whole_tip))
}

// What the stars go by. A bonus from a guest who didn't ring can take a night past it.
pub fn par(night: Night) -> Int {
  possible_tips(night) + ready_bonus * caller_count(night.guests)
}

// The share of par that earns each star, in percent. A small lot forgives
// careless parking, so it asks for more.
pub table star_marks(occasion: Occasion) -> [Int; 3] {
  :dinner  => [65, 85, 97]
  :wedding => [55, 80, 94]
  :gala    => [45, 65, 80]
}

pub fn stars(occasion: Occasion, total: Int, par_dollars: Int) -> Int {
  star_marks(occasion).count(mark => total * 100 >= par_dollars * mark)
}
