// Who comes, in what, and when they come and go.
import random { Rng }
import ./evening { at, minute }
import ./lot { Layout }
import ./remarks { Remark, remarks }

// `early` guests are all in the hall before anyone leaves, and `late` ones come during the rush.
pub table Occasion | title: Str              | layout: Layout                                   | doors_open: Int | early: Int | late: Int {
  dinner           | "The Retirement Dinner" | Layout { rows: 3, west_depth: 1, east_depth: 3 } | at(6, 15)       | 14         | 2
  wedding          | "The Wedding"           | Layout { rows: 4, west_depth: 2, east_depth: 3 } | at(5, 45)       | 23         | 3
  gala             | "The Mayor's Gala"      | Layout { rows: 4, west_depth: 3, east_depth: 4 } | at(5, 15)       | 31         | 4
}

// There are always more cars than fit with the aisle clear.
claim every occasion: Occasion { occasion.early > occasion.layout.stall_count() }

pub table Model | label: Str    | whole_tip: u8 {
  hatchback     | "hatchback"   | 6
  wagon         | "wagon"       | 8
  pickup        | "pickup"      | 8
  sedan         | "sedan"       | 10
  convertible   | "convertible" | 15
}

pub table Paint | color: Literal {
  red           | "#c8403a"
  blue          | "#3a6cc0"
  white         | "#e9e7e0"
  black         | "#33353d"
  silver        | "#a6adb8"
  green         | "#2f8062"
  gold          | "#c9a24a"
  plum          | "#84487f"
}

pub data Car { paint: Paint, model: Model }

pub fn Car.words(self) -> Text { "{@paint.name} {@model.label}" }

// How much later a guest who takes a coffee comes out.
pub const coffee_break = 10 * minute

// Only a coffee can change `leaves_at` once the guest is made, so nobody's plans depend on the
// parking. `would_leave_at` is what it is without one, and `coffee_at` is when one was taken.
pub type Guest {
  pub readonly name: Text,
  pub readonly car: Car,
  pub readonly remark: Remark,
  pub readonly arrives_at: Int,
  pub readonly would_leave_at: Int,
  pub readonly leaves_at: Int,
  pub readonly coffee_at: Int? = none,
}
  claim @arrives_at < @remark.span.from <= @would_leave_at <= @leaves_at <= @remark.span.to
  // A coffee is taken in the hall, and keeps its guest there for just ten minutes more.
  claim if @coffee_at is some(time) {
    time < @would_leave_at and @leaves_at == @would_leave_at + 10 * 60
  } else {
    @leaves_at == @would_leave_at
  }
  // A guest who has a part in something on the program arrives before it starts.
  claim if @remark.part_in is some(highlight) { @arrives_at < highlight.time }

// `whim` is any number, and picks the second of the span at which the guest leaves.
pub fn Guest.new(name: Str, car: Car, remark: Remark, arrives_at: Int, whim: u32) -> Guest {
  require arrives_at < remark.span.from and remark.is_in_time(arrives_at)
  claim result.remark == remark and result.arrives_at == arrives_at and result.coffee_at is none

  span = remark.span
  leaves_at = span.from + whim % (span.to - span.from + 1)
  Guest { name, car, remark, arrives_at, would_leave_at: leaves_at, leaves_at }
}

// The guest who has taken a coffee at this time. It's none if there isn't time for one within the
// remark's span, which no guest stays past.
pub fn Guest.with_coffee(self, time: Int) -> Guest? {
  proved require @coffee_at is none and time < @leaves_at

  leaves_at = @leaves_at + coffee_break
  if leaves_at > @remark.span.to { none } else { Guest { ..self, leaves_at, coffee_at: time } }
}

pub fn Guest.has_had_coffee(self, time: Int) -> Bool { @coffee_at is some(taken) and taken <= time }

// When the guest meant to come out, as things stood at this time.
pub fn Guest.due_as_of(self, time: Int) -> Int {
  if @has_had_coffee(time) { @leaves_at } else { @would_leave_at }
}

// Whether the guest has left the hall to ask for the car.
pub fn Guest.has_left(self, time: Int) -> Bool {
  claim if time < @remark.span.from { not result }
  claim if time >= @remark.span.to { result }

  time >= @leaves_at
}

const shortest_visit = 30 * minute

const names: List<Text> = [
  "Mrs. Abara", "Mr. Bellamy", "Dr. Chaudhry", "Ms. Delacroix", "Judge Eklund", "Mr. Fontaine",
  "Ms. Guerrero", "Col. Hastings", "Mrs. Ivanova", "Mr. Jimenez", "Dr. Kowalski", "Ms. Lindqvist",
  "Mr. Moreau", "Mrs. Nakamura", "Prof. Okafor", "Ms. Pemberton", "Mr. Quigley", "Mrs. Rossi",
  "Dr. Sandoval", "Mr. Thackeray", "Ms. Ueda", "Capt. Vance", "Mrs. Whitlock", "Mr. Xiang",
  "Ms. Yilmaz", "Dr. Zielinski", "Aunt Bea", "Uncle Mort", "Rev. Adeyemi", "Ms. Castellano",
  "Mr. Dunleavy", "Mrs. Farouk", "Coach Gunnarsson", "Ms. Halloran", "Mr. Papadakis", "Cousin Lou",
]

// The guests, in the order that they arrive. No two share a name, a car or a remark.
pub fn guest_list(occasion: Occasion, seed: Int) -> List<Guest> {
  var rng = random.new(seed), unused = remarks, guests = List<Guest>()
  times = arrival_times(occasion, edit rng)
  chosen_names = rng.sample(names, times.size)
  cars = rng.sample(
    Paint.all.flat_map(paint => Model.all.map(model => Car { paint, model })),
    times.size,
  )
  rng.shuffle(edit unused)

  // Latecomers choose first, since fewer remarks make sense for them.
  for i, time in reverse times {
    fitting = unused.find_where(
      remark => remark.span.from >= time + shortest_visit and remark.is_in_time(time)
    ) else panic("there are too few remarks")
    guests.push(Guest(chosen_names[i], cars[i], unused.remove(fitting), time, u32.wrap(rng.next())))
  }

  guests.reversed()
}

fn arrival_times(occasion: Occasion, edit rng: Rng) -> List<Int> {
  spread(occasion.early, occasion.doors_open, at(7, 50), edit rng)
    + spread(occasion.late, at(8, 20), at(9, 50), edit rng)
}

// The first time is `from`. After that, a guest is either on the bumper of the one before, or
// somewhere in a fair share of the stretch.
fn spread(count: Int, from: Int, to: Int, edit rng: Rng) -> List<Int> {
  share = (to - from) / count
  var times: List<Int> = [from]
  for i in 1..count {
    times.push(
      if rng.chance(0.45) { times[i - 1] + 45 } else { from + i * share + rng.below(share) }
    )
  }

  times
}
