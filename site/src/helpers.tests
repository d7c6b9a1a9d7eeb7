// Opening a night on the page, running its clock, and reading back what it shows.
//
// Most page tests play the Retirement Dinner with guest list 1, which begins like this.
//
//   No.  Guest          Car               Arrives  Remark means  Leaves
//   1    Prof. Okafor   red sedan         6:15     8:30–9:00     8:50
//   2    Mrs. Ivanova   red wagon         6:25     11:30–11:55   11:43
//   3    Ms. Pemberton  silver hatchback  6:31     8:00–8:15     8:09
//   4    Mrs. Farouk    green wagon       6:36     8:00–11:30    8:41
//   5    Rev. Adeyemi   black hatchback   6:37     9:45–10:15    10:07
//
// With guest list 7, the dinner's lot is like this by 7:50, if it's left to the valets.
//
//   No.  Guest         Car             Space  Remark means  Leaves
//   1    Mr. Xiang     green pickup    D3     10:15–10:45   10:38:15
//   4    Uncle Mort    plum hatchback  D2     8:00–8:15     8:11:38
//   7    Mrs. Abara    white pickup    A1     11:30–11:55   11:34:17
//   10   Dr. Chaudhry  gold pickup     D1     9:45–10:15    9:45:09
//   12   Mrs. Farouk   gold sedan      F1     8:00–8:30     8:29:00
import test_tabs { BrowserTab, becomes_true, css, open_blank_tab, role, wait }
import ./rules/guests { Occasion }
import ./rules/numbers { numbers_below }

pub const upright = (390, 800)

// Chooses a night from the menu, with this `?guests=` number. A `phone` is a touch screen's width
// and height, and there the tap scrolls to the menu's button.
pub fn start_night(occasion: Occasion, guests: Int, phone: (Int, Int)? = none) -> BrowserTab {
  tab = open_blank_tab()
  if phone is some((width, height)) {
    tab.add_touch_screen()
    tab.resize(width, height)
  }

  tab.visit("/?guests={guests}")
  tab.set_frame_rate(4)
  if phone is none { tab.click(occasion.title) } else { tab.tap(occasion.title) }
  tab
}

// The same night, once it has been left to the valets until `time`.
pub fn night_at(
  occasion: Occasion,
  guests: Int,
  time: Str,
  phone: (Int, Int)? = none,
) -> BrowserTab {
  tab = start_night(occasion, guests, phone: phone)
  leave_to_valets_until(tab, time)
  tab
}

pub fn wait_for_ticket(tab: BrowserTab, name: Str) {
  expect becomes_true(2m, () => tab.texts(css(".ticket h2")) == [name])
}

// Parks each guest's car as it comes.
pub fn park_arrivals(tab: BrowserTab, orders: [(Str, Str)]) {
  for (name, space) in orders {
    wait_for_ticket(tab, name)
    tab.click("Park in {space}")
  }
}

// Buries Ms. Pemberton's car behind two others, leaves the rest to the valets, and waits for her.
pub fn reach_first_jam(tab: BrowserTab) {
  park_arrivals(tab, [
    ("Prof. Okafor", "A1"), ("Mrs. Ivanova", "B1"), ("Ms. Pemberton", "D3"), ("Mrs. Farouk", "D2"),
    ("Rev. Adeyemi", "D1"),
  ])
  for name in [
    "Cousin Lou", "Ms. Guerrero", "Coach Gunnarsson", "Mr. Thackeray", "Mr. Bellamy", "Aunt Bea",
    "Mr. Quigley", "Mrs. Rossi", "Col. Hastings",
  ] {
    wait_for_ticket(tab, name)
    tab.click("Valet's choice")
  }

  wait_for_ticket(tab, "Rev. Adeyemi")
}

// Takes Valet's choice for every car that's offered, in the frame that it's offered.
pub fn let_valets_choose(tab: BrowserTab) {
  while tab.is_visible("Valet's choice")
      and not tab.is_disabled("Valet's choice")
      and not tab.is_visible("Never mind") {
    tab.press("v")
  }
}

fn set_hurry(tab: BrowserTab, is_on: Bool) {
  if (tab.attribute("Hurry", "aria-pressed") == "true") != is_on { tab.click("Hurry") }
}

// Takes a `step`, which is told how many minutes are left, until the clock shows `time`.
fn run_until(tab: BrowserTab, time: Str, step: fn(Int)) {
  loop {
    left = minutes_of(time) - minutes_of(time_on(tab))
    if left <= 0 { break }
    step(left)
  }

  expect time_on(tab) == time
}

// A hurried frame is 80 seconds of the evening, and any other is less than a minute. The clock
// stops short at each arrival and departure, so each order is given in that second.
pub fn leave_to_valets_until(tab: BrowserTab, time: Str) {
  run_until(tab, time, left => {
    set_hurry(tab, left > 2)
    let_valets_choose(tab)
    wait(250ms)
  })
}

pub fn idle_until(tab: BrowserTab, time: Str) {
  run_until(tab, time, left => {
    set_hurry(tab, left > 2)
    wait(250ms)
  })
}

// This is for a night whose first car is never parked, where only a hurried clock runs. It halves
// the frames to 40 seconds, so that one for each minute left never overshoots.
pub fn hurry_until(tab: BrowserTab, time: Str) {
  tab.set_frame_rate(8)
  set_hurry(tab, true)
  run_until(tab, time, left => wait(125ms * left))
}

// Leaves the rest of the night to the valets, until the receipt comes.
pub fn finish_night(tab: BrowserTab) {
  set_hurry(tab, true)
  while not tab.is_visible("Take-home") {
    let_valets_choose(tab)
    wait(250ms)
  }
}

// Parks the first three cars where nothing can block them, and leaves the rest in the line.
pub fn finish_lazily() -> BrowserTab {
  tab = start_night(:dinner, 1)
  park_arrivals(tab, [("Prof. Okafor", "A1"), ("Mrs. Ivanova", "B1"), ("Ms. Pemberton", "C1")])
  tab.click("Hurry")
  wait(60s)
  expect becomes_true(30s, () => tab.is_visible("Take-home"))
  tab
}

// At the seventh dinner, Mrs. Farouk's car is brought up at 8:16, in time for her at 8:29.
pub fn finish_with_a_bonus() -> BrowserTab {
  tab = night_at(:dinner, 7, "8:16")
  tab.click(css(".caller"))
  tab.press("b")
  finish_night(tab)
  tab
}

// At the hundredth dinner, Mr. Fontaine takes a coffee at 8:50.
pub fn finish_with_a_coffee() -> BrowserTab {
  tab = night_at(:dinner, 100, "8:50")
  tab.click("Coffee for Mr. Fontaine")
  finish_night(tab)
  tab
}

pub fn time_on(tab: BrowserTab) -> Text { tab.texts(role(:timer)).join("") }

// The minutes since noon, for a time as the page prints it.
pub fn minutes_of(time: Str) -> Int {
  (hour, minutes) = time.cut(':')
  60 * (hour.to_int() else panic("no hour")) + (minutes?.to_int() else panic("no minutes"))
}

// These select a ticket's car, and all that's drawn on top of it.
pub fn car_of(ticket: Int) -> Text { ".car[data-ticket='{ticket}']" }

pub fn tag_of(ticket: Int) -> Text { ".tag[data-ticket='{ticket}']" }

// Where something on the lot is drawn, and which way it faces.
pub fn place_of(tab: BrowserTab, selector: Str) -> Text {
  tab.attribute(css(selector), "transform") else panic("it isn't placed")
}

pub const at_the_curb = "translate(3900 1040) rotate(0.0)"

// What is written on the car itself, and what is faded in the space that it's bound for.
pub fn labels_of(tab: BrowserTab, ticket: Int) -> (List<Text>, List<Text>) {
  tag = tag_of(ticket)
  (tab.texts(css("{tag} > g > text")), tab.texts(css("{tag} > [opacity] text")))
}

pub fn crossed_tickets(tab: BrowserTab) -> List<Int> {
  numbers_below(16)
    .map(car => car + 1)
    .filter(ticket => tab.count(css("{tag_of(ticket)} .cross")) == 1)
}
