// Most page tests play the Retirement Dinner with guest list 1, which begins like this.
//
//   No.  Guest          Car               Arrives  Remark means  Leaves
//   1    Prof. Okafor   red sedan         6:15     8:30–9:00     8:50
//   2    Mrs. Ivanova   red wagon         6:25     11:30–11:55   11:43
//   3    Ms. Pemberton  silver hatchback  6:31     8:00–8:15     8:09
//   4    Mrs. Farouk    green wagon       6:36     8:00–11:30    8:41
//   5    Rev. Adeyemi   black hatchback   6:37     9:45–10:15    10:07
import test_tabs { BrowserTab, becomes_true, css, open_blank_tab, open_tab, role, wait }
import ./rules/guests { Occasion }

pub fn start_dinner() -> BrowserTab {
  tab = open_tab("/?guests=1")
  tab.set_frame_rate(4)
  tab.click("The Retirement Dinner")
  tab
}

pub fn wait_for_ticket(tab: BrowserTab, name: Str) {
  expect becomes_true(2m, () => tab.texts(css(".ticket h2")) == [name])
}

// Parks each guest's car as it comes.
pub fn park_arrivals(tab: BrowserTab, orders: [(Str, Str)]) {
  for (name, space) in orders {
    wait_for_ticket(tab, name)
    tab.click("Park in {space}")
  }
}

// Buries Ms. Pemberton's car behind two others, leaves the rest to the valets, and waits for her.
pub fn reach_first_jam(tab: BrowserTab) {
  park_arrivals(tab, [
    ("Prof. Okafor", "A1"), ("Mrs. Ivanova", "B1"), ("Ms. Pemberton", "D3"), ("Mrs. Farouk", "D2"),
    ("Rev. Adeyemi", "D1"),
  ])
  for name in [
    "Cousin Lou", "Ms. Guerrero", "Coach Gunnarsson", "Mr. Thackeray", "Mr. Bellamy", "Aunt Bea",
    "Mr. Quigley", "Mrs. Rossi", "Col. Hastings",
  ] {
    wait_for_ticket(tab, name)
    tab.click("Valet's choice")
  }

  wait_for_ticket(tab, "Rev. Adeyemi")
}

pub fn crossed_tickets(tab: BrowserTab) -> List<Int> {
  List
    .filled_by(16, i => i + 1)
    .filter(ticket => tab.count(css(".tag[data-ticket='{ticket}'] .cross")) == 1)
}

// Takes Valet's choice for every car that's offered, in the frame that it's offered.
pub fn let_valets_choose(tab: BrowserTab) {
  while tab.is_visible("Valet's choice")
      and not tab.is_disabled("Valet's choice")
      and not tab.is_visible("Never mind") {
    tab.press("v")
  }
}

pub fn time_on(tab: BrowserTab) -> Text { tab.texts(role(:timer)).join("") }

fn set_hurry(tab: BrowserTab, is_on: Bool) {
  if (tab.attribute("Hurry", "aria-pressed") == "true") != is_on { tab.click("Hurry") }
}

// A hurried frame is 80 seconds of the evening, and any other is less than a minute.
fn run_until(tab: BrowserTab, time: Str, is_choosing: Bool) {
  while minutes_of(time_on(tab)) < minutes_of(time) {
    set_hurry(tab, minutes_of(time) - minutes_of(time_on(tab)) > 2)
    if is_choosing { let_valets_choose(tab) }
    wait(250ms)
  }

  expect time_on(tab) == time
}

pub fn idle_until(tab: BrowserTab, time: Str) { run_until(tab, time, false) }

// The clock stops short at each arrival and departure, so each order is given in that second.
pub fn leave_to_valets_until(tab: BrowserTab, time: Str) { run_until(tab, time, true) }

// With guest list 7, the dinner's lot is like this by 7:50, if it's left to the valets.
//
//   No.  Guest         Car             Space  Remark means  Leaves
//   1    Mr. Xiang     green pickup    D3     10:15–10:45   10:38:15
//   4    Uncle Mort    plum hatchback  D2     8:00–8:15     8:11:38
//   7    Mrs. Abara    white pickup    A1     11:30–11:55   11:34:17
//   10   Dr. Chaudhry  gold pickup     D1     9:45–10:15    9:45:09
//   12   Mrs. Farouk   gold sedan      F1     8:00–8:30     8:29:00
pub fn seventh_dinner_at(time: Str) -> BrowserTab { dinner_at(7, time) }

pub fn dinner_at(guests: Int, time: Str) -> BrowserTab { night_at(:dinner, guests, time) }

pub fn night_at(occasion: Occasion, guests: Int, time: Str) -> BrowserTab {
  play_until(open_blank_tab(), occasion, guests, time)
}

pub fn on_a_phone_at(occasion: Occasion, guests: Int, time: Str) -> BrowserTab {
  play_until(open_phone(390, 800), occasion, guests, time)
}

pub fn open_phone(width: Int, height: Int) -> BrowserTab {
  tab = open_blank_tab()
  tab.add_touch_screen()
  tab.resize(width, height)
  tab
}

fn play_until(tab: BrowserTab, occasion: Occasion, guests: Int, time: Str) -> BrowserTab {
  tab.visit("/?guests={guests}")
  tab.set_frame_rate(4)
  tab.click(occasion.title)
  leave_to_valets_until(tab, time)
  tab
}

// The minutes since noon, for a time as the page prints it.
pub fn minutes_of(time: Str) -> Int {
  (hour, minutes) = time.cut(':')
  60 * (hour.to_int() else panic("no hour")) + (minutes?.to_int() else panic("no minutes"))
}
