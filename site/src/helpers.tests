// Most page tests play the Retirement Dinner with guest list 1, which begins like this.
//
//   No.  Guest          Car               Arrives  Remark means  Leaves
//   1    Prof. Okafor   red sedan         6:15     8:30–9:00     8:50
//   2    Mrs. Ivanova   red wagon         6:25     11:30–11:55   11:43
//   3    Ms. Pemberton  silver hatchback  6:31     8:00–8:15     8:09
//   4    Mrs. Farouk    green wagon       6:36     8:00–11:30    8:41
//   5    Rev. Adeyemi   black hatchback   6:37     9:45–10:15    10:07
import test_tabs { BrowserTab, becomes_true, css, open_tab }

pub fn start_dinner() -> BrowserTab {
  tab = open_tab("/?guests=1")
  tab.set_frame_rate(4)
  tab.click("The Retirement Dinner")
  tab
}

pub fn wait_for_ticket(tab: BrowserTab, name: Str) {
  expect becomes_true(2m, () => tab.texts(css(".ticket h2")) == [name])
}

// Parks each guest's car as it comes.
pub fn park_arrivals(tab: BrowserTab, orders: [(Str, Str)]) {
  for (name, space) in orders {
    wait_for_ticket(tab, name)
    tab.click("Park in {space}")
  }
}

// Buries Ms. Pemberton's car behind two others, leaves the rest to the valets, and waits for her.
pub fn reach_first_jam(tab: BrowserTab) {
  park_arrivals(tab, [
    ("Prof. Okafor", "A1"), ("Mrs. Ivanova", "B1"), ("Ms. Pemberton", "D3"), ("Mrs. Farouk", "D2"),
    ("Rev. Adeyemi", "D1"),
  ])
  for name in [
    "Cousin Lou", "Ms. Guerrero", "Coach Gunnarsson", "Mr. Thackeray", "Mr. Bellamy", "Aunt Bea",
    "Mr. Quigley", "Mrs. Rossi", "Col. Hastings",
  ] {
    wait_for_ticket(tab, name)
    tab.click("Valet's choice")
  }

  wait_for_ticket(tab, "Rev. Adeyemi")
}

// The minutes since noon, for a time as the page prints it.
pub fn minutes_of(time: Str) -> Int {
  (hour, minutes) = time.cut(':')
  60 * (hour.to_int() else panic("no hour")) + (minutes?.to_int() else panic("no minutes"))
}
