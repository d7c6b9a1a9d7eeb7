import test_tabs { BrowserTab, css, wait }
import ../helpers {
  idle_until, leave_to_valets_until, minutes_of, park_arrivals, seventh_dinner_at, start_dinner,
  time_on, wait_for_ticket,
}

with test_tabs

const call = css(".calls button")

fn label_of(tab: BrowserTab, ticket: Int) -> List<Text> {
  tab.texts(css(".tag[data-ticket='{ticket}'] text"))
}

// How far the clock goes in two seconds.
fn minutes_gone(tab: BrowserTab) -> Int {
  from = minutes_of(time_on(tab))
  wait(2s)
  minutes_of(time_on(tab)) - from
}

test "every third ticket says that its guest will ring down" {
  tab = start_dinner()
  for name in ["Prof. Okafor", "Mrs. Ivanova", "Ms. Pemberton", "Mrs. Farouk"] {
    wait_for_ticket(tab, name)
    expect tab.is_visible("Will ring down") == (name == "Ms. Pemberton")
    tab.press("v")
  }
}

test "a call is listed and put on its car, slows the clock, and fetches nothing" {
  set_time_limit(120s)
  tab = seventh_dinner_at("8:13")
  tab.click("Move the white pickup from A1")
  while time_on(tab) == "8:13" {
    expect tab.count(call) == 0 and label_of(tab, 12) == ["8:00"] and tab.count(css(".rung")) == 1
    wait(250ms)
  }

  expect tab.texts(call) == ["Mrs. Farouk In F1 8:29"]
  expect tab.texts(css(".tag text.rung")) == ["8:29"] and label_of(tab, 12) == ["8:29"]
  expect tab.texts(css(".ticket h2")) == ["Mrs. Abara"]

  tab.press_in(call, "enter")
  expect tab.texts(css(".ticket h2")) == ["Mrs. Farouk"] and tab.is_visible("Rang for 8:29")
  tab.press("escape")
  expect tab.count(css(".ticket")) == 0 and minutes_gone(tab) == 1

  leave_to_valets_until(tab, "8:28")
  expect tab.texts(call) == ["Mrs. Farouk In F1 8:29"]
  leave_to_valets_until(tab, "8:29")
  expect tab.count(call) == 0 and tab.has_text(css(".curb"), "Mrs. Farouk")
}

test "a call for a car that can't be picked up leaves the hand as it was" {
  set_time_limit(120s)
  tab = start_dinner()
  park_arrivals(tab, [("Prof. Okafor", "A1")])

  // Ms. Pemberton is behind Mrs. Ivanova in the line, and comes out at the end of 8:09.
  idle_until(tab, "7:54")
  expect tab.count(call) == 0
  idle_until(tab, "7:55")
  expect tab.texts(call) == ["Ms. Pemberton In line 8:09"]
  expect label_of(tab, 3) == ["8:09"] and tab.attribute(call, "aria-disabled") == "true"
  tab.press_in(call, "enter")
  expect tab.texts(css(".ticket h2")) == ["Mrs. Ivanova"]
}
