import test_tabs { BrowserTab, becomes_true, css, open_tab, role, wait }
import ../helpers { park_arrivals, reach_first_jam, start_night, time_on }

with test_tabs

test "the clock waits for the first choice, and then runs at half a minute a second while you think" {
  tab = start_night(:dinner, 1)
  wait(1m)
  expect time_on(tab) == "6:19"
  expect tab.texts(css(".caption"))
    == ["Click a green space. The clock will wait for this first one."]
  park_arrivals(tab, [("Prof. Okafor", "A1")])
  expect becomes_true(20s, () => time_on(tab) == "6:30")

  // The clock stops short at each of three arrivals, which loses part of a frame each time.
  wait(21s)
  expect time_on(tab) == "6:40"
}

test "orders can be given while the clock is paused, and are carried out when it runs" {
  tab = start_night(:dinner, 1)
  tab.press("p")
  expect tab.attribute("Pause", "aria-pressed") == "true"
  expect tab.texts(css(".caption")) == ["Paused. You can still give orders."]
  tab.press("v")
  wait(1m)
  expect time_on(tab) == "6:15" and tab.count(css(".reserved")) == 1
  tab.click("Pause")
  wait(15s)
  expect tab.is_visible("Move the red sedan from D3")
}

test "walking out asks first, and stops the clock until it's answered" {
  tab = start_night(:dinner, 1)
  tab.click("Walk out")
  wait(10s)
  tab.click("Stay")
  expect time_on(tab) == "6:15" and tab.attribute("Pause", "aria-pressed") == "false"
  tab.click("Walk out")
  tab.click("Leave")
  tab.click("The Wedding")
  expect time_on(tab) == "5:45" and tab.texts(css(".serial")) == ["No. 001"]
}

test "the browser asks before a half-played night is lost, and not once it's been left" {
  tab = start_night(:dinner, 1)
  tab.click("Park in A1")
  tab.reload()
  expect tab.browser_messages() == ["Leave site?"]

  tab.click("The Wedding")
  tab.click("Walk out")
  tab.click("Leave")
  tab.reload()
  expect tab.browser_messages() == ["Leave site?"]
}

test "the program gives the times that the remarks are read against" {
  tab = start_night(:dinner, 1)
  expect tab.texts(css(".program li")) == Highlight.all.map(it => "{it.label} {clock(it.time)}")
}

test "the program shows the span of the car in hand, in the right place" {
  set_time_limit(120s)
  tab = start_night(:dinner, 1)
  reach_first_jam(tab)

  // Each hour after eight is 20% of the strip, and Rev. Adeyemi leaves between 9:45 and 10:15.
  style = tab.attribute(css(".penciled"), "style") else ""
  expect style.contains("left: 55%") and style.contains("right: 35%")
}

test "a prompt car earns its whole tip, and a line in the drive and the street is fined" {
  tab = start_night(:dinner, 1)
  park_arrivals(tab, [("Prof. Okafor", "A1"), ("Mrs. Ivanova", "B1"), ("Ms. Pemberton", "C1")])
  expect tab.texts(css(".till dd")) == ["$0", "$0"]
  tab.click("Hurry")

  // Cars 7 to 14 have been in the street for 61, 52, 47, 38, 37, 31, 30 and 14 minutes by eight,
  // less about six that the first four spent pulling up. Cars 4 to 6 have overstayed in the drive
  // for 64, 63 and 62.
  expect becomes_true(1m, () => time_on(tab).starts_with("8:0"))
  fines = tab.texts(css(".fines")).join("")[1..].to_int() else 0
  expect 60 + 37 <= fines <= 62 + 37
  expect becomes_true(1m, () => time_on(tab).starts_with("8:2"))
  expect tab.texts(css(".tips")) == ["$6"]
}

test "the key under the lot gives each fine's rule" {
  tab = start_night(:dinner, 1)
  expect tab.has_text(css(".key"), "$1 for every 5 minutes in the street, or 10 in the fire lane.")
  expect tab.has_text(
    css(".key"),
    "The drive is free until 20 minutes after a guest arrives, and then costs $1 for every 5.",
  )
}

test "the key gives the rules for calls, the curb and the stars" {
  tab = start_night(:dinner, 1)
  for rule in [
    "Every third ticket rings down 15 minutes before coming out.",
    "A guest who finds the car standing there adds $5 to a whole tip.",
    "Each car has 10 free minutes there, and then costs $1 for every 5.",
    "Stars go by the possible tips, plus $5 for each caller.",
  ] {
    expect tab.has_text(css(".key"), rule)
  }
}
