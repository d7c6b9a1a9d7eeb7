import test_tabs { becomes_true, css, wait }
import ../helpers { park_arrivals, reach_first_jam, start_night, time_on }

with test_tabs

test "walking out asks first, and stops the clock until it's answered" {
  tab = start_night(:dinner, 1)
  tab.click("Walk out")
  wait(10s)
  tab.click("Stay")
  expect time_on(tab) == "6:15" and tab.attribute("Pause", "aria-pressed") == "false"
  tab.click("Walk out")
  tab.click("Leave")
  tab.click("The Wedding")
  expect time_on(tab) == "5:45" and tab.texts(css(".serial")) == ["No. 001"]
}

test "the program gives the times that the remarks are read against" {
  tab = start_night(:dinner, 1)
  expect tab.texts(css(".program li")) == Highlight.all.map(it => "{it.label} {clock(it.time)}")
}

test "the program shows the span of the car in hand, in the right place" {
  set_time_limit(120s)
  tab = start_night(:dinner, 1)
  reach_first_jam(tab)

  // Each hour after eight is 20% of the strip, and Rev. Adeyemi leaves between 9:45 and 10:15.
  style = tab.attribute(css(".penciled"), "style") else ""
  expect style.contains("left: 55%") and style.contains("right: 35%")
}

test "a prompt car earns its whole tip, and a line in the drive and the street is fined" {
  tab = start_night(:dinner, 1)
  park_arrivals(tab, [("Prof. Okafor", "A1"), ("Mrs. Ivanova", "B1"), ("Ms. Pemberton", "C1")])
  expect tab.texts(css(".till dd")) == ["$0", "$0"]
  tab.click("Hurry")

  // Cars 7 to 14 have been in the street for 61, 52, 47, 38, 37, 31, 30 and 14 minutes by eight,
  // less about six that the first four spent pulling up. Cars 4 to 6 have overstayed in the drive
  // for 64, 63 and 62.
  expect becomes_true(1m, () => time_on(tab).starts_with("8:0"))
  fines = tab.texts(css(".fines")).join("")[1..].to_int() else 0
  expect 60 + 37 <= fines <= 62 + 37
  expect becomes_true(1m, () => time_on(tab).starts_with("8:2"))
  expect tab.texts(css(".tips")) == ["$6"]
}
