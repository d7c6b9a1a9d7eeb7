import test_tabs { BrowserTab, becomes_true, css, wait }
import ../helpers {
  labels_of, leave_to_valets_until, night_at, park_arrivals, reach_first_jam, start_night, time_on,
}
import ./hall { seat_of }

with test_tabs

fn is_seated(tab: BrowserTab, guest: Int) -> Bool {
  seat = seat_of(guest)
  tab.count(css(".guest[transform='translate({seat.x} {seat.y})']")) == 1
}

test "a guest is drawn in her seat until the minute that she leaves, and outside from then on" {
  set_time_limit(120s)
  tab = start_night(:dinner, 1)
  park_arrivals(tab, [("Prof. Okafor", "A1"), ("Mrs. Ivanova", "B1"), ("Ms. Pemberton", "C1")])

  // Ms. Pemberton's remark means 8:00 to 8:15, and she's the first to leave, at 8:09.
  expect becomes_true(5m, () => time_on(tab) == "7:59")
  while time_on(tab) != "8:09" {
    expect is_seated(tab, 2) and tab.count(css(".bubble")) == 0
    wait(250ms)
  }

  expect becomes_true(5s, () => time_on(tab) == "8:10")
  expect not is_seated(tab, 2) and tab.texts(css(".bubble")) == ["$6"]

  // All 14 who have come are drawn, though the last four's cars are still out of sight.
  expect is_seated(tab, 0) and is_seated(tab, 1) and tab.count(css(".guest")) == 14
}

test "a guest who has waited too long gives no tip, and the lot says so" {
  set_time_limit(120s)

  // Capt. Vance came out at 8:37, and his car comes at 9:19.
  tab = night_at(:gala, 15, "9:19")
  expect tab.has_text(css(".waiting"), "Capt. Vance") and tab.texts(css(".tips")) == ["$15"]
  leave_to_valets_until(tab, "9:20")
  expect not tab.has_text(css(".desk"), "Capt. Vance") and tab.texts(css(".tips")) == ["$15"]
  expect tab.texts(css(".thanks")) == ["No tip!"]
  expect tab.texts(css(".valets li"))[0] == "Mo is driving to the curb, busy until 9:45"
}

test "a blocked guest's car is flagged with its way out, and her tip melts as she waits" {
  set_time_limit(120s)
  tab = start_night(:dinner, 1)
  reach_first_jam(tab)
  expect labels_of(tab, 3) == (["WANTED"], []) and tab.count(css(".call")) == 1
  way = tab.attribute(css(".wanted-way"), "points") else ""
  expect way.starts_with("4550,1690 ") and way.ends_with(" 3900,1040")
  expect tab.texts(css(".bubble")) == ["$6"] and tab.count(css(".melting")) == 0

  // Thirteen minutes is halfway from six to twenty. Aunt Bea has come and gone by then.
  expect becomes_true(1m, () => tab.has_text(css(".jammed"), "13 min"))
  expect tab.texts(css(".jammed .meter b")) == ["$3"] and tab.texts(css(".melting")) == ["$3"]
}
