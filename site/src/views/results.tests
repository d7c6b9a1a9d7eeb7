import test_tabs { BrowserTab, becomes_true, css, wait }
import ../helpers {
  car_of, finish_night, minutes_of, park_arrivals, place_of, start_night, time_on,
}
import ../rules/numbers { numbers_below }

with test_tabs

// Parks the first three cars where nothing can block them, and leaves the rest in the line.
fn finish_lazily() -> BrowserTab {
  tab = start_night(:dinner, 1)
  park_arrivals(tab, [("Prof. Okafor", "A1"), ("Mrs. Ivanova", "B1"), ("Ms. Pemberton", "C1")])
  tab.click("Hurry")
  wait(60s)
  expect becomes_true(30s, () => tab.is_visible("Take-home"))
  tab
}

fn stub(tab: BrowserTab, row: Int) -> List<Text> {
  tab.texts(css("tbody tr:nth-of-type({row}) td"))
}

// There's one stub for each ticket and each guest, and everyone left within the span beside it.
fn expect_stubs_keep_the_rules(tab: BrowserTab) {
  stubs = List.filled_by(16, row => stub(tab, row + 1))
  expect stubs.filter_map(cells => cells[0].to_int()).sorted()
    == numbers_below(16).map(car => car + 1)
  expect Set.of(stubs.map(cells => cells[1])).size == 16
  for cells in stubs {
    is_caller = (cells[0].to_int() else 1) % 3 == 0
    expect if is_caller {
      minutes_of(cells[4]) == minutes_of(cells[6]) - 15
    } else {
      cells[4] == "—"
    }

    (from, to) = cells[3].cut_text("–")
    expect minutes_of(from) <= minutes_of(cells[6]) <= minutes_of(to else "")
  }
}

test "the receipt adds up the stubs, and the fines can swallow all the tips" {
  set_time_limit(120s)
  tab = finish_lazily()

  // Ten cars stand in the street for about 1,540 minutes in all, and the drive is full for most
  // of the time from seven to half past ten.
  expect tab.texts(css(".receipt dt"))[1..] == [
    "Ready and waiting",
    "Blocking the street",
    "Standing in the drive",
    "Using the fire lane",
    "Standing at the curb",
    "Coffees",
    "Fines paid by the hall",
    "Take-home",
  ]
  expect tab.texts(css(".receipt dd"))
    == ["$57", "$0", "−$307", "−$129", "$0", "$0", "$0", "+${307 + 129 - 57}", "$0"]
  expect tab.is_visible("Tips, of a possible $139") and tab.is_visible("The next star is at $107.")
  expect tab.attribute(css(".receipt .stars"), "aria-label") == "0 of 3 stars"

  tips = tab.texts(css("tbody td:nth-last-child(2)"))
  expect tips.size == 16 and tips.sum(tip => tip[1..].cut(' ').0.to_int() else -99) == 57
  expect stub(tab, 1) == [
    "3",
    "Ms. Pemberton",
    "I came for the dinner. I will not sit through speeches.",
    "8:00–8:15",
    "7:54",
    "—",
    "8:09",
    "5 min",
    "$6 of $6",
    "—",
  ]
  expect_stubs_keep_the_rules(tab)

  // On a laptop, the last column can be read without scrolling. Its padding hangs in the margin.
  tab.resize(1280, 800)
  (stubs, last) = (tab.bounding_box(css(".stubs")), tab.bounding_box(css("th:last-child")))
  expect last.x + last.width <= stubs.x + stubs.width + 10.0
  expect stub(tab, 12)[3..] == ["10:00–10:30", "10:09", "—", "10:24", "16 min", "$4 of $15", "—"]

  tab.click("Same guests again")
  expect tab.texts(css(".ticket h2")) == ["Prof. Okafor"]
    and tab.texts(css(".till dd")) == ["$0", "$0"]
  expect tab.attribute("Hurry", "aria-pressed") == "false"
}

test "a finished night has its stars and verdict, stubs that sort, and a best on the menu" {
  set_time_limit(240s)
  tab = start_night(:dinner, 100)
  finish_night(tab)
  expect tab.attribute(css(".receipt .stars"), "aria-label") == "1 of 3 stars"
  expect tab.texts(css(".verdict, .total dd, .next-star"))
    == ["Everyone got home. Eventually.", "$138", "The next star is at $147."]

  for (name, waited) in [("Prof. Okafor", "4 min"), ("Mrs. Ivanova", "10 min")] {
    tab.click("Waited")
    expect (stub(tab, 1)[1], stub(tab, 1)[7]) == (name, waited)
  }

  tab.click("Work another night")
  expect tab.has_text(css("[aria-label='The Retirement Dinner'] .best"), "Best $138")
  expect tab.count(css(".best")) == 1
  expect tab.attribute(css(".best .stars"), "aria-label") == "1 of 3 stars"
}

test "the replay runs by itself, can be wound to any time, and starts over from its end" {
  set_time_limit(120s)
  tab = finish_lazily()
  wait(10s)
  expect time_on(tab).starts_with("7:3")

  // At 6:45 the first three cars are parked and three more are in line. That's nine drives.
  tab.type("Time in the replay", "405")
  wait(2s)
  expect time_on(tab) == "6:45"
  expect tab.count(css(".car")) == 6 and tab.count(css(".trail")) == 9
  expect place_of(tab, car_of(2)) == "translate(2210 1950) rotate(0.0)"
  tab.type("Time in the replay", "540")
  expect tab.texts(css(".tips")) == ["$24"] and tab.count(css(".trail.homeward")) == 3

  // At 10:30 the second guest to come out is still waiting, beside the twelfth.
  tab.type("Time in the replay", "630")
  tips = tab.bounding_boxes(css(".bubble")).sorted_by(tip => tip.x.to_int_clamped())
  expect tips.size == 7
    and every i in 1..tips.size { tips[i - 1].x + tips[i - 1].width <= tips[i].x }

  tab.click("Play the replay")
  wait(30s)
  expect tab.count(css(".car")) == 0 and tab.texts(css(".till dd")) == ["$57", "${307 + 129}"]
  tab.click("Play the replay")
  expect time_on(tab) == "6:15"
}

test "P stops the replay, goes on from there, and starts it over from its end" {
  set_time_limit(120s)
  tab = finish_lazily()
  wait(10s)
  tab.press("p")
  expect tab.is_visible("Play the replay")
  stopped_at = minutes_of(time_on(tab))
  wait(5s)
  expect minutes_of(time_on(tab)) == stopped_at

  // The replay runs at eight minutes a second.
  tab.press("p")
  expect tab.is_visible("Pause the replay")
  wait(1s)
  expect minutes_of(time_on(tab)) == stopped_at + 8

  expect becomes_true(1m, () => tab.is_visible("Play the replay"))
  tab.press("p")
  expect time_on(tab) == "6:15" and tab.is_visible("Pause the replay")
}

fn wind_to(tab: BrowserTab, position: Str, is_playing: Bool) {
  tab.type("Time in the replay", "400")
  tab.type("Time in the replay", position)
  if is_playing { tab.click("Play the replay") }
}

// No time passes between these steps, so the screen only changes if a step changes it.
test "in the replay, P does just what the button does, once, and the other keys do nothing" {
  set_time_limit(120s)
  tab = finish_lazily()
  end = tab.attribute("Time in the replay", "max") else panic("the replay has no end")
  for (position, is_playing) in [("540", true), ("540", false), (end[..], false)] {
    wind_to(tab, position, is_playing)
    tab.click(css(".replay button"))
    after_click = tab.screen()

    for control in [".replay button", ".replay input", ".again .primary"] {
      wind_to(tab, position, is_playing)
      tab.focus(css(control))
      before = tab.screen()
      for key in ["h", "v", "b", "escape"] {
        tab.press(key)
        expect tab.screen() == before
      }

      tab.key_down("p")
      expect tab.screen() == after_click and after_click != before
      tab.key_repeat("p")
      tab.key_up("p")
      expect tab.screen() == after_click
    }
  }
}
