import test_tabs { BrowserTab, becomes_true, css, wait }
import ../helpers {
  at_the_curb, car_of, finish_lazily, finish_with_a_bonus, finish_with_a_coffee, minutes_of,
  place_of, time_on,
}

with test_tabs

test "the replay runs by itself, can be wound to any time, and starts over from its end" {
  set_time_limit(120s)
  tab = finish_lazily()
  wait(10s)
  expect time_on(tab).starts_with("7:3")

  // At 6:45 the first three cars are parked and three more are in line. That's nine drives.
  tab.type("Time in the replay", "405")
  wait(2s)
  expect time_on(tab) == "6:45"
  expect tab.count(css(".car")) == 6 and tab.count(css(".trail")) == 9
  expect place_of(tab, car_of(2)) == "translate(2210 1950) rotate(0.0)"
  tab.type("Time in the replay", "540")
  expect tab.texts(css(".tips")) == ["$24"] and tab.count(css(".trail.homeward")) == 3

  // At 10:30 the second guest to come out is still waiting, beside the twelfth.
  tab.type("Time in the replay", "630")
  tips = tab.bounding_boxes(css(".bubble")).sorted_by(tip => tip.x.to_int_clamped())
  expect tips.size == 7
    and every i in 1..tips.size { tips[i - 1].x + tips[i - 1].width <= tips[i].x }

  tab.click("Play the replay")
  wait(30s)
  expect tab.count(css(".car")) == 0 and tab.texts(css(".till dd")) == ["$57", "${307 + 129}"]
  tab.click("Play the replay")
  expect time_on(tab) == "6:15"
}

test "P stops the replay, goes on from there, and starts it over from its end" {
  set_time_limit(120s)
  tab = finish_lazily()
  wait(10s)
  tab.press("p")
  expect tab.is_visible("Play the replay")
  stopped_at = minutes_of(time_on(tab))
  wait(5s)
  expect minutes_of(time_on(tab)) == stopped_at

  // The replay runs at eight minutes a second.
  tab.press("p")
  expect tab.is_visible("Pause the replay")
  wait(1s)
  expect minutes_of(time_on(tab)) == stopped_at + 8

  expect becomes_true(1m, () => tab.is_visible("Play the replay"))
  tab.press("p")
  expect time_on(tab) == "6:15" and tab.is_visible("Pause the replay")
}

fn wind_to(tab: BrowserTab, position: Str, is_playing: Bool) {
  tab.type("Time in the replay", "400")
  tab.type("Time in the replay", position)
  if is_playing { tab.click("Play the replay") }
}

// No time passes between these steps, so the screen only changes if a step changes it.
test "in the replay, P does just what the button does, once, and the other keys do nothing" {
  set_time_limit(120s)
  tab = finish_lazily()
  end = tab.attribute("Time in the replay", "max") else panic("the replay has no end")
  for (position, is_playing) in [("540", true), ("540", false), (end[..], false)] {
    wind_to(tab, position, is_playing)
    tab.click(css(".replay button"))
    after_click = tab.screen()

    for control in [".replay button", ".replay input", ".again .primary"] {
      wind_to(tab, position, is_playing)
      tab.focus(css(control))
      before = tab.screen()
      for key in ["h", "v", "b", "escape"] {
        tab.press(key)
        expect tab.screen() == before
      }

      tab.key_down("p")
      expect tab.screen() == after_click and after_click != before
      tab.key_repeat("p")
      tab.key_up("p")
      expect tab.screen() == after_click
    }
  }
}

test "the replay shows a car that was brought up waiting at the curb, before it's been tipped" {
  set_time_limit(240s)
  tab = finish_with_a_bonus()
  tab.type("Time in the replay", "{8 * 60 + 25}")
  expect place_of(tab, car_of(12)) == at_the_curb and tab.texts(css(".tips")) == ["$5"]
}

test "the replay charges a coffee from the minute that it was taken" {
  set_time_limit(240s)
  tab = finish_with_a_coffee()
  tab.type("Time in the replay", "{8 * 60 + 49}")
  expect tab.texts(css(".fines")) == ["$2"]
  tab.type("Time in the replay", "{8 * 60 + 51}")
  expect tab.texts(css(".fines")) == ["$4"]
}
