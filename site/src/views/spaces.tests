import test_tabs { css, wait }
import ../helpers { park_arrivals, start_night, wait_for_ticket }

with test_tabs

test "a parked car can be picked up, put down and moved" {
  tab = start_night(:dinner, 1)
  park_arrivals(tab, [("Prof. Okafor", "E2")])
  wait_for_ticket(tab, "Mrs. Ivanova")
  tab.click("Move the red sedan from E2")
  expect tab.texts(css(".pencil")) == ["Leaves 8:30–9:00"]
  tab.click("Never mind")
  expect tab.texts(css(".ticket h2")) == ["Mrs. Ivanova"]

  tab.click("Move the red sedan from E2")
  tab.press_in("Park in A1", "enter")
  expect tab.texts(css(".ticket h2")) == ["Mrs. Ivanova"]
  wait(20s)
  expect tab.is_visible("Move the red sedan from A1") and tab.is_visible("Park in E2")
}
