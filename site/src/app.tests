import test_tabs { css, open_tab, wait }
import ./helpers { park_arrivals, start_dinner, wait_for_ticket }

with test_tabs

test "the page opens on a lot full of cars, and a choice of nights" {
  tab = open_tab("/")
  expect tab.count(css(".car")) > 15
  expect tab.texts(css(".occasion small"))
    == ["16 cars, 12 stalls", "26 cars, 20 stalls", "35 cars, 28 stalls"]
}

test "the first guest's car is driven to the chosen space, and backed in" {
  tab = start_dinner()
  expect tab.texts(css(".serial")) == ["No. 001"]
  expect tab.is_visible("“Kickoff's at ten past nine, and I mean to be on my sofa.”")
  expect tab.is_visible("red sedan, tips up to $10") and tab.count(css(".pencil")) == 0
  wait(30s)
  expect tab.attribute(css(".car"), "transform") == "translate(2080 1040) rotate(0.0)"

  tab.click("Park in E2")
  wait(6s)
  expect tab.attribute(css(".car[data-ticket='1']"), "transform")
    == "translate(4030 1950) rotate(180.0)"
}

test "a space that's cut off names what's in the way, and the car stays in hand" {
  tab = start_dinner()
  park_arrivals(tab, [("Prof. Okafor", "aisle 1")])
  wait_for_ticket(tab, "Mrs. Ivanova")
  tab.click("Park in B1, which is cut off")
  expect tab.is_visible("No way through to B1, because of the red sedan.")
  tab.click("Park in F3")
  wait_for_ticket(tab, "Ms. Pemberton")
  expect tab.is_visible("When will they leave? Choose a space.")
}

test "a parked car can be picked up, put down and moved" {
  tab = start_dinner()
  park_arrivals(tab, [("Prof. Okafor", "E2")])
  wait_for_ticket(tab, "Mrs. Ivanova")
  tab.click("Move the red sedan from E2")
  expect tab.texts(css(".pencil")) == ["Leaves 8:30–9:00"]
  tab.click("Never mind")
  expect tab.texts(css(".ticket h2")) == ["Mrs. Ivanova"]

  tab.click("Move the red sedan from E2")
  tab.press_in("Park in A1", "enter")
  expect tab.texts(css(".ticket h2")) == ["Mrs. Ivanova"]
  wait(20s)
  expect tab.is_visible("Move the red sedan from A1") and tab.is_visible("Park in E2")
}

test "a double click parks one car, and leaves the next in hand" {
  tab = start_dinner()
  park_arrivals(tab, [("Prof. Okafor", "A1")])
  wait(30s)
  tab.double_click("Park in E3")
  expect tab.texts(css(".ticket h2")) == ["Ms. Pemberton"]
}
