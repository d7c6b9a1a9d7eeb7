import test_tabs { css, wait }
import ../helpers { crossed_tickets, park_arrivals, start_night }

with test_tabs

test "pointing at a space shows the way there, and marks any car that's on it" {
  tab = start_night(:dinner, 1)
  park_arrivals(tab, [("Prof. Okafor", "aisle 1")])
  wait(10s)
  tab.hover("Park in F3")
  way = tab.attribute(css(".preview polyline"), "points") else ""
  expect way.starts_with("2080,1040 ") and way.ends_with(" 4550,2210")
  expect crossed_tickets(tab) == [] and tab.count(css(".preview.blocked")) == 0
  tab.hover("Park in B1, which is cut off")
  expect crossed_tickets(tab) == [1] and tab.count(css(".preview.blocked")) == 1
}
