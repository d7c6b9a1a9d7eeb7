import test_tabs { BrowserTab, css }
import ../helpers { idle_until, night_at, park_arrivals, start_night, wait_for_ticket }

with test_tabs

// Whose ticket it is, and what it says to do.
fn ticket_on(tab: BrowserTab) -> List<Text> { tab.texts(css(".ticket :is(h2, [role='status'])")) }

test "a hemmed-in car's ticket says so, and once it's asked for, its blocker's ticket says why" {
  set_time_limit(120s)
  tab = night_at(:dinner, 100, "8:50")
  tab.press("p")
  his: List<Text> = ["Rev. Adeyemi", "It can't get to any space. Move another car first."]
  hers: List<Text> = [
    "Mrs. Whitlock",
    "It's blocking the gold convertible, which you asked for. Choose a space out of the way.",
  ]
  tab.click("Move the gold convertible from D3")
  expect ticket_on(tab) == his
  tab.press("b")
  expect ticket_on(tab) == hers

  // Picking his car up and putting it down again doesn't cancel the request.
  tab.click("Move the gold convertible from D3")
  expect ticket_on(tab) == his
  tab.click("Move the gold convertible from D3")
  expect ticket_on(tab) == hers
  expect tab.texts(css(".request b")) == ["Rev. Adeyemi's gold convertible"]
}

test "the ticket of a car that's asked for says that a space would cancel that" {
  set_time_limit(120s)
  tab = night_at(:dinner, 7, "8:11")
  idle_until(tab, "8:14")
  tab.press("p")
  expect tab.texts(css(".jammed div:not(.meter) b")) == ["Uncle Mort"]
  tab.click(css(".caller"))
  expect ticket_on(tab) == ["Mrs. Farouk", "Choose a new space for it."]
  tab.press("b")
  tab.click(css(".caller"))
  expect ticket_on(tab) == ["Mrs. Farouk", "It's asked for. Giving it a space cancels that."]
}

test "a ticket names all three cars in the way of a space, where the desk only counts three" {
  set_time_limit(120s)
  tab = night_at(:gala, 15, "7:55")
  tab.press("p")
  tab.click("Move the green sedan from H4")
  tab.click("Park in fire lane 1, which is cut off")
  expect ticket_on(tab) == [
    "Col. Hastings",
    "No way through to fire lane 1, because of the red pickup, the black pickup and the black hatchback.",
  ]
  tab.press("b")
  expect tab.texts(css(".request :is(b, small)"))
    == ["Col. Hastings's green sedan", "Blocked by 3 cars"]
}

test "every third ticket says that its guest will ring down" {
  tab = start_night(:dinner, 1)
  for name in ["Prof. Okafor", "Mrs. Ivanova", "Ms. Pemberton", "Mrs. Farouk"] {
    wait_for_ticket(tab, name)
    expect tab.is_visible("Will ring down") == (name == "Ms. Pemberton")
    tab.press("v")
  }
}

test "a space that's cut off names what's in the way, and the car stays in hand" {
  tab = start_night(:dinner, 1)
  park_arrivals(tab, [("Prof. Okafor", "aisle 1")])
  wait_for_ticket(tab, "Mrs. Ivanova")
  tab.click("Park in B1, which is cut off")
  expect tab.is_visible("No way through to B1, because of the red sedan.")
  tab.click("Park in F3")
  wait_for_ticket(tab, "Ms. Pemberton")
  expect tab.is_visible("When will they leave? Choose a space.")
}
