import random
import test_tabs { BrowserTab, css, wait }
import ../helpers {
  idle_until, leave_to_valets_until, night_at, park_arrivals, start_night, upright,
}

with test_tabs

const curb = css(".space[aria-label$='the curb']")

// His car is behind two others, and Mrs. Whitlock's, which is offered first, has a clear way out.
fn pick_adeyemis_car(tab: BrowserTab) {
  tab.press("p")
  tab.click("Move the gold convertible from D3")
}

fn expect_just_his_car_asked_for(tab: BrowserTab) {
  expect tab.texts(css(".request :is(b, small)"))
    == ["Rev. Adeyemi's gold convertible", "Blocked by the red sedan and the red convertible"]
  expect tab.texts(css(".ticket h2")) == ["Mrs. Whitlock"]
  expect tab.texts(css(".valets li")) == ["Mo is free", "Pia is free", "Sam is free"]
}

test "a double click parks one car, and leaves the next in hand" {
  tab = start_night(:dinner, 1)
  park_arrivals(tab, [("Prof. Okafor", "A1")])
  wait(30s)
  tab.double_click("Park in E3")
  expect tab.texts(css(".ticket h2")) == ["Ms. Pemberton"]
}

test "a double click on the curb asks for the car in hand, and not for its blocker" {
  set_time_limit(120s)
  tab = night_at(:dinner, 100, "8:50")
  pick_adeyemis_car(tab)
  tab.double_click(curb)
  expect_just_his_car_asked_for(tab)
}

test "two quick taps on the curb ask for the car in hand, and not for its blocker" {
  set_time_limit(120s)
  tab = night_at(:dinner, 100, "8:50", phone: upright)
  pick_adeyemis_car(tab)
  tab.tap(curb)
  wait(200ms)
  tab.tap(curb)
  expect_just_his_car_asked_for(tab)
}

test "two clicks on the curb a second apart are two orders, and so are two presses of a key" {
  set_time_limit(120s)
  tab = night_at(:dinner, 100, "8:50")
  pick_adeyemis_car(tab)
  match each("click", "b", "enter") {
    "click" => {
      tab.click(curb)
      wait(1s)
      tab.click(curb)
    }
    key => for _ in 0..2 { tab.press_in(curb, key) }
  }

  expect tab.count(css(".request")) == 0
  expect tab.texts(css(".valets li"))[2].starts_with("Sam is getting the red convertible")
}

test "a double click's half second runs from its first click, whether or not the clock is paused" {
  set_time_limit(120s)
  tab = night_at(:dinner, 100, "8:50")
  pick_adeyemis_car(tab)
  if each(true, false) { tab.press("p") }
  tab.click(curb)
  wait(490ms)
  tab.click(curb)
  expect_just_his_car_asked_for(tab)
  wait(20ms)
  tab.click(curb)
  expect tab.has_text(css(".valets"), "Sam is getting the red convertible")
}

test "a double tap gives one order, even if the finger slips over the edge of the space" {
  set_time_limit(120s)
  tab = night_at(:dinner, 100, "8:50", phone: upright)
  pick_adeyemis_car(tab)

  // These are six pixels apart, on the curb and then on fire lane 3.
  for y in [1130.0, 1200.0] {
    tab.finger_down(css("svg.action"), 3900.0, y)
    tab.finger_up()
    wait(200ms)
  }

  expect_just_his_car_asked_for(tab)
}

test "a double click on a space gives one order, even if the car is left at the curb instead" {
  set_time_limit(120s)
  tab = night_at(:dinner, 7, "8:16")
  tab.click(css(".caller"))
  tab.press("b")
  leave_to_valets_until(tab, "8:27")
  tab.click("Move the green pickup from D3")
  tab.press("b")
  idle_until(tab, "8:28")
  wait(1s)
  tab.double_click("Park in fire lane 1")
  expect tab.count(css(".left-for-guest")) == 1 and tab.is_visible("Park in fire lane 1")
}

test "quick clicks or taps on two spaces are two orders" {
  set_time_limit(120s)
  tab = night_at(:dinner, 1, "6:15", phone: upright)
  tab.tap("Park in A1")
  idle_until(tab, "6:37")
  is_by_finger = each(true, false)
  for space in ["Park in D3", "Park in E3"] {
    if is_by_finger { tab.tap(space) } else { tab.click(space) }
  }

  expect tab.texts(css(".ticket h2")) == ["Mrs. Farouk"]
}

test "a double tap on one of the ticket's buttons gives one order, even if the finger slips" {
  set_time_limit(120s)
  tab = night_at(:dinner, 1, "6:15", phone: upright)
  tab.tap("Park in A1")
  idle_until(tab, "6:37")
  button = each("Valet's choice", "Bring it up")
  for x in [20.0, 26.0] {
    tab.finger_down(button, x, 12.0)
    tab.finger_up()
    wait(400ms)
  }

  expect tab.texts(css(".ticket h2")) == ["Ms. Pemberton"] and tab.count(css(".request")) == 0
}

// The labels of the controls that can be pressed, and that begin with these words.
fn controls(tab: BrowserTab, words: Str) -> List<Text> {
  screen = tab.screen()
  screen.split('[')
    .list()
    .map(part => Text(part.cut(']').0))
    .filter(it => it.starts_with(words) and not it.ends_with(", disabled"))
}

fn paused_dinner() -> BrowserTab {
  tab = night_at(:dinner, 1, "7:15")
  tab.press("p")
  tab
}

test "whatever gives an order, a double click on it does just what a single click does" {
  set_time_limit(240s)
  var rng = random.new(1), left_blocked = 0
  (once, twice) = (paused_dinner(), paused_dinner())
  for round in 0..16 {
    // The curb is cleared first. A car that isn't at the front of its lane may well be blocked.
    cars = controls(once, "Move the").filter(it => not it.ends_with("1"))
    at_curb = cars.first_where(it => it.ends_with("the curb"))
    if (at_curb else rng.choice(cars)) is some(car) {
      for tab in [once, twice] { tab.press_in(car, "enter") }
    }

    request = if round % 4 == 3 { "Bring it up" } else { "Bring it up to the curb" }
    for kind in [request, "Leave it parked", "Park in", "Valet's choice"] {
      control = rng.choice(controls(once, kind)) else continue
      once.click(control)
      twice.double_click(control)
      expect twice.screen() == once.screen()
      if control == "Bring it up to the curb" { left_blocked += once.count(css(".request")) }
      wait(1s)
    }

    for tab in [once, twice] { tab.press("p") }
    wait(4s)
    for tab in [once, twice] { tab.press("p") }
  }

  expect left_blocked >= 3
}
