import test_tabs { BrowserTab, css, wait }
import ../helpers { dinner_at, on_a_phone_at }

with test_tabs

const pick_up = css(".space[aria-label$='the curb']")

// His car is behind two others, and Mrs. Whitlock's, which is offered first, has a clear way out.
fn pick_adeyemis_car(tab: BrowserTab) {
  tab.press("p")
  tab.click("Move the gold convertible from D3")
}

fn expect_just_his_car_asked_for(tab: BrowserTab) {
  expect tab.texts(css(".request :is(b, small)"))
    == ["Rev. Adeyemi's gold convertible", "Blocked by the red sedan and the red convertible"]
  expect tab.texts(css(".ticket h2")) == ["Mrs. Whitlock"]
  expect tab.texts(css(".valets li")) == ["Mo is free", "Pia is free", "Sam is free"]
}

test "a double click on the pick-up asks for the car in hand, and not for its blocker" {
  set_time_limit(120s)
  tab = dinner_at(100, "8:50")
  pick_adeyemis_car(tab)
  tab.double_click(pick_up)
  expect_just_his_car_asked_for(tab)
}

test "so do two quick taps on a phone" {
  set_time_limit(120s)
  tab = on_a_phone_at(:dinner, 100, "8:50")
  pick_adeyemis_car(tab)
  tab.tap(pick_up)
  wait(200ms)
  tab.tap(pick_up)
  expect_just_his_car_asked_for(tab)
}

test "a click a second later is a new order, and so is a second press of a key" {
  set_time_limit(120s)
  tab = dinner_at(100, "8:50")
  pick_adeyemis_car(tab)
  match each("click", "b", "enter") {
    "click" => {
      tab.click(pick_up)
      wait(1s)
      tab.click(pick_up)
    }
    key => for _ in 0..2 { tab.press_in(pick_up, key) }
  }

  expect tab.count(css(".request")) == 0
  expect tab.texts(css(".valets li"))[2].starts_with("Sam is getting the red convertible")
}
