import test_tabs { becomes_true, css, wait }
import ./helpers { park_arrivals, start_night, time_on }

test "a guests' number of 18 digits brings the same guests on every visit" with test_tabs {
  for _ in 0..3 {
    tab = start_night(:dinner, 999_999_999_999_999_999)
    expect tab.texts(css(".ticket h2")) == ["Mrs. Farouk"]
    expect tab.is_visible("gold convertible, tips up to $15")
    expect tab.is_visible("“My shift at the hospital starts at a quarter to nine.”")
  }
}

test "the clock waits for the first choice, and then runs at half a minute a second while you think"
    with test_tabs {
  tab = start_night(:dinner, 1)
  wait(1m)
  expect time_on(tab) == "6:19"
  expect tab.texts(css(".caption"))
    == ["Click a green space. The clock will wait for this first one."]
  park_arrivals(tab, [("Prof. Okafor", "A1")])
  expect becomes_true(20s, () => time_on(tab) == "6:30")

  // The clock stops short at each of three arrivals, which loses part of a frame each time.
  wait(21s)
  expect time_on(tab) == "6:40"
}

test "orders can be given while the clock is paused, and are carried out when it runs"
    with test_tabs {
  tab = start_night(:dinner, 1)
  tab.press("p")
  expect tab.attribute("Pause", "aria-pressed") == "true"
  expect tab.texts(css(".caption")) == ["Paused. You can still give orders."]
  tab.press("v")
  wait(1m)
  expect time_on(tab) == "6:15" and tab.count(css(".reserved")) == 1
  tab.click("Pause")
  wait(15s)
  expect tab.is_visible("Move the red sedan from D3")
}

test "the browser asks before a half-played night is lost, and not once it's been left"
    with test_tabs {
  tab = start_night(:dinner, 1)
  tab.click("Park in A1")
  tab.reload()
  expect tab.browser_messages() == ["Leave site?"]

  tab.click("The Wedding")
  tab.click("Walk out")
  tab.click("Leave")
  tab.reload()
  expect tab.browser_messages() == ["Leave site?"]
}

const layouts: [u8] = embed "../layouts.css"

test "layouts.css agrees with the code on what's sideways, and on the lot's shape" {
  sheet = layouts.utf8_lossy()
  expect sheet.contains("@media {sideways_phone} \{") and sheet.contains(", {sideways_phone} \{")
  expect sheet.contains("--lot-shape: {F64(lot.width) / F64(lot.height)};")
}
