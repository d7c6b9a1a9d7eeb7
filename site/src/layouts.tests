import test_tabs { BrowserTab, css, open_tab, role, wait }
import ./helpers { start_night, upright }
import ./rules/guests { Occasion }

with test_tabs

fn expect_all_in_view(tab: BrowserTab, size: (Int, Int)) {
  expect not tab.overflows_horizontally(css("html"))
  for target in [
    role(:timer), "Pause", css(".space .target"), css(".ticket blockquote"), css(".ticket button"),
  ] {
    for box in tab.bounding_boxes(target) {
      expect box.x >= 0.0 and box.x + box.width <= F64(size.0)
      expect box.y >= 0.0 and box.y + box.height <= F64(size.1)
    }
  }
}

test "a phone that's held sideways shows the clock, the lot and the ticket at once" {
  size = each((844, 390), (667, 375))
  tab = start_night(:gala, 15, phone: size)
  wait(1s)
  expect_all_in_view(tab, size)
  tab.tap("Park in H4")
  expect tab.count(css(".reserved")) == 1 and tab.has_text(css(".valets"), "is getting")
  expect not tab.is_visible("Park in H4")
}

// The last two are phones whose browser's bar is showing.
const sideways_sizes = [(844, 390), (667, 375), (956, 440), (568, 320), (844, 340), (667, 331)]

test "every sideways size has the clock, the lot and the ticket in view as any night starts" {
  set_time_limit(120s)
  size = sideways_sizes[each(0..6)]
  tab = start_night(Occasion.all[each(0..3)], 15, phone: size)
  wait(1s)
  expect_all_in_view(tab, size)
}

test "every sideways size keeps the clock, the lot and the ticket in view, whatever is on the ticket" {
  set_time_limit(240s)
  tab = start_night(:gala, 15, phone: sideways_sizes[0])
  wait(1s)
  tab.press("h")
  var refusals = 0
  for _ in 0..31 {
    while tab.count(css(".ticket")) == 0 { wait(250ms) }

    // The fullest ticket is a parked car's, with three buttons and all that's in the way of a
    // space.
    tab.press("v")
    if tab.count(css(".taken")) > 0 { tab.press_in(css(":nth-last-child(1 of .taken)"), "enter") }
    if tab.count(css(".cut-off")) > 0 {
      tab.press_in(css(":nth-last-child(1 of .cut-off)"), "enter")
      refusals += tab.count(css(".refused"))
    }

    wait(250ms)
    for size in sideways_sizes {
      tab.resize(size.0, size.1)
      if tab.count(css(".ticket")) == 1 { expect_all_in_view(tab, size) }
    }

    tab.press("escape")
  }

  expect refusals >= 3
}

test "an upright phone has the ticket below the lot, and a desktop has it beside, however low" {
  size = each((390, 800), (768, 1024), (1280, 800), (1280, 400))
  tab = start_night(:gala, 15, phone: size)
  wait(1s)
  (picture, ticket) = (tab.bounding_box(css(".scene")), tab.bounding_box(css(".ticket")))
  expect picture.width >= min(F64(size.0) - 40.0, 640.0)
  expect if size.0 < size.1 {
    ticket.y >= picture.y + picture.height
  } else {
    ticket.x >= picture.x + picture.width and ticket.width == 320.0
  }
}

test "on an upright phone, a night starts wherever the menu was scrolled to" {
  tab = start_night(:gala, 15, phone: upright)
  expect tab.bounding_box(role(:timer)).y < 0.0
}

test "on a phone, the page doesn't scroll sideways and every space is on the screen" {
  tab = open_tab("/")
  tab.resize(360, 740)
  tab.click(each("The Retirement Dinner", "The Mayor's Gala"))
  expect not tab.overflows_horizontally(css("html"))
  spaces = tab.bounding_boxes(css(".space .target"))
  expect spaces.size > 20
    and spaces.all(space => space.x >= 10.0 and space.x + space.width <= 350.0)
}
