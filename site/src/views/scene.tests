import test_tabs { BrowserTab, css, role, wait }
import ../helpers { open_phone }

with test_tabs

// The night is chosen from the menu, whose button a tap scrolls to.
fn start_on_a_phone(size: (Int, Int), title: Str) -> BrowserTab {
  tab = open_phone(size.0, size.1)
  tab.visit("/?guests=15")
  tab.set_frame_rate(4)
  tab.tap(title)
  wait(1s)
  tab
}

fn expect_all_in_view(tab: BrowserTab, size: (Int, Int)) {
  expect not tab.overflows_horizontally(css("html"))
  for target in [
    role(:timer), "Pause", css(".space .target"), css(".ticket blockquote"), css(".ticket button"),
  ] {
    for box in tab.bounding_boxes(target) {
      expect box.x >= 0.0 and box.x + box.width <= F64(size.0)
      expect box.y >= 0.0 and box.y + box.height <= F64(size.1)
    }
  }
}

test "a phone that's held sideways shows the clock, the lot and the ticket at once" {
  size = each((844, 390), (667, 375))
  tab = start_on_a_phone(size, "The Mayor's Gala")
  expect_all_in_view(tab, size)
  tab.tap("Park in H4")
  expect tab.count(css(".reserved")) == 1 and tab.has_text(css(".valets"), "is getting")
  expect not tab.is_visible("Park in H4")
}
