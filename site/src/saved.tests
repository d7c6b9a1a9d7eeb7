import test_tabs { becomes_true, css, open_tab, wait }
import ./helpers { start_night }

with test_tabs

test "a night's take-home is kept as the best, and a worse night doesn't replace it" {
  set_time_limit(240s)
  tab = start_night(:dinner, 1)
  tab.click("Hurry")
  for _ in 0..200 {
    if tab.is_visible("Take-home") { break }
    tab.press("v")
    wait(500ms)
  }

  // That's 80% of the possible $139 and five callers' $25, which is short of the second star.
  expect tab.texts(css(".receipt dd")) == ["$133", "$0", "$0", "$0", "−$2", "$0", "$0", "$131"]
  expect tab.attribute(css(".receipt .stars"), "aria-label") == "1 of 3 stars"

  tab.click("Same guests again")
  tab.click("Hurry")
  wait(70s)
  expect becomes_true(30s, () => tab.texts(css(".total dd")) == ["$0"])
  tab.reload()
  expect tab.browser_messages() == []
  expect tab.count(css(".best")) == 1 and tab.has_text(css(".best"), "Best $131")
  expect tab.attribute(css(".best .stars"), "aria-label") == "1 of 3 stars"
}

test "the choice to be told what remarks mean is remembered" {
  tab = open_tab("/")
  tab.click("Tell me what each remark means")
  tab.reload()
  expect tab.is_checked("Tell me what each remark means")
}

test "a best that no night could have earned is ignored" {
  tab = open_tab("/")
  tab.store(:local, "valet", `{"bests": {"dinner": {"dollars": 5, "stars": 9}}}`)
  tab.reload()
  expect tab.count(css(".best")) == 0 and tab.is_visible("The Wedding")
}

test "a saved best keeps its stars, even if its dollars would earn fewer" {
  tab = open_tab("/")
  tab.store(:local, "valet", `{"bests": {"dinner": {"dollars": 148, "stars": 2}}}`)
  tab.reload()
  expect tab.has_text(css(".best"), "Best $148")
  expect tab.attribute(css(".best .stars"), "aria-label") == "2 of 3 stars"
}
