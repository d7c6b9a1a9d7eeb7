import test_tabs { BrowserTab, css }
import ../helpers {
  finish_lazily, finish_night, finish_with_a_bonus, finish_with_a_coffee, minutes_of, start_night,
}
import ../rules/numbers { numbers_below }

with test_tabs

fn stub(tab: BrowserTab, row: Int) -> List<Text> {
  tab.texts(css("tbody tr:nth-of-type({row}) td"))
}

// There's one stub for each ticket and each guest, and everyone left within the span beside it.
fn expect_stubs_keep_the_rules(tab: BrowserTab) {
  stubs = List.filled_by(16, row => stub(tab, row + 1))
  expect stubs.filter_map(cells => cells[0].to_int()).sorted()
    == numbers_below(16).map(car => car + 1)
  expect Set.of(stubs.map(cells => cells[1])).size == 16
  for cells in stubs {
    is_caller = (cells[0].to_int() else 1) % 3 == 0
    expect if is_caller {
      minutes_of(cells[4]) == minutes_of(cells[6]) - 15
    } else {
      cells[4] == "—"
    }

    (from, to) = cells[3].cut_text("–")
    expect minutes_of(from) <= minutes_of(cells[6]) <= minutes_of(to else "")
  }
}

test "the receipt adds up the stubs, and the fines can swallow all the tips" {
  set_time_limit(120s)
  tab = finish_lazily()

  // Ten cars stand in the street for about 1,540 minutes in all, and the drive is full for most
  // of the time from seven to half past ten.
  expect tab.texts(css(".receipt dt"))[1..] == [
    "Ready and waiting",
    "Blocking the street",
    "Standing in the drive",
    "Using the fire lane",
    "Standing at the curb",
    "Coffees",
    "Fines paid by the hall",
    "Take-home",
  ]
  expect tab.texts(css(".receipt dd"))
    == ["$57", "$0", "−$307", "−$129", "$0", "$0", "$0", "+${307 + 129 - 57}", "$0"]
  expect tab.is_visible("Tips, of a possible $139") and tab.is_visible("The next star is at $107.")
  expect tab.attribute(css(".receipt .stars"), "aria-label") == "0 of 3 stars"

  tips = tab.texts(css("tbody td:nth-last-child(2)"))
  expect tips.size == 16 and tips.sum(tip => tip[1..].cut(' ').0.to_int() else -99) == 57
  expect stub(tab, 1) == [
    "3",
    "Ms. Pemberton",
    "I came for the dinner. I will not sit through speeches.",
    "8:00–8:15",
    "7:54",
    "—",
    "8:09",
    "5 min",
    "$6 of $6",
    "—",
  ]
  expect_stubs_keep_the_rules(tab)

  // On a laptop, the last column can be read without scrolling. Its padding hangs in the margin.
  tab.resize(1280, 800)
  (stubs, last) = (tab.bounding_box(css(".stubs")), tab.bounding_box(css("th:last-child")))
  expect last.x + last.width <= stubs.x + stubs.width + 10.0
  expect stub(tab, 12)[3..] == ["10:00–10:30", "10:09", "—", "10:24", "16 min", "$4 of $15", "—"]

  tab.click("Same guests again")
  expect tab.texts(css(".ticket h2")) == ["Prof. Okafor"]
    and tab.texts(css(".till dd")) == ["$0", "$0"]
  expect tab.attribute("Hurry", "aria-pressed") == "false"
}

test "a finished night has its stars and verdict, stubs that sort, and a best on the menu" {
  set_time_limit(240s)
  tab = start_night(:dinner, 100)
  finish_night(tab)
  expect tab.attribute(css(".receipt .stars"), "aria-label") == "1 of 3 stars"
  expect tab.texts(css(".verdict, .total dd, .next-star"))
    == ["Everyone got home. Eventually.", "$138", "The next star is at $147."]

  for (name, waited) in [("Prof. Okafor", "4 min"), ("Mrs. Ivanova", "10 min")] {
    tab.click("Waited")
    expect (stub(tab, 1)[1], stub(tab, 1)[7]) == (name, waited)
  }

  tab.click("Work another night")
  expect tab.has_text(css("[aria-label='The Retirement Dinner'] .best"), "Best $138")
  expect tab.count(css(".best")) == 1
  expect tab.attribute(css(".best .stars"), "aria-label") == "1 of 3 stars"
}

test "a bonus has its line on the receipt, and is on its guest's stub and no other" {
  set_time_limit(240s)
  tab = finish_with_a_bonus()
  lines = tab.texts(css(".receipt dl div"))
  expect lines.has("Ready and waiting $5") and lines.has("Standing at the curb $0")
  expect tab.is_visible("Tips, of a possible $167") and tab.is_visible("The next star is at $164.")
  hers = stub(tab, 2)
  expect hers[1] == "Mrs. Farouk"
    and hers[4..] == ["8:14", "—", "8:29", "0 min", "$10 of $10", "$5"]
  expect tab.texts(css("tbody td:last-child")).count(bonus => bonus != "—") == 1
}

test "a coffee has its line on the receipt, and its time on its guest's stub and no other" {
  set_time_limit(240s)
  tab = finish_with_a_coffee()
  lines = tab.texts(css(".receipt dl div"))
  expect lines.has("Coffees −$2") and lines.has("Take-home $136")
  stubs = List.filled_by(16, row => stub(tab, row + 1))
  expect stubs.filter(it => it[5] != "—").map(it => [it[1], it[4], it[5], it[6]])
    == [["Mr. Fontaine", "8:49", "8:50", "9:14"]]
}
