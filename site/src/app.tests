import test_tabs { becomes_true, css, open_tab, wait }
import ./helpers {
  car_of, crossed_tickets, idle_until, labels_of, let_valets_choose, park_arrivals, place_of,
  reach_first_jam, start_night, wait_for_ticket,
}

with test_tabs

test "the page opens on a lot full of cars, and a choice of nights" {
  tab = open_tab("/")
  expect tab.count(css(".car")) > 15
  expect tab.texts(css(".occasion small"))
    == ["16 cars, 12 stalls", "26 cars, 20 stalls", "35 cars, 28 stalls"]
}

test "the first guest's car is driven to the chosen space, and backed in" {
  tab = start_night(:dinner, 1)
  expect tab.texts(css(".serial")) == ["No. 001"]
  expect tab.is_visible("“Kickoff's at ten past nine, and I mean to be on my sofa.”")
  expect tab.is_visible("red sedan, tips up to $10") and tab.count(css(".pencil")) == 0
  wait(30s)
  expect place_of(tab, ".car") == "translate(2080 1040) rotate(0.0)"

  tab.click("Park in E2")
  wait(6s)
  expect place_of(tab, car_of(1)) == "translate(4030 1950) rotate(180.0)"
}

test "a V that's held a moment too long parks one car, and leaves the next ticket to be read" {
  tab = start_night(:dinner, 1)
  park_arrivals(tab, [("Prof. Okafor", "A1")])
  wait(40s)
  expect tab.texts(css(".serial")) == ["No. 002"]
  tab.key_down("v")
  tab.key_repeat("v")
  tab.key_repeat("v")
  tab.key_up("v")
  expect tab.texts(css(".serial")) == ["No. 003"]
}

test "every key of the game acts when it goes down, and not again while it's held" {
  key = each(commands.map(command => Text(command.keys)) + ["enter", "space"])
  tab = start_night(:dinner, 1)
  park_arrivals(tab, [("Prof. Okafor", "A1")])
  wait(40s)
  tab.click("Move the red sedan from A1")
  tab.focus("Move the red sedan from A1")

  before = tab.screen()
  tab.key_down(key)
  after = tab.screen()
  expect after != before
  for _ in 0..3 {
    tab.key_repeat(key)
    expect tab.screen() == after
  }
}

test "a buried car is dug out by moving its marked blockers, outermost first" {
  set_time_limit(120s)
  tab = start_night(:dinner, 1)
  reach_first_jam(tab)
  expect tab.texts(css(".waiting li"))
    == ["Ms. Pemberton Blocked by the green wagon and the black hatchback $6 0 min"]
  expect crossed_tickets(tab) == [4, 5]
  expect tab.is_visible("It's blocking Ms. Pemberton. Choose a space out of the way.")

  tab.click("Park in fire lane 2")
  expect crossed_tickets(tab) == [4] and tab.texts(css(".ticket h2")) == ["Mrs. Farouk"]
  expect tab.is_visible("Park in D1, in the way of a wanted car")
  tab.click("Park in fire lane 3")
  expect crossed_tickets(tab) == [] and tab.has_text(css(".waiting li"), "On its way")
}

test "with two guests blocked in at once, both are flagged and both sets of blockers are marked" {
  set_time_limit(120s)
  tab = start_night(:dinner, 1)
  reach_first_jam(tab)

  // Ms. Guerrero, No. 7, comes out at 8:32. Her car is in F3, behind Nos. 9 and 12.
  expect becomes_true(2m, () => tab.count(css(".jammed")) == 2)
  expect labels_of(tab, 7) == (["WANTED"], [])
  expect tab.count(css(".call")) == 2 and tab.count(css(".wanted-way")) == 2
  expect crossed_tickets(tab) == [4, 5, 9, 12]
}

test "clicking about at random breaks nothing" {
  set_time_limit(120s)
  tab = start_night(:dinner, 1)
  tab.click("Hurry")
  wait(8s)
  tab.run_random_steps(80)
  expect tab.is_visible("The Valet's Packed Lot")
}

test "the example in README.md runs as it's shown, for a quick player or a slow one" {
  set_time_limit(120s)
  thinking_time = each(0s, 5s)
  tab = start_night(:dinner, 1)
  for (name, remark, space) in [
    ("Prof. Okafor", "Kickoff's at ten past nine, and I mean to be on my sofa.", "A1"),
    ("Mrs. Ivanova", "I'm the drummer. Then I have to pack the drums.", "D3"),
    ("Ms. Pemberton", "I came for the dinner. I will not sit through speeches.", "B1"),
  ] {
    wait_for_ticket(tab, name)
    wait(thinking_time)
    expect tab.texts(css(".ticket blockquote")) == ["“{remark}”"]
    tab.click("Park in {space}")
  }

  expect tab.texts(css(".tag text")) == ["8:30", "11:30", "8:00"]
  while tab.count(css(".caller")) == 0 {
    wait(250ms + thinking_time)
    let_valets_choose(tab)
  }

  expect tab.texts(css(".caller")) == ["Ms. Pemberton In B1 8:09"]
  tab.click(css(".caller"))
  tab.press("b")
  idle_until(tab, "8:10")
  expect tab.texts(css(".tips")) == ["$11"]
}
