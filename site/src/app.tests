import test_tabs { BrowserTab, becomes_true, css, open_tab, wait }
import ./helpers {
  car_of, crossed_tickets, labels_of, park_arrivals, place_of, reach_first_jam, start_night,
  wait_for_ticket,
}

with test_tabs

test "the page opens on a lot full of cars, and a choice of nights" {
  tab = open_tab("/")
  expect tab.count(css(".car")) > 15
  expect tab.texts(css(".occasion small"))
    == ["16 cars, 12 stalls", "26 cars, 20 stalls", "35 cars, 28 stalls"]
}

test "the first guest's car is driven to the chosen space, and backed in" {
  tab = start_night(:dinner, 1)
  expect tab.texts(css(".serial")) == ["No. 001"]
  expect tab.is_visible("“Kickoff's at ten past nine, and I mean to be on my sofa.”")
  expect tab.is_visible("red sedan, tips up to $10") and tab.count(css(".pencil")) == 0
  wait(30s)
  expect place_of(tab, ".car") == "translate(2080 1040) rotate(0.0)"

  tab.click("Park in E2")
  wait(6s)
  expect place_of(tab, car_of(1)) == "translate(4030 1950) rotate(180.0)"
}

test "a space that's cut off names what's in the way, and the car stays in hand" {
  tab = start_night(:dinner, 1)
  park_arrivals(tab, [("Prof. Okafor", "aisle 1")])
  wait_for_ticket(tab, "Mrs. Ivanova")
  tab.click("Park in B1, which is cut off")
  expect tab.is_visible("No way through to B1, because of the red sedan.")
  tab.click("Park in F3")
  wait_for_ticket(tab, "Ms. Pemberton")
  expect tab.is_visible("When will they leave? Choose a space.")
}

test "a parked car can be picked up, put down and moved" {
  tab = start_night(:dinner, 1)
  park_arrivals(tab, [("Prof. Okafor", "E2")])
  wait_for_ticket(tab, "Mrs. Ivanova")
  tab.click("Move the red sedan from E2")
  expect tab.texts(css(".pencil")) == ["Leaves 8:30–9:00"]
  tab.click("Never mind")
  expect tab.texts(css(".ticket h2")) == ["Mrs. Ivanova"]

  tab.click("Move the red sedan from E2")
  tab.press_in("Park in A1", "enter")
  expect tab.texts(css(".ticket h2")) == ["Mrs. Ivanova"]
  wait(20s)
  expect tab.is_visible("Move the red sedan from A1") and tab.is_visible("Park in E2")
}

test "a double click parks one car, and leaves the next in hand" {
  tab = start_night(:dinner, 1)
  park_arrivals(tab, [("Prof. Okafor", "A1")])
  wait(30s)
  tab.double_click("Park in E3")
  expect tab.texts(css(".ticket h2")) == ["Ms. Pemberton"]
}

test "a V that's held a moment too long parks one car, and leaves the next ticket to be read" {
  tab = start_night(:dinner, 1)
  park_arrivals(tab, [("Prof. Okafor", "A1")])
  wait(40s)
  expect tab.texts(css(".serial")) == ["No. 002"]
  tab.key_down("v")
  tab.key_repeat("v")
  tab.key_repeat("v")
  tab.key_up("v")
  expect tab.texts(css(".serial")) == ["No. 003"]
}

test "every key of the game acts when it goes down, and not again while it's held" {
  key = each(commands.map(command => Text(command.keys)) + ["enter", "space"])
  tab = start_night(:dinner, 1)
  park_arrivals(tab, [("Prof. Okafor", "A1")])
  wait(40s)
  tab.click("Move the red sedan from A1")
  tab.focus("Move the red sedan from A1")

  before = tab.screen()
  tab.key_down(key)
  after = tab.screen()
  expect after != before
  for _ in 0..3 {
    tab.key_repeat(key)
    expect tab.screen() == after
  }
}

test "pointing at a space shows the way there, and marks any car that's on it" {
  tab = start_night(:dinner, 1)
  park_arrivals(tab, [("Prof. Okafor", "aisle 1")])
  wait(10s)
  tab.hover("Park in F3")
  way = tab.attribute(css(".preview polyline"), "points") else ""
  expect way.starts_with("2080,1040 ") and way.ends_with(" 4550,2210")
  expect crossed_tickets(tab) == [] and tab.count(css(".preview.blocked")) == 0
  tab.hover("Park in B1, which is cut off")
  expect crossed_tickets(tab) == [1] and tab.count(css(".preview.blocked")) == 1
}

test "a car's time is penciled in once it's parked, or at once for a player who asks" {
  tab = start_night(:dinner, 1)
  wait(5s)
  expect tab.count(css(".tag text")) == 0
  park_arrivals(tab, [
    ("Prof. Okafor", "A1"), ("Mrs. Ivanova", "B1"), ("Ms. Pemberton", "C1"), ("Mrs. Farouk", "D3"),
  ])
  expect tab.texts(css(".tag text")) == ["8:30", "11:30", "8:00", "8:00+"]

  tab.reload()
  tab.click("Tell me what each remark means")
  tab.click("The Retirement Dinner")
  expect tab.texts(css(".pencil")) == ["Leaves 8:30–9:00"]
}

test "the desk lists the line's next remarks, and what each valet is doing" {
  tab = start_night(:dinner, 1)
  wait(5s)
  tab.click("Park in E3")
  expect tab.texts(css(".valets li"))
    == ["Mo is free", "Pia is free", "Sam is getting the red sedan, busy until 6:24"]
  wait(2s)
  expect tab.texts(css(".valets li"))[2] == "Sam is parking in E3, busy until 6:24"

  expect becomes_true(1m, () => tab.is_visible("In line: 4"))
  expect tab.texts(css(".line q")) == [
    "I came for the dinner. I will not sit through speeches.",
    "I'm on call from eight. It could be any minute, or not all night.",
  ]
}

test "a buried car is dug out by moving its marked blockers, outermost first" {
  set_time_limit(120s)
  tab = start_night(:dinner, 1)
  reach_first_jam(tab)
  expect tab.texts(css(".waiting li"))
    == ["Ms. Pemberton Blocked by the green wagon and the black hatchback $6 0 min"]
  expect crossed_tickets(tab) == [4, 5]
  expect tab.is_visible("It's blocking Ms. Pemberton. Choose a space out of the way.")

  tab.click("Park in fire lane 2")
  expect crossed_tickets(tab) == [4] and tab.texts(css(".ticket h2")) == ["Mrs. Farouk"]
  expect tab.is_visible("Park in D1, in the way of a wanted car")
  tab.click("Park in fire lane 3")
  expect crossed_tickets(tab) == [] and tab.has_text(css(".waiting li"), "On its way")
}

test "with two guests blocked in at once, both are flagged and both sets of blockers are marked" {
  set_time_limit(120s)
  tab = start_night(:dinner, 1)
  reach_first_jam(tab)

  // Ms. Guerrero, No. 7, comes out at 8:32. Her car is in F3, behind Nos. 9 and 12.
  expect becomes_true(2m, () => tab.count(css(".jammed")) == 2)
  expect labels_of(tab, 7) == (["WANTED"], [])
  expect tab.count(css(".call")) == 2 and tab.count(css(".wanted-way")) == 2
  expect crossed_tickets(tab) == [4, 5, 9, 12]
}

test "on a phone, the page doesn't scroll sideways and every space is on the screen" {
  tab = open_tab("/")
  tab.resize(360, 740)
  tab.click(each("The Retirement Dinner", "The Mayor's Gala"))
  expect not tab.overflows_horizontally(css("html"))
  spaces = tab.bounding_boxes(css(".space .target"))
  expect spaces.size > 20
    and spaces.all(space => space.x >= 10.0 and space.x + space.width <= 350.0)
}

test "clicking about at random breaks nothing" {
  set_time_limit(120s)
  tab = start_night(:dinner, 1)
  tab.click("Hurry")
  wait(8s)
  tab.run_random_steps(80)
  expect tab.is_visible("The Valet's Packed Lot")
}

test "a blocked guest's car is flagged with its way out, and her tip melts as she waits" {
  set_time_limit(120s)
  tab = start_night(:dinner, 1)
  reach_first_jam(tab)
  expect labels_of(tab, 3) == (["WANTED"], []) and tab.count(css(".call")) == 1
  way = tab.attribute(css(".wanted-way"), "points") else ""
  expect way.starts_with("4550,1690 ") and way.ends_with(" 3900,1040")
  expect tab.texts(css(".bubble")) == ["$6"] and tab.count(css(".melting")) == 0

  // Thirteen minutes is halfway from six to twenty. Aunt Bea has come and gone by then.
  expect becomes_true(1m, () => tab.has_text(css(".jammed"), "13 min"))
  expect tab.texts(css(".jammed .meter b")) == ["$3"] and tab.texts(css(".melting")) == ["$3"]
}
