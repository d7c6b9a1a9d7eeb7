import test_tabs { BrowserTab, css, wait }
import ../helpers {
  car_of, labels_of, leave_to_valets_until, let_valets_choose, minutes_of, night_at, park_arrivals,
  place_of, start_night, tag_of, time_on,
}
import ../rules/guests { Occasion, guest_list }
import ../rules/lot { Space }

with test_tabs

test "a car's time is penciled in once it's parked, or at once for a player who asks" {
  tab = start_night(:dinner, 1)
  wait(5s)
  expect tab.count(css(".tag text")) == 0
  park_arrivals(tab, [
    ("Prof. Okafor", "A1"), ("Mrs. Ivanova", "B1"), ("Ms. Pemberton", "C1"), ("Mrs. Farouk", "D3"),
  ])
  expect tab.texts(css(".tag text")) == ["8:30", "11:30", "8:00", "8:00+"]

  tab.reload()
  tab.click("Tell me what each remark means")
  tab.click("The Retirement Dinner")
  expect tab.texts(css(".pencil")) == ["Leaves 8:30–9:00"]
}

// How the transform of anything that's drawn in this space begins.
fn spot_of(space: Space) -> Text {
  middle = space.node.pose().center
  "translate({middle.x} {middle.y})"
}

fn gala_spot(name: Str) -> Text {
  spot_of(Occasion.gala.layout.spaces().first_where(it => it.name == name) else panic("no space"))
}

fn gala_ticket(name: Str) -> Int {
  1 + (guest_list(:gala, 15).find_where(guest => guest.name == name) else panic("no such guest"))
}

// Checks where the guest's car is standing and bound for, and gives its labels.
fn labels_in(
  tab: BrowserTab,
  name: Str,
  space: Str,
  bound_for: Str? = none,
) -> (List<Text>, List<Text>) {
  ticket = gala_ticket(name)
  expect tab.count(css("{car_of(ticket)}[transform^='{gala_spot(space)}']")) == 1
  if bound_for is some(goal) {
    expect tab.count(css("{tag_of(ticket)} .reserved[transform^='{gala_spot(goal)}']")) == 1
  }

  labels_of(tab, ticket)
}

test "a car that's waiting to be moved keeps its time, and the car in its next space doesn't get it" {
  set_time_limit(120s)
  tab = night_at(:gala, 15, "8:50")
  expect labels_in(tab, "Capt. Vance", "B2") == ([], [])
  expect labels_in(tab, "Ms. Halloran", "B3") == ([], [])
  expect labels_in(tab, "Ms. Delacroix", "G2", bound_for: "B2") == (["11:30"], [])
  expect labels_in(tab, "Prof. Okafor", "G1", bound_for: "B3") == (["10:45"], [])

  leave_to_valets_until(tab, "9:10")
  expect labels_of(tab, gala_ticket("Ms. Delacroix")).1 == ["11:30"]
  expect labels_of(tab, gala_ticket("Prof. Okafor")).1 == ["10:45"]
  expect labels_in(tab, "Mrs. Abara", "F2", bound_for: "C2") == (["9:24"], [])
  expect labels_in(tab, "Dr. Zielinski", "C2") == ([], [])
}

fn spot_in(spots: [Text], place: Str) -> Text? { spots.first_where(it => place.starts_with(it)) }

// A moving car has its headlights on.
fn is_moving(tab: BrowserTab, car: Str) -> Bool { tab.count(css("{car} .beam")) > 0 }

// Reads the lot as a player would, and returns how many cars are bound for a space that another is
// still standing in.
fn expect_own_labels(tab: BrowserTab, occasion: Occasion) -> Int {
  spots = occasion.layout.spaces().map(spot_of)
  var shared = 0
  for ticket in 1..=occasion.early + occasion.late {
    (car, ring) = (car_of(ticket), "{tag_of(ticket)} .reserved")
    if tab.count(css(ring)) == 0 { continue }
    (own, faded) = labels_of(tab, ticket)
    if tab.count(css(car)) == 1
        and spot_in(spots, place_of(tab, car)) is not none
        and not is_moving(tab, car) {
      expect own.size == 1 and (faded.is_empty() or faded == own)
    }

    goal = spot_in(spots, place_of(tab, ring)) else panic("the car is bound for no space")
    other = ".car[transform^='{goal}']:not([data-ticket='{ticket}'])"
    if tab.count(css(other)) == 1 and not is_moving(tab, other) {
      expect faded.is_empty()
      shared += 1
    }
  }

  shared
}

test "all through a night, a car that's standing in a space has its own label, and no other car's" {
  set_time_limit(240s)
  (occasion, guests) = each((Occasion.dinner, 100), (Occasion.wedding, 2), (Occasion.gala, 7))
  tab = night_at(occasion, guests, "8:00")
  var shared = 0
  while minutes_of(time_on(tab)) < minutes_of("10:15") {
    // Callers' cars are brought up, so that some are bound for the curb while another is there.
    let_valets_choose(tab)
    if tab.count(css(".calls li:first-child .caller[aria-disabled='false']")) == 1 {
      tab.click(css(".calls li:first-child .caller"))
      tab.press("b")
      tab.press("escape")
    }

    shared += expect_own_labels(tab, occasion)
    wait(1s)
  }

  expect shared >= 5
}
