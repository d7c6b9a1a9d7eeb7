import test_tabs { BrowserTab, css }
import ../helpers { leave_to_valets_until, night_at }
import ../rules/guests { Occasion, guest_list }
import ../rules/lot { Space }

with test_tabs

// What is written on the car itself, and what is faded in the space that it's bound for.
fn labels_of(tab: BrowserTab, ticket: Int) -> (List<Text>, List<Text>) {
  tag = ".tag[data-ticket='{ticket}']"
  (tab.texts(css("{tag} > g > text")), tab.texts(css("{tag} > [opacity] text")))
}

// How the transform of anything that's drawn in this space begins.
fn spot_of(space: Space) -> Text {
  middle = space.node.pose().center
  "translate({middle.x} {middle.y})"
}

fn gala_spot(name: Str) -> Text {
  spot_of(Occasion.gala.layout.spaces().first_where(it => it.name == name) else panic("no space"))
}

fn gala_ticket(name: Str) -> Int {
  1 + (guest_list(:gala, 15).find_where(guest => guest.name == name) else panic("no such guest"))
}

// Checks where the guest's car is standing and bound for, and gives its labels.
fn labels_in(
  tab: BrowserTab,
  name: Str,
  space: Str,
  bound_for: Str? = none,
) -> (List<Text>, List<Text>) {
  ticket = gala_ticket(name)
  expect tab.count(css(".car[data-ticket='{ticket}'][transform^='{gala_spot(space)}']")) == 1
  if bound_for is some(goal) {
    expect tab.count(css(".tag[data-ticket='{ticket}'] .reserved[transform^='{gala_spot(goal)}']"))
      == 1
  }

  labels_of(tab, ticket)
}

test "a car that's waiting to be moved keeps its time, and the car in its next space doesn't get it" {
  set_time_limit(120s)
  tab = night_at(:gala, 15, "8:50")
  expect labels_in(tab, "Capt. Vance", "B2") == ([], [])
  expect labels_in(tab, "Ms. Halloran", "B3") == ([], [])
  expect labels_in(tab, "Ms. Delacroix", "G2", bound_for: "B2") == (["11:30"], [])
  expect labels_in(tab, "Prof. Okafor", "G1", bound_for: "B3") == (["10:45"], [])

  leave_to_valets_until(tab, "9:10")
  expect labels_of(tab, gala_ticket("Ms. Delacroix")).1 == ["11:30"]
  expect labels_of(tab, gala_ticket("Prof. Okafor")).1 == ["10:45"]
  expect labels_in(tab, "Mrs. Abara", "F2", bound_for: "C2") == (["9:24"], [])
  expect labels_in(tab, "Dr. Zielinski", "C2") == ([], [])
}
