import random
import test_tabs { BrowserTab, css, becomes_true, wait }
import ../rules/guests { Occasion, guest_list }
import ../helpers {
  at_the_curb, car_of, crossed_tickets, idle_until, labels_of, leave_to_valets_until,
  let_valets_choose, minutes_of, night_at, park_arrivals, place_of, start_night, time_on, upright,
}

with test_tabs

const call = css(".caller")

// How far the clock goes in two seconds.
fn minutes_gone(tab: BrowserTab) -> Int {
  from = minutes_of(time_on(tab))
  wait(2s)
  minutes_of(time_on(tab)) - from
}

test "a call is listed and put on its car, slows the clock, and fetches nothing" {
  set_time_limit(120s)
  tab = night_at(:dinner, 7, "8:13")
  tab.click("Move the white pickup from A1")
  while time_on(tab) == "8:13" {
    expect tab.count(call) == 0
      and labels_of(tab, 12) == (["8:00"], [])
      and tab.count(css(".rung")) == 1
    wait(250ms)
  }

  expect tab.texts(call) == ["Mrs. Farouk In F1 8:29"]
  expect tab.texts(css(".tag text.rung")) == ["8:29"] and labels_of(tab, 12) == (["8:29"], [])
  expect tab.texts(css(".ticket h2")) == ["Mrs. Abara"]

  tab.press_in(call, "enter")
  expect tab.texts(css(".ticket h2")) == ["Mrs. Farouk"] and tab.is_visible("Rang for 8:29")
  tab.press("escape")
  expect tab.count(css(".ticket")) == 0 and minutes_gone(tab) == 1

  leave_to_valets_until(tab, "8:28")
  expect tab.texts(call) == ["Mrs. Farouk In F1 8:29"]
  leave_to_valets_until(tab, "8:29")
  expect tab.count(call) == 0 and tab.has_text(css(".waiting"), "Mrs. Farouk")
}

test "a call for a car that can't be picked up leaves the hand as it was" {
  set_time_limit(120s)
  tab = start_night(:dinner, 1)
  park_arrivals(tab, [("Prof. Okafor", "A1")])

  // Ms. Pemberton is behind Mrs. Ivanova in the line, and comes out at the end of 8:09.
  idle_until(tab, "7:54")
  expect tab.count(call) == 0
  idle_until(tab, "7:55")
  expect tab.texts(call) == ["Ms. Pemberton In line 8:09"]
  expect labels_of(tab, 3) == (["8:09"], []) and tab.attribute(call, "aria-disabled") == "true"
  tab.press_in(call, "enter")
  expect tab.texts(css(".ticket h2")) == ["Mrs. Ivanova"]
}

test "a caller's car is brought up by B, and earns its bonus as its guest comes out" {
  set_time_limit(240s)
  tab = night_at(:dinner, 7, "8:16")
  tab.click(call)
  tab.press("b")
  expect tab.texts(call) == ["Mrs. Farouk On its way to the curb 8:29"]
  expect tab.count(css(".ticket")) == 0 and minutes_gone(tab) >= 2
  leave_to_valets_until(tab, "8:20")
  expect tab.has_text(css(".valets"), "is bringing up the gold sedan")
  leave_to_valets_until(tab, "8:23")
  expect place_of(tab, car_of(12)) == at_the_curb
    and tab.texts(call) == ["Mrs. Farouk At the curb 8:29"]
  leave_to_valets_until(tab, "8:28")
  expect tab.texts(css(".tips")) == ["$5"] and not tab.has_text(css(".valets"), "gold sedan")
  leave_to_valets_until(tab, "8:29")
  expect tab.texts(css(".tips")) == ["$20"] and tab.texts(css(".thanks")) == ["+$15"]
  expect place_of(tab, car_of(12)) == at_the_curb and tab.count(css(".waiting li, .bubble")) == 0
}

test "a blocked car that's asked for is marked, can be replaced or cancelled, and goes up by itself" {
  set_time_limit(120s)
  tab = night_at(:dinner, 7, "7:58")
  tab.press("p")
  before = tab.screen()
  tab.click("Move the plum hatchback from D2")
  tab.click("Bring it up")
  expect crossed_tickets(tab) == [10] and labels_of(tab, 4) == (["ASKED FOR"], [])
  expect tab.texts(css(".ticket h2")) == ["Dr. Chaudhry"] and tab.count(css(".asked-way")) == 1

  tab.click("Move the green pickup from D3")
  tab.press_in("Bring it up to the curb", "enter")
  expect tab.texts(css(".request b")) == ["Mr. Xiang's green pickup"]
  expect crossed_tickets(tab) == [4, 10]
  expect labels_of(tab, 1) == (["ASKED FOR"], []) and labels_of(tab, 4) == (["8:00"], [])
  tab.press_in("Leave it parked", "enter")
  expect tab.screen() == before and tab.count(css(".tag .cross, .asked-way, .reserved")) == 0

  tab.click("Move the plum hatchback from D2")
  tab.click("Bring it up to the curb")
  tab.click("Park in fire lane 1")
  expect tab.count(css(".request, .tag .cross, .ticket")) == 0
  tab.press("p")
  idle_until(tab, "8:10")
  expect place_of(tab, car_of(4)) == at_the_curb and tab.texts(css(".tips")) == ["$0"]
  idle_until(tab, "8:12")
  expect tab.texts(css(".tips")) == ["$11"]
}

test "a car at the curb is fined, and is marked and offered first when a guest comes out" {
  set_time_limit(120s)
  tab = night_at(:dinner, 7, "7:50")
  tab.click("Move the white pickup from A1")
  tab.press("b")
  expect tab.texts(css(".fines")) == ["$1"]
  idle_until(tab, "8:12")
  expect tab.texts(css(".fines")) == ["$2"] and crossed_tickets(tab) == [7, 10]
  expect tab.texts(css(".ticket h2")) == ["Mrs. Abara"] and not tab.is_visible("Bring it up")
  expect tab.is_visible("It's blocking Uncle Mort. Choose a space out of the way.")
}

test "the desk says when a car is held for the guests outside, whose own cars can't be asked for" {
  set_time_limit(120s)
  tab = night_at(:dinner, 7, "8:11")
  idle_until(tab, "8:14")
  tab.click("Move the plum hatchback from D2")
  tab.press("b")
  expect not tab.is_visible("Bring it up") and tab.texts(css(".ticket h2")) == ["Uncle Mort"]

  tab.click(call)
  tab.click("Bring it up")
  expect tab.texts(css(".request small")) == ["Guests outside come first"]
  expect labels_of(tab, 12) == (["ASKED 8:29"], [])
    and tab.texts(call) == ["Mrs. Farouk In F1 8:29"]
  tab.click("Park in fire lane 1")
  expect tab.texts(call) == ["Mrs. Farouk On its way to the curb 8:29"]
}

test "the desk says why a car stays at the curb, when its guest is too near for it to be moved" {
  set_time_limit(120s)
  tab = night_at(:dinner, 7, "8:16")
  tab.click(call)
  tab.press("b")
  leave_to_valets_until(tab, "8:27")

  // The clock crawls while the car is in hand, so this is 8:28:30 or a few seconds more.
  tab.click(call)
  idle_until(tab, "8:28")
  wait(1s)
  tab.click("Park in F1")
  expect tab.texts(css(".left-for-guest")) == [
    "Mrs. Farouk will be out before a valet can move the gold sedan off the curb, so it's left there.",
  ]
  expect tab.texts(call) == ["Mrs. Farouk Left at the curb 8:29"]
    and labels_of(tab, 12) == (["8:29"], [])
  idle_until(tab, "8:29")
  expect tab.texts(css(".tips")) == ["$20"] and tab.count(css(".left-for-guest")) == 0
}

// The control has to be within the screen's width.
fn tap_on_phone(tab: BrowserTab, selector: Str) {
  box = tab.bounding_box(css(selector))
  expect box.x >= 0.0 and box.x + box.width <= 390.0 and not tab.overflows_horizontally(css("html"))
  tab.tap(css(selector))
}

test "on a phone, a gala's caller is pressed, brought up, picked up at the curb and parked again" {
  set_time_limit(240s)
  tab = night_at(:gala, 7, "8:54", phone: upright)
  expect tab.texts(call) == ["Mrs. Rossi In aisle 6 9:08"] and not tab.overflows_horizontally(call)
  tap_on_phone(tab, ".caller")
  tap_on_phone(tab, ".space.bring-up")
  leave_to_valets_until(tab, "9:00")
  expect place_of(tab, car_of(30)) == at_the_curb

  tap_on_phone(tab, "[aria-label='Move the red hatchback from the curb']")
  expect tab.texts(css(".ticket h2")) == ["Mrs. Rossi"]
  tap_on_phone(tab, "[aria-label='Park in fire lane 4']")
  expect tab.texts(call) == ["Mrs. Rossi On its way to fire lane 4 9:08"]
}

test "a coffee is charged, moves the call's minute, and leaves the hand as it was" {
  set_time_limit(240s)
  tab = night_at(:dinner, 100, "8:50")
  tab.press("p")
  tab.click(css("[aria-label^='Move the'][aria-label$='from A1']"))
  held = tab.texts(css(".ticket"))
  expect tab.texts(css(".calls li")) == ["Mr. Fontaine In E1 9:04 Coffee"]
  expect tab.texts(css(".fines")) == ["$2"] and held.size == 1

  tab.click("Coffee for Mr. Fontaine")
  expect tab.texts(css(".calls li")) == ["Mr. Fontaine In E1 9:14 Having coffee"]
  expect tab.texts(css(".fines")) == ["$4"] and labels_of(tab, 12) == (["9:14"], [])
  expect tab.texts(css(".ticket")) == held and tab.count(css(".coffee")) == 0
  tab.click(call)
  expect tab.is_visible("Rang for 9:14")
  tab.press("escape")
  tab.press("p")

  leave_to_valets_until(tab, "9:13")
  expect tab.texts(call).has("Mr. Fontaine In B1 9:14")
  leave_to_valets_until(tab, "9:15")
  expect tab.has_text(css(".waiting"), "Mr. Fontaine") and labels_of(tab, 12) == ([], [])
}

test "a call takes its new place in the list, and a double click or a held key buys one coffee" {
  set_time_limit(120s)
  tab = night_at(:dinner, 100, "7:53")
  tab.press("p")
  expect tab.texts(css(".caller b")) == ["Mrs. Ivanova", "8:00", "Mr. Thackeray", "8:07"]
  if each(true, false) {
    tab.point_at("Coffee for Mrs. Ivanova", 20.0, 20.0)
    tab.double_click("Coffee for Mrs. Ivanova")
  } else {
    tab.focus("Coffee for Mrs. Ivanova")
    tab.key_down("enter")
    tab.key_repeat("enter")
    tab.key_up("enter")
  }

  expect tab.texts(css(".caller b")) == ["Mr. Thackeray", "8:07", "Mrs. Ivanova", "8:10"]
  expect tab.is_visible("Coffee for Mr. Thackeray") and tab.count(css(".ticket, .no-coffee")) == 0
  tab.press("p")
  expect tab.attribute("Pause", "aria-pressed") == "false"
}

test "a guest who can't stay for a coffee says so, and nothing else changes" {
  set_time_limit(120s)
  tab = night_at(:dinner, 7, "8:16")
  fines = tab.texts(css(".fines"))
  tab.click("Coffee for Mrs. Farouk")
  expect tab.texts(css(".calls li"))
    == ["Mrs. Farouk In F1 8:29 Coffee “No coffee, thank you. I can't stay that long.”"]
  expect tab.texts(css(".fines")) == fines
  leave_to_valets_until(tab, "8:29")
  expect tab.count(css(".calls li")) == 0 and tab.has_text(css(".waiting"), "Mrs. Farouk")
}

const mort = css(".caller", showing: "Uncle Mort")

// His car is at the curb, and as the clock turns to 10:21 it's too late to park it again. The clock
// is paused there.
fn left_for_uncle_mort() -> BrowserTab {
  tab = night_at(:dinner, 5, "10:07")
  tab.click(mort)
  tab.press("b")
  leave_to_valets_until(tab, "10:20")
  tab.click(mort)
  idle_until(tab, "10:21")
  tab.press("p")
  tab.click("Valet's choice")
  tab
}

test "a car that was left at the curb is an ordinary one there again, once its guest has a coffee" {
  set_time_limit(120s)
  tab = left_for_uncle_mort()
  expect tab.texts(mort) == ["Uncle Mort Left at the curb 10:21"]
  expect tab.count(css(".left-for-guest")) == 1

  tab.click("Coffee for Uncle Mort")
  expect tab.texts(mort) == ["Uncle Mort At the curb 10:31"]
  expect tab.count(css(".left-for-guest")) == 0
  tab.press("p")
  leave_to_valets_until(tab, "10:31")
  expect place_of(tab, car_of(15)) == at_the_curb
}

test "a guest turns a coffee down for a car that's coming up behind his, and his is still left" {
  set_time_limit(120s)
  tab = left_for_uncle_mort()
  tab.click("Move the plum hatchback from B1")
  expect tab.texts(css(".ticket h2")) == ["Aunt Bea"]
  tab.press("b")
  tab.click("Coffee for Uncle Mort")
  expect tab.texts(css(".calls li", showing: "Uncle Mort")) == [
    "Uncle Mort Left at the curb 10:21 Coffee “No coffee, thank you. There's a car coming up behind mine.”",
  ]
  expect tab.texts(css(".fines")) == ["$0"]
}

test "on a phone, a call can be read, and a tap or Tab and Enter offers its coffee" {
  set_time_limit(240s)
  tab = night_at(:gala, 7, "8:03", phone: upright)
  tab.press("p")
  judge = css(".caller", showing: "Judge Eklund")
  expect tab.texts(judge)[0].ends_with(" 8:16") and not tab.overflows_horizontally(judge)
  if each(true, false) {
    tap_on_phone(tab, "[aria-label='Coffee for Judge Eklund']")
  } else {
    tab.focus(judge)
    tab.press("tab")
    tab.press("enter")
  }

  expect tab.texts(judge)[0].ends_with(" 8:26") and tab.is_visible("Having coffee")
  expect tab.count(css(".ticket")) == 0 and not tab.overflows_horizontally(judge)
}

test "the desk lists the line's next remarks, and what each valet is doing" {
  tab = start_night(:dinner, 1)
  wait(5s)
  tab.click("Park in E3")
  expect tab.texts(css(".valets li"))
    == ["Mo is free", "Pia is free", "Sam is getting the red sedan, busy until 6:24"]
  wait(2s)
  expect tab.texts(css(".valets li"))[2] == "Sam is parking in E3, busy until 6:24"

  expect becomes_true(1m, () => tab.is_visible("In line: 4"))
  expect tab.texts(css(".line q")) == [
    "I came for the dinner. I will not sit through speeches.",
    "I'm on call from eight. It could be any minute, or not all night.",
  ]
}

test "the desk says when each car that's been sent for is due, and how long each valet is busy" {
  set_time_limit(120s)
  tab = night_at(:gala, 15, "8:50")
  expect tab.texts(css(".waiting li > div:not(.meter) > *")) == [
    "Mrs. Farouk", "On its way, due 8:58", "Col. Hastings", "On its way, due 9:01", "Ms. Halloran",
    "On its way, due 9:08", "Ms. Pemberton", "On its way, due 9:16", "Capt. Vance",
    "On its way, due 9:19",
  ]
  expect tab.texts(css(".valets li")).map(it => (it.cut(' ').0, it.cut(',').1))
    == [("Mo", " busy until 9:16"), ("Pia", " busy until 9:14"), ("Sam", " busy until 9:19")]
}

// The minute that comes after these words, if they're in the text.
fn minute_after(words: Str, text: Str) -> Int? {
  minutes_of((try text.cut_text(words).1).cut(' ').0)
}

test "all through a rush, each car comes and each valet finishes in the minute that the desk gave" {
  set_time_limit(240s)
  (occasion, seed) = each((Occasion.dinner, 100), (Occasion.gala, 7))
  guests = guest_list(occasion, seed)
  tab = night_at(occasion, seed, "8:00")
  var dues = List<Int?>.filled(guests.size, none), busy = List<Int?>.filled(3, none)
  var last = minutes_of("8:00"), cars_come = 0, valets_done = 0
  while last < minutes_of("10:15") {
    now = minutes_of(time_on(tab))
    for i, line in tab.texts(css(".valets li")) {
      is_idle = line.ends_with("is free") or line.ends_with("is jogging back")
      until = minute_after(", busy until ", line)
      expect is_idle == (until is none)
      if until is some(end) {
        // A new drive can put the minute off, but nothing brings it forward.
        expect now <= end and (busy[i] else now) <= end
      } else if busy[i] is some(told) {
        expect last <= told <= now
        valets_done += 1
      }
    }

    let_valets_choose(tab)
    busy = tab.texts(css(".valets li")).map(line => minute_after(", busy until ", line))
    rows = tab.texts(css(".waiting li"))
    for car, guest in guests {
      row = rows.first_where(it => it.starts_with("{guest.name} "))
      due = minute_after("On its way, due ", row else "")
      if row is some(text) { expect text.contains("Blocked by") == (due is none) }
      if dues[car] is some(told) {
        if row is none {
          expect last <= told <= now and place_of(tab, car_of(car + 1)) == at_the_curb
          cars_come += 1
        } else {
          expect due == told and now <= told
          expect now == told or place_of(tab, car_of(car + 1)) != at_the_curb
        }
      }

      dues[car] = due
    }

    last = now
    wait(250ms)
  }

  expect cars_come >= 8 and valets_done >= 3
}

const no_room = "There's nowhere to put the marked cars. Shuffle others to make room, or wait."
const has_rung = "A guest has rung down. To earn the bonus, have the car waiting at the curb."
const all_quiet = "Nothing needs you just now. To get ahead, click a parked car and move it."

test "the desk says that a guest has rung down, until the car is brought up" {
  set_time_limit(120s)
  tab = night_at(:dinner, 100, "8:50")
  tab.press("p")
  expect tab.texts(call) == ["Mr. Fontaine In E1 9:04"] and tab.texts(css(".lull")) == [has_rung]
  expect tab.texts(css(".valets li")) == ["Mo is free", "Pia is free", "Sam is free"]
  tab.click(call)
  expect tab.count(css(".lull")) == 0
  tab.click("Bring it up")
  expect tab.texts(css(".lull")) == [all_quiet]
}

// The line that belongs above the rest of the desk, going by what the page shows.
fn fitting_lull(tab: BrowserTab) -> List<Text> {
  if tab.count(css(".ticket")) == 1 { return [] }
  if tab.count(css(".tag .cross")) > 0 { return [no_room] }

  asked = tab.texts(css(".request b")).join("")
  names = tab.texts(css(".caller span b"))
  for i, place in tab.texts(css(".caller small")) {
    if not place.ends_with("the curb") and not asked.starts_with(names[i]) { return [has_rung] }
  }

  [all_quiet]
}

test "whatever is done about the calls, the desk's first line agrees with the rest of the page" {
  set_time_limit(240s)
  var rng = random.new(1), seen_with_a_call = Set<List<Text>>()
  tab = night_at(:gala, 7, "7:50")
  while minutes_of(time_on(tab)) < minutes_of("9:30") {
    callers = tab.texts(css(".caller[aria-disabled='false'] span b"))
    if rng.chance(0.2) and rng.choice(callers) is some(name) {
      tab.press_in(css(".caller", showing: name), "enter")
      tab.press(if rng.chance(0.7) { "b" } else { "escape" })
    } else if rng.chance(0.1) and tab.is_visible("Leave it parked") {
      tab.press_in("Leave it parked", "enter")
    }

    let_valets_choose(tab)
    lull = tab.texts(css(".lull"))
    expect lull == fitting_lull(tab)
    if tab.count(call) > 0 { seen_with_a_call.add(lull) }
    wait(1s)
  }

  expect seen_with_a_call.has([has_rung]) and seen_with_a_call.has([all_quiet])
}

test "the line about marked cars with nowhere to go comes before the one about a call" {
  set_time_limit(120s)
  tab = start_night(:dinner, 1)
  guests = guest_list(:dinner, 1)
  for car, space in [
    "aisle 3", "D1", "F2", "E1", "C1", "A1", "fire lane 4", "aisle 4", "B1", "fire lane 1",
    "aisle 2", "fire lane 3", "fire lane 2", "aisle 1",
  ] {
    park_arrivals(tab, [(guests[car].name[..], space[..])])
  }

  idle_until(tab, "7:58")
  expect tab.texts(css(".lull")) == [has_rung]
  tab.click("Move the red sedan from aisle 3")
  tab.press("b")
  expect tab.texts(css(".lull")) == [no_room] and tab.texts(call) == ["Ms. Pemberton In F2 8:09"]
}
