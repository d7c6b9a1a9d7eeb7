# Reviews

## 2027-01-09, at dd0b4f0

**No bug found.**

### What was tried

- **The rules,** on 355 nights of random parking, requests, last-moment orders off the curb and
  coffees. Each was checked second by second, with the four fines counted afresh from where the cars
  stood. Every night ended, and every fine matched.
- **Valet's choice,** on about 4,000 nights: taken at once, taken with every caller's car asked for, and
  taken up to an hour late. It never went round in circles, and a space that it took as out of the way
  never blocked the same car again.
- **All 3,000,000 guest lists** that the menu can draw. Each could be made, in order of arrival.
- **The built page in Chromium,** on 12 whole nights of random clicks. The calls kept their order, each
  guest left in the last minute named, and the stubs, the running totals and the receipt agreed.
- **By hand there:** a double click and a double tap on Coffee as the list reorders, held keys, keys
  behind the "Walk out" dialog, sorting the stubs, a gala at 390 pixels, odd `?guests=` values, and
  storage that's full or damaged. No other browser, and no real phone, was tried.

### For the owner to decide

README.md names each of these gaps or choices. None breaks its rules, but a player could mind.

1. **About two callers in five turn the coffee down,** and the button doesn't show who will (9,356 of
   24,000, over lists 0 to 999 of each night). At the dinner, `?guests=100`, Mr. Thackeray's Coffee at
   7:53 gets "I can't stay that long." It keeps SPEC.md's rule about hints, and costs nothing.
2. **Clearing the curb can cost the player the coffee.** At the dinner, `?guests=5`, ask for Uncle Mort's
   car at 10:07. At 10:21 order it off the curb, so that it's left for him, and ask for Aunt Bea's. His
   Coffee then gets "There's a car coming up behind mine", though hers hasn't moved yet.
3. **One second decides whether a car is left for its guest,** and nothing warns of it. At the dinner,
   `?guests=7`, ask for Mrs. Farouk's car at 8:16, and at 8:27:44 order it back to F1. It's still at the
   curb as she comes out at 8:29:00, but moves off in that second. She waits 7 minutes and gives no
   bonus. This was tried on the rules, since the page's clock doesn't show seconds.
4. **A half-played night is lost** on leaving or reloading the page. That would hurt most on a phone,
   which may close the tab without asking.

The marks that "aren't always the fewest" did no harm that showed. On 450 nights left to the valets,
no guest came out to several marked cars where moving one other would have done.

## 2027-01-09, at c20d50e

**No bug found.** This second review looked where the first didn't. Item 1 below comes nearest to one.

### What was tried

- **The valets and guests on foot,** on 120 nights of random requests and coffees. Each drive that needs
  a valet had just one, who was at the car's door, never jumped, and never had two cars at once. Each
  car stopped in its space, and each guest was in the hall before leaving and in the car before it went.
- **The worst play,** on 12 galas in the built page: no orders at all, none after eight, none from eight
  until half past eleven, and about 400 at random. Every night ended, with up to 31 guests waiting, and
  no click or frame took more than 0.4 seconds.
- **The replay,** whose Tips and Fines were held to what the night had shown, minute by minute, on six
  weddings with calls and coffees. Also its slider by keyboard, and a gala's 35 stubs on a phone.
- **Around a night:** three tabs that save their bests in turn, Back and then Forward, "Same guests
  again" on a drawn list, the menu left running for seven nights, memory over six, and a whole gala on
  the real clock with the processor slowed four times, which ran at 46 frames a second.
- **Input and screens:** double clicks on a call, "Never mind", "Bring it up", "Stay" and the pick-up.
  Caps Lock, Ctrl and Alt with P, and Enter held on a button. Widths from 320 to 1920 pixels, light mode
  and forced colors. It was all in Chromium, and no real phone or screen reader was tried.

### For the owner to decide

Items 1 to 3 follow Valet's choice for every car, taken as it's offered.

1. **A double click on the pick-up can bring up the wrong car.** At the dinner, `?guests=100`, pause at
   8:50, pick up the gold convertible in D3, and double-click the pick-up. The first click asks for it,
   and hands you its blocker, Mrs. Whitlock's red convertible. The second asks for hers instead, which
   sets off at once and can't be called back. Your request is gone without a word, and her car is then
   in Mr. Papadakis's way. A double tap does the same. It isn't counted as a bug only because README.md
   says that two quick clicks are two orders. But the same double click on "Bring it up" gives one.
2. **"On its way" can last 41 minutes.** README.md says that how soon a car comes isn't proved. At the
   gala, `?guests=15`, Capt. Vance's car is sent for as he comes out at 8:37, but waits behind the orders
   already given, and he tips nothing. The desk says "Nothing needs you just now", and doesn't show how
   far behind the valets are. Over lists 0 to 59, a car that was sent for at once took 20 minutes or more
   for 103 of 1,180 guests at the gala, 2 of 1,019 at the wedding and none of 688 at the dinner.
3. **A car can seem to have another's time.** At 8:50 on that gala, the cars that are still standing in
   B2 and B3 have a faded 11:30 and 10:45 on them. Those belong to the cars that will be parked there next.
4. **A phone that's held sideways never shows the whole lot.** At 844 by 390 pixels the picture is about
   480 high, with the clock above it and the ticket below. So each arrival takes a scroll down to read
   the remark and one back to park, while the clock runs.
5. **With forced colors,** as in Windows's high contrast, the program's strip and its colors don't show,
   and the key's marks lose theirs. The lot itself is drawn as usual.
