# Reviews

## 2027-01-09, at dd0b4f0

**No bug found.**

### What was tried

- **The rules,** on 355 nights of random parking, requests, last-moment orders off the curb and
  coffees. Each was checked second by second, with the four fines counted afresh from where the cars
  stood. Every night ended, and every fine matched.
- **Valet's choice,** on about 4,000 nights: taken at once, taken with every caller's car asked for, and
  taken up to an hour late. It never went round in circles, and a space that it took as out of the way
  never blocked the same car again.
- **All 3,000,000 guest lists** that the menu can draw. Each could be made, in order of arrival.
- **The built page in Chromium,** on 12 whole nights of random clicks. The calls kept their order, each
  guest left in the last minute named, and the stubs, the running totals and the receipt agreed.
- **By hand there:** a double click and a double tap on Coffee as the list reorders, held keys, keys
  behind the "Walk out" dialog, sorting the stubs, a gala at 390 pixels, odd `?guests=` values, and
  storage that's full or damaged. No other browser, and no real phone, was tried.

### For the owner to decide

README.md names each of these gaps or choices. None breaks its rules, but a player could mind.

1. **About two callers in five turn the coffee down,** and the button doesn't show who will (9,356 of
   24,000, over lists 0 to 999 of each night). At the dinner, `?guests=100`, Mr. Thackeray's Coffee at
   7:53 gets "I can't stay that long." It keeps SPEC.md's rule about hints, and costs nothing.
2. **Clearing the curb can cost the player the coffee.** At the dinner, `?guests=5`, ask for Uncle Mort's
   car at 10:07. At 10:21 order it off the curb, so that it's left for him, and ask for Aunt Bea's. His
   Coffee then gets "There's a car coming up behind mine", though hers hasn't moved yet.
3. **One second decides whether a car is left for its guest,** and nothing warns of it. At the dinner,
   `?guests=7`, ask for Mrs. Farouk's car at 8:16, and at 8:27:44 order it back to F1. It's still at the
   curb as she comes out at 8:29:00, but moves off in that second. She waits 7 minutes and gives no
   bonus. This was tried on the rules, since the page's clock doesn't show seconds.
4. **A half-played night is lost** on leaving or reloading the page. That would hurt most on a phone,
   which may close the tab without asking.

The marks that "aren't always the fewest" did no harm that showed. On 450 nights left to the valets,
no guest came out to several marked cars where moving one other would have done.
