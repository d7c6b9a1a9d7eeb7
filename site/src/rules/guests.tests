import codec
import sha256
import ./evening { Span, at, clock }
import ./numbers { numbers_below }

expect clock(at(9, 5) + 59) == "9:05"
expect clock(at(12, 30)) == "12:30"
expect clock(at(13, 0)) == "1:00"

test "a guest can leave at either end of the span, and not a second outside it" {
  remark = Remark { words: "Soon.", span: Span { from: 100, to: 110 } }
  car = Car { paint: :red, model: :sedan }
  times = [u32(0), 10, 11].map(whim => Guest("Ann", car, remark, 0, whim).leaves_at)
  expect times == [100, 110, 100]
}

test "every guest is different, and arrives in turn and well before leaving" (
  occasion: Occasion,
  seed: Int,
) {
  guests = guest_list(occasion, seed)
  expect guests.size == occasion.early + occasion.late
  expect Set.of(guests.map(guest => guest.name)).size == guests.size
  expect Set.of(guests.map(guest => guest.car.words())).size == guests.size
  expect Set.of(guests.map(guest => guest.remark.words)).size == guests.size
  expect guests.all(guest => remarks.has(guest.remark))
  expect guests[0].arrives_at == occasion.doors_open
  expect every i in 1..guests.size { guests[i - 1].arrives_at < guests[i].arrives_at }
  expect guests.all(guest => guest.leaves_at >= guest.arrives_at + 30 * 60)
  expect guests.all(guest => guest.remark.part_in is not some(it) or guest.arrives_at < it.time)
}

test "just before eight, there are more cars than stalls" (occasion: Occasion, seed: Int) {
  time = at(7, 59)
  inside =
    guest_list(occasion, seed).count(guest => guest.arrives_at <= time and not guest.has_left(time))
  expect inside > occasion.layout.stall_count()
}

fn guest_who_says(words: Str, guests: [Guest]) -> Guest {
  guests.first_where(guest => guest.remark.words.contains(words)) else panic("nobody says that")
}

test "the host who'll be the last one out leaves after the drummer" {
  guests = guest_list(:gala, 2)
  drummer = guest_who_says("I'm the drummer", guests)
  expect guest_who_says("the last one out", guests).leaves_at > drummer.leaves_at
}

test "the couple who wouldn't miss the last few songs stay until the band stops" {
  expect guest_who_says("the last few songs", guest_list(:gala, 2)).leaves_at >= at(11, 30)
}

test "the drummer arrives before the band starts" {
  drummers = guest_list(:wedding, 22).filter(it => it.remark.words.contains("I'm the drummer"))
  expect drummers.filter(it => it.arrives_at >= at(9, 30)).map(it => clock(it.arrives_at)) == []
}

fn fingerprint(occasion: Occasion, except: [Int]) -> Text {
  seeds = numbers_below(120).filter(seed => not except.has(seed))
  lines = seeds
    .flat_map(seed => guest_list(occasion, seed))
    .map(it => "{it.name} {it.car.words()} {it.remark.words} {it.arrives_at} {it.leaves_at}")

  codec.hex(sha256.sha256(lines.join(" ").bytes)[..6])
}

// Players keep and share these numbers. The ones that are left out once had a late drummer.
test "each guests' number brings its recorded guests" {
  expect fingerprint(:dinner, [109, 115]) == "be3da860379c"
  expect fingerprint(:wedding, [22, 25, 81, 100, 118]) == "53e50e171e40"
  expect fingerprint(:gala, [20, 37, 106, 117]) == "5aea89d2bc34"
}
