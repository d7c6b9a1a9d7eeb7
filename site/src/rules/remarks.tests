// Reads each remark as a player would: finds the times that its words speak of, on the clock or in
// the program, and holds its span to what it says of each.
import ./evening { Highlight, minute }

const hours: List<(Text, Int)> = [
  ("seven", 7), ("eight", 8), ("nine", 9), ("ten", 10), ("eleven", 11), ("elevenish", 11),
  ("midnight", 12),
]

const parts_of_hours: List<(Text, Int)> = [
  ("half past ", 30), ("quarter past ", 15), ("quarter to ", -15), ("ten past ", 10), ("", 0),
]

const allusions: List<(Text, Highlight)> = [
  ("speech", :speeches), ("dance", :band), ("dancing", :band), ("drum kit", :band),
  ("bar shuts", :last_call), ("last few songs", :lights_up), ("lights on", :lights_up),
  ("pack the drums", :lights_up), ("last one out", :lights_up),
]

// "ten past nine" comes before "ten", so the first phrase that fits is the right one.
fn phrases() -> List<(Text, Int)> {
  parts_of_hours.flat_map(
    ((part, minutes)) => hours.map(((name, hour)) => ("{part}{name}", at(hour, minutes)))
  )
    + Highlight.all.map(highlight => (highlight.label.lower_ascii(), highlight.time))
    + allusions.map(((phrase, highlight)) => (phrase, highlight.time))
}

fn times_in(words: Str) -> List<Int> {
  plain = words.lower_ascii().replace(".", "").replace(",", "").replace("'s", "")
  var rest = "{plain} ", times = List<Int>()
  while not rest.is_empty() {
    if phrases().first_where(((phrase, _)) => rest.starts_with("{phrase} "))
        is some((phrase, time)) {
      times.push(time)
      rest = rest[phrase.size..]
    }

    rest = rest.cut(' ').1 else ""
  }

  times
}

test times_in {
  "At ten past nine, or ten."               => [at(9, 10), at(10, 0)]
  "A quarter to nine is often too late."    => [at(8, 45)]
  "I'll have cake, and go before last call" => [Highlight.cake.time, Highlight.last_call.time]
}

// What a remark says of a time that it names. `ahead_by` is for a time that's a drive away.
type Sense =
  | before
  | after
  | about
  | just_before
  | soon_after
  | ahead_by(minutes: Int)
  | for_at_most(minutes: Int)

const a_while = 45 * minute

fn Sense.allows(self, named: Int, leaving: Int) -> Bool {
  match self {
    :before => leaving <= named
    :after => leaving >= named
    :about => (leaving - named).abs() <= 15 * minute
    :just_before => 0 <= named - leaving <= a_while
    :soon_after => 0 <= leaving - named <= a_while
    :ahead_by(minutes) => 0 <= named - minutes * minute - leaving <= a_while
    :for_at_most(minutes) => 0 <= leaving - named <= minutes * minute
  }
}

// The words that a reading rests on, and a sense for each time in the remark, in order.
const readings: List<(Text, List<Sense>)> = [
  ("will not sit through", [:after, :about]),
  ("shift at the hospital starts", [:ahead_by(15)]),
  ("be gone before", [:just_before]),
  ("and then I'm fleeing", [:soon_after]),
  ("give or take", [:about]),
  ("babysitter until", [:just_before]),
  ("on my sofa", [:ahead_by(10)]),
  ("can't be near", [:after, :just_before]),
  ("One slice", [:for_at_most(30)]),
  ("Once I've seen it cut", [:for_at_most(30)]),
  ("forty-minute drive", [:ahead_by(40)]),
  ("be home by", [:just_before]),
  ("and coffee, but we don't", [:after, :just_before]),
  ("being set up", [:just_before]),
  ("can last until", [:just_before]),
  ("Exactly one", [:for_at_most(20)]),
  ("A few shots", [:for_at_most(30)]),
  ("Half an hour", [:for_at_most(30)]),
  ("collect my daughter", [:ahead_by(15)]),
  ("never stay for", [:after, :just_before]),
  ("pumpkin at about", [:about]),
  ("across town", [:ahead_by(30)]),
  ("a little after", [:after, :for_at_most(30)]),
  ("and no longer", [:for_at_most(20)]),
  ("my duties are over", [:soon_after]),
  ("Ninety minutes", [:ahead_by(90)]),
  ("charges double after", [:just_before]),
  ("just before", [:just_before]),
  ("elevenish", [:about]),
  ("he leaves when", [:for_at_most(30)]),
  ("locks its doors", [:just_before]),
  ("wouldn't miss", [:soon_after]),
  ("get rid of me", [:soon_after]),
  ("I'm the drummer", [:soon_after]),
  ("It's my party", [:soon_after]),
  ("won't make it to", [:before]),
  ("Sometime between", [:after, :before]),
  ("right away", [:after, :before]),
  ("How long after", [:after]),
  ("on call from", [:after]),
]

fn means_what_it_says(said: Remark) -> Bool {
  [(_, senses)] = readings.filter(((cue, _)) => said.words.contains(cue)) else return false
  times = times_in(said.words)
  times.size > 0 and times.size == senses.size and every i, sense in senses {
    sense.allows(times[i], said.span.from) and sense.allows(times[i], said.span.to)
  }
}

test "every remark has a reading, and its span agrees with each time that its words speak of" {
  expect readings.size == remarks.size
  expect remarks.filter(said => not means_what_it_says(said)).map(said => said.words) == []
}

// A reading is chosen by hand, and can be fitted to a wrong span. The next two tests use none.
const ways_to_stay_for_something: List<Text> = [
  "wouldn't miss", "hear the", "have cake", "slice of", "seen it", "we'll dance", "one dance",
  "i'm giving", "i draw", "i'm here for", "after the", "get rid of me", "pack the",
]

test "whoever speaks of staying for something is still there when it comes" {
  phrase = each(ways_to_stay_for_something)
  staying = remarks.filter(said => said.words.lower_ascii().contains(phrase))
  expect not staying.is_empty()
  expect staying.filter(said => said.span.from < times_in(said.words)[0]).map(it => it.words) == []
}

test "whoever speaks of being the last one leaves after anyone else could" {
  lasts = remarks.filter(said => said.words.contains("last one"))
  expect not lasts.is_empty()
  for last in lasts {
    rivals = remarks.filter(other => other != last and other.span.to >= last.span.from)
    expect rivals.map(said => said.words) == []
  }
}

test "the program runs in order, and everyone leaves between the speeches and midnight" {
  expect every i in 1..Highlight.all.size { Highlight.all[i - 1].time < Highlight.all[i].time }
  expect remarks.all(said => Highlight.speeches.time <= said.span.from and said.span.to < at(12, 0))
}

const ways_to_have_a_part: List<Text> = ["I'm the ", "I'm giving", "I baked", "I draw"]

test "whoever speaks of a job to do has a part in something, and nobody else does" {
  for said in remarks {
    has_job = ways_to_have_a_part.any(phrase => said.words.contains(phrase))
    expect (said.words, said.part_in is not none) == (said.words, has_job)
  }

  expect remarks.filter_map(said => said.part_in) == [:speeches, :cake, :band, :raffle, :band]
}
