// What the browser remembers from one visit to the next.
import json { Json }
import storage
import ./rules/guests { Occasion }

pub type StarCount = Int where 0 <= it <= 3

// The two may come from different nights, since some crowds have more to give than others.
pub data Best { dollars: Int, stars: StarCount }
Best is Json

// `bests` goes by the occasion's name.
data Saved { bests: Map<Text, Best> = Map(), shows_times: Bool = false }
Saved is Json

live saved = storage.slot("valet", Saved {})

// Whether a ticket says what the remark means before the car has been parked.
pub live shows_times = @saved.value.shows_times

pub fn set_shows_times(is_on: Bool) { @saved.change(it => it.shows_times = is_on) }

pub fn best_at(occasion: Occasion) -> Best? { @saved.value.bests.get(occasion.name) }

pub fn record(occasion: Occasion, earned: Best) {
  @saved.change(it => {
    edit best = it.bests.get_or_insert(occasion.name, earned)
    best.dollars = max(best.dollars, earned.dollars)
    best.stars = max(best.stars, earned.stars)
  })
}
