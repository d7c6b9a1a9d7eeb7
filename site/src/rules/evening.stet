// The evening's clock and its program. A time is a number of seconds since noon.

pub const minute = 60

pub fn at(hour: Int, minutes: Int) -> Int { (hour * 60 + minutes) * minute }

pub fn clock(time: Int) -> Text {
  minutes = time / minute
  "{(minutes / 60 + 11) % 12 + 1}:{(minutes % 60).zero_pad(2)}"
}

// Both ends are part of the span.
pub data Span { from: Int, to: Int }

pub fn Span.has(self, time: Int) -> Bool { @from <= time <= @to }

pub fn Span.middle(self) -> Int { (@from + @to) / 2 }

pub fn Span.words(self) -> Text { "{clock(@from)}–{clock(@to)}" }

// Many of the guests' remarks only make sense beside this.
pub table Highlight | label: Str  | time: Int {
  dinner            | "Dinner"    | at(7, 0)
  speeches          | "Speeches"  | at(8, 0)
  cake              | "Cake"      | at(8, 45)
  band              | "Band"      | at(9, 30)
  raffle            | "Raffle"    | at(10, 15)
  last_call         | "Last call" | at(11, 0)
  lights_up         | "Lights up" | at(11, 30)
}
