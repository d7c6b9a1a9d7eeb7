// The color of a time of leaving, which the cars' labels and the program's strip share.
import ../rules/evening { at, minute }

// Early times are warm, and late ones are cool.
pub fn hue_of(time: Int) -> Int { 10 + ((time - at(8, 0)) / minute).clamp(0, 225) }
