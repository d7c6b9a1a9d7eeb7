import test_tabs { css }
import ../helpers { start_night }

with test_tabs

test "the key under the lot gives each fine's rule" {
  tab = start_night(:dinner, 1)
  expect tab.has_text(css(".key"), "$1 for every 5 minutes in the street, or 10 in the fire lane.")
  expect tab.has_text(
    css(".key"),
    "The drive is free until 20 minutes after a guest arrives, and then costs $1 for every 5.",
  )
}

test "the key gives the rules for calls, the curb and the stars" {
  tab = start_night(:dinner, 1)
  for rule in [
    "Every third ticket rings down 15 minutes before coming out.",
    "A guest who finds the car standing there adds $5 to a whole tip.",
    "Each car has 10 free minutes there, and then costs $1 for every 5.",
    "Stars go by the possible tips, plus $5 for each caller.",
  ] {
    expect tab.has_text(css(".key"), rule)
  }
}
