import test_tabs { css }
import ./helpers { start_night }

with test_tabs

test "a guests' number of 18 digits brings the same guests on every visit" {
  for _ in 0..3 {
    tab = start_night(:dinner, 999_999_999_999_999_999)
    expect tab.texts(css(".ticket h2")) == ["Mrs. Farouk"]
    expect tab.is_visible("gold convertible, tips up to $15")
    expect tab.is_visible("“My shift at the hospital starts at a quarter to nine.”")
  }
}
