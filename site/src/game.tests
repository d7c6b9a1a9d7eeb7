import test_tabs { css }
import ./helpers { start_night }

test "a guests' number of 18 digits brings the same guests on every visit" with test_tabs {
  for _ in 0..3 {
    tab = start_night(:dinner, 999_999_999_999_999_999)
    expect tab.texts(css(".ticket h2")) == ["Mrs. Farouk"]
    expect tab.is_visible("gold convertible, tips up to $15")
    expect tab.is_visible("“My shift at the hospital starts at a quarter to nine.”")
  }
}

const layouts: [u8] = embed "../layouts.css"

test "layouts.css agrees with the code on what's sideways, and on the lot's shape" {
  sheet = layouts.utf8_lossy()
  expect sheet.contains("@media {sideways_phone} \{") and sheet.contains(", {sideways_phone} \{")
  expect sheet.contains("--lot-shape: {F64(lot.width) / F64(lot.height)};")
}
