import test_tabs { css, wait }
import ../helpers { hurry_until, start_night, upright }
import ../rules/evening { at }
import ../rules/guests { Occasion }
import ../rules/helpers as nights { night_of }

const sign = css(".street-sign")

test "a car is in the street from the second that it arrives until it turns into the drive" {
  var night = night_of(List.filled_by(9, car => (at(6, 5 * car), at(9, 0))))
  night.advance_to(at(11, 0))
  expect cars_in_street(night, at(6, 0) - 1) == [] and cars_in_street(night, at(6, 0)) == [0]
  expect cars_in_street(night, at(6, 15) - 1) == []
  expect cars_in_street(night, at(7, 0)) == [3, 4, 5, 6, 7, 8]
  expect night.traffic.pose_of(7, at(7, 0)) is none

  // The cars that have gone home are out of sight too.
  expect night.is_over_at(night.now) and cars_in_street(night, night.now) == []
}

test "on a phone, a sign counts the cars in the street, and shows when some are wanted or in the way"
    with test_tabs {
  set_time_limit(120s)
  tab = start_night(:gala, 7, phone: upright)
  hurry_until(tab, "5:20")
  expect not tab.is_visible(sign)
  hurry_until(tab, "6:10")
  expect tab.texts(css(".street-sign b")) == ["9"] and tab.count(css(".street-sign li")) == 0
  hurry_until(tab, "9:11")
  expect tab.texts(css(".street-sign b")) == ["30"]
  expect tab.texts(css(".street-sign li")) == ["WANTED", "✕"]

  // It's there at just the sizes that hide the street.
  for (width, height, is_cropped) in [
    (600, 800, true), (601, 800, false), (1280, 800, false), (667, 375, true), (844, 390, false),
  ] {
    tab.resize(width, height)
    is_street_in_view = tab.bounding_box(css("svg.action")).x >= tab.bounding_box(css(".scene")).x
    expect tab.is_visible(sign) == is_cropped and is_street_in_view != is_cropped
  }
}

test "the street's sign has no cross while only cars in the drive are in the way" with test_tabs {
  set_time_limit(120s)
  tab = start_night(:dinner, 7, phone: upright)

  // Uncle Mort comes out at 8:11, and his car is the first in the street.
  hurry_until(tab, "8:15")
  expect tab.count(css(".tag .cross")) == 3 and tab.texts(css(".street-sign li")) == ["WANTED"]
}

test "the street's sign is at the picture's edge, and clear of all the ground that a car can be on"
    with test_tabs {
  set_time_limit(120s)
  occasion = Occasion.all[each(0..3)]
  tab = start_night(occasion, 7, phone: upright)
  tab.click("Hurry")
  while tab.count(css(".street-sign li")) < 2 { wait(5s) }
  for width in [280, 320, 390, 600] {
    tab.resize(width, 800)
    (box, scene) = (tab.bounding_box(sign), tab.bounding_box(css(".scene")))
    expect box.x == scene.x and box.y + box.height <= scene.y + scene.height

    picture = tab.bounding_box(css("svg.action"))
    scale = picture.width / F64(lot.width)
    expect box.y >= picture.y + scale * F64(occasion.layout.lanes().bottom)
    expect box.x + box.width <= picture.x + scale * F64(lot.aisle_west)
    expect tab.bounding_boxes(css(".space .target, .car .body"))
      .all(it => it.y + it.height <= box.y or it.x >= box.x + box.width or it.x + it.width <= box.x)
  }
}
