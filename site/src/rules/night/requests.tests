import ../advice
import ../evening { at }
import ../helpers {
  chaudhry, farouk, leave_to_the_valets_until, left_to_the_valets, marked_for_request, mort,
  mort_leaves_at, space_named, spaces_of, stops_at_curb, xiang,
}

test "a car that's asked for is left at the curb, and its valet goes back" {
  var night = left_to_the_valets(:dinner, 7, at(8, 16))
  expect night.ask_for(farouk) and night.request is none and not night.ask_for(farouk)
  expect stops_at_curb(night, farouk) <= at(8, 23)
  expect night.valets.count(it => it.activity(at(8, 20)) is :driving(job) and job.car == farouk)
    == 1
  expect night.valets.all(valet => valet.activity(at(8, 25)) is :resting)
  leave_to_the_valets_until(edit night, at(8, 29))
  expect night.handed_over_at(farouk) == at(8, 29)
}

test "a blocked car that's asked for goes up by itself once its blocker has a space" {
  var night = left_to_the_valets(:dinner, 7, at(7, 58))
  expect night.ask_for(mort) and marked_for_request(night) == ["D1"]
  expect advice.most_pressing(night) == chaudhry
  expect night.park(chaudhry, space_named(night, "fire lane 1"))
  expect night.request is none and stops_at_curb(night, mort) <= mort_leaves_at
}

test "asking for another car replaces the first, and cancelling moves nothing" {
  var night = left_to_the_valets(:dinner, 7, at(7, 58))
  before = copy night
  expect night.ask_for(mort) and night.ask_for(xiang)
  expect night.asked_for() == xiang and marked_for_request(night) == ["D2", "D1"]
  night.cancel_request()
  expect night.holdups().is_empty() and advice.most_pressing(night) is none
  expect night.traffic == before.traffic and night.berths == before.berths
}

test "a car whose guest comes out before it sets off is an ordinary wanted car" {
  var night = left_to_the_valets(:dinner, 7, at(7, 58))
  expect night.ask_for(mort)
  night.advance_to(mort_leaves_at)
  expect night.request is none and not night.ask_for(mort)
  expect night.jams.map(jam => (jam.car, jam.blockers)) == [(mort, [chaudhry])]
}

test "a car with a clear way stays put until the guests outside have been sent for" {
  var night = left_to_the_valets(:dinner, 7, mort_leaves_at)
  expect night.ask_for(farouk) and marked_for_request(night) == []
  expect spaces_of(night, [farouk]) == ["F1"] and night.traffic.free_from(farouk) < night.now
  expect night.park(chaudhry, space_named(night, "fire lane 1"))
  his_time = night.handed_over_at(mort) else panic("his car wasn't sent for")
  hers = stops_at_curb(night, farouk)
  expect hers > his_time and night.traffic.pose_of(mort, hers) != lot.curb.pose()
}

test "giving the asked-for car a space cancels the request" {
  var night = left_to_the_valets(:dinner, 7, mort_leaves_at)
  expect night.ask_for(farouk) and night.park(farouk, space_named(night, "fire lane 4"))
  leave_to_the_valets_until(edit night, at(8, 28))
  expect night.request is none and spaces_of(night, [farouk]) == ["fire lane 4"]
}
