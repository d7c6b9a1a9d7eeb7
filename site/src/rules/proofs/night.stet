// Which car is asked for makes no difference to which ways are clear, or to the wanted cars' marks.
part of night

proof fn ways_ignore_the_request(before: Night, after: Night) {
  require identical(after, Night { ..before, request: after.request })
  claim if before.has_every_jam_marked() { after.has_every_jam_marked() }
  claim every car in 0..before.guests.size {
    before.has_clear_way(car, lot.curb) == after.has_clear_way(car, lot.curb)
  }

  prove every jam in before.jams {
    are_just_enough_to_leave(before, jam.car, jam.blockers)
      == are_just_enough_to_leave(after, jam.car, jam.blockers)
  } by {
    marks_still_hold(before, after, jam.car, jam.blockers)
  }
}
