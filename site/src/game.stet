// The page's state: which night is on show, and what time it is there.
import ./rules/advice
import ./rules/evening { at }
import ./rules/guests { Occasion, guest_list }
import ./rules/night { Night }

pub var occasion = Occasion.wedding
pub var night = night_in_full_swing()

// The night is only brought up to this time when something happens, since that redraws a lot.
pub var time = F64(at(7, 20))
pub live second = @time.to_int_clamped()

fn night_in_full_swing() -> Night {
  shown = Occasion.wedding
  var sample = Night(shown.layout, guest_list(shown, 3), shown.doors_open - 1)
  while sample.next_event() is some(next) and next < at(7, 20) {
    _ = sample.advance_to(next)
    advice.leave_it_to_the_valets(edit sample)
  }

  sample
}

task run_clock {
  var last_frame = await Window.next_frame()
  loop {
    frame = await Window.next_frame()

    // A hidden tab gets no frames, so a long gap counts as a short one.
    @time += min(frame - last_frame, 250.0) / 1000.0 * 60.0
    last_frame = frame
    if @night.next_event() is some(next) and next <= @second {
      _ = @night.advance_to(@second)
      advice.leave_it_to_the_valets(edit @night)
    }
  }
}
