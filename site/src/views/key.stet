// What the marks on the lot mean, and how the money works.
import ../rules/calls { notice }
import ../rules/evening { minute }
import ../rules/guests { coffee_break }
import ../rules/takings {
  coffee_price, curb_allowance, curb_grace, ready_bonus, drive_allowance, drive_grace,
  fire_lane_allowance, hopeless_wait, prompt_wait, street_allowance,
}

pub view Key() {
  <div class="key">
    <ul>
      <li><i class="open"></i>"Clear way in"</li>
      <li><i class="in-the-way"></i>"On a wanted car's way out"</li>
      <li><i class="cross">"✕"</i>"In the way"</li>
      <li><i class="time">"9:15"</i>"The soonest it's wanted (+ if it could be much later)"</li>
      <li><i class="time rung">"8:29"</i>"The minute that its guest rang down for"</li>
      <li><i class="time asked">"ASKED"</i>"To be brought up, once its way is clear"</li>
    </ul>
    <p>
      "Tips are whole for {prompt_wait / minute} minutes, and gone after {hopeless_wait / minute}. "
      "A car costs $1 for every {street_allowance / minute} minutes in the street, "
      "or {fire_lane_allowance / minute} in the fire lane. "
      "The drive is free until {drive_grace / minute} minutes after a guest arrives, "
      "and then costs $1 for every {drive_allowance / minute}."
    </p>
    <p>
      "Every third ticket rings down {notice / minute} minutes before coming out. "
      "To bring up the car in hand, press B or click the pick-up. Guests outside come first. "
      "The curb holds one car, which blocks all the others. "
      "A guest who finds the car standing there adds ${ready_bonus} to a whole tip. "
      "Each car has {curb_grace / minute} free minutes there, "
      "and then costs $1 for every {curb_allowance / minute}. "
      "Stars go by the possible tips, plus ${ready_bonus} for each caller."
    </p>
    <p>
      "A caller who takes a coffee comes out {coffee_break / minute} minutes later. "
      "It costs ${coffee_price}, and it's one to a guest. "
      "A guest turns it down, at no cost, rather than stay longer than the remark implied, "
      "or leave a car standing where another is already on its way."
    </p>
  </div>
}
