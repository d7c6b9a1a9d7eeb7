// What guests say as they hand over their keys, and when that means they'll be back for them.
// Each needs a reading in remarks.tests, which holds its span to its words and to the program.
import ./evening { Highlight, Span, at }

// `part_in` is what the guest helps to put on, and doesn't just come to see.
pub data Remark { words: Text, span: Span, part_in: Highlight? = none } where span.from < span.to

// Whether someone who arrives at this time is here before any part of theirs starts.
pub fn Remark.is_in_time(self, arrives_at: Int) -> Bool {
  @part_in is not some(highlight) or arrives_at < highlight.time
}

fn remark(from: Int, to: Int, words: Str, part_in: Highlight? = none) -> Remark {
  Remark { words, span: Span { from, to }, part_in }
}

pub const remarks: List<Remark> = [
  remark(at(8, 0), at(8, 15), "I came for the dinner. I will not sit through speeches."),
  remark(at(8, 0), at(8, 30), "My shift at the hospital starts at a quarter to nine."),
  remark(at(8, 0), at(8, 45), "I'll eat, shake some hands, and be gone before the cake."),
  remark(
    at(8, 10),
    at(8, 40),
    "I'm giving the first speech, and then I'm fleeing.",
    part_in: :speeches,
  ),
  remark(at(8, 15), at(8, 45), "The twins melt down at half past eight, give or take."),
  remark(at(8, 30), at(9, 0), "We only have the babysitter until nine."),
  remark(at(8, 30), at(9, 0), "Kickoff's at ten past nine, and I mean to be on my sofa."),
  remark(at(8, 30), at(8, 45), "I'll hear the speeches out, but I can't be near that cake."),
  remark(at(8, 45), at(9, 15), "One slice of cake and we're off."),
  remark(
    at(8, 45),
    at(9, 5),
    "I baked the cake. Once I've seen it cut, I can go to bed.",
    part_in: :cake,
  ),
  remark(at(8, 55), at(9, 20), "The last ferry is at ten, and it's a forty-minute drive."),
  remark(at(9, 0), at(9, 30), "Mother likes to be home by half past nine. She's two streets away."),
  remark(at(9, 0), at(9, 30), "We'll have cake and coffee, but we don't dance."),
  remark(at(9, 15), at(9, 30), "I'm leaving the moment I see a drum kit being set up."),
  remark(at(9, 15), at(9, 45), "The puppy can last until ten. The carpet hopes for sooner."),
  remark(at(9, 30), at(9, 50), "I promised her one dance. Exactly one."),
  remark(
    at(9, 30),
    at(10, 0),
    "I'm the photographer. A few shots of the band and I'm done.",
    part_in: :band,
  ),
  remark(at(9, 30), at(10, 0), "In these shoes? Half an hour of dancing, at most."),
  remark(at(9, 35), at(10, 0), "I collect my daughter from the cinema at a quarter past ten."),
  remark(at(9, 45), at(10, 15), "We'll dance a while, but we never stay for the raffle."),
  remark(at(9, 45), at(10, 15), "I turn into a pumpkin at about ten."),
  remark(at(10, 0), at(10, 30), "I'm on the radio at eleven, across town."),
  remark(at(10, 0), at(10, 30), "I told my wife ten, so a little after ten."),
  remark(
    at(10, 15),
    at(10, 35),
    "I have forty raffle tickets. I'm here for that ham, and no longer.",
  ),
  remark(
    at(10, 15),
    at(10, 45),
    "I draw the raffle, and then my duties are over.",
    part_in: :raffle,
  ),
  remark(
    at(10, 20),
    at(10, 45),
    "My flight's at a quarter past midnight. Ninety minutes is plenty.",
  ),
  remark(at(10, 30), at(11, 0), "Our sitter charges double after eleven."),
  remark(at(10, 30), at(11, 0), "We always slip out just before last call, to beat the rush."),
  remark(at(10, 45), at(11, 15), "Oh, elevenish."),
  remark(at(11, 0), at(11, 20), "I'm driving my brother, and he leaves when the bar shuts."),
  remark(at(11, 0), at(11, 30), "The hotel locks its doors at half past eleven."),
  remark(at(11, 30), at(11, 40), "We wouldn't miss the last few songs for anything."),
  remark(at(11, 30), at(11, 45), "They'll have to turn the lights on to get rid of me."),
  remark(at(11, 30), at(11, 55), "I'm the drummer. Then I have to pack the drums.", part_in: :band),
  remark(at(11, 56), at(11, 59), "It's my party. I'll be the last one out."),
  remark(at(8, 0), at(9, 30), "I feel a headache coming. I won't make it to the band."),
  remark(at(8, 45), at(10, 15), "Sometime between the cake and the raffle. It depends who's here."),
  remark(at(9, 30), at(11, 0), "If the band's bad, right away. If it's good, last call."),
  remark(at(10, 15), at(11, 30), "After the raffle. How long after depends on whether I win."),
  remark(at(8, 0), at(11, 30), "I'm on call from eight. It could be any minute, or not all night."),
]
