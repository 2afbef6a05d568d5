// The state of a comparison between the open reader and another. It isn't saved.
import ./drawer
import ./estimate { Estimate }
import ./friend
import ./player
import ./readers { Reader, Tag }
import ./rivals { Rival }

data Pair { open: Tag, other: Tag }

var chosen: Pair? = none

pub live candidates = drawer.everyone.all.filter(
  reader => reader.sitting.is_finished() and not drawer.is_open(reader.tag())
)

live other = find_other()

fn find_other() -> Reader? {
  pair = try @chosen
  if not drawer.is_open(pair.open) or player.stage != :finished or friend.is_reading { return none }
  @candidates.first_where(reader => reader.tag() == pair.other)
}

// This is kept apart from their label, which can change with each key of a signature.
live others_estimate = @other.map(reader => Estimate(reader.sitting.answers))

pub live rival: Rival? = if (@other, @others_estimate) is (some(reader), some(known)) {
  Rival.reader(player.known, drawer.everyone.label(reader), known)
} else {
  none
}

// The poster has one green curve, so this takes the place of a friend's result.
pub fn begin(other: Tag) {
  friend.stop()
  @chosen = Pair { open: drawer.open_tag, other }
}

pub fn close() { @chosen = none }

// One that has ended doesn't come back, even if both readers do.
task forget {
  run while @chosen is not none and @other is none

  close()
}
