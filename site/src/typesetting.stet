// Where the letters of one line of the poster go, and which sheet each is typed on.
//
// A line fades evenly from the top copy to the last legible sheet, or has just that sheet if only
// one letter fits. The curve passes right after it. Paler sheets follow, for a friend who can see
// further.
import ./carbons { InkedSheet }
import ./estimate { LastLegible }
import ./sizes { TypeSize }

// The poster's width in CSS pixels. The narrowest has room for one letter of the largest size.
pub const narrowest = 320
pub const widest = 1080
pub type Width = Int where narrowest <= it <= widest

// The clear paper on each side of the player's curve.
const gutter = 12

// A friend's curve has to make do with half of the least gap between two letters.
pub const clearance = 5

pub fn margin(width: Width) -> Int { width / 24 }

// A place for a letter, whose left side is at x.
pub data Slot { sheet: InkedSheet, x: Int }

// Where the curve crosses a line. As on the chart, each sheet moves it a twentieth of the way
// across, except that it's never too near the margin for the last legible letter to fit.
pub fn crossing(size: TypeSize, edge: LastLegible, width: Width) -> Int {
  if edge == 0 { return margin(width) }
  along = (width - 2 * margin(width)) * edge / carbons.sheet_count
  margin(width) + max(along, size.height + gutter)
}

// The curve stays on the poster, and seeing further never moves it back.
pub proof fn curve_follows_edge(
  size: TypeSize,
  edge: LastLegible,
  further: LastLegible,
  width: Width,
) {
  require edge <= further

  claim 0 < crossing(size, edge, width) <= crossing(size, further, width) < width
}

pub fn slots(size: TypeSize, edge: LastLegible, width: Width) -> List<Slot> {
  // The letters before the curve are from sheets that the player can read, and the rest aren't.
  claim every slot in result {
    if slot.sheet <= edge {
      slot.x + size.height + clearance <= crossing(size, edge, width)
    } else {
      slot.x >= crossing(size, edge, width) + clearance
    }
  }

  // The last legible sheet itself is on the line, whenever there is one.
  claim if edge > 0 {
    any slot in result { slot.sheet == edge }
  }

  // Even a size at which nothing was legible has a letter for a friend to try.
  claim not result.is_empty()

  // No letter is cut off by the side of the poster.
  claim every slot in result { 0 <= slot.x and slot.x + size.height <= width }

  claim fades(result, size)

  up_to_edge(size, edge, width) + past_edge(size, edge, width)
}

// No letter is darker than one before it, or within ten pixels of it.
spec fn fades(line: [Slot], size: TypeSize) -> Bool {
  every j, later in line {
    every i in 0..j {
      line[i].sheet <= later.sheet and line[i].x + size.height + 10 <= later.x
    }
  }
}

fn up_to_edge(size: TypeSize, edge: LastLegible, width: Width) -> List<Slot> {
  claim fades(result, size)
  claim every slot in result {
    slot.sheet <= edge
      and 0 <= slot.x
      and slot.x + size.height + gutter <= crossing(size, edge, width)
  }

  claim if edge > 0 { result.last()?.sheet == edge }

  if edge == 0 { return [] }
  last_x = crossing(size, edge, width) - gutter - size.height
  room = last_x - margin(width)
  steps = room / pitch(size)
  var line = List<Slot>()
  for step in 0..steps {
    // The letters so far are no paler than the next one, and a whole pitch before it.
    invariant every slot in line {
      steps > 0
        and slot.sheet <= 1 + (edge - 1) * step / steps
        and 0 <= slot.x
        and slot.x + pitch(size) <= margin(width) + room * step / steps
    }

    proof steps_are_even(room, pitch(size), step, steps)
    proof steps_are_even(edge - 1, 0, step, steps)
    line.push(Slot { sheet: 1 + (edge - 1) * step / steps, x: margin(width) + room * step / steps })
  }

  line.push(Slot { sheet: edge, x: last_x })
  line
}

// If a distance has room for equal steps of some length, rounding makes none of them shorter.
proof fn steps_are_even(distance: Int, length: Int, step: Int, steps: Int) {
  require 0 <= step < steps and length >= 0 and length * steps <= distance

  claim 0 <= distance * step / steps
  claim distance * step / steps + length <= distance * (step + 1) / steps <= distance
}

// The line stops at the margin, or where the ink would round to the paper's color.
fn past_edge(size: TypeSize, edge: LastLegible, width: Width) -> List<Slot> {
  claim fades(result, size)
  claim every slot in result {
    slot.sheet > edge
      and slot.x >= crossing(size, edge, width) + gutter
      and slot.x + size.height <= width
  }

  claim if edge == 0 { not result.is_empty() }

  first_x = crossing(size, edge, width) + gutter
  span = width - 2 * margin(width)
  var line = List<Slot>(), x = first_x
  while x + size.height <= width - margin(width) {
    sheet = InkedSheet.of(edge + 1 + (x - first_x) * carbons.sheet_count / span) else break
    line.push(Slot { sheet, x })
    x += pitch(size)
  }

  line
}

// From the start of one letter to the start of the next. Small letters get more room for their
// size, since they're harder to read in a crowd.
fn pitch(size: TypeSize) -> Int { size.height + size.height / 28 + 10 }
