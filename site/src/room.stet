// How a letter and its keys share the window. The styles go by the layout's name.
import ./sizes { TypeSize }

// The arrow under a friend's letter takes this much more, as wall.css draws it.
pub const arrow_height = 20

// A snug layout has smaller keys, and less paper around the letter. A sideways one has those keys
// beside the letter.
pub type Layout = roomy | snug | sideways | too_small

// The limits are what the styles need for the largest letter, and for keys that a finger can hit.
pub fn layout(width: Int, height: Int) -> Layout {
  // A small phone that's held upright is never asked for more room, even with a scroll bar.
  claim if width >= 300 and height >= 540 { result != :too_small }

  // No letter is asked for in a window that's smaller than the largest.
  claim if result != :too_small {
    width >= TypeSize.billboard.height and height >= TypeSize.billboard.height + arrow_height
  }

  if width >= 280 and height >= 640 { return :roomy }
  if width >= 280 and height >= 480 { return :snug }
  if width >= 480 and height >= 304 { :sideways } else { :too_small }
}

// How far to scroll along one direction to show something, which begins at `start` from the edge
// of the space that's free for it. It's kept away from the edges too, as far as there's room.
pub fn scroll_to_show(start: F64, length: F64, space: F64) -> F64 {
  spare = max(space - length, 0.0)
  margin = min(spare / 2.0, 80.0)
  start - start.clamp(margin, spare - margin)
}
