// How a letter and its keys share the window. The styles go by the layout's name.

// A snug layout has smaller keys, and less paper around the letter.
pub type Layout = roomy | snug

pub fn layout(height: Int) -> Layout {
  if height >= 640 { :roomy } else { :snug }
}

// How far to scroll along one direction to show something, which begins at `start` from the edge
// of the space that's free for it. It's kept away from the edges too, as far as there's room.
pub fn scroll_to_show(start: F64, length: F64, space: F64) -> F64 {
  spare = max(space - length, 0.0)
  margin = min(spare / 2.0, 80.0)
  start - start.clamp(margin, spare - margin)
}
