// How a letter and its keys share the window. The styles go by the layout's name.

// A snug layout has smaller keys, and less paper around the letter.
pub type Layout = roomy | snug

pub fn layout(height: Int) -> Layout {
  if height >= 640 { :roomy } else { :snug }
}
