import json { Json }

// The type sizes, from enormous to tiny. The height is that of a capital, in CSS pixels. Each is
// about 1.7 times the next, and the largest just fits on a small phone.
pub table TypeSize | label: Str  | height: Int {
  billboard        | "Billboard" | 280
  placard          | "Placard"   | 168
  headline         | "Headline"  | 98
  canon            | "Canon"     | 56
  paragon          | "Paragon"   | 35
  primer           | "Primer"    | 21
  pica             | "Pica"      | 12
  agate            | "Agate"     | 7
}

pub TypeSize is Json
