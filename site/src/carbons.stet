// The typist's stack of carbons, and the color that each sheet's letters come out on a screen.

pub const sheet_count = 20

// The sheets below this one round to the paper's own color, as a claim further down proves.
pub const last_inked_sheet = 18

// Sheets are numbered from the top of the stack.
pub type Sheet = Int where 1 <= it <= sheet_count

// A sheet that leaves a mark. Only these can be asked about or scored.
pub type InkedSheet = Int where 1 <= it <= last_inked_sheet

pub data Color { red: u8, green: u8, blue: u8 }

pub const paper = Color { red: 246, green: 241, blue: 228 }

// Its channels are at different distances from the paper's, so they round away one at a time. That
// keeps the palest sheets distinct, where a gray ink would give several of them the same color.
const carbon_blue = Color { red: 36, green: 66, blue: 128 }

// A share of some ink, in 65,536ths.
pub const full_strength = 65_536
pub type Strength = Int where 0 <= it <= full_strength

// Every second sheet halves the force of the key, so each passes on 1/√2 of what it gets.
fn pressure(sheet: Sheet) -> Strength {
  (if sheet % 2 == 1 { full_strength } else { 46_341 }) >> ((sheet - 1) / 2)
}

pub fn ink(sheet: Sheet) -> Color { on_paper(carbon_blue, pressure(sheet)) }

// The nearest color that a screen has to this much of an ink. A tie goes to the darker one.
pub fn on_paper(color: Color, strength: Strength) -> Color {
  Color {
    red: mix(paper.red, color.red, strength),
    green: mix(paper.green, color.green, strength),
    blue: mix(paper.blue, color.blue, strength),
  }
}

fn mix(under: u8, over: u8, strength: Strength) -> u8 {
  exact = Int(under) * (full_strength - strength) + Int(over) * strength
  u8((exact + full_strength / 2 - 1) / full_strength)
}

spec fn is_paler(color: Color, than: Color) -> Bool {
  color != than and color.red >= than.red and color.green >= than.green and color.blue >= than.blue
}

// Even after rounding, each sheet is paler than the last, until there's only paper.
claim every sheet: InkedSheet { is_paler(ink(sheet + 1), ink(sheet)) }

// The inked sheets are exactly those whose letters don't round to the paper's color.
claim every sheet: Sheet { (ink(sheet) != paper) == (sheet <= last_inked_sheet) }

// The share of the paper's light that a sheet's ink takes away, on a standard sRGB screen. It goes
// by the rounded color, since that's what the player is shown.
pub fn contrast(sheet: Sheet) -> F64 { 1.0 - ink(sheet).luminance() / paper.luminance() }

fn Color.luminance(self) -> F64 {
  0.2126 * light(@red) + 0.7152 * light(@green) + 0.0722 * light(@blue)
}

fn light(channel: u8) -> F64 {
  share = F64(channel) / 255.0
  if share <= 0.04045 { share / 12.92 } else { ((share + 0.055) / 1.055).pow(2.4) }
}

pub fn Color.css(self) -> Text { "rgb({@red} {@green} {@blue})" }
