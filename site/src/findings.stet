// The result in words and figures.
import fields
import ./carbons
import ./estimate { Edge, Estimate, LastLegible }
import ./judging { Winner }
import ./reading
import ./rivals { Rival }
import ./sitting { Sitting }
import ./sizes { TypeSize }
import ./tries { FriendsTry }

// The palest sheet that's legible at any size.
pub fn best_sheet(known: Estimate) -> LastLegible {
  TypeSize.all.map(size => known.edge(size).sheet).max() else panic("there are sizes")
}

pub fn headline(known: Estimate) -> Text {
  best = best_sheet(known)
  if best == 0 { "No carbon came out legible" } else { "Your last legible carbon is no. {best}" }
}

// A reader's last legible carbon, or how far they've got.
pub fn standing(sitting: Sitting) -> Text {
  if sitting.answers.is_empty() { return "No letters yet" }
  if not sitting.is_finished() {
    return "Letter {sitting.answers.size + 1} of {sitting.length}"
  }

  best = best_sheet(Estimate(sitting.answers))
  if best == 0 { "No legible carbon" } else { "Last legible carbon no. {best}" }
}

pub fn summary(known: Estimate) -> Text {
  best = best_sheet(known)
  if best == 0 {
    return "Luck could explain your right answers. Try again, closer to the screen."
  }

  at_best = if best == carbons.last_inked_sheet {
    "That’s the palest in the stack that this screen can show at all."
  } else {
    "Its ink is {percent(best)} darker than the paper."
  }

  "{at_best} {about_small_type(known)}"
}

fn about_small_type(known: Estimate) -> Text {
  smallest =
    TypeSize.all.last_where(size => known.edge(size).sheet > 0) else panic("some sheet was legible")
  "The smallest legible type is {smallest.label}, as far as no. {known.edge(smallest).sheet}."
}

fn percent(sheet: carbons.InkedSheet) -> Text {
  amount = 100.0 * carbons.contrast(sheet)
  "{amount.to_fixed(if amount < 10.0 { 1 } else { 0 })}%"
}

pub fn score(friends_try: FriendsTry) -> Text {
  right = friends_try.attempts.count(attempt => attempt.answer().is_right())
  asked = friends_try.attempts.size
  by_luck = F64(asked) * reading.chance_right(0.0, :ten)
  "Your friend named {right} of {asked} letters. Luck alone would get {by_luck.to_fixed(1)}."
}

pub fn try_headline(winners: [Winner]) -> Text {
  you = if winners.has(:rival) { "you" } else { "You" }
  who_saw_further(tally("Your friend", :rival, winners), tally(you, :player, winners))
}

pub fn comparison_headline(winners: [Winner], players_label: Str, rivals_label: Str) -> Text {
  who_saw_further(tally(players_label, :player, winners), tally(rivals_label, :rival, winners))
}

data Tally { name: Text, won: Int }

fn tally(name: Str, side: Winner, winners: [Winner]) -> Tally {
  Tally { name, won: winners.count(winner => winner == side) }
}

fn who_saw_further(first: Tally, second: Tally) -> Text {
  match (first.won, second.won) {
    (0, 0) => "Too close to call, at every size"
    (_, 0) => first.saw_further()
    (0, _) => second.saw_further()
    else => "{first.saw_further()}, and {second.name} at {second.won}"
  }
}

fn Tally.saw_further(self) -> Text { "{@name} saw further at {@won.with_noun("size", "sizes")}" }

// One row of the table of results. The last two fields are blank unless there's a rival.
pub data Finding {
  size: Text,
  sheet: Text,
  range: Text,
  contrast: Text,
  rival: Text = "",
  winner: Text = "",
}

pub Finding is fields.Fields

pub fn by_size(known: Estimate) -> List<Finding> {
  TypeSize.all.map(size => {
    edge = known.edge(size)
    Finding {
      size: "{size.label}, {size.height}px",
      sheet: sheet_name(edge.sheet),
      range: range_of(edge),
      contrast: if edge.sheet == 0 { "–" } else { percent(edge.sheet) },
    }
  })
}

pub fn side_by_side(known: Estimate, players_label: Str, rival: Rival) -> List<Finding> {
  var rows = by_size(known)
  for i, edit row in rows {
    row.rival = rivals_figures(rival.edges[i])
    row.winner = match rival.winners[i] {
      :player => players_label
      :rival => rival.label
      :neither => "neither"
    }
  }

  rows
}

fn rivals_figures(shown: Edge?) -> Text {
  edge = shown else return "all missed"
  if edge.at_least == edge.at_most { return sheet_name(edge.sheet) }
  "{sheet_name(edge.sheet)} ({range_of(edge)})"
}

fn sheet_name(sheet: LastLegible) -> Text {
  if sheet == 0 { "none" } else { "{sheet}" }
}

fn range_of(edge: Edge) -> Text {
  if edge.at_least == edge.at_most { return sheet_name(edge.sheet) }
  "{sheet_name(edge.at_least)}–{edge.at_most}"
}
