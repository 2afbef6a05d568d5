// Two finished readers, side by side.
import ./estimate { Edge, Estimate }
import ./sizes { TypeSize }

pub data Side { label: Text, known: Estimate }

pub fn Side.edges(self) -> List<Edge?> { TypeSize.all.map(size => some(@known.edge(size))) }

pub data Matchup { open: Side, other: Side }

pub type Winner = open | other | neither

// A sitting is meant to miss many letters, so unlike a friend, a reader needn't get half right.
pub fn Matchup.winner(self, size: TypeSize) -> Winner {
  // A size goes to whoever's likely range is wholly past the other's.
  claim (result == :open) == (@open.known.edge(size).at_least > @other.known.edge(size).at_most)
  claim (result == :other) == (@other.known.edge(size).at_least > @open.known.edge(size).at_most)

  // Nobody wins a size unless the table gives them the paler edge there.
  claim if result == :open { @open.known.edge(size).sheet > @other.known.edge(size).sheet }
  claim if result == :other { @other.known.edge(size).sheet > @open.known.edge(size).sheet }

  // Two readers win the same sizes, whichever of them is open.
  spec if_swapped = further(@other.known.edge(size), @open.known.edge(size))
  claim (result == :open) == (if_swapped == :other) and (result == :other) == (if_swapped == :open)

  further(@open.known.edge(size), @other.known.edge(size))
}

fn further(open: Edge, other: Edge) -> Winner {
  if open.at_least > other.at_most { return :open }
  if other.at_least > open.at_most { :other } else { :neither }
}

pub fn Matchup.name_of(self, winner: Winner) -> Text {
  match winner {
    :open => @open.label
    :other => @other.label
    :neither => "neither"
  }
}

pub fn Matchup.headline(self) -> Text {
  by_size = TypeSize.all.map(size => @winner(size))
  (ours, theirs) = (by_size.count(it => it == :open), by_size.count(it => it == :other))
  match (ours, theirs) {
    (0, 0) => "Too close to call, at every size"
    (_, 0) => @open.saw_further(ours)
    (0, _) => @other.saw_further(theirs)
    else => "{@open.saw_further(ours)}, and {@other.label} at {theirs}"
  }
}

fn Side.saw_further(self, sizes: Int) -> Text {
  "{@label} saw further at {sizes.with_noun("size", "sizes")}"
}
