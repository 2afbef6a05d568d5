// Two finished readers, side by side.
import ./estimate { Edge, Estimate }
import ./judging { Winner }
import ./sizes { TypeSize }

pub data Side { label: Text, known: Estimate }

pub fn Side.edges(self) -> List<Edge?> { TypeSize.all.map(size => some(@known.edge(size))) }

pub data Matchup { open: Side, other: Side }

pub fn Matchup.winners(self) -> List<Winner> {
  TypeSize.all.map(size => judging.against_reader(@open.known, @other.known, size))
}

pub fn Matchup.name_of(self, winner: Winner) -> Text {
  match winner {
    :player => @open.label
    :rival => @other.label
    :neither => "neither"
  }
}
