// The figures behind the poster, and what to make of them.
import extra/data_table
import ./chart { Chart }
import ./drawer
import ./findings
import ./player
import ./rivals { Rival }

data Wording {
  player: Text = "You",
  chart: Text = "Your answers",
  figures: Text = "Size by size",
  names_winners: Bool = false,
}

// Only a comparison of two readers goes by their names.
fn wording_for(rival: Rival?) -> Wording {
  some(Rival { kind: :reader, label, .. }) = rival else return Wording {}
  Wording {
    player: drawer.open_label,
    chart: "{drawer.open_label}’s answers",
    figures: "{drawer.open_label}’s figures, beside {label}’s",
    names_winners: true,
  }
}

fn columns_for(rival: Rival?, wording: Wording) -> List<data_table.Column> {
  var columns: List<data_table.Column> = [
    data_table.column("size", "Type size", sortable: false),
    figures_column("sheet", "Last legible"),
    figures_column("range", "Likely range"),
    figures_column("contrast", "Contrast"),
  ]

  if rival is some(other) { columns.push(figures_column("rival", other.label)) }
  if wording.names_winners {
    columns.push(data_table.column("winner", "Saw further", sortable: false))
  }

  columns
}

fn figures_column(field: Str, heading: Str) -> data_table.Column {
  data_table.column(field, heading, sortable: false, numeric: true)
}

pub view Report(rival: Rival?) {
  live wording = wording_for(rival)
  live figures = if rival is some(other) {
    findings.side_by_side(player.known, @wording.player, other)
  } else {
    findings.by_size(player.known)
  }

  live rows = data_table.table(@figures, row => row.size, columns_for(rival, @wording))

  <div class="report">
    <section class="note light">
      <h2>{@wording.chart}</h2>
      <Chart known={player.known} label={@wording.player} rival={rival}/>
    </section>
    <section
      class="note light figures"
      class.with-rival={rival is not none}
      class.with-winners={@wording.names_winners}
    >
      <h2>{@wording.figures}</h2>
      <data_table.Table table={@rows} label="The last legible carbon at each size" cards={false}>
        view cell(finding, field) {
          text = @rows.cell_text(finding, field)
          if field == "rival" { <UnbrokenWords text={text}/> } else { {text} }
        }
      </data_table.Table>
      <p>
        <strong>"This is a curiosity, and not an eye test. "</strong>
        "It’s about your eyes and this display together. Tilt the screen, dim it, zoom or lean "
        "back, and the curve will move. The contrasts assume a standard screen, and yours hasn’t "
        "been measured."
      </p>
    </section>
  </div>
}

// A narrow column may wrap between these words, but not at the dash of a range.
view UnbrokenWords(text: Text) {
  for i, word in text.words().list() key i {
    if i > 0 { " " }
    <span class="unbroken">{word}</span>
  }
}
