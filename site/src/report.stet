// The figures behind the poster, and what to make of them.
import extra/data_table
import ./chart { Chart, Rival }
import ./comparing
import ./findings
import ./friend
import ./player

pub view Report() {
  live theirs = friend.finished_turn?.edges()
  live own_columns = [
    data_table.column("size", "Type size", sortable: false),
    data_table.column("sheet", "Last legible", sortable: false, numeric: true),
    data_table.column("range", "Likely range", sortable: false, numeric: true),
    data_table.column("contrast", "Contrast", sortable: false, numeric: true),
  ]
  live added_columns: List<data_table.Column> = if comparing.pairing is some(pair) {
    [
      data_table.column("friend", pair.other.label, sortable: false, numeric: true),
      data_table.column("winner", "Saw further", sortable: false),
    ]
  } else if @theirs is not none {
    [data_table.column("friend", "Friend", sortable: false, numeric: true)]
  } else {
    []
  }

  live figures = if comparing.pairing is some(pair) {
    findings.side_by_side(pair)
  } else {
    findings.by_size(player.known, friend: @theirs)
  }

  live rows = data_table.table(@figures, row => row.size, @own_columns[..] + @added_columns)

  <div class="report">
    <section class="note light">
      <h2>
        if comparing.pairing is some(pair) { "{pair.open.label}’s answers" } else { "Your answers" }
      </h2>
      <Chart
        known={player.known}
        answers={player.progress.answers}
        label={comparing.pairing?.open.label else "You"}
        rival={rival()}
      />
    </section>
    <section
      class="note light figures"
      class.with-friend={not @added_columns.is_empty()}
      class.compared={comparing.pairing is not none}
    >
      <h2>
        if comparing.pairing is some(pair) {
          "{pair.open.label}’s figures, beside {pair.other.label}’s"
        } else {
          "Size by size"
        }
      </h2>
      <data_table.Table table={@rows} label="The last legible carbon at each size" cards={false}>
        view cell(finding, field) {
          text = @rows.cell_text(finding, field)
          if field == "friend" { <UnbrokenWords text={text}/> } else { {text} }
        }
      </data_table.Table>
      <p>
        <strong>"This is a curiosity, and not an eye test. "</strong>
        "It’s about your eyes and this display together. Tilt the screen, dim it, zoom or lean "
        "back, and the curve will move. The contrasts assume a standard screen, and yours hasn’t "
        "been measured."
      </p>
    </section>
  </div>
}

fn rival() -> Rival? {
  if comparing.pairing is some(pair) {
    return Rival { label: pair.other.label, edges: pair.other.edges() }
  }

  turn = try friend.finished_turn
  if turn.has_curve() { Rival { label: "Friend", edges: turn.edges() } } else { none }
}

// A narrow column may wrap between these words, but not at the dash of a range.
view UnbrokenWords(text: Text) {
  for i, word in text.words().list() key i {
    if i > 0 { " " }
    <span class="unbroken">{word}</span>
  }
}
