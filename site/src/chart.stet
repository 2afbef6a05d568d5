// A chart of the estimate, with a row for each size and a column for each sheet.
import ./carbons
import ./estimate { Edge, Estimate }
import ./reading { Answer }
import ./rivals { Rival }
import ./sizes { TypeSize }

const left = 78
const top = 34
const cell_width = 14
const row_height = 42

const width = left + cell_width * carbons.sheet_count + 4
const height = top + row_height * TypeSize.all.size

// Where a sheet's column ends. The curve runs here for the last sheet that's legible.
fn right_of(sheet: Int) -> Int { left + cell_width * sheet }

fn middle_of(size: TypeSize) -> Int { top + row_height * Int(size) + row_height / 2 }

// A curve's edge at one size.
data Stop { key size: TypeSize, edge: Edge }

// The parts of a rival's curve, which breaks off at each size that has no edge.
fn stretches(rival: Rival) -> List<List<Stop>> {
  var found = List<List<Stop>>(), stretch = List<Stop>()
  for size in TypeSize.all {
    if rival.edges[Int(size)] is some(edge) {
      stretch.push(Stop { size, edge })
    } else {
      found.push(replace(edit stretch, []))
    }
  }

  found.push(stretch)
  found.filter(stops => not stops.is_empty())
}

fn corners(stops: [Stop], sheet_of: fn(Edge) -> Int) -> List<Text> {
  stops.map(stop => "{right_of(sheet_of(stop.edge))},{middle_of(stop.size)}")
}

fn curve(stops: [Stop]) -> Text { corners(stops, edge => edge.sheet).join(" ") }

fn band(stops: [Stop]) -> Text {
  (corners(stops, edge => edge.at_least) + corners(stops, edge => edge.at_most).reversed()).join(
    " "
  )
}

fn in_words(stops: [Stop]) -> Text {
  stops.map(stop => "{stop.size.label} {stop.edge.sheet}").join(", ")
}

fn description(own: [Stop], rival: Rival?) -> Text {
  ours = "The last legible carbon at each size: {in_words(own)}"
  other = rival else return ours
  "{ours}. {other.label}: {stretches(other).map(stops => in_words(stops)).join(", ")}"
}

// `label` says whose curve the red one is, if there's a rival's beside it.
pub view Chart(known: Estimate, label: Text = "You", rival: Rival? = none) {
  live own = TypeSize.all.map(size => Stop { size, edge: known.edge(size) })
  live drawn_rival = if rival?.has_curve() == true { rival } else { none }

  <figure class="chart">
    <svg viewBox="0 0 {width} {height}" role="img" aria-label={description(@own, @drawn_rival)}>
      <Stack/>
      <polygon id="band" points={band(@own)}/>
      <polyline id="curve" points={curve(@own)}/>
      if @drawn_rival is some(other) {
        for i, stops in stretches(other) key i { <RivalStretch stops={stops}/> }
      }
      for size in TypeSize.all {
        <Tally size={size} answers={known.answers.filter(answer => answer.probe.size == size)}/>
      }
      for size in TypeSize.all { <Pin size={size} sheet={known.edge(size).sheet}/> }
    </svg>
    <figcaption>
      <span class="legend-right">"named"</span>
      <span class="legend-missed">"missed"</span>
      if @drawn_rival is some(other) {
        <p>
          <span class="legend-curve">{label}</span><span class="legend-band">"likely range"</span>
        </p>
        <p class="rival">
          <span class="legend-curve">{other.label}</span>
          <span class="legend-band">"likely range"</span>
        </p>
      } else {
        <span class="legend-band">"likely range"</span>
      }
    </figcaption>
  </figure>
}

// Each size also gets a bar and a box, since a stretch of just one has no line or band to see.
view RivalStretch(stops: List<Stop>) {
  <g class="rival">
    <polygon points={band(stops)}/>
    <polyline points={curve(stops)}/>
    for stop in stops {
      y = middle_of(stop.size)
      <line x1={right_of(stop.edge.at_least)} x2={right_of(stop.edge.at_most)} y1={y} y2={y}/>
      <rect x={right_of(stop.edge.sheet) - 4} y={y - 4} width="8" height="8"/>
    }
  </g>
}

view Stack() {
  <text x={left} y="10">"top copy"</text>
  <text x={width - 4} y="10" text-anchor="end">"paler carbons →"</text>
  for sheet in 1..=carbons.sheet_count {
    ink = carbons.ink(sheet)

    // Stet lets numbers into a style, but not the Text that `ink.css()` gives.
    <rect
      x={right_of(sheet - 1)}
      y="17"
      width={cell_width}
      height="12"
      fill="rgb({ink.red} {ink.green} {ink.blue})"
      class="swatch"
    />
  }
  for size in TypeSize.all {
    y = middle_of(size)
    <text x={left - 14} y={y + 4} text-anchor="end">{size.label}</text>
    <line class="rule" x1={left} x2={width - 4} y1={y} y2={y}/>
  }
}

// Right answers pile up above a size's line, and wrong ones below it.
view Tally(size: TypeSize, answers: List<Answer>) {
  for i, answer in answers key i {
    x = right_of(answer.probe.sheet) - cell_width / 2
    alike = answers[..i].count(
      other => other.probe == answer.probe and other.is_right() == answer.is_right()
    )
    offset = 5 + 4 * min(alike, 3)
    if answer.is_right() {
      <circle class="right" cx={x} cy={middle_of(size) - offset} r="2.6"/>
    } else {
      <circle class="missed" cx={x} cy={middle_of(size) + offset} r="2.3"/>
    }
  }
}

view Pin(size: TypeSize, sheet: Int) {
  <g class="pin" transform="translate({right_of(sheet)} {middle_of(size)})">
    <circle r="3"/>
    <text x={width - right_of(sheet) - 4} y="-5" text-anchor="end">{sheet}</text>
  </g>
}
