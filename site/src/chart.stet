// A chart of the estimate, with a row for each size and a column for each sheet.
import ./carbons
import ./estimate { Edge, Estimate }
import ./reading { Answer }
import ./sizes { TypeSize }

const left = 78
const top = 34
const cell_width = 14
const row_height = 42

const width = left + cell_width * carbons.sheet_count + 4
const height = top + row_height * TypeSize.all.size

// Where a sheet's column ends. The curve runs here for the last sheet that's legible.
fn right_of(sheet: Int) -> Int { left + cell_width * sheet }

fn middle_of(size: TypeSize) -> Int { top + row_height * Int(size) + row_height / 2 }

fn corners(known: Estimate, sheet_of: fn(Edge) -> Int) -> List<Text> {
  TypeSize.all.map(size => "{right_of(sheet_of(known.edge(size)))},{middle_of(size)}")
}

fn description(known: Estimate) -> Text {
  edges = TypeSize.all.map(size => "{size.label} {known.edge(size).sheet}")
  "The last legible carbon at each size: {edges.join(", ")}"
}

pub view Chart(known: Estimate, answers: List<Answer>) {
  live band =
    corners(known, edge => edge.at_least) + corners(known, edge => edge.at_most).reversed()

  <figure class="chart">
    <svg viewBox="0 0 {width} {height}" role="img" aria-label={description(known)}>
      <Stack/>
      <polygon id="band" points={@band.join(" ")}/>
      <polyline id="curve" points={corners(known, edge => edge.sheet).join(" ")}/>
      for size in TypeSize.all {
        <Tally size={size} answers={answers.filter(answer => answer.probe.size == size)}/>
      }
      for size in TypeSize.all { <Pin size={size} sheet={known.edge(size).sheet}/> }
    </svg>
    <figcaption>
      <span class="legend-right">"named"</span>
      <span class="legend-missed">"missed"</span>
      <span class="legend-band">"likely range"</span>
    </figcaption>
  </figure>
}

view Stack() {
  <text x={left} y="10">"top copy"</text>
  <text x={width - 4} y="10" text-anchor="end">"paler carbons →"</text>
  for sheet in 1..=carbons.sheet_count {
    ink = carbons.ink(sheet)
    <rect
      x={right_of(sheet - 1)}
      y="17"
      width={cell_width}
      height="12"
      fill="rgb({ink.red} {ink.green} {ink.blue})"
      class="swatch"
    />
  }
  for size in TypeSize.all {
    y = middle_of(size)
    <text x={left - 14} y={y + 4} text-anchor="end">{size.label}</text>
    <line class="rule" x1={left} x2={width - 4} y1={y} y2={y}/>
  }
}

// Right answers pile up above a size's line, and wrong ones below it.
view Tally(size: TypeSize, answers: List<Answer>) {
  for i, answer in answers key i {
    x = right_of(answer.probe.sheet) - cell_width / 2
    alike = answers[..i].count(
      other => other.probe == answer.probe and other.is_right() == answer.is_right()
    )
    offset = 5 + 4 * min(alike, 3)
    if answer.is_right() {
      <circle class="right" cx={x} cy={middle_of(size) - offset} r="2.6"/>
    } else {
      <circle class="missed" cx={x} cy={middle_of(size) + offset} r="2.3"/>
    }
  }
}

view Pin(size: TypeSize, sheet: Int) {
  <g class="pin" transform="translate({right_of(sheet)} {middle_of(size)})">
    <circle r="3"/>
    <text x={width - right_of(sheet) - 4} y="-5" text-anchor="end">{sheet}</text>
  </g>
}
