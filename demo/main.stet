// Sets a short song for voice, hand claps and drum, and prints it as an SVG picture.
import markup
import spacing { Fraction, Layout, Options, ShownSign, Sign, Symbol, lay_out }

// A syllable or a stroke, which lasts 1/value of a bar.
data Mark { label: Text, value: Int }

const letter_width = 10
const row_height = 30
const margin = 20
const page_width = 760
const bar_count = 6
const clef_width = 24

const score: List<Text> = [
  """
    Through/4 the/8 long/8 night/2 strengths/8 stretched/8 thin/4 we/4 row/4
    a/8 way/8 a/8 way/8 oh/2 home/1 slow/2 ly/4 the/4 light/4 breaks/8 through/8 now/2
    """,
  "x/2 x/6 x/6 x/6 x/2 x/2 x/6 x/6 x/6 x/2 x/4 x/16 x/16 x/16 x/16 x/2 x/2 x/2 x/2 x/6 x/6 x/6",
  "O/2 o/4 o/4 O/1 O/2 o/4 o/4 O/2 o/2 O/2 o/4 o/4 O/1",
]

fn read_marks(row: Str) -> List<Mark> {
  row.words().map(word => {
    (label, value) = word.cut('/')
    Mark { label, value: value?.to_int() else panic("each mark in the score has a value") }
  })
}

// Lays the marks end to end in time. Each is drawn centered on its position.
fn symbols_for(marks: [Mark]) -> List<Symbol> {
  var symbols = List<Symbol>(), start = Fraction(0)
  for mark in marks {
    duration = Fraction(1, mark.value)
    half = mark.label.size * letter_width / 2
    symbols.push(Symbol { start, duration, left: half, right: half })
    start = start.plus(duration) else panic("the song is short")
  }

  symbols
}

// Each bar has a clef and then a bar line, which stand in every row. A clef is only shown at the
// start of a line, and a bar line anywhere else.
fn signs_for(row_count: Size) -> List<Sign> {
  rows = List.filled_by(row_count, row => row)
  var signs = List<Sign>()
  for bar in 0..bar_count {
    signs.push(Sign { time: Fraction(bar), rows, opening: clef_width })
    signs.push(Sign { time: Fraction(bar + 1), rows, middle: 2, closing: 2 })
  }

  signs
}

// The clef is a C clef: a thick and a thin stroke, and two bows that meet in the middle.
fn draw_sign(sign: ShownSign, top: Int, height: Int) -> Html {
  if sign.form is not :opening {
    return """
      <rect class="bar-line" x="{sign.x}" y="{top}" width="{sign.width}" height="{height}"/>
      """
  }

  (bow, half) = (sign.width - 9, height / 2)
  """
    <g class="clef" transform="translate({sign.x} {top})" fill="none" stroke="black">
    <path d="M2 0 v{height}" stroke-width="4"/>
    <path d="M8 0 v{height} M8 2 a{bow} {half / 2 - 1} 0 0 1 0 {half - 2} a{bow} {half / 2 - 1} 0 0 1 0 {half - 2}" stroke-width="2"/>
    </g>
    """
}

fn draw(rows: [List<Mark>], layout: Layout) -> Html {
  line_height = (rows.size + 1) * row_height
  var shapes = List<Html>()
  for number, line in layout.lines {
    for column in line.columns {
      shapes.push("""
        <rect x="{column.x}" y="{number * line_height}" width="1" height="{rows.size * row_height}" fill="#e5e9f0"/>
        """)
    }

    for sign in line.signs {
      shapes.push(draw_sign(sign, number * line_height, rows.size * row_height))
    }
  }

  for row, marks in rows {
    for index, mark in marks {
      place = layout.places[row][index]
      y = place.line * line_height + row * row_height + 20
      shapes.push("""
        <text x="{place.x}" y="{y}">{mark.label}</text>
        """)
    }
  }

  """
    <svg xmlns="http://www.w3.org/2000/svg" width="{page_width + 2 * margin}" height="{layout.lines.size * line_height + margin}">
    <g transform="translate({margin} {margin})" font-family="monospace" font-size="16" text-anchor="middle">{shapes}</g>
    </svg>
    """
}

fn main() {
  rows = score.map(row => read_marks(row))
  breaks = List.filled_by(bar_count, bar => Fraction(bar))
  options = Options { unit_space: 120, breaks, padding: 8, signs: signs_for(rows.size) }
  layout = lay_out(rows.map(marks => symbols_for(marks)), page_width, options)
  Console.print(draw(rows, layout).text())
}
