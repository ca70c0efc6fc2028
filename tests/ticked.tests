// Pieces whose times are whole numbers of ticks, so that a model needs no fractions. This only
// turns them into calls. Each model does its own judging.
import spacing { Fraction, LastLine, Layout, Options, Sign, Symbol, lay_out }

pub type Row = Int where 0 <= it <= 2
pub type Tick = Int where 0 <= it <= 24
pub type Extent = Int where 0 <= it <= 60
pub type Limit = Int where 1 <= it <= 25

pub data Note { row: Row, start: Tick, duration: Tick, left: Extent, right: Extent }

// A sign, with the widths of its opening, middle and closing forms.
pub data Mark { time: Tick, rows: List<Row>, widths: [Extent; 3] }

pub data Piece {
  notes: List<Note>,
  marks: List<Mark> = [],
  breaks: List<Tick>,
  padding: Row,
  unit_space: u8,
  last_line: LastLine,
  limit: Limit? = none,
}

pub data Meter { ticks_per_unit: Int }

pub fn Meter.time(self, ticks: Int) -> Fraction { Fraction(ticks, @ticks_per_unit) }

pub fn Meter.ticks(self, time: Fraction) -> Int {
  time.numerator * @ticks_per_unit / time.denominator
}

// Leaves out a note that starts with an earlier one in its row, since that input is refused.
pub fn Piece.rows(self) -> List<List<Note>> {
  var rows: List<List<Note>> = [[], [], []]
  for note in @notes {
    if not rows[note.row].any(other => other.start == note.start) { rows[note.row].push(note) }
  }

  rows
}

pub fn Piece.lay_out(self, meter: Meter, width: Int) -> Layout {
  symbols = @rows().map(row => row.map(note => {
    Symbol {
      start: meter.time(note.start),
      duration: meter.time(note.duration),
      left: note.left,
      right: note.right,
    }
  }))

  signs = @marks.map(mark => Sign {
    time: meter.time(mark.time),
    rows: mark.rows.map(row => Int(row)),
    opening: mark.widths[0],
    middle: mark.widths[1],
    closing: mark.widths[2],
  })

  options = Options {
    unit_space: @unit_space,
    breaks: @breaks.map(tick => meter.time(tick)),
    padding: @padding,
    last_line: @last_line,
    signs,
    max_duration: @limit.map(limit => meter.time(limit)),
  }

  lay_out(symbols, width, options)
}
