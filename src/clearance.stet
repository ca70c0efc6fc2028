// Works out how far a block of signs has to be from the symbols in its rows.

part of grid

// Where the symbols are, as seen from the block.
pub type Side = before | after

// The least distance between a block's left edge and each of some stops.
pub type Clearances = Map<Size, Int>

// The block stands just before stop `cut`. Only each row's nearest symbol has to be kept clear of
// it, since that one keeps the rest of the row away.
pub fn Grid.clearances(
  self,
  rows: [List<Symbol>],
  signs: [Sign],
  joined: Block,
  cut: Size,
  side: Side,
) -> Clearances {
  var found = Clearances()
  for shown in joined.signs {
    for row in signs[shown.number].rows {
      index = nearest(@columns[row], @orders[row], cut, side) else continue
      symbol = rows[row][index]
      distance = match side {
        :before => symbol.right + @padding - shown.x
        :after => shown.x + shown.width + @padding + symbol.left
      }

      stop = @columns[row][index]
      found[stop] = max(distance, found.get(stop) else distance)
    }
  }

  found
}

// Returns the index of a row's last symbol before stop `cut`, or of its first from there on.
fn nearest(columns: [Size], order: [Int], cut: Size, side: Side) -> Int? {
  rank = order.partition_point(index => columns[index] < cut)
  try order.get(if side is :before { rank - 1 } else { rank })
}

// Keeps each middle block clear of its rows' symbols, and of the block before it.
fn Grid.add_sign_rods(edit self, rows: [List<Symbol>], signs: [Sign]) {
  var previous: Size? = none
  for stop in 0..@blocks.size {
    if @blocks[stop].width == 0 { continue }
    for from, length in @clearances(rows, signs, @blocks[stop], stop, :before) {
      @needs[stop].rods.push(Rod { span: stop - from, length })
    }

    for to, length in @clearances(rows, signs, @blocks[stop], stop + 1, :after) {
      @needs[to].rods.push(Rod { span: to - stop, length })
    }

    if previous is some(from) {
      @needs[stop].rods.push(Rod { span: stop - from, length: @blocks[from].width + @padding })
    }

    previous = stop
  }
}
