// Works out how far a block of signs has to be from the symbols in its rows.

part of grid

// Where the symbols are, as seen from the block.
pub type Side = before | after

// The least distance between a block's left edge and each of some stops.
pub type Clearances = Map<Size, Int>

// Keeps stop `to` at least `length` from stop `from`.
pub data Tie { from: Size, to: Size, length: Int }

// The block stands just before stop `cut`. Only each row's nearest symbol has to be kept clear of
// it, since that one keeps the rest of the row away.
pub fn Grid.clearances(
  self,
  rows: [List<Symbol>],
  signs: [Sign],
  joined: Block,
  cut: Size,
  side: Side,
) -> Clearances {
  proved require are_sorted_by(@columns, @orders)

  claim are_clearances(@columns, rows, signs, @padding, joined, cut, side, result)

  var found = Clearances()
  for at, shown in joined.signs {
    invariant are_all_asked_for(@columns, rows, signs, @padding, joined, cut, side, found)

    for count, row in signs[shown.number].rows {
      invariant every done in 0..at {
        clears_its_rows(@columns, rows, signs, @padding, joined.signs[done], cut, side, found)
      }

      invariant every done in 0..count {
        clears_row(
          @columns,
          rows,
          @padding,
          shown,
          signs[shown.number].rows[done],
          cut,
          side,
          found,
        )
      }

      index = nearest(@columns[row], @orders[row], cut, side) else continue
      symbol = rows[row][index]
      distance = match side {
        :before => symbol.right + @padding - shown.x
        :after => shown.x + shown.width + @padding + symbol.left
      }

      stop = @columns[row][index]
      found[stop] = max(distance, found.get(stop) else distance)
    }
  }

  found
}

// Returns the index of a row's last symbol before stop `cut`, or of its first from there on.
fn nearest(columns: [Size], order: [Int], cut: Size, side: Side) -> Int? {
  proved require is_sorted_by(columns, order)

  claim every index in 0..columns.size {
    is_nearest(columns, cut, side, index) == (result == index)
  }

  claim if result is some(index) { 0 <= index < columns.size }

  rank = order.partition_point(index => columns[index] < cut)
  try order.get(if side is :before { rank - 1 } else { rank })
}

// The rods that keep each middle block clear of its rows' symbols, and of the block before it.
fn Grid.sign_ties(self, rows: [List<Symbol>], signs: [Sign]) -> List<Tie> {
  proved require are_sorted_by(@columns, @orders)

  claim every tie in result { is_sign_tie(@blocks, @columns, rows, signs, @padding, tie) }
  claim every stop in 0..@blocks.size {
    is_tied(result, @blocks, @columns, rows, signs, @padding, stop)
  }

  var ties = List<Tie>(), previous: Size? = none
  for stop, middle in @blocks {
    invariant every done in 0..stop {
      is_tied(ties, @blocks, @columns, rows, signs, @padding, done)
    }

    invariant if previous is some(from) { from < stop and @blocks[from].width > 0 }
    invariant every done in 0..stop {
      @blocks[done].width == 0 or previous is some(from) and done <= from
    }

    if middle.width == 0 { continue }
    spec earlier = ties
    before = @clearances(rows, signs, middle, stop, :before)
    after = @clearances(rows, signs, middle, stop + 1, :after)
    for from, length in before { ties.push(Tie { from, to: stop, length }) }
    for to, length in after { ties.push(Tie { from: stop, to, length }) }
    if previous is some(from) {
      ties.push(Tie { from, to: stop, length: @blocks[from].width + @padding })
    }

    previous = stop
    prove every tie in earlier { ties.has(tie) }
    prove every from, length in before { ties.has(Tie { from, to: stop, length }) }
    prove every to, length in after { ties.has(Tie { from: stop, to, length }) }
  }

  ties
}

fn add_ties(edit needs: [Needs], ties: [Tie]) {
  claim only_grew(old needs, needs) and only_tied(old needs, needs, ties)
  claim every tie in ties { has_rod(needs, tie.from, tie.to, tie.length) }

  for tie in ties {
    needs[tie.to].rods.push(Rod { span: tie.to - tie.from, length: tie.length })
  }
}

// The claims above are written in these terms.

// The least distance between a block's left edge and a symbol, for the sake of one of its signs.
pub spec fn clearance(shown: ShownSign, symbol: Symbol, padding: Int, side: Side) -> Int {
  if side is :before {
    symbol.right + padding - shown.x
  } else {
    shown.x + shown.width + padding + symbol.left
  }
}

pub spec fn is_on(side: Side, cut: Int, stop: Int) -> Bool { (stop < cut) == (side is :before) }

pub spec fn is_nearest(columns: [Size], cut: Int, side: Side, index: Int) -> Bool {
  0 <= index < columns.size and is_on(side, cut, columns[index]) and every other in columns {
    not (columns[index] < other < cut or cut <= other < columns[index])
  }
}

// Some sign in the block has to be just this far from a symbol at this stop.
pub spec fn asks_for(
  columns: [List<Size>],
  rows: [List<Symbol>],
  signs: [Sign],
  padding: Int,
  joined: Block,
  side: Side,
  stop: Int,
  distance: Int,
) -> Bool {
  any shown in joined.signs {
    shown.number < signs.size and any row in signs[shown.number].rows {
      0 <= row < min(rows.size, columns.size)
        and any index in 0..min(rows[row].size, columns[row].size) {
          columns[row][index] == stop
            and distance == clearance(shown, rows[row][index], padding, side)
        }
    }
  }
}

pub spec fn are_clearances(
  columns: [List<Size>],
  rows: [List<Symbol>],
  signs: [Sign],
  padding: Int,
  joined: Block,
  cut: Int,
  side: Side,
  found: Clearances,
) -> Bool {
  are_all_asked_for(columns, rows, signs, padding, joined, cut, side, found)
    and every shown in joined.signs {
      clears_its_rows(columns, rows, signs, padding, shown, cut, side, found)
    }
}

pub spec fn are_all_asked_for(
  columns: [List<Size>],
  rows: [List<Symbol>],
  signs: [Sign],
  padding: Int,
  joined: Block,
  cut: Int,
  side: Side,
  found: Clearances,
) -> Bool {
  every stop, distance in found {
    is_on(side, cut, stop) and asks_for(columns, rows, signs, padding, joined, side, stop, distance)
  }
}

pub spec fn clears_its_rows(
  columns: [List<Size>],
  rows: [List<Symbol>],
  signs: [Sign],
  padding: Int,
  shown: ShownSign,
  cut: Int,
  side: Side,
  found: Clearances,
) -> Bool {
  shown.number < signs.size and every row in signs[shown.number].rows {
    clears_row(columns, rows, padding, shown, row, cut, side, found)
  }
}

pub spec fn clears_row(
  columns: [List<Size>],
  rows: [List<Symbol>],
  padding: Int,
  shown: ShownSign,
  row: Int,
  cut: Int,
  side: Side,
  found: Clearances,
) -> Bool {
  not (0 <= row < min(rows.size, columns.size)) or every index, symbol in rows[row] {
    if is_nearest(columns[row], cut, side, index) {
      found.get(columns[row][index]) is some(distance)
        and distance >= clearance(shown, symbol, padding, side)
    }
  }
}

// A block and a symbol, or two blocks, have to be just this far apart.
pub spec fn is_sign_tie(
  blocks: [Block],
  columns: [List<Size>],
  rows: [List<Symbol>],
  signs: [Sign],
  padding: Int,
  tie: Tie,
) -> Bool {
  Tie { from, to, length } = tie
  from < to
    and (to < blocks.size
        and asks_for(columns, rows, signs, padding, blocks[to], :before, from, length)
      or from < blocks.size
        and asks_for(columns, rows, signs, padding, blocks[from], :after, to, length)
      or to < blocks.size
        and blocks[from].width > 0
        and blocks[to].width > 0
        and length == blocks[from].width + padding)
}

pub spec fn has_tie(ties: [Tie], from: Int, to: Int, length: Int) -> Bool {
  any tie in ties { tie.from == from and tie.to == to and tie.length >= length }
}

// If the stop is a block, it's tied to the nearest symbols in its rows and to the block before.
pub spec fn is_tied(
  ties: [Tie],
  blocks: [Block],
  columns: [List<Size>],
  rows: [List<Symbol>],
  signs: [Sign],
  padding: Int,
  stop: Int,
) -> Bool {
  if not (0 <= stop < blocks.size) or blocks[stop].width == 0 { return true }
  (every from in 0..stop {
    if blocks[from].width > 0 and every between in from + 1..stop { blocks[between].width == 0 } {
      has_tie(ties, from, stop, blocks[from].width + padding)
    }
  })
    and every shown in blocks[stop].signs {
      shown.number < signs.size and every row in signs[shown.number].rows {
        not (0 <= row < min(rows.size, columns.size)) or every index, symbol in rows[row] {
          (if is_nearest(columns[row], stop, :before, index) {
            has_tie(ties, columns[row][index], stop, clearance(shown, symbol, padding, :before))
          })
            and if is_nearest(columns[row], stop + 1, :after, index) {
              has_tie(ties, stop, columns[row][index], clearance(shown, symbol, padding, :after))
            }
        }
      }
    }
}

pub spec fn has_sign_rods(
  needs: [Needs],
  blocks: [Block],
  columns: [List<Size>],
  rows: [List<Symbol>],
  signs: [Sign],
  padding: Int,
) -> Bool {
  any ties: List<Tie> {
    (every tie in ties { has_rod(needs, tie.from, tie.to, tie.length) })
      and every stop in 0..blocks.size {
        is_tied(ties, blocks, columns, rows, signs, padding, stop)
      }
  }
}

pub spec fn is_sign_rod(
  blocks: [Block],
  columns: [List<Size>],
  rows: [List<Symbol>],
  signs: [Sign],
  padding: Int,
  at: Int,
  rod: Rod,
) -> Bool {
  any tie: Tie {
    tie.to == at
      and tie.from == at - rod.span
      and tie.length == rod.length
      and is_sign_tie(blocks, columns, rows, signs, padding, tie)
  }
}

spec fn only_tied(before: [Needs], after: [Needs], ties: [Tie]) -> Bool {
  after.size == before.size and every at, now in after {
    now.left == before[at].left and now.right == before[at].right and every rod in now.rods {
      before[at].rods.has(rod) or any tie in ties {
        tie.to == at and tie.from == at - rod.span and tie.length == rod.length
      }
    }
  }
}
