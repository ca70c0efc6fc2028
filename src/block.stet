// Signs, such as bar lines and clefs, take room without taking time. Those of one time and form
// always move together, so they're joined into a block.

import ./fraction { Fraction, is_earlier, is_same_time, times_are_ordered }
import ./length { Length }
import ./sorted_times { never_go_back }

// Whether a sign is at the start of a line, inside it or at its end.
pub type Form = opening | middle | closing

// A sign has a width for each form, and isn't shown in one whose width is 0. It keeps clear of the
// symbols in its `rows`.
pub data Sign {
  time: Fraction,
  rows: List<Int>,
  opening: Length = 0,
  middle: Length = 0,
  closing: Length = 0,
}

// `signs[number]`, with its left edge at `x`.
pub data ShownSign { number: Size, form: Form, x: Int, width: Length }

// `signs[number]` stands in `row`, which doesn't exist.
pub data BadSign { number: Size, row: Int }

pub BadSign is Shown {
  fn text(self) -> Text { "sign {@number} stands in row {@row}, which doesn't exist" }
}

// Each sign's `x` is from the block's left edge. A block with no signs has no width.
pub data Block { signs: List<ShownSign> = [], width: Size = 0 }

// Finds the caller's signs by their times.
pub type Timetable {
  pub readonly signs: [Sign],
  pub readonly padding: Length,
  // The signs' numbers in order of time, and for each time in the order that they were given.
  order: List<Int>,
}
  claim is_order_of(@signs, @order)

pub fn check_rows(signs: [Sign], row_count: Size) fails BadSign {
  claim succeeds == are_in_rows(signs, row_count)
  claim if fails BadSign(problem) { is_misplaced(signs, row_count, problem) }

  for number, sign in signs {
    for row in sign.rows {
      if row < 0 or row >= row_count { fail BadSign { number, row } }
    }
  }
}

pub fn Timetable.new(signs: [Sign], padding: Length) -> Timetable {
  claim identical(result.signs, signs) and result.padding == padding

  Timetable { signs, padding, order: signs.sorted_indexes((a, b) => a.time.is_before(b.time)) }
}

// The signs' times in order, with a repeat for each sign that shares one.
pub fn Timetable.times(self) -> List<Fraction> {
  claim never_go_back(result)
  claim every time in result { is_a_sign_time(@signs, time) }
  claim every sign in @signs { result.has(sign.time) }

  @order.map(number => @signs[number].time)
}

pub fn Timetable.block(self, time: Fraction, form: Form) -> Block {
  claim result.joins(@signs, @padding, time, form)

  first = @order.partition_point(number => @signs[number].time.is_before(time))
  prove every rank, number in @order {
    is_earlier(@signs[number].time, time) == (rank < first)
  } by {
    if rank < first {
      times_are_ordered(@signs[@order[first - 1]].time, @signs[number].time, time)
    }
  }

  var block = Block {}
  for rank in first..@order.size {
    invariant block.is_packed(@padding) and block.has_only(@signs, time, form)
    invariant every shown in block.signs {
      any done in first..rank { @order[done] == shown.number }
    }

    invariant every done in first..rank {
      @signs[@order[done]].width(form) == 0
        or any shown in block.signs { shown.number == @order[done] }
    }

    number = @order[rank]
    if time.is_before(@signs[number].time) { break }

    width = match form {
      :opening => @signs[number].opening
      :middle => @signs[number].middle
      :closing => @signs[number].closing
    }

    if width == 0 { continue }
    prove every shown in block.signs { shown.number < number }

    x = if block.width == 0 { 0 } else { block.width + @padding }
    block.signs.push(ShownSign { number, form, x, width })
    block.width = x + width
  }

  block
}

// The claims above are written in these terms.

pub spec fn Sign.width(self, form: Form) -> Int {
  match form {
    :opening => @opening
    :middle => @middle
    :closing => @closing
  }
}

pub spec fn are_in_rows(signs: [Sign], row_count: Int) -> Bool {
  every sign in signs {
    every row in sign.rows { 0 <= row < row_count }
  }
}

pub spec fn is_misplaced(signs: [Sign], row_count: Int, problem: BadSign) -> Bool {
  problem.number < signs.size
    and signs[problem.number].rows.has(problem.row)
    and not (0 <= problem.row < row_count)
}

pub spec fn is_a_sign_time(signs: [Sign], time: Fraction) -> Bool {
  any sign in signs { sign.time == time }
}

spec fn is_order_of(signs: [Sign], order: [Int]) -> Bool {
  (every number in order { 0 <= number < signs.size })
    and (every number in 0..signs.size { order.has(number) })
    and every b in 0..order.size {
      every a in 0..b {
        (first, second) = (signs[order[a]].time, signs[order[b]].time)
        is_earlier(first, second) or not is_earlier(second, first) and order[a] < order[b]
      }
    }
}

// The block has just the signs of this time that are shown in this form, in their order.
pub spec fn Block.joins(self, signs: [Sign], padding: Int, time: Fraction, form: Form) -> Bool {
  @is_packed(padding) and @has_only(signs, time, form) and every number, sign in signs {
    if is_same_time(sign.time, time) and sign.width(form) > 0 {
      any shown in @signs { shown.number == number }
    }
  }
}

pub spec fn Block.has_only(self, signs: [Sign], time: Fraction, form: Form) -> Bool {
  every shown in @signs {
    shown.number < signs.size
      and is_same_time(signs[shown.number].time, time)
      and shown.form == form
      and shown.width == signs[shown.number].width(form)
  }
}

// Its signs run from its left edge to its right one, with just the padding between them.
pub spec fn Block.is_packed(self, padding: Int) -> Bool {
  if @signs.size == 0 { return @width == 0 }
  last = @signs[@signs.size - 1]
  @signs[0].x == 0 and last.x + last.width == @width and every b, shown in @signs {
    0 <= shown.x < shown.x + shown.width <= @width
      and (b == 0 or @signs[b - 1].x + @signs[b - 1].width + padding == shown.x)
      and every a in 0..b {
        @signs[a].number < shown.number and @signs[a].x + @signs[a].width + padding <= shown.x
      }
  }
}
