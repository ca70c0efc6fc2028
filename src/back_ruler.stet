// Finds the least widths of the lines that share an end, as their start is moved back.

import ./boundary { Boundary }
import ./grid { Grid }
import ./line { from_left_edge, from_right_edge, least_gap, side_by_side }

// The stops from `first` on, packed to the right.
pub type BackRuler {
  grid: read Grid,
  end: read Boundary,
  first: Size,
  // The least distance from each of those stops to the right edge. For an earlier stop, it's just
  // what the rods that end at them ask for.
  rooms: Map<Size, Int> = Map(),
  // The first of those stops that's a block.
  first_block: Size? = none,
  // The last line's least width if it had no opening signs. No longer line is narrower.
  pub readonly unopened: Int,
}

pub fn BackRuler.new(grid: Grid, end: Boundary) -> BackRuler {
  BackRuler { grid, end, first: end.end_stop, unopened: end.closing.block.width }
}

// Returns the least width of the line from `start`, which has to be before any earlier one.
pub fn BackRuler.extend_to(edit self, start: Boundary) -> Int {
  require start.first_stop <= @first

  for stop in reverse start.first_stop..@first { @add(start, stop) }

  var least = max(@unopened, side_by_side(start.opening.block, @end.closing.block, @grid.padding))

  // The opening signs only have to clear the first stop, the first block and their rows' symbols.
  least = max(least, @width_from(start, @first))
  if @first_block is some(stop) { least = max(least, @width_from(start, stop)) }
  for stop, _ in start.opening.clearances { least = max(least, @width_from(start, stop)) }
  least
}

fn BackRuler.add(edit self, start: Boundary, stop: Size) {
  var room = from_right_edge(@grid, @end, stop)
  if stop + 1 < @end.end_stop {
    gap = least_gap(@grid, start, stop + 1)
    room = max(room, @grid.blocks[stop].width + gap + @rooms[stop + 1])
  }

  room = @leave_room(stop, room)
  for rod in @grid.needs[stop].rods { _ = @leave_room(stop - rod.span, rod.length + room) }

  @first = stop
  if @grid.blocks[stop].width > 0 { @first_block = stop }
  @unopened = max(@unopened, @grid.needs[stop].left + room)
}

// Keeps a stop at least this far from the right edge, and returns how far it now is.
fn BackRuler.leave_room(edit self, stop: Size, room: Int) -> Int {
  edit kept = @rooms.get_or_insert(stop, room)
  kept = max(kept, room)
  kept
}

// The width that one stop asks for, or 0 if it's not on the line.
fn BackRuler.width_from(self, start: Boundary, stop: Size) -> Int {
  if stop < @end.end_stop { from_left_edge(@grid, start, stop) + @rooms[stop] } else { 0 }
}
