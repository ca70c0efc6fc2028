// Lemmas about the stops at each side of a boundary.

part of boundary

proof fn stops_are_parted(
  times: [Fraction],
  blocks: [Block],
  time: Fraction,
  end_stop: Int,
  first_stop: Int,
) {
  require are_stops(times, blocks), 0 <= end_stop <= times.size
  require every stop in 0..end_stop { is_earlier(times[stop], time) }
  require end_stop == times.size or not is_earlier(times[end_stop], time)
  require first_stop
    == if end_stop < times.size
        and blocks[end_stop].width > 0
        and not is_earlier(time, times[end_stop]) {
          end_stop + 1
        } else {
          end_stop
        }

  claim are_parted(times, blocks, time, end_stop, first_stop)
}
