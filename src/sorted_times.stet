// Sorts, merges and searches lists of times.

import ./fraction { Fraction, is_earlier, is_same_time }

// Sorts the times, and leaves out repeats.
pub fn in_order(take times: List<Fraction>) -> List<Fraction> {
  claim are_in_order(result) and have_same_times(result, old times)

  prove every a in times {
    every b in times {
      every c in times { not is_earlier(a, c) or is_earlier(a, b) or is_earlier(b, c) }
    }
  }

  times.sort_with((a, b) => a.is_before(b))
  distinct(times)
}

// Leaves out the repeats.
pub fn distinct(sorted: [Fraction]) -> List<Fraction> {
  proved require never_go_back(sorted)

  claim are_in_order(result) and have_same_times(result, sorted)

  var times = List<Fraction>()
  for time in sorted {
    if times.is_empty() or times[times.size - 1].is_before(time) { times.push(time) }
  }

  times
}

pub fn union(times: [Fraction], others: [Fraction]) -> List<Fraction> {
  proved require are_in_order(times)

  claim are_in_order(result) and every time in result { times.has(time) or others.has(time) }
  claim every time in times { has_time(result, time) }
  claim every time in others { has_time(result, time) }
  claim if others.size == 0 { result == times }

  if others.is_empty() { copy times } else { in_order(copy times + others) }
}

// Returns how many of the times are before `time`, which is the index of the first that isn't.
pub fn count_before(times: [Fraction], time: Fraction) -> Size {
  claim result <= times.size
  claim result == 0 or is_earlier(times[result - 1], time)
  claim result == times.size or not is_earlier(times[result], time)
  claim if are_in_order(times) {
    every at, other in times { is_earlier(other, time) == (at < result) }
  }

  claim if are_in_order(times) and has_time(times, time) {
    result < times.size and is_same_time(times[result], time)
  }

  times.partition_point(other => other.is_before(time))
}

// The claims above are written in these terms.

pub spec fn are_in_order(times: [Fraction]) -> Bool {
  every b in 0..times.size {
    every a in 0..b { is_earlier(times[a], times[b]) }
  }
}

pub spec fn never_go_back(times: [Fraction]) -> Bool {
  every b in 0..times.size {
    every a in 0..b { not is_earlier(times[b], times[a]) }
  }
}

pub spec fn has_time(times: [Fraction], time: Fraction) -> Bool {
  any other in times { is_same_time(other, time) }
}

spec fn have_same_times(kept: [Fraction], all: [Fraction]) -> Bool {
  (every time in kept { all.has(time) }) and every time in all { has_time(kept, time) }
}
