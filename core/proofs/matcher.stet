// Why backtracking ends. The entries that each search has left are the digits of a falling number.

part of matcher

// A search that hasn't begun has more to try than any that has.
const not_begun = 1 << 32

spec fn digit(untried: [Span], depth: Int, level: Int) -> Int {
  if level > depth { return not_begun }
  span = untried.get(level) else return 0
  max(span.end - span.start, 0)
}

spec fn work_left(untried: [Span], depth: Int, last: Int) -> Int {
  decreases max(last, 0)
  claim result >= 0

  if last <= 0 { return 0 }
  work_left(untried, depth, last - 1) * (not_begun + 1) + digit(untried, depth, last)
}

proof fn work_has_fallen(before: [Span], from: Int, after: [Span], depth: Int, last: Int) {
  decreases max(last, 0)
  require depth > 0, digit(after, depth, depth) < digit(before, from, depth)
  require every level in 1..depth { digit(after, depth, level) == digit(before, from, level) }
  claim if last < depth {
    work_left(after, depth, last) == work_left(before, from, last)
  } else {
    work_left(after, depth, last) < work_left(before, from, last)
  }

  if last > 0 { work_has_fallen(before, from, after, depth, last - 1) }
}
