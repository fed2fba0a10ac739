// Measures how many bytes two texts share at their starts or at their ends.
import masks

const lanes = 32

pub inline fn head(a: [u8], b: [u8]) -> Size {
  claim result <= min(a.size, b.size) and a[..result] == b[..result]

  head_where(a, b, (x, y) => x == y)
}

pub inline fn tail(a: [u8], b: [u8]) -> Size {
  claim result <= min(a.size, b.size) and a[a.size - result..] == b[b.size - result..]

  tail_where(a, b, (x, y) => x == y)
}

// These take any space for any other, so a line break that moved doesn't end the overlap.
pub simd fn head_but_for_spaces(a: [u8], b: [u8]) -> Size {
  claim result <= min(a.size, b.size) and every i in 0..result { is_alike(a[i], b[i]) }
  claim result == min(a.size, b.size) or not is_alike(a[result], b[result])

  head_where(a, b, is_alike)
}

pub simd fn tail_but_for_spaces(a: [u8], b: [u8]) -> Size { tail_where(a, b, is_alike) }

pub inline fn is_alike(x: u8, y: u8) -> Bool { (x == y) | (x.is_space() & y.is_space()) }

inline fn head_where(a: [u8], b: [u8], agree: fn(u8, u8) -> Bool) -> Size {
  claim result <= a.size, result <= b.size
  claim every i in 0..result { agree(a[i], b[i]) }
  claim result == min(a.size, b.size) or not agree(a[result], b[result])

  size = min(a.size, b.size)
  if size < lanes {
    var at = 0
    while at < size and agree(a[at], b[at]) { at += 1 }
    return at
  }

  for start in 0..size by lanes {
    at = min(start, size - lanes)  // The last row overlaps the one before it.
    (x, y) = (a[at..at + lanes], b[at..at + lanes])
    differences = ~masks.bitmask_x32(k => agree(x[k], y[k]))
    if differences != 0 { return at + differences.trailing_zeros() }
  }

  size
}

inline fn tail_where(a: [u8], b: [u8], agree: fn(u8, u8) -> Bool) -> Size {
  claim result <= a.size, result <= b.size
  claim every i in a.size - result..a.size { agree(a[i], b[i + b.size - a.size]) }

  size = min(a.size, b.size)
  if size < lanes {
    var back = 0
    while back < size and agree(a[a.size - 1 - back], b[b.size - 1 - back]) { back += 1 }
    return back
  }

  for start in 0..size by lanes {
    back = min(start, size - lanes)
    x = a[a.size - back - lanes..a.size - back]
    y = b[b.size - back - lanes..b.size - back]
    differences = ~masks.bitmask_x32(k => agree(x[k], y[k]))
    if differences != 0 { return back + differences.leading_zeros() }
  }

  size
}

test "one byte that differs is found at any offset" {
  size = each(1, 31, 32, 33, 64, 70)
  (at, text) = (each(0..size), " ".repeat(size).into_bytes())
  var other = copy text
  other[at] = '\n'
  expect (head(text, other), tail(text, other)) == (at, size - 1 - at)
  expect (head_but_for_spaces(text, other), tail_but_for_spaces(text, other)) == (size, size)
  other[at] = 'a'
  expect (head_but_for_spaces(text, other), tail_but_for_spaces(text, other)) == (at, size - 1 - at)
}
