// A list of sizes that never fall, in four bytes each.
import ./stretch { Stretch, dropped, keep_firsts, source }

// `low` has each one's low 32 bits. `wraps` has an index for each time that the rest rose by one.
pub type Rising {
  low: List<u32> = [],
  wraps: List<Size> = [],
  pub readonly values: ProofOnly<List<Int>> = proof_only([]),
}
  claim @low.size == @values.size

// Whether it holds the values that it was given. It does as long as they never fell.
pub spec fn Rising.is_right(self) -> Bool {
  (every i, value in @values {
    0 <= value < (@wraps.size + 1) << 32 and @low[i] == value % (1 << 32)
  })
    and every high, wrap in @wraps {
      wrap <= @values.size
        and every i, value in @values { (wrap <= i) == (value >= (high + 1) << 32) }
    }
}

// Whether more can be added from `base` up.
pub spec fn Rising.is_below(self, base: Int) -> Bool {
  @wraps.size << 32 <= base and every value in @values { value <= base }
}

pub fn Rising.from(first: Size) -> Rising {
  claim result.values == [first] and result.is_right() and result.is_below(first)

  var rising = Rising {}
  rising.extend(0, [first])
  rising
}

pub fn Rising.count(self) -> Size {
  claim result == @values.size

  @low.size
}

pub fn Rising.last(self) -> Size { @at(@low.size - 1) }

pub inline fn Rising.at(self, index: Int) -> Size {
  claim 0 <= index < @values.size and (not @is_right() or result == @values[index])

  if @wraps.is_empty() { @low[index] } else { @high(index) + @low[index] }
}

fn Rising.high(self, index: Int) -> Size {
  claim if @is_right() and 0 <= index < @values.size { result == @values[index] - @low[index] }

  @wraps.partition_point(wrap => wrap <= index) << 32
}

pub fn Rising.reserve(edit self, more: Size) {
  claim self == old self

  @low.reserve(more)
}

// Adds `base` plus each of the values.
pub fn Rising.extend(edit self, base: Size, values: [Size]) {
  spec is_rising =
    (old self).is_right() and (old self).is_below(base) and values.sorted((a, b) => a < b)
  claim @values == old @values + values.map(value => base + value)
  claim if is_rising { @is_right() and @is_below(base + (values.last() else 0)) }

  start = @low.size
  @low.grow_by(values.size, 0)
  edit added = @low[start..]
  for i, value in values { added[i] = u32.wrap(base + value) }
  @values = proof_only(@values + values.map(value => base + value))

  last = values.last() else return
  while (@wraps.size + 1) << 32 <= base + last {
    invariant if is_rising {
      old @wraps.size <= @wraps.size
        and @wraps.size << 32 <= base + last
        and every high, wrap in @wraps {
          wrap <= @values.size
            and every i, value in @values { (wrap <= i) == (value >= (high + 1) << 32) }
        }
    }

    limit = (@wraps.size + 1) << 32
    below = values.partition_point(value => base + value < limit)

    @wraps.push(start + below)
  }
}

pub fn Rising.keep_firsts(edit self, stretches: [Stretch]) {
  claim @values.size == old @values.size - dropped(stretches)
  claim every at, value in @values { (old @values).get(source(stretches, at)) == value }
  claim if (old self).is_right() { @is_right() }

  keep_firsts(edit @low, stretches)
  @values = proof_only(range_list(0, @low.size).map(at => @values[source(stretches, at)]))
  for high in 0..@wraps.size {
    invariant every k in 0..high {
      is_same_place(@wraps[k], (old @wraps)[k], stretches, @low.size)
    }

    @wraps[high] = min(after_joining(@wraps[high], stretches), @low.size)
  }
}

spec fn is_same_place(now: Int, was: Int, stretches: [Stretch], count: Int) -> Bool {
  now <= count and every at in 0..count { (now <= at) == (was <= source(stretches, at)) }
}

// Returns how many items are left of the first `count`.
fn after_joining(count: Size, stretches: [Stretch]) -> Size {
  claim every at: Size { (result <= at) == (count <= source(stretches, at)) }

  var left = count
  for stretch in reverse stretches {
    if left > stretch.start { left = max(left - stretch.count(), stretch.start) + 1 }
  }

  left
}
