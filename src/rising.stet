// A list of sizes that never fall, in four bytes each.
import ./stretch { Stretch, keep_firsts }

// `low` has each one's low 32 bits. `wraps` has an index for each time that the rest rose by one.
pub type Rising { low: List<u32> = [], wraps: List<Size> = [] }

pub fn Rising.from(first: Size) -> Rising {
  var rising = Rising {}
  rising.extend(0, [first])
  rising
}

pub fn Rising.count(self) -> Size { @low.size }
pub fn Rising.last(self) -> Size { @at(@low.size - 1) }

pub inline fn Rising.at(self, index: Int) -> Size {
  if @wraps.is_empty() { @low[index] } else { @high(index) + @low[index] }
}

fn Rising.high(self, index: Int) -> Size { @wraps.partition_point(wrap => wrap <= index) << 32 }

pub fn Rising.reserve(edit self, more: Size) { @low.reserve(more) }

// Adds `base` plus each of the values.
pub fn Rising.extend(edit self, base: Size, values: [Size]) {
  start = @low.size
  @low.grow_by(values.size, 0)
  edit added = @low[start..]
  for i, value in values { added[i] = u32.wrap(base + value) }

  last = values.last() else return
  for high in @wraps.size + 1..=(base + last) >> 32 {
    @wraps.push(start + values.partition_point(value => base + value < high << 32))
  }
}

pub fn Rising.keep_firsts(edit self, stretches: [Stretch]) {
  keep_firsts(edit @low, stretches)
  for edit wrap in @wraps {
    earlier = stretches[..stretches.partition_point(stretch => stretch.start < wrap)]
    wrap -= earlier.sum(stretch => min(stretch.end, wrap) - stretch.start - 1)
  }
}
