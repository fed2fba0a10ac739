// Sentences that follow one another in one revision.

pub data Stretch { start: Size, end: Size } where start < end

pub fn Stretch.count(self) -> Int { @end - @start }

// Of a list with an item for each sentence, drops all but the first item of each stretch.
pub fn keep_firsts<T: Copy + Owned>(edit items: List<T>, stretches: [Stretch]) {
  var is_dropped = List.filled(items.size, false), size = 0
  for stretch in stretches { is_dropped[stretch.start + 1..stretch.end].fill(true) }
  for at in 0..items.size {
    if is_dropped[at] { continue }
    items[size] = items[at]
    size += 1
  }

  items.truncate(size)
}
