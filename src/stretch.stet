// Sentences that follow one another in one revision.

pub data Stretch { start: Size, end: Size } where start < end

pub fn Stretch.count(self) -> Int { @end - @start }

// Of a list with an item for each sentence, drops all but the first item of each stretch. The
// stretches are in order.
pub fn keep_firsts<T: Plain>(edit items: List<T>, stretches: [Stretch]) {
  var size = (stretches.first() else return).start + 1
  for i, stretch in stretches {
    end = if stretches.get(i + 1) is some(next) { next.start + 1 } else { items.size }
    items.copy_items(stretch.end, size, end - stretch.end)
    size += end - stretch.end
  }

  items.truncate(size)
}
