// Sentences that follow one another in one revision.
part proofs/stretch

pub data Stretch { start: Size, end: Size } where start < end

pub fn Stretch.count(self) -> Int { @end - @start }

// Whether the stretches are in order, don't overlap, and are among `count` sentences.
pub fn are_among(stretches: [Stretch], count: Size) -> Bool {
  (every i in 1..stretches.size { stretches[i - 1].end <= stretches[i].start })
    and every i in 0..stretches.size { stretches[i].end <= count }
}

// Of a list with an item for each sentence, drops all but the first item of each stretch.
pub fn keep_firsts<T: Plain>(edit items: List<T>, stretches: [Stretch]) {
  claim are_among(stretches, old items.size) and items.size == old items.size - dropped(stretches)
  claim every at in 0..items.size {
    0 <= source(stretches, at) < old items.size
      and identical(items[at], (old items)[source(stretches, at)])
  }

  if not are_among(stretches, items.size) { panic("the stretches are in order") }
  var size = (stretches.first() else return).start + 1
  for i, stretch in stretches {
    spec reached = if i < stretches.size { stretches[i].start + 1 } else { old items.size }

    invariant items.size == old items.size and 0 < size <= reached
    invariant size == reached - dropped(stretches[..i])
    invariant every at in reached..items.size { identical(items[at], (old items)[at]) }
    invariant every at in 0..size {
      0 <= source(stretches[..i], at) < reached
        and identical(items[at], (old items)[source(stretches[..i], at)])
    }

    end = if stretches.get(i + 1) is some(next) { next.start + 1 } else { items.size }
    prove every at in size..size + end - stretch.end {
      source(stretches[..i + 1], at) == at - size + stretch.end
    } by {
      past_the_last(stretches[..i], at)
    }

    items.copy_items(stretch.end, size, end - stretch.end)
    size += end - stretch.end
  }

  items.truncate(size)
}

// How many sentences fewer there are once each stretch is one.
pub spec fn dropped(stretches: [Stretch]) -> Int {
  decreases stretches.size
  claim result >= 0

  last = stretches.last() else return 0
  dropped(stretches[..stretches.size - 1]) + last.end - last.start - 1
}

// Where a sentence was, before each stretch was made one.
pub spec fn source(stretches: [Stretch], at: Int) -> Int {
  decreases stretches.size
  claim at <= result <= at + dropped(stretches)

  last = stretches.last() else return at
  earlier = source(stretches[..stretches.size - 1], at)
  if earlier > last.start { earlier + last.end - last.start - 1 } else { earlier }
}
