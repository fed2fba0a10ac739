// Sentences that follow one another in one revision.

pub data Stretch { start: Size, end: Size } where start < end

pub fn Stretch.count(self) -> Int { @end - @start }

// Whether the stretches are in order, don't overlap, and are among `count` sentences.
pub fn are_among(stretches: [Stretch], count: Size) -> Bool {
  (every i in 1..stretches.size { stretches[i - 1].end <= stretches[i].start })
    and every i in 0..stretches.size { stretches[i].end <= count }
}

// Of a list with an item for each sentence, drops all but the first item of each stretch.
pub fn keep_firsts<T: Plain>(edit items: List<T>, stretches: [Stretch]) {
  claim are_among(stretches, old items.size) and items.size == old items.size - dropped(stretches)
  claim every at in 0..items.size {
    0 <= source(stretches, at) < old items.size
      and identical(items[at], (old items)[source(stretches, at)])
  }

  if not are_among(stretches, items.size) { panic("the stretches are in order") }
  var size = (stretches.first() else return).start + 1
  for i, stretch in stretches {
    spec reached = if i < stretches.size { stretches[i].start + 1 } else { old items.size }

    invariant items.size == old items.size and 0 < size <= reached
    invariant size == reached - dropped(stretches[..i])
    invariant every at in reached..items.size { identical(items[at], (old items)[at]) }
    invariant every at in 0..size {
      0 <= source(stretches[..i], at) < reached
        and identical(items[at], (old items)[source(stretches[..i], at)])
    }

    end = if stretches.get(i + 1) is some(next) { next.start + 1 } else { items.size }
    prove stretches[..i + 1][..i] == stretches[..i]
    prove every at in 0..size { source(stretches[..i + 1], at) == source(stretches[..i], at) }
    prove every at in size..size + end - stretch.end {
      source(stretches[..i + 1], at) == at - size + stretch.end
    } by {
      past_the_last(stretches[..i], at)
    }

    items.copy_items(stretch.end, size, end - stretch.end)
    size += end - stretch.end
  }

  items.truncate(size)
}

// How many sentences fewer there are once each stretch is one.
pub spec fn dropped(stretches: [Stretch]) -> Int {
  decreases stretches.size
  claim result >= 0

  last = stretches.last() else return 0
  dropped(stretches[..stretches.size - 1]) + last.end - last.start - 1
}

// Where a sentence was, before each stretch was made one.
pub spec fn source(stretches: [Stretch], at: Int) -> Int {
  decreases stretches.size
  claim at <= result <= at + dropped(stretches)

  last = stretches.last() else return at
  earlier = source(stretches[..stretches.size - 1], at)
  if earlier > last.start { earlier + last.end - last.start - 1 } else { earlier }
}

pub spec fn are_in_order(stretches: [Stretch]) -> Bool {
  every i in 1..stretches.size { stretches[i - 1].end <= stretches[i].start }
}

pub proof fn past_the_last(stretches: [Stretch], at: Int) {
  require are_in_order(stretches)
  decreases stretches.size
  claim if stretches.size == 0 or at + dropped(stretches) >= stretches[stretches.size - 1].end {
    source(stretches, at) == at + dropped(stretches)
  }

  if stretches.size > 0 { past_the_last(stretches[..stretches.size - 1], at) }
}

pub proof fn all_before(stretches: [Stretch]) {
  require are_in_order(stretches)
  claim every j in 0..stretches.size {
    every i in 0..j { stretches[i].end <= stretches[j].start }
  }
}

// The sentence at `at` was either a whole stretch, or one sentence that started none.
pub proof fn next_source(stretches: [Stretch], at: Int) {
  require are_in_order(stretches)
  decreases stretches.size

  (start, end) = (source(stretches, at), source(stretches, at + 1))
  claim every stretch in stretches {
    if stretch.start == start {
      stretch.end == end
    } else {
      start < stretch.start or stretch.end <= start
    }
  }

  claim end == start + 1 or any stretch in stretches { stretch.start == start }

  all_before(stretches)
  if stretches.size > 0 { next_source(stretches[..stretches.size - 1], at) }
}

// The first sentence and the end of the last stay where they are.
pub proof fn ends_stay(stretches: [Stretch], count: Int) {
  require are_in_order(stretches), count >= 0, every stretch in stretches { stretch.end <= count }
  decreases stretches.size
  claim dropped(stretches) + stretches.size <= count
  claim source(stretches, 0) == 0 and source(stretches, count - dropped(stretches)) == count

  all_before(stretches)
  past_the_last(stretches, count - dropped(stretches))
  if stretches.last() is some(last) { ends_stay(stretches[..stretches.size - 1], last.start) }
}
