// Lemmas about where the sentences go when stretches are joined.
part of stretch

pub spec fn are_in_order(stretches: [Stretch]) -> Bool {
  every i in 1..stretches.size { stretches[i - 1].end <= stretches[i].start }
}

pub proof fn past_the_last(stretches: [Stretch], at: Int) {
  require are_in_order(stretches)
  decreases stretches.size
  claim if stretches.size == 0 or at + dropped(stretches) >= stretches[stretches.size - 1].end {
    source(stretches, at) == at + dropped(stretches)
  }

  if stretches.size > 0 { past_the_last(stretches[..stretches.size - 1], at) }
}

pub proof fn all_before(stretches: [Stretch]) {
  require are_in_order(stretches)
  claim every j in 0..stretches.size {
    every i in 0..j { stretches[i].end <= stretches[j].start }
  }
}

// The sentence at `at` was either a whole stretch, or one sentence that started none.
pub proof fn next_source(stretches: [Stretch], at: Int) {
  require are_in_order(stretches)
  decreases stretches.size

  (start, end) = (source(stretches, at), source(stretches, at + 1))
  claim every stretch in stretches {
    if stretch.start == start {
      stretch.end == end
    } else {
      start < stretch.start or stretch.end <= start
    }
  }

  claim end == start + 1 or any stretch in stretches { stretch.start == start }

  if stretches.size > 0 { next_source(stretches[..stretches.size - 1], at) }
}

// The first sentence and the end of the last stay where they are.
pub proof fn ends_stay(stretches: [Stretch], count: Int) {
  require are_in_order(stretches), count >= 0, every stretch in stretches { stretch.end <= count }
  decreases stretches.size
  claim dropped(stretches) + stretches.size <= count
  claim source(stretches, 0) == 0 and source(stretches, count - dropped(stretches)) == count

  past_the_last(stretches, count - dropped(stretches))
  if stretches.last() is some(last) { ends_stay(stretches[..stretches.size - 1], last.start) }
}
