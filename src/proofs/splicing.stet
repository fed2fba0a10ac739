// Lemmas about cutting splices out of a text, and putting them in.
part of format

// Whether the splices are in order, and don't overlap.
pub spec fn are_apart(splices: [Splice]) -> Bool {
  every i in 1..splices.size { splices[i - 1].end() <= splices[i].at }
}

spec fn is_sorted(splices: [Splice]) -> Bool { splices.sorted((a, b) => a.is_before(b)) }

proof fn inserting(sorted: [Splice], splice: Splice) {
  require is_sorted(sorted)
  decreases sorted.size
  claim is_permutation(inserted(sorted, splice), sorted + [splice])
  claim every each in inserted(sorted, splice) { each == splice or sorted.has(each) }
  claim is_sorted(inserted(sorted, splice))

  if sorted.size > 0 { inserting(sorted[..sorted.size - 1], splice) }
}

proof fn sorting(splices: [Splice]) {
  decreases splices.size
  claim is_permutation(in_order(splices), splices) and is_sorted(in_order(splices))

  if splices.last() is some(last) {
    sorting(splices[..splices.size - 1])
    inserting(in_order(splices[..splices.size - 1]), last)
  }
}

// However they were sorted, splices that don't overlap have only one order.
pub proof fn only_order(sorted: [Splice], splices: [Splice]) {
  require is_permutation(sorted, splices), are_apart(sorted)
  claim in_order(splices) == sorted

  sorting(splices)
}

// Putting back what was cut gives the text again.
pub proof fn cutting(text: [u8], cuts: [Splice]) {
  require are_apart(cuts), every cut in cuts { appears_at(text, cut.text, cut.at) }
  decreases cuts.size
  claim without_cuts(text, cuts) is some(kept)
    and kept.size == text.size - total_size(cuts)
    and with_puts(kept, cuts) == text

  if cuts.last() is some(last) {
    earlier = cuts[..cuts.size - 1]
    cutting(text[..last.at], earlier)
  }
}

pub proof fn putting(kept: [u8], puts: [Splice]) {
  require are_apart(puts), every put in puts { put.at >= 0 }
  require puts.size == 0 or kept_before(puts, puts.size - 1) <= kept.size
  decreases puts.size
  claim with_puts(kept, puts) is not none
  claim puts.size == 0 or kept_before(puts, puts.size - 1) >= 0

  if puts.size > 0 {
    (earlier, split) = (puts[..puts.size - 1], kept_before(puts, puts.size - 1))
    if earlier.size > 0 { putting(kept, earlier) }

    putting(kept[..split], earlier)
  }
}

pub proof fn size_with_puts(kept: [u8], puts: [Splice]) {
  decreases puts.size
  claim if with_puts(kept, puts) is some(text) { text.size == kept.size + total_size(puts) }

  if puts.size > 0 and 0 <= kept_before(puts, puts.size - 1) <= kept.size {
    size_with_puts(kept[..kept_before(puts, puts.size - 1)], puts[..puts.size - 1])
  }
}

// Gap i lies between splice i - 1 and splice i.
pub spec fn gap_start(splices: [Splice], gap: Int) -> Int {
  require 0 <= gap <= splices.size

  if gap == 0 { 0 } else { splices[gap - 1].end() }
}

pub spec fn gap_end(text: [u8], splices: [Splice], gap: Int) -> Int {
  require 0 <= gap <= splices.size

  if gap == splices.size { text.size } else { splices[gap].at }
}

// A gap has kept bytes, further on by the size of the splices before it.
pub proof fn gap_is_kept(text: [u8], kept: [u8], splices: [Splice], gap: Int) {
  require with_puts(kept, splices) == text, 0 <= gap <= splices.size
  decreases splices.size

  (start, end) = (gap_start(splices, gap), gap_end(text, splices, gap))
  shift = total_size(splices[..gap])
  claim 0 <= shift <= start <= end <= text.size
    and end - shift <= kept.size
    and text[start..end] == kept[start - shift..end - shift]
  claim gap == splices.size or appears_at(text, splices[gap].text, end)
  claim gap < splices.size or end - shift == kept.size
  claim gap == 0 or start - shift == kept_before(splices, gap - 1)

  if splices.last() is some(last) {
    (earlier, split) = (splices[..splices.size - 1], kept_before(splices, splices.size - 1))
    size_with_puts(kept[..split], earlier)
    if with_puts(kept[..split], earlier) is some(head) {
      if gap < splices.size { gap_is_kept(head, kept[..split], earlier, gap) }
    }
  }
}
