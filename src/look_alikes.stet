// Catches a changed number that passes for a move.
//
// If pump A's "The limit is 5 mg." becomes "The limit is 10 mg.", and pump B's goes the other way,
// then both sentences are anchors, and seem just to have changed places. What gives this away is
// that each now stands where the same words stood with another number.
import ./numbers
import ./passages { Passage }
import ./revision { Revision }

// Marks each passage that took the place of a look-alike. That place is the one next to either of
// its new neighbors, in the old revision.
pub fn mark(edit found: [Passage], before: Revision, after: Revision) {
  var after_previous = 0, after_displaced = 0
  for index in 0..found.size {
    passage = found[index]
    before_next = (found.get(index + 1)?.old_at else before.count()) - passage.count
    places = [after_previous, before_next, after_displaced]
    displaced = places
      .first_where(place => is_look_alike(passage, place, before, after))
      .map(place => Size(place))

    found[index].displaced = displaced
    found[index].is_in_doubt = displaced is not none and after_previous == before_next
    after_previous = passage.old_end()
    after_displaced = (displaced else passage.old_at) + passage.count
  }
}

// Returns whether the old text at `place` differs from the passage in its numbers, and only in
// them.
fn is_look_alike(passage: Passage, place: Int, before: Revision, after: Revision) -> Bool {
  if passage.is_edited or place == passage.old_at { return false }
  if not (0 <= place <= before.count() - passage.count) { return false }

  var has_new_number = false
  for i in 0..passage.count {
    (was, now) = (before.sentence(place + i), after.sentence(passage.new_at + i))
    if not numbers.are_look_alikes(was, now) { return false }
    has_new_number = has_new_number or numbers.difference(was, now) is not none
  }

  has_new_number
}
