// Counts the sentences of both revisions in one table, and finds the anchors.
import ./revision { Revision }
import ./stretch { Stretch, keep_firsts }
import ./tally { Slot, Tally }
import ./wording

// Two sentences have the same id exactly when they have the same wording. An id is a slot's index.
// The exception is a stretch that `join` has made a sentence, which has no slot.
pub type Census { tally: Tally, pub readonly old_ids: List<Size>, pub readonly new_ids: List<Size> }

pub fn Census.new(before: Revision, after: Revision) -> Census {
  var tally = Tally.new(before.count() + after.count())
  old_ids = List.filled_by(before.count(), at => {
    id = find(tally, before, after, before, at)
    tally.count_old(id, before.hashes[at], at)
    id
  })

  new_ids = List.filled_by(after.count(), at => {
    id = find(tally, before, after, after, at)
    tally.count_new(id, after.hashes[at], at)
    id
  })

  Census { tally, old_ids, new_ids }
}

// Finds the slot for a sentence of `side`. Equal hashes aren't trusted: the words are compared.
inline fn find(tally: Tally, before: Revision, after: Revision, side: Revision, at: Size) -> Size {
  tally.find(
    side.hashes[at],
    slot => wording.is_same(side.sentence(at), first_seen(slot, before, after)),
  )
}

fn first_seen(slot: Slot, before: Revision, after: Revision) -> [u8] {
  if slot.old_count == :zero { after.sentence(slot.new_at) } else { before.sentence(slot.old_at) }
}

pub fn Census.is_same(self, old_at: Int, new_at: Int) -> Bool {
  @old_ids[old_at] == @new_ids[new_at]
}

// Returns whether the two revisions together have more than one sentence with this id.
pub fn Census.is_repeated(self, id: Size) -> Bool {
  slot = @tally.slots[id]
  (slot.old_count, slot.new_count) is not (:one, :zero) | (:zero, :one)
}

pub fn Census.is_joined(self, id: Size) -> Bool { id >= @tally.slots.size }

pub fn Census.is_boilerplate(self, id: Size) -> Bool {
  slot = @tally.slots.get(id) else return false
  [slot.old_count, slot.new_count].any(count => count is not :zero | :one)
}

pub fn Census.is_in_both(self, id: Size) -> Bool {
  slot = @tally.slots.get(id) else return true
  slot.old_count != :zero and slot.new_count != :zero
}

pub fn Census.is_once_in_each(self, id: Size) -> Bool {
  (@tally.slots.get(id) else return true).is_unique_to_both()
}

// If a sentence of the new revision is an anchor, returns its position in the old one.
pub fn Census.anchor(self, new_at: Int) -> u32? {
  slot = @tally.slots[@new_ids[new_at]]
  if slot.is_unique_to_both() { slot.old_at } else { none }
}

// Makes olds[i] and news[i] one sentence each, with an id that only they have. Nothing is counted
// again, since that could turn boilerplate into an anchor. So find the anchors before this.
pub fn Census.join(edit self, olds: [Stretch], news: [Stretch]) {
  for i in 0..olds.size {
    id = @tally.slots.size + i
    @old_ids[olds[i].start] = id
    @new_ids[news[i].start] = id
  }

  keep_firsts(edit @old_ids, olds)
  keep_firsts(edit @new_ids, news)
}
