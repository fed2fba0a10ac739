// A flat hash table with a count and a position for each revision, for the clues.
//
// It uses linear probing, and never grows. It stores no keys, so two that share a slot's tag may be
// counted as one.

pub type Count = zero | one | many

// A slot takes 16 bytes. It's empty if both counts are zero. A position is the first one seen.
pub data Slot {
  tag: u32 = 0,
  old_at: u32 = 0,
  new_at: u32 = 0,
  old_count: Count = :zero,
  new_count: Count = :zero,
}

pub fn Slot.is_empty(self) -> Bool { @old_count == :zero and @new_count == :zero }
pub fn Slot.is_unique_to_both(self) -> Bool { @old_count == :one and @new_count == :one }

pub type Tally { pub readonly slots: List<Slot> }

// Makes a table for at most this many keys. A third of it stays empty, so every search ends soon.
pub fn Tally.new(keys: Size) -> Tally { Tally { slots: List.filled(keys + keys / 2 + 1, Slot {}) } }

// The high bits of a hash choose the slot, and the low ones are its tag.
fn Tally.home(self, hash: u64) -> Int { Int(hash.mul_high(u64(@slots.size))) }

// The table is far larger than the cache, so slots are fetched this many keys ahead.
const lookahead = 16

// Call this before finding hashes[at], when they're looked up in order.
pub fn Tally.prefetch(self, hashes: [u64], at: Int) {
  if hashes.get(at + lookahead) is some(hash) { @slots.prefetch(@home(hash)) }
}

// Returns the index of a key's slot, or of the empty one where it belongs.
pub inline fn Tally.find(self, hash: u64) -> Size {
  var index = @home(hash)
  loop {
    slot = @slots[index]
    if slot.is_empty() or slot.tag == u32.wrap(hash) { return index }
    index = if index + 1 == @slots.size { 0 } else { index + 1 }
  }
}

// Counts a key at a position of the old revision. `index` is what `find` returned for it.
pub fn Tally.count_old(edit self, index: Size, hash: u64, at: Int) {
  edit slot = @slots[index]
  slot.tag = u32.wrap(hash)
  note(edit slot.old_count, edit slot.old_at, u32(at))
}

pub fn Tally.count_new(edit self, index: Size, hash: u64, at: Int) {
  edit slot = @slots[index]
  slot.tag = u32.wrap(hash)
  note(edit slot.new_count, edit slot.new_at, u32(at))
}

// A position counts once, however often the key is seen there.
fn note(edit count: Count, edit first: u32, at: u32) {
  if count == :zero { (count, first) = (:one, at) } else if at != first { count = :many }
}
