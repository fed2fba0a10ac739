// What's true of the table as it's filled for the first time, and lemmas about that.
part of symbols

spec fn tag_in(slot: u64) -> Int { Int(slot >> key_bits) }
spec fn key_in(slot: u64) -> Int { Int(slot & key_mask) - 1 }

spec fn home_of(tag: Int, size: Int) -> Int {
  opaque

  tag * (1 << (33 + region_bits)) % (1 << 64) * size / (1 << 64)
}

// Whether a search from `start` passes `at` before it gets to `end`.
spec fn is_between(start: Int, at: Int, end: Int) -> Bool {
  if start <= end { start <= at < end } else { at >= start or at < end }
}

// No search meets an empty slot before the one that it's for.
spec fn is_chained(region: [u64]) -> Bool {
  every index, slot in region { slot == 0 or is_reached(region, tag_in(slot), index) }
}

spec fn is_reached(region: [u64], tag: Int, index: Int) -> Bool {
  0 <= home_of(tag, region.size) < region.size and every at, slot in region {
    slot != 0 or not is_between(home_of(tag, region.size), at, index)
  }
}

spec fn is_region_of(region: [u64], number: Int, hashes: [u32]) -> Bool {
  is_chained(region) and every slot in region {
    slot == 0
      or (hashes.get(key_in(slot)) is some(hash)
        and tag_in(slot) == hash >> 1
        and region_of(hash) == number)
  }
}

spec fn has_key(region: [u64], key: Int) -> Bool {
  any slot in region { slot != 0 and key_in(slot) == key }
}

spec fn are_bounds(starts: [Int], size: Int) -> Bool {
  starts.size == regions + 1
    and starts.sorted((a, b) => a < b)
    and every start in starts { 0 <= start <= size }
}

spec fn Symbols.part(self, number: Int) -> [u64] {
  (start, end) = (@starts.get(number) else -1, @starts.get(number + 1) else -1)
  if 0 <= start <= end <= @slots.size { @slots[start..end] } else { [] }
}

pub spec fn Symbols.is_empty(self) -> Bool {
  are_bounds(@starts, @slots.size) and every slot in @slots { slot == 0 }
}

// Each key is an index of `hashes`, and is where a search for that hash will find it.
pub spec fn Symbols.is_table_of(self, hashes: [u32]) -> Bool {
  are_bounds(@starts, @slots.size)
    and every number in 0..regions { is_region_of(@part(number), number, hashes) }
}

pub spec fn Symbols.has(self, hashes: [u32], key: Int) -> Bool {
  hashes.get(key) is some(hash) and has_key(@part(region_of(hash)), key)
}

pub spec fn go_by_wording(hashes: [u32], revision: Revision) -> Bool {
  every a in 0..hashes.size {
    every b in 0..hashes.size {
      revision.wording(a) != revision.wording(b) or hashes[a] == hashes[b]
    }
  }
}

pub spec fn Symbols.has_each_wording_once(self, hashes: [u32], revision: Revision) -> Bool {
  every a in 0..hashes.size {
    every b in 0..hashes.size {
      if @has(hashes, a) and @has(hashes, b) and revision.wording(a) == revision.wording(b) {
        a == b
      }
    }
  }
}

pub spec fn has_repeat(repeats: [Repeat], at: Int) -> Bool {
  any repeat in repeats { repeat.at == at }
}

pub spec fn Symbols.is_repeat(self, repeat: Repeat, hashes: [u32], revision: Revision) -> Bool {
  repeat.at < hashes.size
    and repeat.at != repeat.first
    and @has(hashes, repeat.first)
    and revision.wording(repeat.first) == revision.wording(repeat.at)
}

// Each hash from `start` up to `end` that belongs in a region, with its index.
spec fn entries_in(hashes: [u32], number: Int, start: Int, end: Int) -> List<(u32, Int)> {
  decreases end - start

  if end <= start { return [] }
  earlier = entries_in(hashes, number, start, end - 1)
  if hashes.get(end - 1) is some(hash) and region_of(hash) == number {
    earlier + [(hash, end - 1)]
  } else {
    earlier
  }
}

proof fn entries_grow(hashes: [u32], number: Int, start: Int, middle: Int, end: Int) {
  require start <= middle <= end
  decreases end - middle
  claim entries_in(hashes, number, start, middle).size
    <= entries_in(hashes, number, start, end).size

  if middle < end { entries_grow(hashes, number, start, middle, end - 1) }
}

proof fn entries_are(hashes: [u32], number: Int, start: Int, end: Int) {
  decreases end - start

  entries = entries_in(hashes, number, start, end)
  claim every entry in entries {
    hashes.get(entry.1) == entry.0 and region_of(entry.0) == number
  }

  claim every at, hash in hashes {
    if start <= at < end and region_of(hash) == number {
      any entry in entries { entry.1 == at }
    }
  }

  if start < end { entries_are(hashes, number, start, end - 1) }
}

spec fn Batch.part(self, number: Int) -> [(u32, u32)] {
  if 0 <= number < regions and @starts[number] <= @starts[number + 1] <= @entries.size {
    @entries[@starts[number]..@starts[number + 1]]
  } else {
    []
  }
}

spec fn are_batches_of(batches: [Batch], hashes: [u32]) -> Bool {
  batches.size * batch_size >= hashes.size and every i, batch in batches {
    every number in 0..regions {
      batch.part(number)
        == entries_in(hashes, number, i * batch_size, min(i * batch_size + batch_size, hashes.size))
    }
  }
}

spec fn is_entered(region: [u64], seen: [Repeat], at: Int) -> Bool {
  has_key(region, at) or has_repeat(seen, at)
}

// The region has each hash at most once, and has been offered all of its hashes before `end`.
spec fn is_filled(region: [u64], number: Int, seen: [Repeat], hashes: [u32], end: Int) -> Bool {
  is_region_of(region, number, hashes)
    and (every i, a in region {
      every j, b in region { i == j or a == 0 or b == 0 or tag_in(a) != tag_in(b) }
    })
    and (every repeat in seen { repeat.at < hashes.size and has_key(region, repeat.first) })
    and every at, hash in hashes {
      at >= end or region_of(hash) != number or is_entered(region, seen, at)
    }
}

proof fn adding(was: Symbols, now: Symbols, hashes: [u32], key: Int, index: Int, slot: u64) {
  require was.is_table_of(hashes), 0 <= key < hashes.size

  number = region_of(hashes[key])

  require 0 <= index < was.part(number).size, was.part(number)[index] == 0
  require slot != 0, key_in(slot) == key, tag_in(slot) == hashes[key] >> 1
  require is_reached(was.part(number), tag_in(slot), index)
  require now.starts == was.starts,
    now.slots == was.slots.with_item_at(was.starts[number] + index, slot)

  claim now.is_table_of(hashes)
  claim every other in 0..hashes.size {
    now.has(hashes, other) == (was.has(hashes, other) or other == key)
  }

  prove every other in 0..regions { other == number or now.part(other) == was.part(other) }
}

proof fn filled_all(symbols: Symbols, found: [List<Repeat>], hashes: [u32]) {
  require are_bounds(symbols.starts, symbols.slots.size), found.size == regions
  require every number in 0..regions {
    is_filled(symbols.part(number), number, found[number], hashes, hashes.size)
  }

  all = found.flat_map(list => list)
  claim symbols.is_table_of(hashes)
  claim every a in 0..hashes.size {
    every b in 0..hashes.size {
      a == b or hashes[a] != hashes[b] or not (symbols.has(hashes, a) and symbols.has(hashes, b))
    }
  }

  claim every at in 0..hashes.size { symbols.has(hashes, at) or has_repeat(all, at) }
  claim every repeat in all {
    repeat.at < hashes.size and symbols.has(hashes, repeat.first)
  }

  prove every at in 0..hashes.size {
    symbols.has(hashes, at) or has_repeat(found[region_of(hashes[at])], at)
  }
}
