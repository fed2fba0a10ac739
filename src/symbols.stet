// The slots of Heckel's symbol table: one flat list, searched by linear probing.
//
// A slot holds a key, which is the number of the first sentence that had some wording. The top bits
// of a hash choose a region of the list, which one core fills by itself, within its cache.
part proofs/symbols

import parallel
import ./revision { Revision }
import ./wording { wording_of }

const region_bits = 6
const regions = 1 << region_bits

// A slot has 31 bits of the hash, and then its key plus one. An empty one is 0.
const key_bits = 33
const key_mask: u64 = (1 << key_bits) - 1

// Region r is slots[starts[r]..starts[r + 1]], and at most loads[r] of those are in use.
pub type Symbols { slots: List<u64>, starts: List<Int>, loads: [Size; regions] }

// The key at hashes[at] had the same wording as an earlier one.
pub data Repeat { at: u32, first: Size }

// The sentences that keys stand for. Key `first + i` is the revision's sentence at positions[i], or
// at i if there are no positions.
pub data Keys { revision: read Revision, first: Size = 0, positions: [u32]? = none }

pub spec fn Keys.are_plain(self) -> Bool { @first == 0 and @positions is none }

inline fn Keys.position(self, key: Size) -> Int {
  if @positions is some(positions) { positions[key - @first] } else { key }
}

inline fn Keys.sentence(self, key: Size) -> [u8] { @revision.sentence(@position(key)) }

inline fn Keys.has_wording(self, key: Size, sentence: [u8]) -> Bool {
  claim if @are_plain() { result == (@revision.wording(key) == wording_of(sentence)) }

  key >= @first and @revision.has_wording(@position(key), sentence)
}

pub fn Symbols.new() -> Symbols {
  claim result.is_empty()

  Symbols {
    slots: List.filled(regions, u64(0)),
    starts: List.filled_by(regions + 1, region => region),
    loads: [0; regions],
  }
}

inline fn region_of(hash: u32) -> Int { Int(hash >> (32 - region_bits)) }

inline fn home(hash: u32, size: Size) -> Int {
  claim result == home_of(hash >> 1, size)

  Int((u64(hash >> 1) <<% (33 + region_bits)).mul_high(u64(size)))
}

inline fn slot_of(hash: u32, key: Size) -> u64 {
  require key < key_mask
  claim result != 0 and tag_in(result) == hash >> 1 and key_in(result) == key

  (u64(hash >> 1) << key_bits) | u64(key + 1)
}

inline fn key_of(slot: u64) -> Size {
  claim result == key_in(slot)

  Size((slot & key_mask) - 1)
}

inline fn Symbols.region(self, hash: u32) -> [u64] {
  claim result == @part(region_of(hash))

  @slots[@starts[region_of(hash)]..@starts[region_of(hash) + 1]]
}

inline fn next_index(region: [u64], index: Int) -> Int {
  if index + 1 == region.size { 0 } else { index + 1 }
}

// Returns the index of the first slot from `start` on that's empty or has the hash.
inline fn probe(region: [u64], hash: u32, start: Int) -> Int {
  claim 0 <= start < region.size and 0 <= result < region.size
  claim region[result] == 0 or tag_in(region[result]) == hash >> 1
  claim every at, slot in region {
    if is_between(start, at, result) { slot != 0 and tag_in(slot) != hash >> 1 }
  }

  var index = start
  loop {
    invariant index == start or 0 <= start < region.size

    slot = region[index]
    if slot == 0 or slot >> key_bits == u64(hash >> 1) { return index }
    index = next_index(region, index)
  }
}

// Returns the index of a wording's slot, or of the empty one where it belongs.
inline fn search(region: [u64], hash: u32, keys: Keys, sentence: [u8]) -> Int {
  spec start = home_of(hash >> 1, region.size)
  spec wanted = wording_of(sentence)
  claim 0 <= start < region.size and 0 <= result < region.size
  claim every at, slot in region {
    if is_between(start, at, result) { slot != 0 }
  }

  claim if keys.are_plain() and region[result] != 0 {
    keys.revision.wording(key_in(region[result])) == wanted
  }

  claim if keys.are_plain() and region[result] == 0 and is_chained(region) {
    every slot in region {
      slot == 0 or tag_in(slot) != hash >> 1 or keys.revision.wording(key_in(slot)) != wanted
    }
  }

  var index = probe(region, hash, home(hash, region.size))
  while region[index] != 0 and not keys.has_wording(key_of(region[index]), sentence) {
    invariant every at, slot in region {
      if is_between(start, at, index) {
        slot != 0
          and (not keys.are_plain()
            or tag_in(slot) != hash >> 1
            or keys.revision.wording(key_in(slot)) != wanted)
      }
    }

    index = probe(region, hash, next_index(region, index))
  }

  index
}

pub inline fn Symbols.prefetch(self, hash: u32) {
  region = @region(hash)
  region.prefetch(home(hash, region.size))
}

// Returns a key that has this hash, without comparing any words.
pub inline fn Symbols.guess(self, hash: u32) -> Size? {
  region = @region(hash)
  slot = region[probe(region, hash, home(hash, region.size))]
  if slot == 0 { none } else { key_of(slot) }
}

// Returns the key that has a sentence's wording.
pub inline fn Symbols.find(
  self,
  hash: u32,
  keys: Keys,
  sentence: [u8],
  hashes: ProofOnly<List<u32>>,
) -> Size? {
  proved require keys.are_plain() and @is_table_of(hashes)
  claim match result {
    some(key) => @has(hashes, key) and keys.revision.wording(key) == wording_of(sentence)
    none => every key, other in hashes {
      other != hash or not @has(hashes, key) or keys.revision.wording(key) != wording_of(sentence)
    }
  }

  region = @region(hash)
  slot = region[search(region, hash, keys, sentence)]
  if slot == 0 { none } else { key_of(slot) }
}

// Some of the hashes, each with its index, in the order of their regions.
data Batch { entries: List<(u32, u32)>, starts: [u32; regions + 1] }

const batch_size = 32 * 1024

fn Batch.new(hashes: [u32], first: Size) -> Batch {
  claim every number in 0..regions {
    result.part(number) == entries_in(hashes, number, first, min(first + batch_size, hashes.size))
  }

  mine = hashes[first..].first_items(batch_size)
  spec end = first + mine.size
  var sizes = [u32(0); regions], starts = [u32(0); regions + 1]
  for i, hash in mine {
    invariant every number in 0..regions {
      sizes[number] == entries_in(hashes, number, first, first + i).size
    }

    sizes[region_of(hash)] += 1
  }

  for number in 0..regions {
    invariant every k in 0..number { starts[k + 1] == starts[k] + sizes[k] }
    invariant every j in 0..number + 1 {
      every k in 0..j { starts[k] <= starts[j] }
    }

    starts[number + 1] = starts[number] + sizes[number]
  }

  var entries = List.filled(starts[regions], (u32(0), u32(0))), next = copy starts
  for i, hash in mine {
    invariant every number in 0..regions {
      starts[number] <= next[number] <= starts[number + 1]
        and entries[starts[number]..next[number]] == entries_in(hashes, number, first, first + i)
    }

    number = region_of(hash)
    proof entries_grow(hashes, number, first, first + i + 1, end)
    entries[next[number]] = (hash, u32(first + i))
    next[number] += 1
  }

  Batch { entries, starts }
}

inline fn Batch.region(self, number: Int) -> [(u32, u32)] {
  claim result == @part(number)

  @entries[@starts[number]..@starts[number + 1]]
}

// Adds key `keys.first + i` for each hashes[i], unless its wording is there already. Returns those
// that were.
pub fn Symbols.add_all(edit self, hashes: [u32], keys: Keys) -> List<Repeat> {
  claim if (old self).is_empty() and keys.are_plain() and go_by_wording(hashes, keys.revision) {
    @is_table_of(hashes)
      and @has_each_wording_once(hashes, keys.revision)
      and (every at in 0..hashes.size { @has(hashes, at) or has_repeat(result, at) })
      and every repeat in result { @is_repeat(repeat, hashes, keys.revision) }
  }

  var repeats = @add_by_hash(hashes, keys.first)

  // So far only hashes were compared. The words are read in the text's order, which is much
  // quicker.
  parallel.sort_by_int(edit repeats, repeat => repeat.at)
  are_true = parallel.filled_by(repeats.size, i => is_true_repeat(repeats, i, keys))

  spec is_first =
    (old self).is_empty() and keys.are_plain() and go_by_wording(hashes, keys.revision)
  var found = List<Repeat>()
  found.reserve_exact(repeats.size)
  for i, repeat in repeats {
    invariant if is_first {
      @is_table_of(hashes)
        and @has_each_wording_once(hashes, keys.revision)
        and (every each in repeats { each.at < hashes.size and @has(hashes, each.first) })
        and (every at in 0..hashes.size {
          @has(hashes, at) or has_repeat(found, at) or has_repeat(repeats[i..], at)
        })
        and every each in found { @is_repeat(each, hashes, keys.revision) }
    }

    key = keys.first + repeat.at
    first = if are_true[i] { repeat.first } else { @add(hashes, repeat.at, keys) }
    if first != key { found.push(Repeat { at: repeat.at, first }) }
  }

  found
}

inline fn is_true_repeat(repeats: [Repeat], index: Int, keys: Keys) -> Bool {
  claim 0 <= index < repeats.size
  claim if result and keys.are_plain() {
    keys.revision.wording(repeats[index].first) == keys.revision.wording(repeats[index].at)
  }

  if repeats.get(index + 8) is some(later) {
    keys.revision.prefetch(keys.position(keys.first + later.at))
  }

  keys.has_wording(repeats[index].first, keys.sentence(keys.first + repeats[index].at))
}

// Adds each key unless its hash is there already, and returns those that were.
fn Symbols.add_by_hash(edit self, hashes: [u32], first_key: Size) -> List<Repeat> {
  spec is_first = (old self).is_empty() and first_key == 0
  claim if is_first {
    @is_table_of(hashes)
      and (every a in 0..hashes.size {
        every b in 0..hashes.size {
          a == b or hashes[a] != hashes[b] or not (@has(hashes, a) and @has(hashes, b))
        }
      })
      and (every at in 0..hashes.size { @has(hashes, at) or has_repeat(result, at) })
      and every repeat in result { repeat.at < hashes.size and @has(hashes, repeat.first) }
  }

  batches = parallel.filled_by(hashes.size.ceil_div(batch_size), i => Batch(hashes, i * batch_size))
  @make_room(batches)
  found = fill_all(edit @slots, @starts, batches, first_key, hashes)
  proof if is_first { filled_all(self, found, hashes) }
  found.flatten()
}

fn fill_all(
  edit slots: List<u64>,
  starts: [Int],
  batches: [Batch],
  first_key: Size,
  hashes: [u32],
) -> List<List<Repeat>> {
  proved require are_batches_of(batches, hashes)
  spec is_first = first_key == 0
    and are_bounds(starts, old slots.size)
    and every slot in old slots { slot == 0 }
  claim slots.size == old slots.size
  claim if is_first {
    result.size == regions and every number in 0..regions {
      is_filled(
        slots[starts[number]..starts[number + 1]],
        number,
        result[number],
        hashes,
        hashes.size,
      )
    }
  }

  parallel.map_parts(edit slots, starts, (number, edit region) => {
    fill(edit region, number, batches, first_key, hashes)
  })
}

fn fill(
  edit region: [u64],
  number: Int,
  batches: [Batch],
  first_key: Size,
  hashes: [u32],
) -> List<Repeat> {
  proved require are_batches_of(batches, hashes)
  spec is_first = first_key == 0
    and 0 <= number < regions
    and every slot in old region { slot == 0 }
  claim if is_first { is_filled(region, number, result, hashes, hashes.size) }

  var seen = List<Repeat>()
  for at in 0..region.size by 8 { region.prefetch(at) }
  for i, batch in batches {
    spec (start, end) = (i * batch_size, min(i * batch_size + batch_size, hashes.size))
    entries = batch.region(number)
    proof entries_are(hashes, number, start, end)
    for k, (hash, at) in entries {
      invariant if is_first {
        is_filled(region, number, seen, hashes, start)
          and every j in 0..k { is_entered(region, seen, entries[j].1) }
      }

      enter(edit region, edit seen, hash, at, first_key, number, hashes)
    }
  }

  seen
}

inline fn enter(
  edit region: [u64],
  edit seen: List<Repeat>,
  hash: u32,
  at: u32,
  first_key: Size,
  number: Int,
  hashes: [u32],
) {
  claim if first_key == 0
      and hashes.get(at) == hash
      and region_of(hash) == number
      and is_filled(old region, number, old seen, hashes, 0) {
    is_filled(region, number, seen, hashes, 0) and is_entered(region, seen, at)
  }

  claim every key in 0..hashes.size {
    if is_entered(old region, old seen, key) { is_entered(region, seen, key) }
  }

  index = probe(region, hash, home(hash, region.size))
  if region[index] == 0 {
    region[index] = slot_of(hash, first_key + at)
  } else {
    seen.push(Repeat { at, first: key_of(region[index]) })
  }
}

// Adds the key at hashes[at] and returns it, or returns the one that has its wording already.
inline fn Symbols.add(edit self, hashes: [u32], at: Size, keys: Keys) -> Size {
  claim if keys.are_plain()
      and go_by_wording(hashes, keys.revision)
      and (old self).is_table_of(hashes)
      and (old self).has_each_wording_once(hashes, keys.revision) {
    @is_table_of(hashes)
      and @has_each_wording_once(hashes, keys.revision)
      and @has(hashes, result)
      and keys.revision.wording(result) == keys.revision.wording(at)
      and every key in 0..hashes.size {
        if (old self).has(hashes, key) { @has(hashes, key) }
      }
  }

  (hash, key) = (hashes[at], keys.first + at)
  index = search(@region(hash), hash, keys, keys.sentence(key))
  if @region(hash)[index] != 0 { return key_of(@region(hash)[index]) }
  slot = slot_of(hash, key)
  @slots[@starts[region_of(hash)] + index] = slot
  proof if keys.are_plain() and (old self).is_table_of(hashes) {
    adding(old self, self, hashes, at, index, slot)
  }

  key
}

// A fifth of each region always stays empty, so every search ends soon.
fn Symbols.make_room(edit self, batches: [Batch]) {
  claim if (old self).is_empty() { @is_empty() }

  var has_room = true
  for region in 0..regions {
    @loads[region] += batches.sum(batch => batch.region(region).size)
    has_room &= 5 * @loads[region] <= 4 * (@starts[region + 1] - @starts[region])
  }

  if has_room { return }
  var starts: List<Int> = [0]
  for region, load in @loads { starts.push(starts[region] + load + load / 2 + 1) }

  var slots = List.filled(starts[regions], u64(0))
  parallel.parts(edit slots, starts, (number, edit region) => {
    move_slots(@slots[@starts[number]..@starts[number + 1]], edit region)
  })

  (@slots, @starts) = (slots, starts)
}

inline fn move_slots(from: [u64], edit region: [u64]) {
  claim if every slot in from { slot == 0 } {
    every slot in region { slot == 0 }
  }

  region.fill(0)  // A fresh page that's read before it's written is mapped twice.
  for slot in from {
    if slot == 0 { continue }
    var index = home(u32(slot >> 32), region.size)
    while region[index] != 0 { index = next_index(region, index) }
    region[index] = slot
  }
}
