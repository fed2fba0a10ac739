// The slots of Heckel's symbol table: one flat list, searched by linear probing.
//
// A slot holds a key, which is the number of the first sentence that had some wording. The top bits
// of a hash choose a region of the list, which one core fills by itself, within its cache.
import parallel

const region_bits = 6
const regions = 1 << region_bits

// A slot has 31 bits of the hash, and then its key plus one. An empty one is 0.
const key_bits = 33
const key_mask: u64 = (1 << key_bits) - 1

// Region r is slots[starts[r]..starts[r + 1]], and at most loads[r] of those are in use.
pub type Symbols { slots: List<u64>, starts: List<Int>, loads: [Size; regions] }

// The key at hashes[at] had the same wording as an earlier one.
pub data Repeat { at: u32, first: Size }

pub fn Symbols.new() -> Symbols {
  Symbols {
    slots: List.filled(regions, u64(0)),
    starts: List.filled_by(regions + 1, region => region),
    loads: [0; regions],
  }
}

inline fn region_of(hash: u32) -> Int { Int(hash >> (32 - region_bits)) }

inline fn home(hash: u32, size: Size) -> Int {
  Int((u64(hash >> 1) <<% (33 + region_bits)).mul_high(u64(size)))
}

inline fn slot_of(hash: u32, key: Size) -> u64 { (u64(hash >> 1) << key_bits) | u64(key + 1) }
inline fn key_of(slot: u64) -> Size { Size((slot & key_mask) - 1) }

inline fn Symbols.region(self, hash: u32) -> [u64] {
  @slots[@starts[region_of(hash)]..@starts[region_of(hash) + 1]]
}

// Returns the index of a wording's slot, or of the empty one where it belongs.
inline fn probe(region: [u64], hash: u32, has_wording: fn(Size) -> Bool) -> Int {
  var index = home(hash, region.size)
  loop {
    slot = region[index]
    if slot == 0 or (slot >> key_bits == u64(hash >> 1) and has_wording(key_of(slot))) {
      return index
    }

    index = if index + 1 == region.size { 0 } else { index + 1 }
  }
}

pub inline fn Symbols.prefetch(self, hash: u32) {
  region = @region(hash)
  region.prefetch(home(hash, region.size))
}

// Returns a wording's key. `has_wording` is only asked about keys with the right hash.
pub inline fn Symbols.find(self, hash: u32, has_wording: fn(Size) -> Bool) -> Size? {
  region = @region(hash)
  slot = region[probe(region, hash, has_wording)]
  if slot == 0 { none } else { key_of(slot) }
}

// Some of the hashes, each with its index, in the order of their regions.
data Batch { entries: List<(u32, u32)>, starts: [u32; regions + 1] }

const batch_size = 32 * 1024

fn Batch.new(hashes: [u32], first: Size) -> Batch {
  mine = hashes[first..].first_items(batch_size)
  var starts = [u32(0); regions + 1], entries = List.filled(mine.size, (u32(0), u32(0)))
  for hash in mine { starts[region_of(hash) + 1] += 1 }
  for region in 0..regions { starts[region + 1] += starts[region] }
  var next = copy starts
  for i, hash in mine {
    entries[next[region_of(hash)]] = (hash, u32(first + i))
    next[region_of(hash)] += 1
  }

  Batch { entries, starts }
}

inline fn Batch.region(self, number: Int) -> [(u32, u32)] {
  @entries[@starts[number]..@starts[number + 1]]
}

// Adds key(i) for each hashes[i], unless its wording is there already. Returns those that were.
pub inline fn Symbols.add_all(
  edit self,
  hashes: [u32],
  key: pure fn(Size) -> Size,
  prefetch: pure fn(Size),
  is_same: pure fn(Size, Size) -> Bool,
) -> List<Repeat> {
  batches = parallel.filled_by(hashes.size.ceil_div(batch_size), i => Batch(hashes, i * batch_size))
  @make_room(batches)
  var repeats = parallel
    .map_parts(edit @slots, @starts, (number, edit region) => {
      var seen = List<Repeat>()
      for at in 0..region.size by 8 { region.prefetch(at) }
      for batch in batches {
        for (hash, at) in batch.region(number) {
          edit slot = region[probe(region, hash, _ => true)]
          if slot == 0 {
            slot = slot_of(hash, key(at))
          } else {
            seen.push(Repeat { at, first: key_of(slot) })
          }
        }
      }

      seen
    })
    .flatten()

  // So far only hashes were compared. The words are read in the text's order, which is much
  // quicker.
  parallel.sort_by_int(edit repeats, repeat => repeat.at)
  are_true = parallel.filled_by(repeats.size, i => {
    if repeats.get(i + 8) is some(later) { prefetch(key(later.at)) }
    is_same(repeats[i].first, key(repeats[i].at))
  })

  var count = 0
  for i, is_true in are_true {
    Repeat { at, first } = repeats[i]
    repeats[count] = Repeat {
      at,
      first: if is_true {
        first
      } else {
        @add(hashes[at], key(at), other => is_same(other, key(at))) else continue
      },
    }

    count += 1
  }

  repeats.truncate(count)
  repeats
}

// Adds a key, or returns the one that has its wording already.
inline fn Symbols.add(edit self, hash: u32, key: Size, has_wording: fn(Size) -> Bool) -> Size? {
  edit slot = @slots[@starts[region_of(hash)] + probe(@region(hash), hash, has_wording)]
  if slot != 0 { return key_of(slot) }
  slot = slot_of(hash, key)
  none
}

// A fifth of each region always stays empty, so every search ends soon.
fn Symbols.make_room(edit self, batches: [Batch]) {
  var has_room = true
  for region in 0..regions {
    @loads[region] += batches.sum(batch => batch.region(region).size)
    has_room &= 5 * @loads[region] <= 4 * (@starts[region + 1] - @starts[region])
  }

  if has_room { return }
  var starts: List<Int> = [0]
  for region, load in @loads { starts.push(starts[region] + load + load / 2 + 1) }
  var slots = List.filled(starts[regions], u64(0))
  parallel.parts(edit slots, starts, (number, edit region) => {
    region.fill(0)  // A fresh page that's read before it's written is mapped twice.
    for slot in @slots[@starts[number]..@starts[number + 1]] {
      if slot != 0 { region[probe(region, u32(slot >> 32), _ => false)] = slot }
    }
  })

  (@slots, @starts) = (slots, starts)
}
