// The slots of Heckel's symbol table: one flat list, searched by linear probing.
//
// A slot holds a key, which is the number of the first sentence that had some wording. The top bits
// of a hash choose a region of the list, so that cores can fill it at the same time.
import parallel

const regions = 4

// A slot has 31 bits of the hash, and then its key plus one. An empty one is 0.
const key_bits = 33
const key_mask: u64 = (1 << key_bits) - 1

// Region r is slots[starts[r]..starts[r + 1]], and at most loads[r] of those are in use.
pub type Symbols { slots: List<u64>, starts: List<Int>, loads: [Size; regions] }

// The key at hashes[at] had the same wording as an earlier one.
pub data Repeat { at: u32, first: Size }

pub fn Symbols.new() -> Symbols {
  Symbols {
    slots: List.filled(regions, u64(0)),
    starts: List.filled_by(regions + 1, region => region),
    loads: [0; regions],
  }
}

inline fn region_of(hash: u32) -> Int { Int(hash >> 30) }
inline fn home(hash: u32, size: Size) -> Int { Int((u64(hash >> 1) <<% 35).mul_high(u64(size))) }
inline fn slot_of(hash: u32, key: Size) -> u64 { (u64(hash >> 1) << key_bits) | u64(key + 1) }
inline fn key_of(slot: u64) -> Size { Size((slot & key_mask) - 1) }

inline fn Symbols.region(self, hash: u32) -> [u64] {
  @slots[@starts[region_of(hash)]..@starts[region_of(hash) + 1]]
}

// Returns the index of a wording's slot, or of the empty one where it belongs.
inline fn probe(region: [u64], hash: u32, has_wording: fn(Size) -> Bool) -> Int {
  var index = home(hash, region.size)
  loop {
    slot = region[index]
    if slot == 0 or (slot >> key_bits == u64(hash >> 1) and has_wording(key_of(slot))) {
      return index
    }

    index = if index + 1 == region.size { 0 } else { index + 1 }
  }
}

pub inline fn Symbols.prefetch(self, hash: u32) {
  region = @region(hash)
  region.prefetch(home(hash, region.size))
}

// Returns a wording's key. `has_wording` is only asked about keys with the right hash.
pub inline fn Symbols.find(self, hash: u32, has_wording: fn(Size) -> Bool) -> Size? {
  region = @region(hash)
  slot = region[probe(region, hash, has_wording)]
  if slot == 0 { none } else { key_of(slot) }
}

// The table is far larger than the cache, so slots are fetched this many keys ahead.
const lookahead = 24

// Adds key(i) for each hashes[i], unless its wording is there already. Returns those that were.
pub inline fn Symbols.add_all(
  edit self,
  hashes: [u32],
  key: pure fn(Size) -> Size,
  is_same: pure fn(Size, Size) -> Bool,
) -> List<List<Repeat>> {
  @make_room(hashes)
  parallel.map_parts(edit @slots, @starts, (number, edit region) => {
    var repeats = List<Repeat>(), batch = [u32(0); 4096]
    for start in 0..hashes.size by batch.size {
      var count = 0
      for at in start..min(start + batch.size, hashes.size) {
        batch[count] = u32(at)
        count += Int(region_of(hashes[at]) == number)
      }

      mine = batch[..count]
      for at in mine.first_items(lookahead) { region.prefetch(home(hashes[at], region.size)) }
      for i, at in mine {
        if mine.get(i + lookahead) is some(later) {
          region.prefetch(home(hashes[later], region.size))
        }

        edit slot = region[probe(region, hashes[at], other => is_same(other, key(at)))]
        if slot == 0 {
          slot = slot_of(hashes[at], key(at))
        } else {
          repeats.push(Repeat { at, first: key_of(slot) })
        }
      }
    }

    repeats
  })
}

// A fifth of each region always stays empty, so every search ends soon.
fn Symbols.make_room(edit self, hashes: [u32]) {
  counts = parallel.filled_by(regions, region => count_in(hashes, u32(region)))
  var has_room = true
  for region, count in counts {
    @loads[region] += count
    has_room &= 5 * @loads[region] <= 4 * (@starts[region + 1] - @starts[region])
  }

  if has_room { return }
  var starts: List<Int> = [0]
  for region, load in @loads { starts.push(starts[region] + load + load / 2 + 1) }
  var slots = List.filled(starts[regions], u64(0))
  parallel.parts(edit slots, starts, (number, edit region) => {
    for slot in @slots[@starts[number]..@starts[number + 1]] {
      if slot != 0 { region[probe(region, u32(slot >> 32), _ => false)] = slot }
    }
  })

  (@slots, @starts) = (slots, starts)
}

simd fn count_in(hashes: [u32], region: u32) -> Size { hashes.count(hash => hash >> 30 == region) }
