// Counts the sentences of both revisions in one table, and finds the anchors.
//
// The table is laid out as an ordered map is. Its slots lead from a wording to an id, which is the
// position of the first old sentence that has it. The counts and the new position are kept by id,
// so going through a revision goes through them nearly in order.
import parallel
import ./revision { Revision }
import ./stretch { Stretch, keep_firsts }
import ./symbols { Symbols }
import ./wording

// Stands for no position. It's also the id of a stranger: a new sentence that the old revision
// lacks.
pub const nowhere: u32 = 0xffff_ffff

type Count = u8 where it <= 2  // 2 is for any more than one.
data Counts { in_old: Count = 0, in_new: Count = 0 }

// An old sentence and a new one have the same id exactly when they have the same wording.
pub type Census {
  pub readonly symbols: Symbols,
  pub readonly old_ids: List<u32>,
  pub readonly new_ids: List<u32> = [],
  counts: List<Counts>,
  new_positions: List<u32> = [],
  is_repeated_stranger: List<Bool> = [],
}

// Counts the old revision, given the hash of each sentence. Equal hashes aren't trusted: the words
// are compared.
pub fn Census.new(before: Revision, hashes: [u32]) -> Census {
  var symbols = Symbols()
  repeats = symbols.add_all(
    hashes,
    at => at,
    at => before.prefetch(at),
    (first, at) => wording.is_same(before.sentence(first), before.sentence(at)),
  )

  var old_ids = parallel.filled_by(hashes.size, at => u32(at))
  var counts = List.filled(hashes.size + 1, Counts { in_old: 1 })
  for repeat in repeats {
    old_ids[repeat.at] = u32(repeat.first)
    counts[repeat.first].in_old = 2
  }

  Census { symbols, old_ids, counts }
}

// The id of each new sentence, and the position and the hash of each stranger.
pub data Arrivals { ids: List<u32> = [], strangers: List<u32> = [], hashes: List<u32> = [] }

// Counts the new revision.
pub fn Census.add_new(edit self, after: Revision, take arrivals: Arrivals) {
  Arrivals { ids, strangers, hashes } = take arrivals
  old_count = @old_ids.size
  var symbols = replace(edit @symbols, Symbols())
  (repeats, new_positions) = parallel.both_complete(
    () => symbols.add_all(
      hashes,
      at => old_count + strangers[at],
      key => after.prefetch(key - old_count),
      (first, key) => first >= old_count
        and wording.is_same(after.sentence(first - old_count), after.sentence(key - old_count)),
    ),
    () => count_new(ids, edit @counts),
  )

  @is_repeated_stranger = List.filled(ids.size, false)
  for repeat in repeats {
    @is_repeated_stranger[strangers[repeat.at]] = true
    @is_repeated_stranger[repeat.first - old_count] = true
  }

  (@new_ids, @new_positions) = (ids, new_positions)
}

// Returns a position for each id. Strangers go in the spare last row, which saves a branch.
fn count_new(ids: [u32], edit counts: [Counts]) -> List<u32> {
  var positions = List.filled(counts.size, u32(0))
  for at, id in ids {
    row = min(Int(id), counts.size - 1)
    counts[row].in_new = min(counts[row].in_new + 1, 2)
    positions[row] = u32(at)
  }

  positions
}

pub inline fn Census.is_same(self, old_at: Int, new_at: Int) -> Bool {
  @old_ids[old_at] == @new_ids[new_at]
}

// These return whether the two revisions together have more than one sentence with this wording.
pub fn Census.is_old_repeated(self, at: Int) -> Bool {
  counts = @counts[@old_ids[at]]
  counts.in_old + counts.in_new > 1
}

pub fn Census.is_new_repeated(self, at: Int) -> Bool {
  @new_ids[at] != nowhere or @is_repeated_stranger[at]
}

// Returns for each old sentence, and then for each new one, its position in the other revision if
// it's an anchor, or else `nowhere`. Call it once, before `join`.
pub fn Census.take_anchors(edit self) -> (List<u32>, List<u32>) {
  var new_of = @new_positions.take()
  new_of.truncate(@old_ids.size)
  counts = @counts[..]
  new_of.parallel_chunks(1 << 16, (first, edit chunk) => {
    for i, edit partner in chunk { partner |= unless_anchor(counts[first + i]) }
  })

  old_of = parallel.map(@new_ids, id => id | unless_anchor(counts[min(Int(id), counts.size - 1)]))
  (new_of, old_of)
}

// Returns 0 if the wording is unique to both revisions, and otherwise `nowhere`, with no branch.
inline fn unless_anchor(counts: Counts) -> u32 {
  u32((counts.in_old == 1) & (counts.in_new == 1)) -% 1
}

// Makes olds[i] and news[i] one sentence each, with the same id. Nothing is counted again, since
// that could turn boilerplate into an anchor.
pub fn Census.join(edit self, olds: [Stretch], news: [Stretch]) {
  for i in 0..olds.size { @new_ids[news[i].start] = @old_ids[olds[i].start] }
  keep_firsts(edit @old_ids, olds.sorted_by(stretch => stretch.start))
  keep_firsts(edit @new_ids, news)
  keep_firsts(edit @is_repeated_stranger, news)
}
