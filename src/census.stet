// Counts the sentences of both revisions in one table, and finds the anchors.
//
// The table is laid out as an ordered map is. Its slots lead from a wording to an id, which is the
// position of the first old sentence that has it. The counts and the new position are kept by id,
// so going through a revision goes through them nearly in order.
part proofs/census

import parallel
import ./revision { Revision }
import ./stretch { Stretch, keep_firsts }
import ./symbols { Keys, Symbols }
import ./wording { hash_of, wording_of }

// Stands for no position. It's also the id of a stranger: a new sentence that the old revision
// lacks.
pub const nowhere: u32 = 0xffff_ffff

// Tests of collisions force every hash to be the same.
pub data Hashing { forced: u32? = none }

pub spec fn Hashing.of_wording(self, words: [u8]) -> u32 { @forced else hash_of(words) }

pub inline fn Hashing.of(self, sentence: [u8]) -> u32 {
  claim result == @of_wording(wording_of(sentence))

  @forced else wording.hash(sentence)
}

type Count = u8 where it <= 2  // 2 is for any more than one.
data Counts { in_old: Count = 0, in_new: Count = 0 }

// An old sentence and a new one have the same id exactly when they have the same wording. `olds`
// and `news` are the wordings that were counted.
pub type Census {
  pub readonly symbols: Symbols,
  pub readonly hashing: Hashing,
  pub readonly old_ids: List<u32>,
  pub readonly new_ids: List<u32> = [],
  counts: List<Counts>,
  new_positions: List<u32> = [],
  is_repeated_stranger: List<Bool> = [],
  old_hashes: ProofOnly<List<u32>>,
  pub readonly olds: ProofOnly<List<List<u8>>>,
  pub readonly news: ProofOnly<List<List<u8>>> = proof_only([]),
}

// Whether no other sentence of a revision has the wording of this one.
pub spec fn is_unique(wordings: [List<u8>], at: Int) -> Bool {
  0 <= at < wordings.size
    and every other, words in wordings { other == at or words != wordings[at] }
}

// Whether two sentences have the same wording, and it occurs just once in each revision.
pub spec fn are_anchors(olds: [List<u8>], old_at: Int, news: [List<u8>], new_at: Int) -> Bool {
  is_unique(olds, old_at) and is_unique(news, new_at) and olds[old_at] == news[new_at]
}

// Counts the old revision, given the hash of each sentence. Equal hashes aren't trusted: the words
// are compared.
pub fn Census.new(before: Revision, hashes: [u32], hashing: Hashing) -> Census {
  require hashes.size <= nowhere
  proved require hashes == before.wordings().map(words => hashing.of_wording(words))
  claim result.is_of(before)

  spec olds = before.wordings()
  prove every at, words in olds { words == before.wording(at) }
  var symbols = Symbols()
  repeats = symbols.add_all(hashes, Keys { revision: before })
  var old_ids = parallel.filled_by(hashes.size, at => u32(at))
  var counts = List.filled(hashes.size + 1, Counts { in_old: 1 })
  for i, repeat in repeats {
    invariant every at, id in old_ids {
      id < olds.size and olds[id] == olds[at] and (id == at or symbols.has(hashes, id))
    }

    invariant every k in 0..i {
      symbols.has(hashes, old_ids[repeats[k].at]) and counts[repeats[k].first].in_old == 2
    }

    invariant every at, each in counts {
      each.in_new == 0 and (each.in_old == 1 or not is_unique(olds, at))
    }

    old_ids[repeat.at] = u32(repeat.first)
    counts[repeat.first].in_old = 2
  }

  prove every id in old_ids { symbols.has(hashes, id) }
  prove every at, id in old_ids { symbols.has(hashes, at) == (id == at) }
  prove every at, id in old_ids { id == at or counts[id].in_old == 2 }
  prove every a, first in olds {
    every b, second in olds { first != second or old_ids[a] == old_ids[b] }
  }

  Census {
    symbols,
    hashing,
    old_ids,
    counts,
    old_hashes: proof_only(hashes),
    olds: proof_only(olds),
  }
}

// Returns the id of a sentence, if the old revision has its wording.
pub inline fn Census.find(self, before: Revision, sentence: [u8], hash: u32) -> Size? {
  proved require @is_of(before) and hash == @hashing.of_wording(wording_of(sentence))
  claim (result else nowhere) == @id_of(wording_of(sentence))

  prove every at, words in @olds { words == before.wording(at) }
  found = @symbols.find(hash, Keys { revision: before }, sentence, @old_hashes)
  prove found is not none or every id in @old_ids { @olds[id] != wording_of(sentence) }
  found
}

// Returns the id of an old sentence.
pub inline fn Census.id_at(self, before: Revision, at: Int) -> u32 {
  proved require @is_of(before)
  claim result == @id_of(before.wording(at))

  @old_ids[at]
}

// The id of each new sentence, and the position and the hash of each stranger.
pub data Arrivals { ids: List<u32> = [], strangers: List<u32> = [], hashes: List<u32> = [] }

// Counts the new revision.
pub fn Census.add_new(edit self, before: Revision, after: Revision, take arrivals: Arrivals) {
  require arrivals.ids.size <= nowhere
  proved require @is_of(before) and arrivals.ids == after.wordings().map(words => @id_of(words))
  claim @is_for(before, after)

  spec news = after.wordings()
  Arrivals { ids, strangers, hashes } = take arrivals
  prove every at, id in ids {
    if id == nowhere {
      not @olds.has(news[at])
    } else {
      @old_ids.get(id) == id and @olds[id] == news[at]
    }
  }

  old_count = before.count()
  var symbols = replace(edit @symbols, Symbols())
  (repeats, new_positions) = parallel.both_complete(
    () => symbols.add_all(hashes, Keys {
      revision: after,
      first: old_count,
      positions: strangers[..],
    }),
    () => count_new(ids, edit @counts),
  )

  @is_repeated_stranger = repeated_among(ids.size, strangers, repeats, old_count)
  (@new_ids, @new_positions, @news) = (ids, new_positions, proof_only(news))
}

fn repeated_among(
  count: Size,
  strangers: [u32],
  repeats: [symbols.Repeat],
  first_key: Size,
) -> List<Bool> {
  var is_repeated = List.filled(count, false)
  for repeat in repeats {
    is_repeated[strangers[repeat.at]] = true
    is_repeated[strangers[repeat.first - first_key]] = true
  }

  is_repeated
}

// Returns a position for each id. Strangers go in the spare last row, which saves a branch.
fn count_new(ids: [u32], edit counts: [Counts]) -> List<u32> {
  proved require every each in counts { each.in_new == 0 }
  claim result.size == counts.size
    and every id, each in counts { each.in_old == (old counts)[id].in_old }
  claim every id in 0..counts.size - 1 { is_tally(counts[id].in_new, result[id], ids, id) }

  var positions = List.filled(counts.size, u32(0))
  for at, id in ids {
    // Each row but the spare one is right for the ids so far.
    invariant every k in 0..counts.size - 1 {
      is_tally(counts[k].in_new, positions[k], ids[..at], k)
    }

    row = min(Int(id), counts.size - 1)
    counts[row].in_new = min(counts[row].in_new + 1, 2)
    positions[row] = u32(at)
  }

  positions
}

pub inline fn Census.is_same(self, old_at: Int, new_at: Int) -> Bool {
  @old_ids[old_at] == @new_ids[new_at]
}

// These return whether the two revisions together have more than one sentence with this wording.
pub fn Census.is_old_repeated(self, at: Int) -> Bool {
  counts = @counts[@old_ids[at]]
  counts.in_old + counts.in_new > 1
}

pub fn Census.is_new_repeated(self, at: Int) -> Bool {
  @new_ids[at] != nowhere or @is_repeated_stranger[at]
}

// Returns whether either revision has more than one sentence with an old sentence's wording.
pub inline fn Census.is_old_boilerplate(self, at: Int) -> Bool {
  counts = @counts[@old_ids[at]]
  counts.in_old > 1 or counts.in_new > 1
}

pub inline fn Census.is_in_both(self, id: u32) -> Bool { id != nowhere and @counts[id].in_new > 0 }

pub inline fn Census.is_once_in_each(self, id: u32) -> Bool {
  id != nowhere and @counts[id] == Counts { in_old: 1, in_new: 1 }
}

// Returns for each old sentence, and then for each new one, its position in the other revision if
// it's an anchor, or else `nowhere`. Call it once, before `join`.
pub fn Census.take_anchors(edit self) -> (List<u32>, List<u32>) {
  spec olds = old @olds
  spec news = old @news
  proved require @is_complete()
  claim result.0.size == olds.size and result.1.size == news.size

  // Boilerplate is never an anchor.
  claim every old_at, new_at in result.0 {
    new_at == nowhere or are_anchors(olds, old_at, news, new_at)
  }

  claim every new_at, old_at in result.1 {
    old_at == nowhere or are_anchors(olds, old_at, news, new_at)
  }

  // Every sentence that occurs once in each revision is one.
  claim every old_at in 0..olds.size {
    every new_at in 0..news.size {
      if are_anchors(olds, old_at, news, new_at) {
        result.0[old_at] == new_at and result.1[new_at] == old_at
      }
    }
  }

  spec positions = @new_positions
  var new_of = @new_positions.take()
  new_of.truncate(@old_ids.size)
  counts = @counts[..]
  new_of.parallel_chunks(1 << 16, (first, edit chunk) => {
    for i, edit partner in chunk { partner = if_anchor(counts[first + i], partner) }
  })

  prove new_of.size == olds.size and every at, partner in new_of {
    partner == if is_anchor(counts[at]) { positions[at] } else { nowhere }
  }

  old_of = parallel.map(@new_ids, id => if_anchor(counts[min(Int(id), counts.size - 1)], id))

  (new_of, old_of)
}

spec fn is_anchor(counts: Counts) -> Bool { counts.in_old == 1 and counts.in_new == 1 }

// Returns the partner if the wording is unique to both revisions, and otherwise `nowhere`, with no
// branch.
inline fn if_anchor(counts: Counts, partner: u32) -> u32 {
  claim result == if is_anchor(counts) { partner } else { nowhere }

  partner | (u32((counts.in_old == 1) & (counts.in_new == 1)) -% 1)
}

// Makes olds[i] and news[i] one sentence each. They all get the spare row's id, so that none passes
// for its first piece. Nothing is counted again, since that could turn boilerplate into an anchor.
pub fn Census.join(edit self, olds: [Stretch], news: [Stretch]) {
  spare = u32(@counts.size - 1)
  @counts[spare] = Counts { in_old: 1, in_new: 1 }  // A stretch isn't boilerplate.
  for i in 0..olds.size {
    (@old_ids[olds[i].start], @new_ids[news[i].start]) = (spare, spare)
  }

  keep_firsts(edit @old_ids, olds.sorted_by(stretch => stretch.start))
  keep_firsts(edit @new_ids, news)
  keep_firsts(edit @is_repeated_stranger, news)
}

// Makes a pair count as the same or as different from now on, whatever their wordings.
pub fn Census.overrule(edit self, old_at: Int, new_at: Int, is_same: Bool) {
  @new_ids[new_at] = if is_same { @old_ids[old_at] } else { nowhere }
}
