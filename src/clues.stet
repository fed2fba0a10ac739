// Finds sentences that were both moved and edited, and so have no matched neighbor to point to
// them.
//
// This is Heckel's idea one level down. A clue is two words in a row that only one leftover
// sentence of each revision has.
import parallel
import ./likeness
import ./tally { Tally }

pub data Leftover { at: Size, sentence: [u8] }

// Returns each new sentence that has clues, with the old one that most of them point to, as
// (old, new). Keys are told apart only by their hashes, so the caller has to judge each pair.
pub fn suggest(olds: [Leftover], news: [Leftover]) -> List<(Size, Size)> {
  var suggestions = List<(Size, Size)>()
  if olds.is_empty() or news.is_empty() { return suggestions }

  (old_keys, new_keys) = (Keys(olds), Keys(news))
  var tally = Tally.new(old_keys.hashes.size)
  for i, leftover in olds {
    old_keys.find_each(
      i,
      edit tally,
      (edit counts, slot, hash) => counts.count_old(slot, hash, leftover.at),
    )
  }

  // A key that the old revision lacks can't be a clue, so it takes no room.
  for i, leftover in news {
    new_keys.find_each(i, edit tally, (edit counts, slot, hash) => {
      if not counts.slots[slot].is_empty() { counts.count_new(slot, hash, leftover.at) }
    })
  }

  // The clues are the table's slots that are unique to both.
  var votes = List<(u32, u32)>()
  for slot in tally.slots {
    if slot.is_unique_to_both() { votes.push((slot.new_at, slot.old_at)) }
  }

  votes.sort_by_int(vote => vote.1)
  votes.sort_by_int(vote => vote.0)
  for ballot in votes.chunks_by(vote => vote.0) {
    winner =
      ballot.chunks_by(vote => vote.1).max_by(same => same.size) else panic("a ballot has votes")
    suggestions.push((winner[0].1, winner[0].0))
  }

  suggestions
}

// A hash of each two words in a row. Sentence i has hashes[bounds[i]..bounds[i + 1]].
type Keys { hashes: List<u64>, bounds: List<Size> }

// A sentence's start and end count as words, so that even a short one has several keys.
fn Keys.new(leftovers: [Leftover]) -> Keys {
  batches = parallel.map(leftovers.chunks(256).list(), batch => {
    var hashes = List<u64>(), ends = List<Size>(), words = List<u32>()
    for leftover in batch {
      words.clear()
      _ = likeness.add_words(edit words, leftover.sentence)
      words.push(0)
      var previous: u32 = 0
      for word in words { hashes.push(mix(replace(edit previous, word), word)) }
      ends.push(hashes.size)
    }

    (hashes, ends)
  })

  var keys = Keys { hashes: [], bounds: [0] }
  keys.hashes.reserve_exact(batches.sum(batch => batch.0.size))
  for (hashes, ends) in take batches {
    for end in ends { keys.bounds.push(keys.hashes.size + end) }
    keys.hashes.extend(hashes)
  }

  keys
}

fn mix(first: u32, second: u32) -> u64 {
  product = ((u64(first) << 32) | u64(second)) *% 0x9e37_79b9_7f4a_7c15
  product ^ (product >> 32)
}

// Passes on the slot and the hash of each of a sentence's keys.
fn Keys.find_each(self, sentence: Size, edit tally: Tally, handle: fn(edit Tally, Size, u64)) {
  for index in @bounds[sentence]..@bounds[sentence + 1] {
    tally.prefetch(@hashes, index)
    slot = tally.find(@hashes[index])
    handle(edit tally, slot, @hashes[index])
  }
}

fn suggested(olds: [Str], news: [Str]) -> List<(Size, Size)> {
  suggest(
    List.filled_by(olds.size, at => Leftover { at, sentence: olds[at] }),
    List.filled_by(news.size, at => Leftover { at, sentence: news[at] }),
  )
}

test "the sentence with the most clues wins" {
  expect suggested(["a b x", "y c d e f z"], ["q", "a b c d e f"]) == [(1, 1)]
}

test "words that two sentences of one revision share aren't a clue" {
  expect suggested(["a b x", "a b y"], ["a b z"]).is_empty()
  expect suggested(["a b x"], ["a b y", "a b z"]).is_empty()
  expect suggested(["x a b a b y"], ["z a b w"]) == [(0, 0)]
}
