// Catches a changed number that passes for a move.
//
// If pump A's "The limit is 5 mg." becomes "The limit is 10 mg.", and pump B's goes the other way,
// then both sentences are anchors, and seem just to have changed places. What gives this away is
// that each now stands where the same words stood with another number.
import ./alike
import ./jobs
import ./passages { Passage }
import ./revision { Revision }
import ./stretch { Stretch }
import ./terms { Reader }
import ./wording

const passages_per_job = 2048

// The old sentences whose place `successors` took. Those may not reach the first `head` bytes of
// their words, or the last `tail`.
pub data LookAlike { sentences: Stretch, successors: Stretch, head: Size = 0, tail: Size = 0 }

pub fn one_for_one(old_at: Size, new_at: Size) -> LookAlike {
  LookAlike {
    sentences: Stretch { start: old_at, end: old_at + 1 },
    successors: Stretch { start: new_at, end: new_at + 1 },
  }
}

// Returns whether this puts the same sentence in the same one's place as `single` does.
fn LookAlike.includes(self, single: LookAlike) -> Bool {
  @sentences.count() == @successors.count()
    and single.sentences.start - @sentences.start == single.successors.start - @successors.start
}

// Returns what was displaced of each sentence.
pub fn LookAlike.pieces(self, before: Revision) -> List<[u8]> {
  Stretch { start, end } = @sentences
  List.filled_by(end - start, i => {
    words = before.sentence(start + i).trim()
    words[
      (if i == 0 { @head } else { 0 })..words.size - (if start + i + 1 == end { @tail } else { 0 })
    ]
  })
}

// Finds each passage that took the place of a look-alike, and marks those that can't be said to
// have stayed. Returns the look-alikes by their passages' indexes, with those that are known to
// have been `traded`.
pub fn mark(
  edit found: [Passage],
  traded: Map<Int, LookAlike>,
  before: Revision,
  after: Revision,
) -> Map<Int, LookAlike> {
  direct = beside_neighbors(found, before, after)
  var displaced = with_followers(direct, found, before, after)
  mark_doubts(edit found, displaced, traded, before)
  add_trades(edit displaced, traded)
  displaced
}

// Returns each passage's index and look-alike, if that stood next to either of its new neighbors.
fn beside_neighbors(found: [Passage], before: Revision, after: Revision) -> List<(Int, LookAlike)> {
  jobs.gather<(Int, LookAlike)>(found.size, (edit direct, index) => {
    (passage, (start, end)) = (found[index], place_between_neighbors(found, index, before))
    if (start == passage.old_at) & (end == passage.old_end()) { return }
    other = look_alike(passage, start, 1, before, after)
      else look_alike(passage, end, -1, before, after)
      else return
    direct.push((index, other))
  }, per_job: passages_per_job)
}

// Adds each passage whose look-alike stood right after the one that its neighbor displaced.
fn with_followers(
  direct: [(Int, LookAlike)],
  found: [Passage],
  before: Revision,
  after: Revision,
) -> Map<Int, LookAlike> {
  var displaced = Map.of_pairs(direct)
  for (first, other) in direct {
    var index = first + 1, edge = other.sentences.end
    while index < found.size and not displaced.has(index) {
      next = look_alike(found[index], edge, 1, before, after) else break
      displaced[index] = next
      (index, edge) = (index + 1, next.sentences.end)
    }
  }

  displaced
}

// A passage is in doubt if it has traded, or if its look-alike was all that stood between its two
// neighbors and neither of those has traded.
fn mark_doubts(
  edit found: [Passage],
  displaced: Map<Int, LookAlike>,
  traded: Map<Int, LookAlike>,
  before: Revision,
) {
  for index, other in displaced {
    (start, end) = place_between_neighbors(found, index, before)
    found[index].is_in_doubt = other.sentences.count() == end - start
      and not (traded.has(index - 1) or traded.has(index + 1))
  }

  for index, _ in traded { found[index].is_in_doubt = true }
}

// The neighbors may say more than a trade does, if its boilerplate has other numbers too.
fn add_trades(edit displaced: Map<Int, LookAlike>, traded: Map<Int, LookAlike>) {
  for index, other in traded {
    if not (displaced.get(index) is some(wider) and wider.includes(other)) {
      displaced[index] = other
    }
  }
}

// Returns where the previous passage ends in the old revision, and where the next one starts.
inline fn place_between_neighbors(found: [Passage], index: Int, before: Revision) -> (Int, Int) {
  start = if index == 0 { 0 } else { found[index - 1].old_end() }
  (start, if index + 1 == found.size { before.count() } else { Int(found[index + 1].old_at) })
}

// Returns the old sentences that read like the passage. They start at `edge` if `step` is 1, and
// end there if it's -1.
fn look_alike(
  passage: Passage,
  edge: Int,
  step: Int,
  before: Revision,
  after: Revision,
) -> LookAlike? {
  own_edge = if step > 0 { Int(passage.old_at) } else { passage.old_end() }
  if edge == own_edge or is_reworded(passage, before, after) { return none }

  successors = Stretch { start: passage.new_at, end: passage.new_end() }
  var olds = if step > 0 { Reader(before, edge, before.count()) } else { Reader(before, edge, 0) }
  news = if step > 0 {
    Reader(after, successors.start, successors.end)
  } else {
    Reader(after, successors.end, successors.start)
  }

  if not alike.read_on(edit olds, news) { return none }
  (reached, unread) = (olds.cursor.reached, olds.cursor.rest.size)
  (head, tail) = if step > 0 { (0, unread) } else { (unread, 0) }
  sentences = Stretch { start: min(edge, reached), end: max(edge, reached) }
  LookAlike { sentences, successors, head, tail }
}

// With `--clauses` bare copies stand in for the revisions, so an edit that only changed a reference
// has the same words in both. It may have taken a look-alike's place as any move may.
fn is_reworded(passage: Passage, before: Revision, after: Revision) -> Bool {
  passage.is_edited
    and not wording.is_same(before.sentence(passage.old_at), after.sentence(passage.new_at))
}
