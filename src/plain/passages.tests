// Groups matched sentences into passages, and decides which of those moved.
import ./census { Census }
import ./look_alikes { LookAlike }
import ./matching { Matching }

// Sentences that follow one another in both revisions, with the same wording, or one edited
// sentence.
pub data Passage {
  old_at: Size,
  new_at: Size,
  count: Size,
  is_edited: Bool = false,
  is_reworded: Bool = false,  // The edit is to more than a reference.
  is_moved: Bool = true,
  displaced: LookAlike? = none,  // The look-alike in the old revision whose place this took.
  is_in_doubt: Bool = false,     // Both of its neighbors say that it's really that look-alike.
  trade: (Size, Size)? = none,   // The old sentence that was displaced in a trade, and the new one.
}

pub fn Passage.old_end(self) -> Int { @old_at + @count }
pub fn Passage.new_end(self) -> Int { @new_at + @count }

fn Passage.continues_at(self, old_at: Int, new_at: Int) -> Bool {
  not @is_edited and @old_end() == old_at and @new_end() == new_at
}

// Returns the passages in the order of the new revision.
pub fn find(matching: Matching, census: Census, is_kept: fn(Size, Size) -> Bool) -> List<Passage> {
  var passages = List<Passage>()
  for new_at, origin in matching.old_of {
    old_at = Int(origin else continue)
    is_edited = not is_kept(old_at, new_at)
    is_reworded = is_edited and not census.is_same(old_at, new_at)
    if not is_edited and passages.last() is some(last) and last.continues_at(old_at, new_at) {
      passages[passages.size - 1].count += 1
    } else {
      passages.push(Passage { old_at, new_at, count: 1, is_edited, is_reworded })
    }
  }

  passages
}

pub fn decide_moves(edit passages: [Passage]) { keep_heaviest_chain(edit passages, right_to_stay) }

// An edit is a guess, so it counts for half a sentence. A passage that's in doubt has no say and
// never stays, even if a tie puts it in the chain, since its new numbers would go unreported.
fn right_to_stay(passage: Passage) -> Int {
  if passage.is_in_doubt { 0 } else if passage.is_edited { 1 } else { 2 * passage.count }
}

// A series of passages that are in the same order in both revisions.
data Chain { weight: Int = 0, last: Size? = none }

// When a sentence passes a section, either could be said to have moved. This leaves the heaviest
// chain in place. A Fenwick tree gives the best chain that ends before each passage.
fn keep_heaviest_chain(edit passages: [Passage], weight: fn(Passage) -> Int) {
  var in_old_order = List.filled_by(passages.size, index => (passages[index].old_at, index))
  in_old_order.sort_by_int(entry => entry.0)

  var tree = List.filled(passages.size, Chain {})
  var previous: List<Size?> = List.filled(passages.size, none)
  for (_, index) in in_old_order {
    best = heaviest_before(tree, index)
    previous[index] = best.last
    chain = Chain { weight: best.weight + weight(passages[index]), last: index }
    var node = Int(index)
    while node < tree.size {
      if chain.weight > tree[node].weight { tree[node] = chain }
      node |= node + 1
    }
  }

  var kept = heaviest_before(tree, tree.size).last
  while kept is some(index) {
    passages[index].is_moved = passages[index].is_in_doubt
    kept = previous[index]
  }
}

fn heaviest_before(tree: [Chain], end: Int) -> Chain {
  var best = Chain {}, rest = end
  while rest > 0 {
    if tree[rest - 1].weight > best.weight { best = tree[rest - 1] }
    rest &= rest - 1
  }

  best
}
