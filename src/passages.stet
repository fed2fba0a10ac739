// Groups matched sentences into passages, and decides which of those moved.
import parallel
import ./census { Census, nowhere }
import ./jobs { sentences_per_job }
import ./matching { Matching }

// Sentences that follow one another in both revisions, with the same wording, or one edited
// sentence.
pub data Passage {
  old_at: u32,
  new_at: u32,
  count: u32,
  is_edited: Bool = false,
  stays: Bool = false,
  is_in_doubt: Bool = false,  // It has traded, or both neighbors say that it's really a look-alike.
}

pub inline fn Passage.old_end(self) -> Int { Int(@old_at) + @count }
pub inline fn Passage.new_end(self) -> Int { Int(@new_at) + @count }

// Returns what a passage has between two positions of the new revision.
pub fn Passage.part(self, start: Int, end: Int) -> Passage {
  Passage {
    ..self,
    old_at: u32(@old_at + start - @new_at),
    new_at: u32(start),
    count: u32(end - start),
  }
}

// Returns the passages in the order of the new revision.
pub fn find(matching: Matching, census: Census) -> List<Passage> {
  origins = matching.old_of[..]
  shares = jobs.map(origins.size, (start, end) => edges_of(origins, census, start, end))

  var starts: List<Int> = [0]
  for i, edges in shares { starts.push(starts[i] + edges.passage_count) }
  var passages = List.filled(starts[shares.size], Passage { old_at: 0, new_at: 0, count: 0 })
  parallel.parts(edit passages, starts, (job, edit part) => {
    edges = shares[job].positions[..]
    var next = 0
    for i, new_at in edges {
      old_at = origins[new_at]
      if old_at == nowhere { continue }
      end = edges.get(i + 1) else first_edge(shares[job + 1..]) else u32(origins.size)
      part[next] = Passage {
        old_at,
        new_at,
        count: end - new_at,
        is_edited: not census.is_same(old_at, new_at),
      }

      next += 1
    }
  })

  passages
}

// The new sentences that don't go on with the passage before them. Those that aren't free start
// one.
data Edges { positions: List<u32>, passage_count: Size }

fn first_edge(shares: [Edges]) -> u32? {
  shares.first_where(edges => not edges.positions.is_empty())?.positions.first()
}

// This has no branch on the data.
fn edges_of(origins: [u32], census: Census, first: Size, end: Size) -> Edges {
  var positions = List.filled(sentences_per_job, u32(0)), count = 0, passage_count = 0
  if census.old_ids.is_empty() { return Edges { positions: [], passage_count } }

  var expected = if first == 0 { -1 } else { sequel(origins, census, first - 1) }
  for new_at in first..end {
    next = sequel(origins, census, new_at)
    is_edge = (next < 0) | (origins[new_at] != expected)
    positions[count] = u32(new_at)
    count += Int(is_edge)
    passage_count += Int(is_edge & (origins[new_at] != nowhere))
    expected = next
  }

  Edges { positions: copy positions[..count], passage_count }
}

// Returns the old position that would go on with a sentence's passage, or -1 if it's edited or
// free.
inline fn sequel(origins: [u32], census: Census, new_at: Int) -> Int {
  old_at = Int(origins[new_at])
  is_kept = (old_at != nowhere) & census.is_same(min(old_at, census.old_ids.size - 1), new_at)
  (old_at + 1) | (Int(is_kept) - 1)
}

// An edit is a guess, so it counts for half a sentence. A passage that's in doubt has no say and
// never stays, even if a tie puts it in the chain, since its new numbers would go unreported.
inline fn right_to_stay(passage: Passage) -> Int {
  (2 * Int(passage.count) - Int(passage.is_edited)) * Int(not passage.is_in_doubt)
}

// Passages with nothing between them in the old revision, which stay or move together. `chain` is
// the weight of the heaviest series that's in the same order in both revisions and ends with these.
data Group { first: Size, last: Size, chain: Int, previous: u32 = 0 }

// The first group is a stand-in for none.
fn groups_of(passages: [Passage]) -> List<Group> {
  var groups: List<Group> = [Group { first: 0, last: 0, chain: 0 }], first = 0, weight = 0
  for last, passage in passages {
    weight += right_to_stay(passage)
    if passages.get(last + 1) is some(next)
        and next.old_at == passage.old_end()
        and not next.is_in_doubt
        and not passage.is_in_doubt {
      continue
    }

    groups.push(Group { first, last, chain: weight })
    (first, weight) = (last + 1, 0)
  }

  groups
}

// When a sentence passes a section, either could be said to have moved. This leaves the heaviest
// chain in place. A Fenwick tree gives the best chain that ends before each passage. Its shape
// settles ties, so it has a place for every passage and not only for every group.
pub fn decide_moves(edit passages: [Passage]) {
  var groups = groups_of(passages)
  var in_old_order =
    List.filled_by(groups.size - 1, i => (passages[groups[i + 1].first].old_at, u32(i + 1)))
  in_old_order.sort_by_int(entry => entry.0)

  var tree = List.filled(passages.size, u32(0))
  for (_, group) in in_old_order {
    best = heaviest_before(tree, groups, groups[group].first)
    groups[group].previous = best
    groups[group].chain += groups[best].chain
    var node = Int(groups[group].last)
    while node < tree.size {
      if groups[group].chain > groups[tree[node]].chain { tree[node] = group }
      node |= node + 1
    }
  }

  var kept = heaviest_before(tree, groups, tree.size)
  while kept != 0 {
    for edit passage in passages[groups[kept].first..groups[kept].last + 1] {
      passage.stays = not passage.is_in_doubt
    }

    kept = groups[kept].previous
  }
}

fn heaviest_before(tree: [u32], groups: [Group], end: Int) -> u32 {
  var best: u32 = 0, rest = end
  while rest > 0 {
    if groups[tree[rest - 1]].chain > groups[best].chain { best = tree[rest - 1] }
    rest &= rest - 1
  }

  best
}

test "as few sentences move as possible, and the rest keep their order" (sizes: List<(u8, u8)>) {
  var passages = List.filled_by(sizes.size, i => Passage {
    old_at: 0,
    new_at: u32(i),
    count: u32(sizes[i].1) + 1,
  })

  var old_at: u32 = 0
  for i in sizes.sorted_indexes((a, b) => a.0 < b.0) {
    passages[i].old_at = old_at
    old_at += passages[i].count
  }

  // The plain way: the heaviest chain that ends at each passage.
  var heaviest = List<Int>()
  for i, passage in passages {
    var best = 0
    for j in 0..i {
      if passages[j].old_at < passage.old_at { best = max(best, heaviest[j]) }
    }

    heaviest.push(best + passage.count)
  }

  decide_moves(edit passages)
  kept = passages.filter(passage => passage.stays)
  expect kept.map(passage => passage.old_at).is_sorted()
  expect kept.sum(passage => Int(passage.count)) == (heaviest.max() else 0)
}
