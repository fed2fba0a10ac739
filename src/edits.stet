// Pairs up the sentences that Heckel's method leaves over, where one is likely an edit of the
// other.
import parallel
import ./census { Census }
import ./clues
import ./likeness { Bag }
import ./matching { Frontier, Match, Matching, free_positions }
import ./revision { Revision }

// How far an edit is looked for from a match, in sentences. A fixed limit keeps the time linear.
pub const window = 16

const most_gain = 102 - likeness.threshold

// With no neighbor to vouch for it, a pair has to be more alike than usual.
const distant_threshold = 60

// The bags of the sentences that were last looked at in one revision.
type Bags {
  positions: [Int; window] = [-1; window],
  bags: List<Bag> = List.filled(window, Bag("")),
}

inline fn Bags.fill(edit self, revision: Revision, at: Int) {
  if replace(edit @positions[at % window], at) != at {
    @bags[at % window].refill(revision.sentence(at))
  }
}

inline fn Bags.bag(self, at: Int) -> read Bag { @bags[at % window] }

type Aligner {
  census: read Census,
  before: read Revision,
  after: read Revision,
  matching: read Matching,
  olds: Bags = Bags {},
  news: Bags = Bags {},
  found: List<Match> = [],
}

// A free sentence that occurs once in each revision has traded, and mustn't be paired here.
inline fn Aligner.is_barred(self, at: Frontier) -> Bool {
  @census.is_once_in_each(@census.old_ids[at.old_at])
    or @census.is_once_in_each(@census.new_ids[at.new_at])
}

// What a pair is worth, or 0 if it isn't alike. One close pair outweighs several doubtful ones.
inline fn Aligner.gain(self, at: Frontier) -> Int {
  if @is_barred(at) { return 0 }
  if @census.is_same(at.old_at, at.new_at) { return most_gain }
  percent = likeness.percent(@olds.bag(at.old_at), @news.bag(at.new_at)) else return 0
  percent + 1 - likeness.threshold
}

pub fn pair_up(edit matching: Matching, census: Census, before: Revision, after: Revision) {
  pair_neighbors(edit matching, census, before, after)
  has_new_pairs = pair_distant(edit matching, census, before, after)
  if has_new_pairs { pair_neighbors(edit matching, census, before, after) }
}

fn pair_neighbors(edit matching: Matching, census: Census, before: Revision, after: Revision) {
  matching.spread((so_far, frontiers) => {
    var aligner = Aligner { census, before, after, matching: so_far }
    for i, frontier in frontiers {
      if frontiers.get(i + 4) is some(later) {
        before.prefetch(later.old_at)
        after.prefetch(later.new_at)
      }

      var next = frontier
      while so_far.are_free(next.old_at, next.new_at) { next = aligner.align(next) else break }
    }

    take aligner.found
  })
}

// Pairs each old sentence with the most alike of the new ones whose clues point to it. Returns
// whether there were any.
fn pair_distant(
  edit matching: Matching,
  census: Census,
  before: Revision,
  after: Revision,
) -> Bool {
  var suggestions = clues.suggest(
    unrepeated(before, matching.new_of, at => census.is_old_repeated(at)),
    unrepeated(after, matching.old_of, at => census.is_new_repeated(at)),
  )

  // Any number of them may point to one long sentence, which is read just once.
  suggestions.sort_by_int(pair => pair.0)
  winners =
    parallel.map(suggestions.chunks_by(pair => pair.0), rivals => most_alike(rivals, before, after))

  for winner in winners {
    if winner is some((old_at, new_at)) { matching.pair(old_at, new_at) }
  }

  winners.any(winner => winner is not none)
}

// The rivals all have the same old sentence. A tie goes to the first.
fn most_alike(rivals: [(Size, Size)], before: Revision, after: Revision) -> (Size, Size)? {
  bag = Bag(before.sentence(rivals[0].0))
  var winner: (Size, Size)? = none, best = distant_threshold - 1
  for rival in rivals {
    percent = likeness.percent(bag, Bag(after.sentence(rival.1))) else continue
    if percent > best { (winner, best) = (rival, percent) }
  }

  winner
}

// Matches spread from a distant pair as they do from an anchor, so boilerplate can't be in one.
fn unrepeated(
  revision: Revision,
  partners: [u32],
  is_repeated: fn(Int) -> Bool,
) -> List<clues.Leftover> {
  free_positions(partners).filter_map(at => {
    if is_repeated(at) { none } else { clues.Leftover { at, sentence: revision.sentence(at) } }
  })
}

// Lines up the free sentences beyond a frontier, in order, for the greatest total gain. That also
// keeps boilerplate that's between two edits from being reported as removed and inserted.
// Returns the place after the last pair, unless there's nothing more to find from there.
simd fn Aligner.align(edit self, start: Frontier) -> Frontier? {
  Frontier { old_at, new_at, step } = start
  if @census.is_same(old_at, new_at) and not @is_barred(start) { return @pair(start) }

  var rows = 1, columns = 1
  while rows < window and @matching.is_old_free(old_at + rows * step) { rows += 1 }
  while columns < window and @matching.is_new_free(new_at + columns * step) { columns += 1 }

  if rows == columns and rows <= window / 2 and @pair_in_order(start, rows) { return none }

  for i in 0..rows { @olds.fill(@before, old_at + i * step) }
  for j in 0..columns { @news.fill(@after, new_at + j * step) }

  // best[i][j] is the most to be gained after passing i old sentences and j new ones.
  var best = [[u16(0); window + 1]; window + 1], gains = [[u16(0); window]; window]
  for i in reverse 0..rows {
    for j in reverse 0..columns {
      gains[i][j] = u16(@gain(start.past(i, j)))
      best[i][j] = max(best[i + 1][j + 1] + gains[i][j], max(best[i + 1][j], best[i][j + 1]))
    }
  }

  var row = 0, column = 0, next: Frontier? = none
  while best[row][column] > 0 {
    // The far half may have better partners just out of sight, so it waits for the next window.
    if next is not none and max(row, column) >= window / 2 { break }

    gain = gains[row][column]
    if gain > 0 and best[row][column] == best[row + 1][column + 1] + gain {
      next = @pair(start.past(row, column))
      (row, column) = (row + 1, column + 1)
      continue
    }

    // The window's edge can make it a tie, which goes to an old sentence that has a partner.
    has_partner = gains[row][column..].any(other => other > 0)
    if has_partner and best[row][column] == best[row][column + 1] { column += 1 } else { row += 1 }
  }

  next
}

// Pairs each sentence with the one across from it, if a glance shows that nothing could gain more.
// Any other way would have at least one pair fewer.
inline fn Aligner.pair_in_order(edit self, start: Frontier, count: Int) -> Bool {
  var total = 0
  for i in 0..count {
    if @is_barred(start.past(i, i)) { return false }
    Frontier { old_at, new_at, .. } = start.past(i, i)
    gain = if @census.is_same(old_at, new_at) {
      most_gain
    } else {
      likeness.least_percent(@before.sentence(old_at), @after.sentence(new_at))
        + 1
        - likeness.threshold
    }

    if gain <= 0 { return false }
    total += gain
  }

  if total < (count - 1) * most_gain { return false }
  for i in 0..count { _ = @pair(start.past(i, i)) }
  true
}

inline fn Aligner.pair(edit self, at: Frontier) -> Frontier {
  @found.push(at.as_match())
  at.past(1, 1)
}
