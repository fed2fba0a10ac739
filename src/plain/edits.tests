// Pairs up the sentences that Heckel's method leaves over, where one is likely an edit of the
// other.
import ./census { Census }
import ./clues
import ./likeness { Bag }
import ./matching { Frontier, Matching }
import ./revision { Revision }

// How far an edit is looked for from a match, in sentences. A fixed limit keeps the time linear.
const window = 16

// With no neighbor to vouch for it, a pair has to be more alike than usual.
const distant_threshold = 60

// The bags of one revision's leftover sentences. `ranks` has each one's index in `bags`.
type Leftovers { bags: List<Bag>, ranks: List<u32> }

fn Leftovers.new(revision: Revision, partners: [u32?]) -> Leftovers {
  var positions = List<Size>(), ranks = List.filled(partners.size, u32(0))
  for at, partner in partners {
    if partner is not none { continue }
    ranks[at] = u32(positions.size)
    positions.push(at)
  }

  Leftovers { bags: positions.map(at => Bag(revision.sentence(at))), ranks }
}

fn Leftovers.bag(self, at: Int) -> read Bag { @bags[@ranks[at]] }

type Scorer { census: read Census, olds: Leftovers, news: Leftovers }

// What a pair is worth, or 0 if it isn't alike. One close pair outweighs several doubtful ones.
fn Scorer.gain(self, old_at: Int, new_at: Int) -> Int {
  ids = [@census.old_ids[old_at], @census.new_ids[new_at]]
  if ids.any(id => @census.is_once_in_each(id)) { return 0 }  // It's free, so it has traded.
  if @census.is_same(old_at, new_at) { return 102 - likeness.threshold }
  percent = likeness.percent(@olds.bag(old_at), @news.bag(new_at)) else return 0
  percent + 1 - likeness.threshold
}

pub fn pair_up(edit matching: Matching, census: Census, before: Revision, after: Revision) {
  scorer = Scorer {
    census,
    olds: Leftovers(before, matching.new_of),
    news: Leftovers(after, matching.old_of),
  }

  matching.spread((edit growing, next) => align(edit growing, scorer, next))
  has_new_pairs = pair_distant(edit matching, scorer, before, after)
  if has_new_pairs {
    matching.spread((edit growing, next) => align(edit growing, scorer, next))
  }
}

// Pairs the sentences that clues point to, the most alike first. Returns whether there were any.
fn pair_distant(
  edit matching: Matching,
  scorer: Scorer,
  before: Revision,
  after: Revision,
) -> Bool {
  census = scorer.census
  suggestions = clues.suggest(
    unrepeated(before, matching.new_of, at => census.is_repeated(census.old_ids[at])),
    unrepeated(after, matching.old_of, at => census.is_repeated(census.new_ids[at])),
  )

  var pairs = suggestions.filter_map(((old_at, new_at)) => {
    percent = try likeness.percent(scorer.olds.bag(old_at), scorer.news.bag(new_at))
    if percent >= distant_threshold { (percent, old_at, new_at) } else { none }
  })

  pairs.sort_by_int(pair => -pair.0)
  for (_, old_at, new_at) in pairs {
    if matching.are_free(old_at, new_at) { matching.pair(old_at, new_at) }
  }

  not pairs.is_empty()
}

// Matches spread from a distant pair as they do from an anchor, so boilerplate can't be in one.
fn unrepeated(
  revision: Revision,
  partners: [u32?],
  is_repeated: fn(Int) -> Bool,
) -> List<clues.Leftover> {
  var leftovers = List<clues.Leftover>()
  for at, partner in partners {
    if partner is not none or is_repeated(at) { continue }
    leftovers.push(clues.Leftover { at, sentence: revision.sentence(at) })
  }

  leftovers
}

// Lines up the free sentences beyond a frontier, in order, for the greatest total gain. That also
// keeps boilerplate that's between two edits from being reported as removed and inserted.
fn align(edit matching: Matching, scorer: Scorer, start: Frontier) {
  Frontier { old_at, new_at, step } = start
  if scorer.census.is_same(old_at, new_at) and scorer.gain(old_at, new_at) > 0 {
    return matching.pair(old_at, new_at)
  }

  var rows = 0, columns = 0
  while rows < window and matching.is_old_free(old_at + rows * step) { rows += 1 }
  while columns < window and matching.is_new_free(new_at + columns * step) { columns += 1 }

  // best[i][j] is the most to be gained after passing i old sentences and j new ones.
  var best = [[u16(0); window + 1]; window + 1], gains = [[u16(0); window]; window]
  for i in reverse 0..rows {
    for j in reverse 0..columns {
      gains[i][j] = u16(scorer.gain(old_at + i * step, new_at + j * step))
      best[i][j] = max(best[i + 1][j + 1] + gains[i][j], max(best[i + 1][j], best[i][j + 1]))
    }
  }

  var row = 0, column = 0, has_paired = false
  while best[row][column] > 0 {
    // The far half may have better partners just out of sight, so it waits for the next window.
    if has_paired and max(row, column) >= window / 2 { break }

    gain = gains[row][column]
    if gain > 0 and best[row][column] == best[row + 1][column + 1] + gain {
      matching.pair(old_at + row * step, new_at + column * step)
      (row, column, has_paired) = (row + 1, column + 1, true)
      continue
    }

    // The window's edge can make it a tie, which goes to an old sentence that has a partner.
    has_partner = gains[row][column..].any(other => other > 0)
    if has_partner and best[row][column] == best[row][column + 1] { column += 1 } else { row += 1 }
  }
}
