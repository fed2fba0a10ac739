// Gives boilerplate back to the passage that carried it.
import ./census { Census }
import ./matching { Matching }
import ./revision { Revision }

const window = 16

// `is_changed` says which sentences have words that the other revision lacks.
data Side { ids: List<Size>, is_changed: List<Bool> }

fn Side.new(census: Census, revision: Revision, ids: [Size]) -> Side {
  Side {
    ids: copy ids,
    is_changed: List.filled_by(
      ids.size,
      at => not census.is_in_both(ids[at]) and not revision.sentence(at).trim().is_empty(),
    ),
  }
}

fn Side.is_stray(self, run: [Int]) -> Bool { not run.any(at => @is_changed[at]) }

// Returns the positions in each run of free sentences, in the order that a match spreads to them.
fn free_runs(partners: [u32?], step: Int) -> List<List<Int>> {
  List
    .filled_by(partners.size, at => Int(at))
    .chunks_by(at => partners[at] is none)
    .filter(run => partners[run[0]] is none)
    .map(run => if step > 0 { copy run } else { run.reversed() })
}

fn sides(census: Census, before: Revision, after: Revision) -> (Side, Side) {
  (Side(census, before, census.old_ids), Side(census, after, census.new_ids))
}

pub fn settle_strays(edit matching: Matching, census: Census, before: Revision, after: Revision) {
  (olds, news) = sides(census, before, after)
  spares = free_runs(matching.new_of, 1).filter(run => olds.is_stray(run)).flatten()
  strays = free_runs(matching.old_of, -1).filter(run => news.is_stray(run))
  settle(edit matching, Pass { olds, news, step: -1, reach: 1, spares }, strays, [])
}

pub fn settle_rest(edit matching: Matching, census: Census, before: Revision, after: Revision) {
  var (olds, news) = sides(census, before, after)
  for step in [-1, -1, 1, 1] {
    (runs, spares) = (free_runs(matching.old_of, step), free_runs(matching.new_of, 1).flatten())
    edges = runs.filter(run => not news.is_stray(run)).flatten().flat_map(at => [at - 1, at + 1])
    settle(edit matching, Pass { olds, news, step, reach: window, spares }, runs, edges)
    matching.swap_sides()
    swap(edit olds, edit news)
  }
}

// `spares` are the free old sentences at which a chain may end.
data Pass { olds: Side, news: Side, step: Int, reach: Int, spares: List<Int> }

fn settle(edit matching: Matching, pass: Pass, runs: [List<Int>], take edges: List<Int>) {
  was = copy matching
  for run in reverse runs { take_over(edit matching, pass, was, run[0]) }

  for run in runs {
    for start in run {
      // Each sentence after the first lost its partner to the one before it.
      var chain: List<Int> = [start], is_dead_end = true
      while matching.old_of[chain[chain.size - 1]] is some(old_at) {
        loser = was.new_of[old_at] else {
          is_dead_end = false
          break
        }

        chain.push(loser)
      }

      if not is_dead_end { continue }
      if pass.news.is_stray(run) and chain[1..].find_where(at => edges.has(at)) is some(index) {
        chain.remove_range(0, index + 1)
        edges.extend([chain[0] - 1, chain[0] + 1])
      }

      for new_at in reverse chain[1..] {
        old_at = was.old_of[new_at] else panic("a loser had a partner")
        matching.unpair(old_at)
        matching.pair(old_at, new_at)
      }
    }
  }
}

// Goes on from a free run's first sentence, and then from each sentence that loses its partner.
fn take_over(edit matching: Matching, pass: Pass, was: Matching, start: Int) {
  step = pass.step
  (old_at, new_at) = next_match(matching, pass, was, start) else return
  loser = matching.new_of[old_at]
  if loser is not none { matching.unpair(old_at) }
  var first = Int(loser else 0)
  for _ in 1..pass.reach {
    if matching.is_new_free(first - step) { first -= step }
  }

  matching.pair(old_at, new_at)
  take_over(edit matching, pass, was, new_at + step)
  if loser is not none { take_over(edit matching, pass, was, first) }
}

fn next_match(matching: Matching, pass: Pass, was: Matching, start: Int) -> (Int, Int)? {
  Pass { olds, news, step, reach, spares } = pass
  if not matching.is_new_free(start) { return none }
  old_start = if 0 <= start - step < news.ids.size {
    Int(try matching.old_of[start - step]) + step
  } else if step > 0 {
    0
  } else {
    olds.ids.size - 1
  }

  for j in 0..reach {
    new_at = start + j * step
    if not matching.is_new_free(new_at) { break }
    for i in 0..reach {
      old_at = old_start + i * step
      is_same = (olds.ids.get(old_at) else break) == news.ids[new_at]
      owner = matching.new_of[old_at] else {
        if is_same and spares.has(old_at) { return (old_at, new_at) }
        continue
      }

      is_first_owner = was.new_of[old_at] == owner
      if is_same and is_first_owner and news.ids[owner] == news.ids[new_at] {
        return (old_at, new_at)
      }

      break
    }
  }

  none
}
