// Gives boilerplate back to the passage that carried it.
//
// Matches spread forward first, so a passage can take the "Confidential." that opens the next one.
// If those two have parted, one copy is left over in each revision. So a leftover takes the
// counterpart that its own passage points to, and the copy that loses it does the same in turn. The
// chain is kept if it ends at a leftover of the other revision, and is otherwise undone.
import ./census { Census, nowhere }
import ./edits { window }
import ./matching { Match, Matching, free_runs_where }
import ./revision { Revision }
import ./side { Side }
import ./stretch { Stretch }

// Settles the boilerplate that has no other change beside it, before any can be taken for an edit.
// Where passages were only rearranged, this leaves none over.
pub fn settle_strays(edit matching: Matching, census: Census, before: Revision, after: Revision) {
  olds = Side.old(census, before)
  news = Side.new(census, after)
  strays = free_runs_where(matching.old_of, run => news.is_stray(run))
  if strays.is_empty() { return }

  var spares = Set<Int>()
  for run in free_runs_where(matching.new_of, run => olds.is_stray(run)) {
    for at in run.start..run.end { spares.add(at) }
  }

  pass = Pass { olds, news, step: -1, reach: 1 }
  losers = pass.take_over(edit matching, strays, at => spares.has(at))
  pass.undo_dead_ends(edit matching, strays, losers, Set())
}

// Settles the rest, once the edits are paired. A chain may now pass what was inserted or removed.
// A stray's chain may also end beside that, as when a new section comes with its own boilerplate.
pub fn settle_rest(edit matching: Matching, census: Census, before: Revision, after: Revision) {
  var olds = Side.old(census, before), news = Side.new(census, after)
  for step in [-1, -1, 1, 1] {
    runs = free_runs_where(matching.old_of, _ => true)
    pass = Pass { olds, news, step, reach: window }
    losers = pass.take_over(edit matching, runs, _ => true)
    if not losers.is_empty() {
      edges = runs.filter(run => not news.is_stray(run)).flat_map(run => [run.start - 1, run.end])
      pass.undo_dead_ends(edit matching, runs, losers, Set.of(edges))
    }

    // Each way is tried from either revision.
    matching.swap_sides()
    swap(edit olds, edit news)
  }
}

// Spreads matches one way, and looks `reach` sentences beyond each.
data Pass { olds: Side, news: Side, step: Int, reach: Int }

fn Pass.is_same(self, old_at: Int, new_at: Int) -> Bool { @olds.ids[old_at] == @news.ids[new_at] }

// Returns the sentence of a run that a match spreads to first.
fn Pass.first_of(self, run: Stretch) -> Int {
  if @step > 0 { run.start } else { run.end - 1 }
}

// Follows the chains that start in these runs. Returns, for each old sentence that was taken, the
// new one that lost it, or `nowhere`. None is taken twice, which keeps the time linear.
fn Pass.take_over(
  self,
  edit matching: Matching,
  runs: [Stretch],
  is_spare: fn(Int) -> Bool,
) -> Map<u32, u32> {
  var losers = Map<u32, u32>(), starts = runs.map(run => @first_of(run))
  while starts.pop() is some(start) {
    Match { old_at, new_at } = @next_match(matching, start, at => {
      if matching.is_old_free(at) { return is_spare(at) }
      @is_same(at, matching.new_of[at]) and not losers.has(u32(at))
    }) else continue

    loser = matching.new_of[old_at]
    losers[old_at] = loser
    if loser != nowhere {
      matching.unpair(old_at)
      var first = Int(loser)
      for _ in 1..@reach {
        if matching.is_new_free(first - @step) { first -= @step }
      }

      starts.push(first)
    }

    matching.pair(old_at, new_at)
    starts.push(Int(new_at) + @step)
  }

  losers
}

// If a free run starts here, returns the nearest of its sentences that has a counterpart beyond the
// same pair. That may be matched already, but none before it is.
fn Pass.next_match(self, matching: Matching, start: Int, may_take: fn(Int) -> Bool) -> Match? {
  if not matching.is_new_free(start) or matching.is_new_free(start - @step) { return none }
  old_start = matching.old_beside(start, @step)
  for j in 0..@reach {
    new_at = start + j * @step
    if not matching.is_new_free(new_at) { break }
    for i in 0..@reach {
      old_at = old_start + i * @step
      if not (0 <= old_at < @olds.ids.size) { break }
      if @is_same(old_at, new_at) and may_take(old_at) {
        return Match { old_at: u32(old_at), new_at: u32(new_at) }
      }

      if not matching.is_old_free(old_at) { break }
    }
  }

  none
}

// Undoes each chain that still leaves a sentence free. A stray's is only undone as far as the first
// of `edges` that it passed, which are the sentences beside an insertion.
fn Pass.undo_dead_ends(
  self,
  edit matching: Matching,
  runs: [Stretch],
  losers: Map<u32, u32>,
  take edges: Set<Int>,
) {
  for run in runs {
    is_stray = @news.is_stray(run)
    for i in 0..run.count() {
      chain = dead_end(matching, @first_of(run) + i * @step, losers) else continue
      var kept = 0
      if is_stray and chain.find_where(link => edges.has(link.new_at)) is some(last) {
        edges.extend([Int(chain[last].new_at) - 1, Int(chain[last].new_at) + 1])
        kept = last + 1
      }

      for Match { old_at, new_at } in reverse chain[kept..] {
        matching.unpair(old_at)
        matching.pair(old_at, new_at)
      }
    }
  }
}

// Returns the pairs that a sentence's chain broke, or none if it ended at a free old sentence.
fn dead_end(matching: Matching, start: Int, losers: Map<u32, u32>) -> List<Match>? {
  var broken = List<Match>(), old_at = matching.old_of[start]
  while old_at != nowhere {
    new_at = losers[old_at]
    if new_at == nowhere { return none }
    broken.push(Match { old_at, new_at })
    old_at = matching.old_of[new_at]
  }

  broken
}
