// Which sentence of the old revision became which sentence of the new one.
import masks
import parallel
import ./census { Census, nowhere }
import ./jobs { sentences_per_job }
import ./stretch { Stretch, keep_firsts }

// A free sentence has `nowhere` for its partner.
pub type Matching { pub readonly new_of: List<u32>, pub readonly old_of: List<u32> }

// A place in both revisions, and the way that a match may spread from it.
pub data Frontier { old_at: Int, new_at: Int, step: Int }

pub inline fn Frontier.past(self, old_count: Int, new_count: Int) -> Frontier {
  Frontier { old_at: @old_at + old_count * @step, new_at: @new_at + new_count * @step, step: @step }
}

pub data Match { old_at: u32, new_at: u32 }

pub inline fn Frontier.as_match(self) -> Match {
  Match { old_at: u32(@old_at), new_at: u32(@new_at) }
}

// Heckel's method: pairs the anchors, and spreads each match to neighbors that are the same.
pub fn Matching.new(edit census: Census) -> Matching {
  proved require census.is_complete()

  (new_of, old_of) = census.take_anchors()
  var matching = Matching { new_of, old_of }
  matching.spread((so_far, frontiers) => {
    var found = List<Match>()
    for frontier in frontiers {
      var next = frontier
      while so_far.are_free(next.old_at, next.new_at) and census.is_same(next.old_at, next.new_at) {
        found.push(next.as_match())
        next = next.past(1, 1)
      }
    }

    found
  })

  matching
}

pub inline fn Matching.is_old_free(self, at: Int) -> Bool {
  0 <= at < @new_of.size and @new_of[at] == nowhere
}

pub inline fn Matching.is_new_free(self, at: Int) -> Bool {
  0 <= at < @old_of.size and @old_of[at] == nowhere
}

pub inline fn Matching.are_free(self, old_at: Int, new_at: Int) -> Bool {
  @is_new_free(new_at) and @is_old_free(old_at)
}

pub inline fn Matching.pair(edit self, old_at: Int, new_at: Int) {
  require @are_free(old_at, new_at)

  @new_of[old_at] = u32(new_at)
  @old_of[new_at] = u32(old_at)
}

pub fn Matching.unpair(edit self, old_at: Int) {
  @old_of[replace(edit @new_of[old_at], nowhere)] = nowhere
}

// Makes the old revision the new one, and the new one the old.
pub fn Matching.swap_sides(edit self) { swap(edit @new_of, edit @old_of) }

// Offers `grow` each place where two free sentences follow a pair, and then each place where two
// precede one. The texts' two ends count as pairs. `grow` returns the matches that it finds among
// the free sentences that lead on from those places. Going one way, no two places lead to the same
// sentence, so they're shared among the cores.
pub inline fn Matching.spread(edit self, grow: pure fn(Matching, [Frontier]) -> List<Match>) {
  for step in [1, -1] {
    found = jobs.map(@old_of.size, (first, limit) => grow(self, @frontiers(first, limit, step)))
    for matches in found {
      for Match { old_at, new_at } in matches { @pair(old_at, new_at) }
    }
  }
}

fn Matching.frontiers(self, first: Size, limit: Size, step: Int) -> List<Frontier> {
  free_runs(@old_of, first, limit).filter_map(run => {
    new_at = if step > 0 { run.start } else { run.end - 1 }
    old_at = @old_beside(new_at, step)
    if @is_old_free(old_at) { Frontier { old_at, new_at, step } } else { none }
  })
}

// Returns where a new sentence would be in the old revision, going by the pair that it follows, or
// that it precedes if `step` is -1.
pub inline fn Matching.old_beside(self, new_at: Int, step: Int) -> Int {
  if @old_of.get(new_at - step) is some(neighbor) { return Int(neighbor) + step }
  if step > 0 { 0 } else { @new_of.size - 1 }
}

// Returns the runs of free sentences that start among a job's sentences. They're read 64 at a time,
// which divides `sentences_per_job`.
simd fn free_runs(partners: [u32], first: Size, limit: Size) -> List<Stretch> {
  var runs = List<Stretch>(), was_free = u64(first > 0 and partners[first - 1] == nowhere)
  for at in first..limit by 64 {
    row = partners[at..].first_items(64)
    free = if row.size == 64 {
      masks.bitmask_x64(k => row[k] == nowhere)
    } else {
      masks.bitmask_x64(k => row.get(k) == nowhere)
    }

    var starts = free & ~((free <<% 1) | was_free)
    while starts != 0 {
      start = at + masks.first_set_bit(starts)
      var end = start + (~(free >> (start - at))).trailing_zeros()
      while end < partners.size and partners[end] == nowhere { end += 1 }
      runs.push(Stretch { start, end })
      starts = masks.clear_first_set_bit(starts)
    }

    was_free = free >> 63
  }

  runs
}

// Returns one revision's runs of free sentences that pass the test.
pub inline fn free_runs_where(partners: [u32], test: pure fn(Stretch) -> Bool) -> List<Stretch> {
  jobs
    .map(
      partners.size,
      (first, limit) => free_runs(partners, first, limit).filter(run => test(run)),
    )
    .flatten()
}

// Returns the positions of one revision's free sentences.
pub fn free_positions(partners: [u32]) -> List<u32> {
  jobs
    .map(partners.size, (first, limit) => {
      var positions = List<u32>()
      for run in free_runs(partners, first, limit) {
        for at in run.start..run.end { positions.push(u32(at)) }
      }

      positions
    })
    .flatten()
}

// A gap is an old stretch and a new stretch that are free, and that follow the same pair and
// precede the same pair. The texts' two ends count as pairs. Returns those that pass the test, in
// the new revision's order.
pub inline fn Matching.gaps_where(
  self,
  test: pure fn(Stretch, Stretch) -> Bool,
) -> List<(Stretch, Stretch)> {
  jobs
    .map(@old_of.size, (first, limit) => free_runs(@old_of, first, limit).filter_map(now => {
      (start, end) = (@old_beside(now.start, 1), @old_beside(now.end - 1, -1) + 1)
      if start >= end or not @new_of[start..end].all(partner => partner == nowhere) { return none }
      was = Stretch { start, end }
      if test(was, now) { (was, now) } else { none }
    }))
    .flatten()
}

// Makes olds[i] and news[i] one sentence each, and pairs them.
pub fn Matching.join(edit self, olds: [Stretch], news: [Stretch]) {
  for i in 0..olds.size { @pair(olds[i].start, news[i].start) }
  old_order = olds.sorted_by(stretch => stretch.start)
  _ = parallel.both_complete(
    () => keep_firsts(edit @new_of, old_order),
    () => keep_firsts(edit @old_of, news),
  )

  renumber(edit @new_of, news)
  renumber(edit @old_of, old_order)
}

// Lowers each position by the number of sentences that joining has dropped before it.
fn renumber(edit positions: [u32], joined: [Stretch]) {
  var dropped: List<Int> = [0]
  for i, stretch in joined { dropped.push(dropped[i] + stretch.count() - 1) }
  positions.parallel_chunks(sentences_per_job, (_, edit chunk) => {
    // Positions from `low` to `high` all fall by `fall`, and neighbors are seldom far apart.
    var low = 1, high = 0, fall = 0
    for edit position in chunk {
      is_free = position == nowhere
      if (not is_free) & ((position < low) | (position > high)) {
        earlier = joined.partition_point(stretch => stretch.start < position)
        low = if earlier == 0 { 0 } else { joined[earlier - 1].end }
        (high, fall) = (joined.get(earlier)?.start else Int(nowhere), dropped[earlier])
      }

      position -= u32(fall) * u32(not is_free)
    }
  })
}
