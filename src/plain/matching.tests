// Which sentence of the old revision became which sentence of the new one.
import ./census { Census }
import ./stretch { Stretch, keep_firsts }

pub type Matching { pub readonly new_of: List<u32?>, pub readonly old_of: List<u32?> }

// A place in both revisions, and the way that a match may spread from it.
pub data Frontier { old_at: Int, new_at: Int, step: Int }

// Heckel's method: pairs the anchors, and spreads each match to neighbors that are the same.
pub fn Matching.new(census: Census) -> Matching {
  var matching = Matching {
    new_of: List.filled(census.old_ids.size, none),
    old_of: List.filled(census.new_ids.size, none),
  }

  for new_at in 0..census.new_ids.size {
    if census.anchor(new_at) is some(old_at) { matching.pair(old_at, new_at) }
  }

  matching.spread((edit growing, next) => {
    if census.is_same(next.old_at, next.new_at) { growing.pair(next.old_at, next.new_at) }
  })

  matching
}

pub fn Matching.is_old_free(self, at: Int) -> Bool {
  0 <= at < @new_of.size and @new_of[at] is none
}

pub fn Matching.is_new_free(self, at: Int) -> Bool {
  0 <= at < @old_of.size and @old_of[at] is none
}

pub fn Matching.are_free(self, old_at: Int, new_at: Int) -> Bool {
  @is_new_free(new_at) and @is_old_free(old_at)
}

pub fn Matching.pair(edit self, old_at: Int, new_at: Int) {
  require @are_free(old_at, new_at)

  @new_of[old_at] = u32(new_at)
  @old_of[new_at] = u32(old_at)
}

pub fn Matching.unpair(edit self, old_at: Int) {
  if @new_of[old_at].take() is some(new_at) { @old_of[new_at] = none }
}

pub fn Matching.swap_sides(edit self) { swap(edit @new_of, edit @old_of) }

// Offers `grow` each place where two free sentences follow a pair, and then each place where two
// precede one. That includes the pairs that it adds. The texts' two ends count as pairs.
pub fn Matching.spread(edit self, grow: fn(edit Matching, Frontier)) {
  for new_at in 0..@old_of.size {
    old_at = if new_at == 0 { 0 } else { Int(@old_of[new_at - 1] else continue) + 1 }
    if @are_free(old_at, new_at) { grow(edit self, Frontier { old_at, new_at, step: 1 }) }
  }

  for new_at in reverse 0..@old_of.size {
    is_last = new_at + 1 == @old_of.size
    old_at = (if is_last { @new_of.size } else { Int(@old_of[new_at + 1] else continue) }) - 1
    if @are_free(old_at, new_at) { grow(edit self, Frontier { old_at, new_at, step: -1 }) }
  }
}

// Passes on each old stretch and new stretch that are free, and that follow the same pair and
// precede the same pair. The texts' two ends count as pairs.
pub fn Matching.for_each_gap(self, handle: fn(Stretch, Stretch)) {
  var old_start = 0, new_start = 0
  for new_end in 0..=@old_of.size {
    is_last = new_end == @old_of.size
    old_end = if is_last { @new_of.size } else { Int(@old_of[new_end] else continue) }
    has_both = old_start < old_end and new_start < new_end
    if has_both and @new_of[old_start..old_end].all(partner => partner is none) {
      handle(Stretch { start: old_start, end: old_end }, Stretch { start: new_start, end: new_end })
    }

    (old_start, new_start) = (old_end + 1, new_end + 1)
  }
}

// Makes olds[i] and news[i] one sentence each, and pairs them.
pub fn Matching.join(edit self, olds: [Stretch], news: [Stretch]) {
  for i in 0..olds.size { @pair(olds[i].start, news[i].start) }
  renumber(edit @new_of, edit @old_of, olds)
  renumber(edit @old_of, edit @new_of, news)
}

// Joins the stretches of one side, and points the other side at the positions that this gives.
fn renumber(edit side: List<u32?>, edit other: [u32?], stretches: [Stretch]) {
  keep_firsts(edit side, stretches)
  for at, partner in side {
    if partner is some(index) { other[index] = u32(at) }
  }
}
