// Says where each byte of the new text comes from.
//
// Each change cuts some of the old text out, and puts some text into the new one. What's left of
// the old text, which is called kept, fills the rest of the new one in order.
import parallel
import ./patch { Error }
import ./splices { Cut, Put, Splices }

// The cuts and the puts are in order. Each has the number of kept bytes that come before it.
pub type Layout {
  pub readonly size: Size,
  added: Size,  // How much of that is put in.
  cuts: List<Cut>,
  puts: List<Put>,
  kept_before_cuts: List<Size>,
  kept_before_puts: List<Int>,
}

pub fn Layout.new(take all: Splices, old_size: Size) -> Layout {
  var (cuts, puts) = all.into_lists()
  (kept_before_cuts, kept) = arrange_cuts(edit cuts, old_size)
  (kept_before_puts, added) = arrange_puts(edit puts)

  var end = kept + added
  for i, put in reverse puts {
    if put.at > end - put.size or kept_before_puts[i] < 0 { fail Error.does_not_fit(put.line) }
    end = put.at
  }

  Layout { size: kept + added, added, cuts, puts, kept_before_cuts, kept_before_puts }
}

// Returns what's kept before each cut, and in all.
fn arrange_cuts(edit cuts: [Cut], old_size: Size) -> (List<Size>, Size) {
  parallel.sort_by_int(edit cuts, cut => cut.at)
  var done = 0, kept = 0
  kept_before = cuts.map(cut => {
    if cut.at < done or cut.size < 0 { fail Error.does_not_fit(cut.line) }
    (kept, done) = (kept + cut.at - done, cut.at + cut.size)
    Size(kept)
  })

  (kept_before, kept + old_size - done)
}

// Returns what would be kept before each put, and the size of them all.
fn arrange_puts(edit puts: [Put]) -> (List<Int>, Size) {
  parallel.sort_by_int(edit puts, put => put.at)
  var added = 0
  kept_before = puts.map(put => put.at - replace(edit added, added + put.size))
  (kept_before, added)
}

// Some of the old text, or the part of a put between two of its own offsets.
pub type Piece = kept(old_at: Size, size: Size) | put(Put, from: Size, to: Size)

// Passes on the pieces of the new text from `start` up to `end`, in order.
pub inline fn Layout.for_each_piece(self, start: Size, end: Size, handle: fn(Piece)) {
  var at = start, next_put = @puts.partition_point(put => put.at + put.size <= start)
  var kept = if @puts.get(next_put) is some(put) {
    @kept_before_puts[next_put] - max(put.at - start, 0)
  } else {
    start - @added
  }

  var next_cut = @kept_before_cuts.partition_point(before => before <= kept)
  while at < end {
    gap_end = min(@puts.get(next_put)?.at else end, end)
    while at < gap_end {
      while @kept_before_cuts.get(next_cut) is some(before) and before <= kept { next_cut += 1 }
      size = min(gap_end - at, (@kept_before_cuts.get(next_cut) else Int.max_value()) - kept)
      handle(:kept(@old_offset(kept, next_cut), size))
      (at, kept) = (at + size, kept + size)
    }

    if at == end { break }
    put = @puts[next_put]
    put_end = min(put.at + put.size, end)
    handle(:put(put, at - put.at, put_end - put.at))
    (at, next_put) = (put_end, next_put + 1)
  }
}

// Returns where a kept byte is in the old text, given the first cut after it.
inline fn Layout.old_offset(self, kept: Int, next_cut: Int) -> Size {
  cut = @cuts.get(next_cut - 1) else return kept
  cut.at + cut.size + kept - @kept_before_cuts[next_cut - 1]
}
