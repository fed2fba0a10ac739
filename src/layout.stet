// Says where each byte of the new text comes from.
//
// Each change cuts some of the old text out, and puts some text into the new one. What's left of
// the old text, which is called kept, fills the rest of the new one in order.
must not panic

import parallel
import ./format { Splice, are_apart, gap_end, gap_start, kept_before, total_size, with_puts }
import ./patch { Error }
import ./splices { Cut, Put, Splices, changes_of }

spec fn cut_splices(cuts: [Cut]) -> List<Splice> { cuts.map(cut => cut.splice()) }
spec fn put_splices(puts: [Put]) -> List<Splice> { puts.map(put => put.splice()) }

// The cuts and the puts are in order. Each has the number of kept bytes that come before it.
pub type Layout {
  pub readonly old_text: [u8],
  pub readonly size: Size,
  pub readonly puts: List<Put>,
  added: Size,  // How much of the size is put in.
  cuts: List<Cut>,
  kept_before_cuts: List<Int>,
  kept_before_puts: List<Int>,
  kept: ProofOnly<List<u8>>,
  pub readonly text: ProofOnly<List<u8>>,
}
  claim with_puts(@kept, cut_splices(@cuts)) == @old_text
  claim with_puts(@kept, put_splices(@puts)) == @text
  claim @size == @text.size and @added == total_size(put_splices(@puts))
  claim are_counted(@kept_before_cuts, cut_splices(@cuts))
  claim are_counted(@kept_before_puts, put_splices(@puts))
  claim every cut in @cuts { cut.size == cut.text.size }
  claim every put in @puts { put.size == put.text.size }

spec fn are_counted(counts: [Int], splices: [Splice]) -> Bool {
  counts.size == splices.size and every i in 0..counts.size { counts[i] == kept_before(splices, i) }
}

pub fn Layout.new(take all: Splices, old_text: [u8]) -> Layout {
  proved require all.old_text == old_text
  claim if succeeds {
    changes_of(all.cuts, all.puts).applied_to(old_text) == result.text
  }

  claim if succeeds {
    result.old_text == old_text and is_permutation(result.puts, all.puts)
  }

  spec (listed_cuts, listed_puts) = (all.cuts, all.puts)
  var (cuts, puts) = all.into_lists()

  // One that's empty goes before any other at the same byte.
  parallel.sort_by_int(edit cuts, cut => 2 * cut.at + Int(cut.size != 0))
  parallel.sort_by_int(edit puts, put => 2 * put.at + Int(put.size != 0))
  (kept_before_cuts, kept_size) = count_cuts(cuts, old_text)
  (kept_before_puts, added) = count_puts(puts, kept_size)

  spec kept = format.without_cuts(old_text, cut_splices(cuts)) else []
  proof {
    format.only_order(cut_splices(cuts), cut_splices(listed_cuts))
    format.only_order(put_splices(puts), put_splices(listed_puts))
    format.cutting(old_text, cut_splices(cuts))
    format.putting(kept, put_splices(puts))
    format.size_with_puts(kept, put_splices(puts))
  }

  text: ProofOnly<List<u8>> = proof_only(with_puts(kept, put_splices(puts)) else [])
  Layout {
    old_text,
    size: kept_size + added,
    puts,
    added,
    cuts,
    kept_before_cuts,
    kept_before_puts,
    kept: proof_only(kept),
    text,
  }
}

// Returns what's kept before each cut, and in all.
fn count_cuts(cuts: [Cut], old_text: [u8]) -> (List<Int>, Size) {
  spec splices = cut_splices(cuts)
  proved require every cut in cuts { cut.is_sized_for(old_text) }
  claim if succeeds {
    are_apart(splices)
      and are_counted(result.0, splices)
      and result.1 == old_text.size - total_size(splices)
      and every cut in cuts { cut.size >= 0 }
  }

  var counts = List<Int>(), done = 0, removed = 0
  counts.reserve_exact(cuts.size)
  for i, cut in cuts {
    invariant done == gap_start(splices, i) and removed == total_size(splices[..i])
    invariant counts.size == i
      and every k in 0..i { counts[k] == kept_before(splices, k) and cuts[k].size >= 0 }

    if cut.at < done or cut.size < 0 { fail Error.does_not_fit(cut.line) }
    counts.push(cut.at - removed)
    (done, removed) = (cut.at + cut.size, removed + cut.size)
  }

  (counts, old_text.size - removed)
}

// Returns what's kept before each put, and the size of them all.
fn count_puts(puts: [Put], kept: Size) -> (List<Int>, Size) {
  spec splices = put_splices(puts)
  proved require every put in puts { put.size == put.text.size }
  claim if succeeds {
    are_apart(splices)
      and are_counted(result.0, splices)
      and result.1 == total_size(splices)
      and kept + result.1 <= 1 << 56
      and (puts.is_empty() or result.0[puts.size - 1] <= kept)
  }

  var counts = List<Int>(), size = kept
  counts.reserve_exact(puts.size)
  for i, put in puts {
    invariant size >= kept and size - kept == total_size(splices[..i])
    invariant counts.size == i and every k in 0..i { counts[k] == kept_before(splices, k) }

    counts.push(put.at - (size - kept))
    size = Size.of(size + put.size) else fail Error.does_not_fit(put.line)
  }

  var end = size
  for i, put in reverse puts {
    invariant end == if i == puts.size { size } else { puts[i].at }
    invariant every k in i..puts.size {
      splices[k].end() <= if k + 1 == puts.size { size } else { splices[k + 1].at }
    }

    if put.at > end - put.size or counts[i] < 0 { fail Error.does_not_fit(put.line) }
    end = put.at
  }

  (counts, size - kept)
}

// A place in the new text, with `kept` kept bytes before it. No put before `next_put` or cut before
// `next_cut` is still to come.
pub data Walk { at: Size, kept: Int, next_put: Size, next_cut: Size }

pub spec fn Layout.has_walk(self, walk: Walk) -> Bool {
  Walk { at, kept, next_put, next_cut } = walk
  splices = put_splices(@puts)
  next_put <= @puts.size
    and next_cut <= @cuts.size
    and gap_start(splices, next_put) <= at <= @size
    and (next_put == @puts.size or at <= splices[next_put].end())
    and kept == min(at, gap_end(@text, splices, next_put)) - total_size(splices[..next_put])
    and (next_cut == 0 or @kept_before_cuts[next_cut - 1] <= kept)
}

pub fn Layout.walk_from(self, start: Size) -> Walk {
  require start <= @size
  claim result.at == start and @has_walk(result)

  next_put = @puts.partition_point(put => put.at + put.size <= start)
  kept = if @puts.get(next_put) is some(put) {
    @kept_before_puts[next_put] - max(put.at - start, 0)
  } else {
    start - @added
  }

  next_cut = @kept_before_cuts.partition_point(before => before <= kept)
  Walk { at: start, kept, next_put, next_cut }
}

// Some of the old text, or the part of a put between two of its own offsets.
pub type Piece = kept(old_at: Size, size: Size) | put(index: Size, from: Size, to: Size)

// Returns the next piece of the new text, which may be empty, and stops at `end` at the latest.
pub inline fn Layout.next_piece(self, edit walk: Walk, end: Size) -> Piece {
  spec start = old walk.at
  proved require @has_walk(walk) and walk.at < end <= @size
  claim @has_walk(walk) and start <= walk.at <= end
  claim match result {
    :kept(old_at, size) => size == walk.at - start
      and old_at + size <= @old_text.size
      and @text[start..walk.at] == @old_text[old_at..old_at + size]
    :put(index, from, to) => index < @puts.size
      and @puts[index].at + from == start
      and @puts[index].at + to == walk.at
      and to <= @puts[index].size
      and @text[start..walk.at] == @puts[index].text[from..to]
  }

  index = walk.next_put
  proof format.gap_is_kept(@text, @kept, put_splices(@puts), index)
  gap = min(@puts.get(index)?.at else end, end) - walk.at
  if gap > 0 {
    (old_at, size) = @kept_run(edit walk.next_cut, walk.kept, gap)
    (walk.at, walk.kept) = (walk.at + size, walk.kept + size)
    return :kept(old_at, size)
  }

  put = @puts[index]
  proof format.gap_is_kept(@text, @kept, put_splices(@puts), index + 1)
  (from, to) = (walk.at - put.at, min(put.size, end - put.at))
  (walk.at, walk.next_put) = (put.at + to, index + Int(to == put.size))
  :put(index, from, to)
}

// Returns where a kept byte is in the old text, and how many of the next `most` are there with it.
inline fn Layout.kept_run(self, edit next_cut: Size, kept: Int, most: Int) -> (Size, Size) {
  proved require 0 <= kept and 0 < most and kept + most <= @kept.size and next_cut <= @cuts.size
  proved require next_cut == 0 or @kept_before_cuts[next_cut - 1] <= kept
  claim next_cut <= @cuts.size and (next_cut == 0 or @kept_before_cuts[next_cut - 1] <= kept)
  claim 0 < result.1 <= most
    and result.0 + result.1 <= @old_text.size
    and @old_text[result.0..result.0 + result.1] == @kept[kept..kept + result.1]

  while @kept_before_cuts.get(next_cut) is some(before) and before <= kept { next_cut += 1 }
  proof format.gap_is_kept(@old_text, @kept, cut_splices(@cuts), next_cut)
  size = min(most, (@kept_before_cuts.get(next_cut) else Int.max_value()) - kept)
  cut = @cuts.get(next_cut - 1) else return (kept, size)
  (cut.at + cut.size + (kept - @kept_before_cuts[next_cut - 1]), size)
}
