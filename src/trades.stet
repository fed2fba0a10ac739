// Finds sentences that have traded numbers, without asking their neighbors, which may have changed.
//
// An anchor is alone if nothing but boilerplate goes with it. Among those that read alike, two have
// traded if each now has the other's rank. They're kept out of the matching while the edits are
// paired, since they'd lead each section's sentences to the other's.
import parallel
import xxh
import ./alike
import ./census { Census, nowhere }
import ./look_alikes
import ./matching { Match, Matching }
import ./numbers { as_number }
import ./passages { Passage }
import ./revision { Revision }
import ./stretch { Stretch }

// A sentence that's alone, and the passage that it makes with its boilerplate.
data Loner { at: Match, passage: Passage }

// `displaced` is the other sentence's old position. `carried` is this one in the new revision, and
// any boilerplate that goes with it for want of another partner.
pub data Trade { loner: Loner, displaced: u32, carried: Stretch }

// Unpairs each sentence that has traded, and its boilerplate. Returns them in the new order.
pub fn set_aside(edit matching: Matching, census: Census, after: Revision) -> List<Trade> {
  loners = parallel
    .map(
      passages.find(matching, census).chunks(1024).list(),
      batch => batch.filter_map(passage => loner_in(passage, census)),
    )
    .flatten()

  // A glance at their first words rules out most.
  suspects = disordered(loners, after, at => opening(after.sentence(at))).flatten()
  families = disordered(suspects, after, at => alike.shape(after, at, _ => true))
  var found = parallel.map(families, family => trades_among(family, after)).flatten()
  found.sort_by_int(trade => trade.loner.at.new_at)
  for trade in found {
    passage = trade.loner.passage
    for old_at in Int(passage.old_at)..passage.old_end() { matching.unpair(old_at) }
  }

  found
}

fn loner_in(passage: Passage, census: Census) -> Loner? {
  ids = census.new_ids[passage.new_at..passage.new_end()]
  offset = u32(try ids.find_where(id => census.is_once_in_each(id)))
  if ids[offset + 1..].any(id => census.is_once_in_each(id)) { return none }
  Loner { at: Match { old_at: passage.old_at + offset, new_at: passage.new_at + offset }, passage }
}

// Returns a hash of a sentence's first few words, as far as any number.
fn opening(sentence: [u8]) -> u64 {
  var hash: u64 = 0, words = sentence.words()
  for _ in 0..4 {
    word = words.next() else break
    if as_number(word) is not none { break }
    hash = xxh.xxh64(word, hash)
  }

  hash
}

// Groups the loners by a hash of their new sentences, and returns each family that's no longer in
// its old order.
fn disordered(loners: [Loner], after: Revision, hash: pure fn(u32) -> u64) -> List<List<Loner>> {
  var keyed = parallel.filled_by(loners.size, i => {
    if loners.get(i + 8) is some(later) { after.prefetch(later.at.new_at) }
    (Int(hash(loners[i].at.new_at) >> 1), i)
  })

  parallel.sort_by_int(edit keyed, entry => entry.0)
  keyed.chunks_by(entry => entry.0).filter_map(family => {
    is_in_order = every i in 1..family.size {
      loners[family[i - 1].1].at.old_at < loners[family[i].1].at.old_at
    }

    if is_in_order { none } else { family.map(entry => loners[entry.1]) }
  })
}

// A unit may only differ where its amount does. So a family is divided until its shape leaves out
// no other word, which parts "Pump 2 gives 5 mg" from "Pump 2 holds 7 mL".
fn trades_among(whole: [Loner], after: Revision) -> List<Trade> {
  var found = List<Trade>(), families: List<List<Loner>> = [copy whole]
  while families.pop() is some(family) {
    amounts = alike.changing_amounts(after, family.map(loner => loner.at.new_at))
    parts = disordered(family, after, at => alike.shape(after, at, index => amounts.has(index)))
    if parts is [part] and part.size == family.size {
      add_trades(edit found, family, after)
    } else {
      families.append(parts)
    }
  }

  found
}

// The family is in the new order.
fn add_trades(edit found: List<Trade>, family: [Loner], after: Revision) {
  var old_order = List.filled_by(family.size, rank => rank)
  old_order.sort_by_int(rank => family[rank].at.old_at)
  for rank, loner in family {
    other = old_order[rank]
    if other <= rank or old_order[other] != rank { continue }
    partner = family[other]
    if alike.are_alike(after, partner.at.new_at, loner.at.new_at) {
      found.extend([loner.in_place_of(partner), partner.in_place_of(loner)])
    }
  }
}

fn Loner.in_place_of(self, other: Loner) -> Trade {
  carried = Stretch { start: @at.new_at, end: @at.new_at + 1 }
  Trade { loner: self, displaced: other.at.old_at, carried }
}

// Pairs the traded sentences again. Their boilerplate only goes back to them where it would
// otherwise be both removed and inserted.
pub fn put_back(edit matching: Matching, edit trades: [Trade]) {
  var former = Map<u32, u32>()
  for trade in trades {
    Loner { at, passage } = trade.loner
    matching.pair(at.old_at, at.new_at)
    for i in 0..passage.count {
      if passage.new_at + i != at.new_at { former[passage.new_at + i] = passage.old_at + i }
    }
  }

  var restored = Set<Int>()
  for start, _ in former {
    if not matching.is_new_free(start) { continue }
    for Match { old_at, new_at } in reverse way_back(matching, former, start) {
      if not matching.is_new_free(new_at) { matching.unpair(matching.old_of[new_at]) }
      matching.pair(old_at, new_at)
      restored.add(new_at)
    }
  }

  for edit trade in trades {
    var Stretch { start, end } = trade.carried
    while start > trade.loner.passage.new_at and restored.has(start - 1) { start -= 1 }
    while end < trade.loner.passage.new_end() and restored.has(end) { end += 1 }
    trade.carried = Stretch { start, end }
  }
}

// Returns the former pair of a free new sentence, then that of whichever has its partner now, and
// so on. Returns nothing unless they end with a free old sentence.
fn way_back(matching: Matching, former: Map<u32, u32>, start: u32) -> List<Match> {
  var pairs = List<Match>(), new_at = start
  while new_at != nowhere {
    old_at = former.get(new_at) else return []
    pairs.push(Match { old_at, new_at })
    new_at = matching.new_of[old_at]
  }

  pairs
}

// Makes each traded sentence a passage of its own, with what it carried. Returns what each
// displaced, by its passage's index.
pub fn set_apart(edit found: List<Passage>, trades: [Trade]) -> Map<Int, look_alikes.LookAlike> {
  var displaced = Map<Int, look_alikes.LookAlike>()
  if trades.is_empty() { return displaced }

  for passage in take found.take() {
    // Two trades share a passage if what parted them turned out to be only renumbered.
    var done = Int(passage.new_at)
    while trades.get(displaced.size) is some(trade) and trade.loner.at.new_at < passage.new_end() {
      (start, end) = (max(trade.carried.start, done), min(trade.carried.end, passage.new_end()))
      if done < start { found.push(passage.part(done, start)) }
      displaced[found.size] = look_alikes.one_for_one(trade.displaced, trade.loner.at.new_at)
      found.push(passage.part(start, end))
      done = end
    }

    if done < passage.new_end() { found.push(passage.part(done, passage.new_end())) }
  }

  displaced
}
