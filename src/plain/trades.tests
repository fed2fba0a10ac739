// Finds sentences that have traded numbers, without asking their neighbors.
import ./census { Census }
import ./look_alikes
import ./matching { Matching }
import ./numbers { as_number, is_like_unit, terms_of }
import ./passages { Passage }
import ./revision { Revision }

// A sentence that's alone, and the passage that it makes with its boilerplate.
data Loner { old_at: Size, new_at: Size, passage: Passage, words: List<List<u8>> }

// `displaced` is the other sentence's old position.
pub data Trade { loner: Loner, displaced: Size }

// Unpairs each sentence that has traded, and its boilerplate.
pub fn set_aside(edit matching: Matching, census: Census, after: Revision) -> List<Trade> {
  loners = passages
    .find(matching, census, (old_at, new_at) => census.is_same(old_at, new_at))
    .filter_map(passage => {
      offsets = List.filled_by(passage.count, i => i)
      [i] = offsets.filter(k => census.is_once_in_each(census.new_ids[passage.new_at + k]))
        else return none
      words = terms_of(after.sentence(passage.new_at + i))
      Loner { old_at: passage.old_at + i, new_at: passage.new_at + i, passage, words }
    })

  var found = List<Trade>()
  for family in families(loners, _ => true).flat_map(coarse => divided(coarse)) {
    olds = family.sorted_by(loner => loner.old_at)
    for rank, loner in family {
      other = olds[rank]
      has_other_rank = family.find(other) == olds.find(loner)
      if has_other_rank and look_alikes.read_alike(other.words, loner.words) {
        found.push(Trade { loner, displaced: other.old_at })
      }
    }
  }

  for trade in found {
    for at in trade.loner.passage.old_at..trade.loner.passage.old_end() { matching.unpair(at) }
  }

  found
}

// Groups sentences that are the same but for their numbers, and the units that those may have.
fn families(loners: [Loner], may_have_unit: fn(Int) -> Bool) -> List<List<Loner>> {
  var by_shape = Map<List<List<u8>>, List<Loner>>()
  for loner in loners {
    var shape = copy loner.words, follows_number = false
    for i, word in loner.words {
      is_number = as_number(word) is not none
      if is_number or (follows_number and may_have_unit(i - 1)) { shape[i] = [] }
      is_unit = follows_number and is_like_unit(word.cut(' ').0)
      follows_number = is_number and not is_unit
    }

    by_shape.get_or_insert(shape, []).push(loner)
  }

  by_shape.values()
}

// A unit may only differ where its amount does.
fn divided(family: [Loner]) -> List<List<Loner>> {
  parts = families(family, index => {
    words = family.map(loner => copy loner.words[index])
    amounts = words.filter_map(word => {
      number = try as_number(word)
      if word.ends_with(number) { copy number } else { none }
    })

    amounts.any(amount => amount != amounts[0])
  })

  if parts.size == 1 { parts } else { parts.flat_map(part => divided(part)) }
}

// Pairs the traded sentences again, and their boilerplate where that leaves less of it over.
// Returns the new positions of that boilerplate.
pub fn put_back(edit matching: Matching, trades: [Trade]) -> List<Int> {
  var former = Map<Int, Int>(), restored = List<Int>()
  for Trade { loner, .. } in trades {
    matching.pair(loner.old_at, loner.new_at)
    for i in 0..loner.passage.count { former[loner.passage.new_at + i] = loner.passage.old_at + i }
  }

  for new_at in former.keys().filter(at => matching.is_new_free(at)) {
    _ = restore(edit matching, former, new_at, edit restored)
  }

  restored
}

// Gives a sentence its former partner, if that's free or whichever has it can do the same.
fn restore(
  edit matching: Matching,
  former: Map<Int, Int>,
  new_at: Int,
  edit restored: List<Int>,
) -> Bool {
  old_at = former.get(new_at) else return false
  if matching.new_of[old_at] is some(owner)
      and not restore(edit matching, former, owner, edit restored) {
    return false
  }

  if matching.old_of[new_at] is some(partner) { matching.unpair(partner) }
  matching.pair(old_at, new_at)
  restored.push(new_at)
  true
}

// Makes each traded sentence a passage of its own, with the boilerplate that went back to it.
pub fn set_apart(found: [Passage], trades: [Trade], restored: [Int]) -> List<Passage> {
  found.flat_map(passage => {
    Trade { loner, displaced } = trades.first_where(
      trade => passage.new_at <= trade.loner.new_at < passage.new_end()
    ) else return [passage]
    low = max(passage.new_at, loner.passage.new_at)
    high = min(passage.new_end(), loner.passage.new_end())
    var start = Int(loner.new_at), end = start + 1
    while start > low and restored.has(start - 1) { start -= 1 }
    while end < high and restored.has(end) { end += 1 }

    var parts = [(passage.new_at, start), (start, end), (end, passage.new_end())].map(
      ((from, to)) => Passage {
        ..passage,
        old_at: passage.old_at + from - passage.new_at,
        new_at: from,
        count: to - from,
      }
    )

    parts[1].trade = (displaced, loner.new_at)
    parts[..2].filter(part => part.count > 0)
      + set_apart(parts[2..].filter(part => part.count > 0), trades, restored)
  })
}
