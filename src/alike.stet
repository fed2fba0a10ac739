// Says which texts read alike: they differ in their numbers, and otherwise only in the word right
// after a changed number, which is taken for its unit.
import xxh
import ./numbers { is_like_unit }
import ./revision { Revision }
import ./terms { Reader, Term }
import ./wording

// How two terms in the same place differ.
type Contrast =
  | same
  | amount         // Two different numbers, which a unit may follow.
  | closed_number  // The same, but one has a stop, a comma or a bracket after it.
  | word

inline fn contrast(was: Term, now: Term) -> Contrast {
  if was.text == now.text { return :same }
  (some(old_number), some(new_number)) = (was.number, now.number) else return :word
  if wording.is_same(old_number, new_number) { return :same }
  if was.is_amount() and now.is_amount() { :amount } else { :closed_number }
}

// The rule for units. One often has to change with its amount, as from "500 mg" to "1 g", or "1
// hour" to "2 hours". If this changes, `shape` has to change with it.
fn may_follow(first: Contrast, second: Contrast) -> Bool { second is not :word or first is :amount }

// How many more page breaks an old number may have than its look-alike. A fixed limit keeps the
// time linear where each cell of a long table is a paragraph.
const spare_cuts = 16

// Returns whether all of `news` reads like as much of `olds`, and leaves `olds` just after that.
// Both read the same way. They go term by term, since page breaks may have cut them into different
// sentences.
pub fn read_on(edit olds: Reader, take news: Reader) -> Bool {
  var has_new_number = false, is_alike = false, last = Contrast.same
  while news.advance() {
    now = news.term()
    next: Contrast = if now.number is none and olds.pass(now.text) {
      :same
    } else {
      // At the end of `news`, the next old sentence is taken to open with a number of its own.
      if not olds.advance(news.cuts + if news.is_done() { 0 } else { spare_cuts }) { return false }
      contrast(olds.term(), now)
    }

    (first, second) = if news.cursor.step > 0 { (last, next) } else { (next, last) }
    if not may_follow(first, second) { return false }
    (last, has_new_number) = (next, has_new_number or next is :amount | :closed_number)

    // `news` may stop partway through an old sentence, whose numbers then don't count.
    if olds.cursor.rest.is_empty() or olds.cuts > 0 { is_alike = has_new_number }
  }

  is_alike and (news.cursor.step > 0 or may_follow(:same, last))
}

// Returns whether two whole sentences read alike.
pub fn are_alike(revision: Revision, one: Int, other: Int) -> Bool {
  var reader = Reader.of_sentence(revision, one)
  read_on(edit reader, Reader.of_sentence(revision, other)) and reader.is_done()
}

// Returns a hash of a sentence's terms without its numbers. The word after a number is left out
// too, if `may_have_unit` says so of that number's index.
//
// Trades are only looked for among sentences of one shape, so this has to agree with `may_follow`.
// But it sees just one sentence, and so has to guess about a number that stands right after
// another. It takes one such as "cm³" for a unit, and any other for an amount.
pub inline fn shape(revision: Revision, at: Int, may_have_unit: fn(Int) -> Bool) -> u64 {
  var reader = Reader.of_sentence(revision, at), hash: u64 = 0, index = 0, follows_number = false
  while reader.advance() {
    term = reader.term()
    is_number = term.number is not none
    is_left_out = is_number or (follows_number and may_have_unit(index - 1))
    hash = xxh.xxh64(if is_left_out { [] } else { term.text }, hash)
    follows_number = is_number and not (follows_number and is_like_unit(term.text))
    index += 1
  }

  hash
}

// Returns the indexes of the terms at which some two of the sentences have different amounts. Only
// there may their units differ.
pub fn changing_amounts(revision: Revision, positions: [u32]) -> Set<Int> {
  var firsts = Map<Int, List<u8>>(), changing = Set<Int>()
  for at in positions {
    var reader = Reader.of_sentence(revision, at), index = 0
    while reader.advance() {
      term = reader.term()
      if term.is_amount()
          and term.number is some(number)
          and not wording.is_same(firsts.get_or_insert_by(index, () => copy number), number) {
        changing.add(index)
      }

      index += 1
    }
  }

  changing
}
