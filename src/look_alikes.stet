// Catches a changed number that passes for a move.
//
// If pump A's "The limit is 5 mg." becomes "The limit is 10 mg.", and pump B's goes the other way,
// then both sentences are anchors, and seem just to have changed places. What gives this away is
// that each now stands where the same words stood with another number.
import parallel
import ./numbers { as_number, terms_of }
import ./passages { Passage }
import ./reader { Reader }
import ./revision { Revision }
import ./stretch { Stretch }
import ./wording

const passages_per_job = 2048

// How many more page breaks an old number may have than its look-alike. A fixed limit keeps the
// time linear where each cell of a long table is a paragraph.
const spare_cuts = 16

// The old sentences whose place `successors` took. Those may not reach the first `head` bytes of
// their words, or the last `tail`.
pub data LookAlike { sentences: Stretch, successors: Stretch, head: Size = 0, tail: Size = 0 }

pub fn one_for_one(old_at: Size, new_at: Size) -> LookAlike {
  LookAlike {
    sentences: Stretch { start: old_at, end: old_at + 1 },
    successors: Stretch { start: new_at, end: new_at + 1 },
  }
}

// Returns whether this puts the same sentence in the same one's place as `single` does.
fn LookAlike.includes(self, single: LookAlike) -> Bool {
  @sentences.count() == @successors.count()
    and single.sentences.start - @sentences.start == single.successors.start - @successors.start
}

// Returns what was displaced of each sentence.
pub fn LookAlike.pieces(self, before: Revision) -> List<[u8]> {
  Stretch { start, end } = @sentences
  List.filled_by(end - start, i => {
    words = before.sentence(start + i).trim()
    words[
      (if i == 0 { @head } else { 0 })..words.size - (if start + i + 1 == end { @tail } else { 0 })
    ]
  })
}

// Finds each passage that took the place of a look-alike. That place is the one next to either of
// its new neighbors, in the old revision. Returns the look-alikes by their passages' indexes,
// with those that are known to have been `traded`.
pub fn mark(
  edit found: [Passage],
  traded: Map<Int, LookAlike>,
  before: Revision,
  after: Revision,
) -> Map<Int, LookAlike> {
  direct = parallel
    .filled_by(found.size.ceil_div(passages_per_job), job => {
      var displaced = List<(Int, LookAlike)>()
      for index in job * passages_per_job..min((job + 1) * passages_per_job, found.size) {
        (passage, (start, end)) = (found[index], place_between_neighbors(found, index, before))
        if (start == passage.old_at) & (end == passage.old_end()) { continue }
        displaced.push(
          (
            index,
            look_alike(passage, start, 1, before, after)
              else look_alike(passage, end, -1, before, after)
              else continue,
          )
        )
      }

      displaced
    })
    .flatten()

  // Failing that, it may be next to the look-alike that its neighbor displaced.
  var displaced = Map.of_pairs(direct)
  for (first, other) in direct {
    var index = first + 1, edge = other.sentences.end
    while index < found.size and not displaced.has(index) {
      next = look_alike(found[index], edge, 1, before, after) else break
      displaced[index] = next
      (index, edge) = (index + 1, next.sentences.end)
    }
  }

  for index, other in displaced {
    (start, end) = place_between_neighbors(found, index, before)
    found[index].is_in_doubt = other.sentences.count() == end - start
      and not (traded.has(index - 1) or traded.has(index + 1))
  }

  // The neighbors may say more than the trade does, if its boilerplate has other numbers too.
  for index, other in traded {
    found[index].is_in_doubt = true
    if not (displaced.get(index) is some(wider) and wider.includes(other)) {
      displaced[index] = other
    }
  }

  displaced
}

// Returns where the previous passage ends in the old revision, and where the next one starts.
inline fn place_between_neighbors(found: [Passage], index: Int, before: Revision) -> (Int, Int) {
  start = if index == 0 { 0 } else { found[index - 1].old_end() }
  (start, if index + 1 == found.size { before.count() } else { Int(found[index + 1].old_at) })
}

// Returns the old sentences that differ from the passage in their numbers, and otherwise only in
// those numbers' units. They start at `edge` if `step` is 1, and end there if it's -1. The two are
// read term by term, since a page break may have cut them into different sentences.
fn look_alike(
  passage: Passage,
  edge: Int,
  step: Int,
  before: Revision,
  after: Revision,
) -> LookAlike? {
  own_edge = if step > 0 { Int(passage.old_at) } else { passage.old_end() }
  if edge == own_edge or is_reworded(passage, before, after) { return none }

  successors = Stretch { start: passage.new_at, end: passage.new_end() }
  var olds = if step > 0 { Reader(before, edge, before.count()) } else { Reader(before, edge, 0) }
  var news = if step > 0 {
    Reader(after, successors.start, successors.end)
  } else {
    Reader(after, successors.end, successors.start)
  }

  var has_new_number = false, is_look_alike = false, last = Contrast.same
  while news.advance() {
    if not olds.advance() { return none }
    sentence = olds.reached
    next = contrast_of_terms(edit olds, edit news)
    if not (if step > 0 { may_follow(last, next) } else { may_follow(next, last) }) { return none }
    has_new_number = has_new_number or next is :amount | :closed_number
    last = next

    // The passage may stop partway through an old sentence, whose numbers then don't count.
    if olds.rest.is_empty() or olds.reached != sentence { is_look_alike = has_new_number }
  }

  if not is_look_alike or (step < 0 and not may_follow(:same, last)) { return none }
  (head, tail) = if step > 0 { (0, olds.rest.size) } else { (olds.rest.size, 0) }
  sentences = Stretch { start: min(edge, olds.reached), end: max(edge, olds.reached) }
  LookAlike { sentences, successors, head, tail }
}

// Compares the words that were just read, along with the rest of any number that they're part of.
fn contrast_of_terms(edit olds: Reader, edit news: Reader) -> Contrast {
  if olds.word == news.word and as_number(news.word) is none { return :same }
  if not olds.is_inside_number() and not news.is_inside_number() {
    return contrast(olds.word, news.word)
  }

  start = news.reached
  now = news.whole_number(Int.max_value())

  // Page breaks may have cut the old number into more sentences. But at the passage's end, the next
  // sentence is taken to open with a number of its own.
  cuts = (news.reached - start).abs() + if news.is_done() { 0 } else { spare_cuts }
  contrast(olds.whole_number(cuts), now)
}

// With `--clauses` these are the bare revisions, so an edit that only changed a reference has the
// same words in both. It may have taken a look-alike's place as any move may.
fn is_reworded(passage: Passage, before: Revision, after: Revision) -> Bool {
  passage.is_edited
    and not wording.is_same(before.sentence(passage.old_at), after.sentence(passage.new_at))
}

// Returns whether two whole sentences differ in their numbers, and otherwise only in their units.
pub fn read_alike(was: [u8], now: [u8]) -> Bool {
  var others = terms_of(now), last = Contrast.same, has_new_number = false
  for term in terms_of(was) {
    next = contrast(term.text, (others.next() else return false).text)
    if not may_follow(last, next) { return false }
    (last, has_new_number) = (next, has_new_number or next is :amount | :closed_number)
  }

  has_new_number and others.next() is none
}

// Returns the indexes of the terms at which some two of the sentences have different amounts.
pub fn changing_amounts(sentences: [[u8]]) -> Set<Int> {
  var firsts = Map<Int, [u8]>(), changing = Set<Int>()
  for sentence in sentences {
    for index, term in terms_of(sentence).list() {
      if term.number is some(number)
          and term.text.ends_with(number)
          and not wording.is_same(firsts.get_or_insert(index, number), number) {
        changing.add(index)
      }
    }
  }

  changing
}

// How two terms in the same place differ.
type Contrast =
  | same
  | amount         // Two different numbers, which a unit may follow.
  | closed_number  // The same, but one has a stop, a comma or a bracket after it.
  | word

fn contrast(was: [u8], now: [u8]) -> Contrast {
  if was == now { return :same }
  old_number = as_number(was) else return :word
  new_number = as_number(now) else return :word
  if wording.is_same(old_number, new_number) { return :same }
  if was.ends_with(old_number) and now.ends_with(new_number) { :amount } else { :closed_number }
}

// A unit often has to change with its amount, as from "500 mg" to "1 g", or "1 hour" to "2 hours".
fn may_follow(first: Contrast, second: Contrast) -> Bool { second is not :word or first is :amount }
