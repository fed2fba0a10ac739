// Catches a changed number that passes for a move.
//
// If pump A's "The limit is 5 mg." becomes "The limit is 10 mg.", and pump B's goes the other way,
// then both sentences are anchors, and seem just to have changed places. What gives this away is
// that each now stands where the same words stood with another number.
import ./numbers { as_number }
import ./passages { Passage }
import ./revision { Revision }
import ./stretch { Stretch }

// The old sentences whose place a passage took, and the words of each that it reached.
pub data LookAlike { sentences: Stretch, pieces: List<List<u8>> }

// Marks each passage that took the place of a look-alike. That place is the one next to either of
// its new neighbors, in the old revision.
pub fn mark(edit found: [Passage], before: Revision, after: Revision) {
  var after_previous = 0, after_displaced = 0
  for index in 0..found.size {
    passage = found[index]
    before_next = found.get(index + 1)?.old_at else before.count()
    displaced = look_alike(passage, after_previous, 1, before, after)
      else look_alike(passage, before_next, -1, before, after)
      else look_alike(passage, after_displaced, 1, before, after)

    found[index].displaced = displaced
    is_beside_trade = [index - 1, index + 1].any(other => found.get(other)?.trade is not none)
    found[index].is_in_doubt = passage.trade is not none
      or (displaced?.sentences.count() == before_next - after_previous and not is_beside_trade)
    after_previous = passage.old_end()
    after_displaced = displaced?.sentences.end else passage.old_end()
  }
}

// Returns the old sentences that differ from the passage in their numbers, and otherwise only in
// those numbers' units. They start at `edge` if `step` is 1, and end there if it's -1. The two are
// read word by word, since a page break may have cut them into different sentences.
fn look_alike(
  passage: Passage,
  edge: Int,
  step: Int,
  before: Revision,
  after: Revision,
) -> LookAlike? {
  own_edge = if step > 0 { passage.old_at } else { passage.old_end() }
  if passage.is_reworded or edge == own_edge { return none }

  var reached = edge, was: [u8] = [], has_new_number = false, is_look_alike = false
  var last = Contrast.same
  for i in 0..passage.count {
    var now =
      after.sentence(if step > 0 { passage.new_at + i } else { passage.new_end() - 1 - i }).trim()
    while not now.is_empty() {
      if was.is_empty() {
        if not (0 <= reached + step <= before.count()) { return none }
        was = before.sentence(min(reached, reached + step)).trim()
        reached += step
      }

      (old_word, old_rest) = split_word(was, step)
      (new_word, new_rest) = split_word(now, step)
      (was, now) = (old_rest, new_rest)
      next = contrast(old_word, new_word)
      if not (if step > 0 { may_follow(last, next) } else { may_follow(next, last) }) {
        return none
      }

      has_new_number = has_new_number or next is :amount | :closed_number
      last = next

      // The passage may stop partway through an old sentence, whose numbers then don't count.
      if was.is_empty() { is_look_alike = has_new_number }
    }
  }

  if not is_look_alike or (step < 0 and not may_follow(:same, last)) { return none }
  sentences = Stretch { start: min(edge, reached), end: max(edge, reached) }
  var pieces =
    List.filled_by(sentences.count(), i => copy before.sentence(sentences.start + i).trim())
  edit farthest = pieces[if step > 0 { pieces.size - 1 } else { 0 }]
  if step > 0 {
    farthest.truncate(farthest.size - was.size)
  } else {
    farthest.remove_range(0, was.size)
  }

  LookAlike { sentences, pieces }
}

// Returns whether two sentences' words differ in their numbers, and otherwise only in their units.
pub fn read_alike(was: [List<u8>], now: [List<u8>]) -> Bool {
  if was.size != now.size { return false }
  contrasts = List.filled_by(was.size, i => contrast(was[i], now[i]))
  contrasts.any(each => each is :amount | :closed_number)
    and every i, next in contrasts { may_follow(contrasts.get(i - 1) else :same, next) }
}

// How two words in the same place differ.
type Contrast =
  | same
  | amount         // Two different numbers, which a unit may follow.
  | closed_number  // The same, but one has a stop, a comma or a bracket after it.
  | word

fn contrast(was: [u8], now: [u8]) -> Contrast {
  if was == now { return :same }
  old_number = as_number(was) else return :word
  new_number = as_number(now) else return :word
  if old_number == new_number { return :same }
  if was.ends_with(old_number) and now.ends_with(new_number) { :amount } else { :closed_number }
}

// A unit often has to change with its amount, as from "500 mg" to "1 g", or "1 hour" to "2 hours".
fn may_follow(first: Contrast, second: Contrast) -> Bool { second is not :word or first is :amount }

// Returns the first word of a trimmed text, or the last if `step` is -1, and then the other words.
fn split_word(text: [u8], step: Int) -> ([u8], [u8]) {
  if step > 0 {
    end = text.find_where(byte => byte.is_space()) else text.size
    return (text[..end], text[end..].trim_start())
  }

  start = (text.find_last_where(byte => byte.is_space()) else -1) + 1
  (text[start..], text[..start].trim_end())
}
