// Catches a changed number that passes for a move.
//
// If pump A's "The limit is 5 mg." becomes "The limit is 10 mg.", and pump B's goes the other way,
// then both sentences are anchors, and seem just to have changed places. What gives this away is
// that each now stands where the same words stood with another number.
import ./numbers { as_number, goes_on }
import ./passages { Passage }
import ./revision { Revision }
import ./stretch { Stretch }

// How many more page breaks an old number may have than its look-alike. A fixed limit keeps the
// time linear where each cell of a long table is a paragraph.
const spare_cuts = 16

// The old sentences whose place a passage took, and the words of each that it reached.
pub data LookAlike { sentences: Stretch, pieces: List<List<u8>> }

// Marks each passage that took the place of a look-alike. That place is the one next to either of
// its new neighbors, in the old revision.
pub fn mark(edit found: [Passage], before: Revision, after: Revision) {
  (olds, news) = (words_of(before), words_of(after))
  var after_previous = 0, after_displaced = 0
  for index in 0..found.size {
    passage = found[index]
    before_next = found.get(index + 1)?.old_at else before.count()
    displaced = look_alike(passage, after_previous, 1, olds, news)
      else look_alike(passage, before_next, -1, olds, news)
      else look_alike(passage, after_displaced, 1, olds, news)

    found[index].displaced = displaced
    is_beside_trade = [index - 1, index + 1].any(other => found.get(other)?.trade is not none)
    found[index].is_in_doubt = passage.trade is not none
      or (displaced?.sentences.count() == before_next - after_previous and not is_beside_trade)
    after_previous = passage.old_end()
    after_displaced = displaced?.sentences.end else passage.old_end()
  }
}

// A word, its sentence's position, and whether it makes one number with the word before it.
data Word { text: List<u8>, sentence: Int, is_joined: Bool }

fn words_of(revision: Revision) -> List<Word> {
  var words = List<Word>(), so_far = List<List<u8>>()
  for sentence in 0..revision.count() {
    for i, text in revision.sentence(sentence).words().list() {
      words.push(Word { text, sentence, is_joined: goes_on(so_far, text) })
      if i == 0 { so_far.clear() }
      so_far.push(text)
    }
  }

  words
}

// Returns the indexes of the first and last words of the term that's read from `at`, as far as its
// words are in sentences that pass the test.
fn term_at(words: [Word], at: Int, step: Int, may_reach: fn(Int) -> Bool) -> (Int, Int) {
  var far = at
  while words.get(far + step) is some(next)
      and words[max(far, far + step)].is_joined
      and may_reach(next.sentence) {
    far += step
  }

  (min(at, far), max(at, far))
}

fn text_of(words: [Word]) -> List<u8> { words.map(word => copy word.text).join(" ") }

// Returns the index of the word that's read first from an edge between sentences.
fn word_beside(words: [Word], edge: Int, step: Int) -> Int {
  words.partition_point(word => word.sentence < edge) - Int(step < 0)
}

// Returns the old sentences that differ from the passage in their numbers, and otherwise only in
// those numbers' units. They start at `edge` if `step` is 1, and end there if it's -1. The two are
// read term by term, since a page break may have cut them into different sentences.
fn look_alike(passage: Passage, edge: Int, step: Int, olds: [Word], news: [Word]) -> LookAlike? {
  own_edge = if step > 0 { passage.old_at } else { passage.old_end() }
  if passage.is_reworded or edge == own_edge { return none }

  first = word_beside(olds, edge, step)
  if olds.get(first)?.sentence != edge - Int(step < 0) { return none }
  var i = first
  var j = word_beside(news, if step > 0 { passage.new_at } else { passage.new_end() }, step)
  var has_new_number = false, is_look_alike = false, last = Contrast.same
  while is_in(passage, news.get(j)?.sentence) {
    sentence = (try olds.get(i)).sentence
    (c, d) = term_at(news, j, step, at => is_in(passage, at))
    j += step * (d - c + 1)
    spare = if is_in(passage, news.get(j)?.sentence) { spare_cuts } else { 0 }
    cuts = news[d].sentence - news[c].sentence + spare
    (a, b) = term_at(olds, i, step, at => (at - sentence).abs() <= cuts)
    i += step * (b - a + 1)

    next = contrast(text_of(olds[a..=b]), text_of(news[c..=d]))
    if not (if step > 0 { may_follow(last, next) } else { may_follow(next, last) }) { return none }
    has_new_number = has_new_number or next is :amount | :closed_number
    last = next

    // The passage may stop partway through an old sentence, whose numbers then don't count.
    if olds.get(i)?.sentence != sentence { is_look_alike = has_new_number }
  }

  if not is_look_alike or (step < 0 and not may_follow(:same, last)) { return none }
  words = olds[min(first, i - step)..=max(first, i - step)]
  LookAlike {
    sentences: Stretch { start: words[0].sentence, end: words[words.size - 1].sentence + 1 },
    pieces: words.chunks_by(word => word.sentence).map(piece => text_of(piece)),
  }
}

fn is_in(passage: Passage, sentence: Int?) -> Bool {
  sentence is some(at) and passage.new_at <= at < passage.new_end()
}

// Returns whether two sentences' terms differ in their numbers, and otherwise only in their units.
pub fn read_alike(was: [List<u8>], now: [List<u8>]) -> Bool {
  if was.size != now.size { return false }
  contrasts = List.filled_by(was.size, i => contrast(was[i], now[i]))
  contrasts.any(each => each is :amount | :closed_number)
    and every i, next in contrasts { may_follow(contrasts.get(i - 1) else :same, next) }
}

// How two terms in the same place differ.
type Contrast =
  | same
  | amount         // Two different numbers, which a unit may follow.
  | closed_number  // The same, but one has a stop, a comma or a bracket after it.
  | word

fn contrast(was: [u8], now: [u8]) -> Contrast {
  if was == now { return :same }
  old_number = as_number(was) else return :word
  new_number = as_number(now) else return :word
  if old_number == new_number { return :same }
  if was.ends_with(old_number) and now.ends_with(new_number) { :amount } else { :closed_number }
}

// A unit often has to change with its amount, as from "500 mg" to "1 g", or "1 hour" to "2 hours".
fn may_follow(first: Contrast, second: Contrast) -> Bool { second is not :word or first is :amount }
