// Takes in the two revisions a block at a time. Each block is cut and looked up by itself, on any
// core, and the results are then added in order.
import parallel
import ./blocks { Divider }
import ./census { Arrivals, Census, Hashing, nowhere }
import ./header { Fingerprint }
import ./input { BlockSize, Input, Loader }
import ./overlap
import ./revision { Index, Place, Placed, Revision, page_place }
import ./sentences { Block, Cut }
import ./wording { wording_of }

// The tables keep a sentence's position in 32 bits.
pub data TooManySentences {}

pub TooManySentences is Shown {
  fn text(self) -> LogLine { "a revision has more than 4,294,967,295 sentences" }
}

fn check_room(index: Index, more: Int) {
  if index.count() + more > u32.max_value() { fail TooManySentences {} }
}

data OldBlock { cut: Cut, hashes: List<u32> }

spec fn OldBlock.is_of(self, bytes: [u8], hashing: Hashing) -> Bool {
  @cut.covers(bytes.size)
    and @hashes == @cut.wordings(bytes).map(words => hashing.of_wording(words))
}

fn OldBlock.of(block: Block, hashing: Hashing) -> OldBlock {
  claim result.is_of(block.bytes(), hashing)

  OldBlock(block.text[..block.size], sentences.cut(block), hashing)
}

simd fn OldBlock.new(text: [u8], take cut: Cut, hashing: Hashing) -> OldBlock {
  proved require cut.covers(text.size)
  claim result.is_of(text, hashing)

  hashes = List.filled_by(cut.ends.size, i => hashing.of(text[cut.start(i)..cut.ends[i]]))
  OldBlock { cut, hashes }
}

// The old revision's sentences so far, which make up `text`.
pub type Olds {
  divider: Divider,
  hashing: Hashing,
  index: Index = Index(),
  hashes: List<u32> = [],
  pub readonly text: ProofOnly<List<u8>> = proof_only([]),
}
  claim @divider.at == @text.size and @index.is_old(@text.size)
  claim @hashes == @index.wordings(@text).map(words => @hashing.of_wording(words))

// Returns the old text, its fingerprint and its sentences.
pub fn read_old(
  take file: Input,
  block_size: BlockSize,
  hashing: Hashing = Hashing {},
) -> (List<u8>, Fingerprint, Olds) {
  claim if succeeds { result.1.bytes == result.0 and result.2.text == result.0 }

  var olds = Olds { divider: Divider(block_size), hashing }
  olds.index.reserve(file.size() / 64)
  olds.hashes.reserve(file.size() / 64)
  var loader = Loader(file, block_size)
  while loader.has_more() {
    invariant olds.text.is_prefix_of(loader.loaded())

    loader = loader.with_more(edit olds, (edit so_far, loaded) => so_far.take_in(loaded, false))
  }

  (text, print) = loader.finish(edit olds, (edit so_far, whole) => so_far.take_in(whole, true))
  (text, print, olds)
}

// `text` is all that's been read so far.
fn Olds.take_in(edit self, text: [u8], is_whole: Bool) {
  claim if succeeds and (old @text).is_prefix_of(text) {
    @text.is_prefix_of(text) and (not is_whole or @text == text)
  }

  var divider = copy @divider
  (blocks, hashing) = (divider.next_blocks(text, is_whole), @hashing)
  found = parallel.map(blocks, block => OldBlock.of(block, hashing))
  check_room(@index, found.sum(block => block.cut.ends.size))
  prove every i, block in blocks { found[i].is_of(block.bytes(), hashing) }
  spec var seen = @text
  for i, block in found {
    invariant seen == @text + blocks[..i].flat_map(each => each.bytes())
    invariant @index.is_old(seen.size)
    invariant @hashes == @index.wordings(seen).map(words => hashing.of_wording(words))

    spec was = @index
    @index.add(block.cut)
    @hashes.extend(block.hashes)
    proof revision.wordings_grow(was, @index, seen, blocks[i].bytes(), block.cut)
    spec seen = seen + blocks[i].bytes()
  }

  (@divider, @text) = (divider, proof_only(seen))
}

// The old revision, once it's in the table.
pub type Counted {
  pub readonly before: Revision,
  pub readonly census: Census,
  old_print: Fingerprint,
}
  claim @before.text == @before.old_text and @old_print.bytes == @before.text
  claim @census.is_of(@before)

pub fn Olds.count(take self, old_text: [u8], take old_print: Fingerprint) -> Counted {
  proved require @text == old_text and old_print.bytes == old_text
  claim result.before.text == old_text

  Olds { hashing, index, hashes, .. } = take self
  before = Revision.old(old_text, index)
  census = Census(before, hashes, hashing)
  Counted { before, census, old_print }
}

// The positions in `arrivals` count from the start of the block.
data NewBlock { placed: Placed, arrivals: Arrivals }

// Stands for the place of a sentence that the old text doesn't have byte for byte.
const unplaced: Place = -1

// Whether each sentence that has a place in the old text is really there.
spec fn are_found(places: [Place], cut: Cut, text: [u8], old_text: [u8]) -> Bool {
  places.size == cut.ends.size and every i, place in places {
    place < 0 or appears_at(old_text, cut.sentence(text, i), place)
  }
}

spec fn NewBlock.is_of(self, bytes: [u8], olds: Counted) -> Bool {
  @placed.is_of(bytes, olds.before.text)
    and @arrivals.ids == @placed.cut.wordings(bytes).map(words => olds.census.id_of(words))
}

simd fn NewBlock.new(text: [u8], take cut: Cut, olds: Counted) -> NewBlock {
  proved require cut.covers(text.size)
  claim result.is_of(text, olds)

  Counted { before, census, .. } = olds
  var ids = List.filled(cut.ends.size, nowhere), places = List.filled(cut.ends.size, unplaced)

  spec wordings = cut.wordings(text)

  // A sentence is usually the one that follows the last, and then it needn't be looked up.
  var missed = List<(u32, u32)>(), guess = 0, misses_in_a_row = 0
  for i, end in cut.ends {
    invariant are_found(places, cut, text, before.text) and ids.size == wordings.size
    invariant are_hashed(missed, wordings, census.hashing)
    invariant every k in 0..i {
      ids[k] == census.id_of(wordings[k]) or any miss in missed { miss.0 == k }
    }

    sentence = text[cut.start(i)..end]
    prove wording_of(sentence) == wordings[i]
    if guess < before.count() {
      for line in 0..2 {
        before.old_text.prefetch(before.offset(guess) + 2048 + 64 * line)
      }

      guessed = before.sentence(guess)
      shared = overlap.head(guessed, sentence)
      is_identical = (shared == guessed.size) & (shared == sentence.size)
      if is_identical
          or (may_be_respaced(guessed, sentence, shared) and wording.is_same(guessed, sentence)) {
        ids[i] = census.id_at(before, guess)
        if is_identical { places[i] = before.offset(guess) }
        (guess, misses_in_a_row) = (guess + 1, 0)
        continue
      }
    }

    // Two misses are mostly edits. After more, the place is found again from the last but one,
    // whose slot has had time to arrive.
    hashed = census.hashing.of(sentence)
    census.symbols.prefetch(hashed)
    if misses_in_a_row >= 2 and census.symbols.guess(missed[missed.size - 1].1) is some(id) {
      (guess, misses_in_a_row) = (id + 1, 0)
    }

    missed.push((u32(i), hashed))
    (guess, misses_in_a_row) = (guess + 1, misses_in_a_row + 1)
  }

  var arrivals = Arrivals {}
  for k, (i, hashed) in missed {
    invariant are_found(places, cut, text, before.text) and ids.size == wordings.size
    invariant every at, id in ids {
      id == census.id_of(wordings[at]) or any miss in missed[k..] { miss.0 == at }
    }

    if missed.get(k + 8) is some(later) { census.symbols.prefetch(later.1) }
    sentence = text[cut.start(i)..cut.ends[i]]
    prove wording_of(sentence) == wordings[i]
    if census.find(before, sentence, hashed) is some(id) {
      ids[i] = u32(id)
      if before.sentence(id) == sentence { places[i] = before.offset(id) }
    } else {
      ids[i] = nowhere
      arrivals.strangers.push(i)
      arrivals.hashes.push(hashed)
    }
  }

  arrivals.ids = ids
  NewBlock { placed: with_page(cut, places, text, before.text), arrivals }
}

spec fn are_hashed(missed: [(u32, u32)], wordings: [List<u8>], hashing: Hashing) -> Bool {
  every miss in missed {
    wordings.get(miss.0) is some(words) and miss.1 == hashing.of_wording(words)
  }
}

// Keeps the sentences that have no place in the old text.
inline fn with_page(
  take cut: Cut,
  take places: List<Place>,
  text: [u8],
  old_text: ProofOnly<List<u8>>,
) -> Placed {
  proved require cut.covers(text.size) and are_found(places, cut, text, old_text)
  claim result.is_of(text, old_text) and result.cut == cut

  var size = 0
  for i, place in places { size += Int(place < 0) * (cut.ends[i] - cut.start(i)) }
  var page = List<u8>()
  page.reserve_exact(size)
  for i in 0..cut.ends.size {
    // Each sentence so far has a place, in the old text or in the page.
    invariant are_found(places, cut, text, old_text)
    invariant every k in 0..i {
      places[k] >= 0 or appears_at(page, cut.sentence(text, k), -1 - places[k])
    }

    if places[i] >= 0 { continue }
    places[i] = page_place(page.size)
    page.extend(text[cut.start(i)..cut.ends[i]])
  }

  Placed { cut, places, page }
}

// Returns whether either has a space or has ended at the offset where they first differ. A much
// longer one is passed up, since it may be guessed any number of times.
inline fn may_be_respaced(guessed: [u8], sentence: [u8], at: Size) -> Bool {
  ((guessed.get(at) else ' ').is_space() | (sentence.get(at) else ' ').is_space())
    & (guessed.size <= 2 * sentence.size)
}

// The new revision's sentences so far.
pub type News {
  print: Fingerprint = Fingerprint(),
  index: Index = Index(),
  arrivals: Arrivals = Arrivals {},
}

pub spec fn News.text(self) -> List<u8> { @print.bytes }

pub spec fn News.is_for(self, olds: Counted) -> Bool {
  @index.is_new(@text(), olds.before.text)
    and @arrivals.ids == @index.wordings(@text()).map(words => olds.census.id_of(words))
}

pub fn read_new(file: Input, olds: Counted, block_size: BlockSize) -> News {
  claim if succeeds { result.is_for(olds) }

  // What's taken in is the file, byte for byte.
  claim every contents: List<u8> {
    if succeeds and file.holds(contents) { result.text() == contents }
  }

  (news, progress) = file.fold_blocks(
    block_size,
    blocks.block_size,
    News {},
    (take raw) => {
      cut = sentences.cut(Block { text: raw.bytes, size: raw.size, is_first: raw.is_first })
      found = NewBlock(raw.bytes[..raw.size], cut, olds)
      (raw, found)
    },
    (edit so_far, take next) => {
      (raw, found) = take next
      so_far.add(found, raw.bytes[..raw.size], olds)
    },
  )

  prove news.text() == progress.given and news.is_for(olds)
  prove every contents: List<u8> {
    if file.holds(contents) { progress.is_within(contents) }
  }

  news
}

fn News.add(edit self, take block: NewBlock, bytes: [u8], olds: Counted) {
  claim if succeeds { @text() == (old self).text() + bytes }
  claim if succeeds and (old self).is_for(olds) and block.is_of(bytes, olds) { @is_for(olds) }

  spec (was, cut) = (@index, block.placed.cut)
  spec is_right = @is_for(olds) and block.is_of(bytes, olds)
  NewBlock { placed, arrivals } = take block
  check_room(@index, placed.places.size)
  first = u32(@index.count())
  for at in arrivals.strangers { @arrivals.strangers.push(first + at) }
  @arrivals.hashes.extend(arrivals.hashes)
  @arrivals.ids.extend(arrivals.ids)
  @index.add_placed(placed, @print.bytes, bytes, olds.before.old_text)
  proof if is_right { revision.wordings_grow(was, @index, @text(), bytes, cut) }
  @print.add(bytes)
}

// Both revisions, and the count of their sentences.
pub data Pair {
  before: Revision,
  after: Revision,
  census: Census,
  old_print: Fingerprint,
  new_print: Fingerprint,
}

pub spec fn Pair.is_of(self, old_text: [u8], new_text: [u8]) -> Bool {
  (@before.text, @before.old_text, @after.old_text, @old_print.bytes)
      == (old_text, old_text, old_text, old_text)
    and (@after.text, @new_print.bytes) == (new_text, new_text)
    and @census.is_for(@before, @after)
}

pub fn Counted.pair_with(take self, take news: News) -> Pair {
  proved require news.is_for(self)
  claim result.is_of(@before.text, news.text())

  var Counted { before, census, old_print } = take self
  News { print, index, arrivals } = take news
  after = Revision(print.bytes, before.old_text, index)
  census.add_new(before, after, arrivals)
  Pair { before, after, census, old_print, new_print: print }
}

// A text that's made a sentence at a time, and so needn't be cut. It's all counted as one line.
pub type Precut { text: List<u8> = [], cut: Cut = Cut {} }
  claim @cut.covers(@text.size)

pub fn Precut.new(room: Size) -> Precut {
  var empty = Precut {}
  empty.text.reserve(room)
  empty
}

pub fn Precut.add(edit self, sentence: [u8]) {
  require not sentence.is_empty()

  @text.extend(sentence)
  @cut.ends.push(@text.size)
  @cut.lines.push(0)
}

// Takes in each text as one block.
pub fn pair_precut(olds: Precut, news: Precut) -> Pair {
  claim if succeeds { result.census.is_for(result.before, result.after) }

  hashing = Hashing {}
  var index = Index(), print = Fingerprint(), arrived = News {}
  OldBlock { cut, hashes } = OldBlock(olds.text, olds.cut, hashing)
  index.add(cut)
  print.add(olds.text)
  before = Revision.old(olds.text, index)
  counted = Counted { census: Census(before, hashes, hashing), before, old_print: print }
  arrived.add(NewBlock(news.text, news.cut, counted), news.text, counted)
  counted.pair_with(arrived)
}
