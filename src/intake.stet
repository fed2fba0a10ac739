// Takes in the two revisions a block at a time. Each block is cut and looked up by itself, on any
// core, and the results are then added in order.
import parallel
import ./census { Arrivals, Census, nowhere }
import ./header { Fingerprint }
import ./input { BlockSize, Input }
import ./overlap
import ./revision { Index, Place, Placed, Revision, page_place }
import ./sentences { Block, Cut, Divider }
import ./wording

// The tables keep a sentence's position in 32 bits.
pub data TooManySentences {}

pub TooManySentences is Shown {
  fn text(self) -> LogLine { "a revision has more than 4,294,967,295 sentences" }
}

fn check_room(index: Index, more: Int) {
  if index.count() + more > u32.max_value() { fail TooManySentences {} }
}

data OldBlock { cut: Cut, hashes: List<u32> }

simd fn OldBlock.new(block: Block, hash: fn([u8]) -> u32) -> OldBlock {
  claim result.cut.covers(block.size)

  cut = sentences.cut(block)
  hashes = List.filled_by(cut.ends.size, i => hash(block.text[cut.start(i)..cut.ends[i]]))
  OldBlock { cut, hashes }
}

// The old revision's sentences so far.
pub type Olds { divider: Divider, index: Index = Index(), hashes: List<u32> = [] }
  claim @index.is_old(@divider.at)

pub spec fn Olds.size(self) -> Int { @divider.at }

// Returns the old text, its fingerprint and its sentences. `hash` is wording.hash, except in tests
// of collisions.
pub fn read_old(
  take file: Input,
  block_size: BlockSize,
  hash: pure fn([u8]) -> u32,
) -> (List<u8>, Fingerprint, Olds) {
  claim if succeeds {
    result.1.bytes == result.0 and result.2.size() == result.0.size
  }

  var olds = Olds { divider: Divider(block_size) }
  olds.index.reserve(file.size() / 64)
  olds.hashes.reserve(file.size() / 64)
  (text, print) = file.load(
    block_size,
    edit olds,
    (edit so_far, read_so_far, is_whole) => so_far.take_in(read_so_far, is_whole, hash),
  )
  (text, print, olds)
}

fn Olds.take_in(edit self, text: [u8], is_whole: Bool, hash: pure fn([u8]) -> u32) {
  claim if succeeds and is_whole { @size() == text.size }

  var divider = copy @divider
  blocks = divider.next_blocks(text, is_whole)
  found = parallel.map(blocks, block => OldBlock(block, hash))
  check_room(@index, found.sum(block => block.cut.ends.size))
  prove every i, block in blocks { found[i].cut.covers(block.size) }
  for i, block in found {
    invariant @index.is_old(old @divider.at + blocks[..i].sum(each => each.size))

    @index.add(block.cut)
    @hashes.extend(block.hashes)
  }

  @divider = divider
}

// The old revision, once it's in the table.
pub type Counted { pub readonly before: Revision, census: Census, old_print: Fingerprint }
  claim @before.text == @before.old_text and @old_print.bytes == @before.text

pub fn Olds.count(take self, old_text: [u8], take old_print: Fingerprint) -> Counted {
  proved require @size() == old_text.size and old_print.bytes == old_text
  claim result.before.text == old_text

  Olds { index, hashes, .. } = take self
  before = Revision.old(old_text, index)
  census = Census(before, hashes)
  Counted { before, census, old_print }
}

// The positions in `arrivals` count from the start of the block.
data NewBlock { placed: Placed, arrivals: Arrivals }

// Stands for the place of a sentence that the old text doesn't have byte for byte.
const unplaced: Place = -1

// Whether each sentence that has a place in the old text is really there.
spec fn are_found(places: [Place], cut: Cut, text: [u8], old_text: [u8]) -> Bool {
  places.size == cut.ends.size and every i, place in places {
    place < 0 or appears_at(old_text, cut.sentence(text, i), place)
  }
}

simd fn NewBlock.new(
  block: Block,
  before: Revision,
  census: Census,
  hash: fn([u8]) -> u32,
) -> NewBlock {
  require block.size <= block.text.size
  claim result.placed.is_of(block.text[..block.size], before.text)

  (cut, text) = (sentences.cut(block), block.text[..block.size])
  var ids = List.filled(cut.ends.size, nowhere), places = List.filled(cut.ends.size, unplaced)

  // A sentence is usually the one that follows the last, and then it needn't be looked up.
  var missed = List<(u32, u32)>(), guess = 0, misses_in_a_row = 0
  for i, end in cut.ends {
    invariant are_found(places, cut, text, before.text)

    sentence = text[cut.start(i)..end]
    if guess < before.count() {
      for line in 0..2 {
        before.old_text.prefetch(before.offset(guess) + 2048 + 64 * line)
      }

      guessed = before.sentence(guess)
      shared = overlap.head(guessed, sentence)
      is_identical = (shared == guessed.size) & (shared == sentence.size)
      if is_identical
          or (parts_at_a_space(guessed, sentence, shared) and wording.is_same(guessed, sentence)) {
        ids[i] = census.old_ids[guess]
        if is_identical { places[i] = before.offset(guess) }
        (guess, misses_in_a_row) = (guess + 1, 0)
        continue
      }
    }

    // Two misses are mostly edits. After more, the place is found again from the last but one,
    // whose slot has had time to arrive.
    hashed = hash(sentence)
    census.symbols.prefetch(hashed)
    if misses_in_a_row >= 2
        and census.symbols.find(missed[missed.size - 1].1, _ => true) is some(id) {
      (guess, misses_in_a_row) = (id + 1, 0)
    }

    missed.push((u32(i), hashed))
    (guess, misses_in_a_row) = (guess + 1, misses_in_a_row + 1)
  }

  var arrivals = Arrivals {}
  for k, (i, hashed) in missed {
    invariant are_found(places, cut, text, before.text)

    if missed.get(k + 8) is some(later) { census.symbols.prefetch(later.1) }
    sentence = text[cut.start(i)..cut.ends[i]]
    if census.symbols.find(hashed, id => wording.is_same(before.sentence(id), sentence))
        is some(id) {
      ids[i] = u32(id)
      if before.sentence(id) == sentence { places[i] = before.offset(id) }
    } else {
      arrivals.strangers.push(i)
      arrivals.hashes.push(hashed)
    }
  }

  arrivals.ids = ids
  NewBlock { placed: with_page(cut, places, text, before.text), arrivals }
}

// Keeps the sentences that have no place in the old text.
inline fn with_page(
  take cut: Cut,
  take places: List<Place>,
  text: [u8],
  old_text: ProofOnly<List<u8>>,
) -> Placed {
  proved require cut.covers(text.size) and are_found(places, cut, text, old_text)
  claim result.is_of(text, old_text) and result.cut == cut

  var size = 0
  for i, place in places { size += Int(place < 0) * (cut.ends[i] - cut.start(i)) }
  var page = List<u8>()
  page.reserve_exact(size)
  for i in 0..cut.ends.size {
    invariant are_found(places, cut, text, old_text)
    invariant every k in 0..i {
      places[k] >= 0 or appears_at(page, cut.sentence(text, k), -1 - places[k])
    }

    if places[i] >= 0 { continue }
    places[i] = page_place(page.size)
    page.extend(text[cut.start(i)..cut.ends[i]])
  }

  Placed { cut, places, page }
}

// Returns whether either text has a space or has ended at the offset where they first differ.
inline fn parts_at_a_space(a: [u8], b: [u8], at: Size) -> Bool {
  (a.get(at) else ' ').is_space() | (b.get(at) else ' ').is_space()
}

// The new revision's sentences so far.
pub type News {
  print: Fingerprint = Fingerprint(),
  index: Index = Index(),
  arrivals: Arrivals = Arrivals {},
}

pub spec fn News.text(self) -> List<u8> { @print.bytes }
pub spec fn News.is_for(self, old_text: [u8]) -> Bool { @index.is_new(@text(), old_text) }

pub fn read_new(
  file: Input,
  olds: Counted,
  block_size: BlockSize,
  hash: pure fn([u8]) -> u32,
) -> News {
  claim if succeeds { result.is_for(olds.before.text) }

  // What's taken in is the file, byte for byte.
  claim every contents: List<u8> {
    if succeeds and file.holds(contents) { result.text() == contents }
  }

  (news, progress) = file.fold_blocks(
    block_size,
    sentences.block_size,
    News {},
    (take raw) => {
      found = NewBlock(
        Block { text: raw.bytes, size: raw.size, is_first: raw.is_first },
        olds.before,
        olds.census,
        hash,
      )
      (raw, found)
    },
    (edit so_far, take next) => {
      (raw, found) = take next
      so_far.add(found, raw.bytes[..raw.size], olds.before.old_text)
    },
  )

  prove news.text() == progress.given and news.is_for(olds.before.text)
  prove progress.is_done
  prove every contents: List<u8> {
    if file.holds(contents) { progress.is_within(contents) }
  }

  news
}

fn News.add(edit self, take block: NewBlock, bytes: [u8], old_text: [u8]) {
  claim if succeeds { @text() == (old self).text() + bytes }
  claim if succeeds and (old self).is_for(old_text) and block.placed.is_of(bytes, old_text) {
    @is_for(old_text)
  }

  NewBlock { placed, arrivals } = take block
  check_room(@index, placed.places.size)
  first = u32(@index.count())
  for at in arrivals.strangers { @arrivals.strangers.push(first + at) }
  @arrivals.hashes.extend(arrivals.hashes)
  @arrivals.ids.extend(arrivals.ids)
  @index.add_placed(placed, @print.bytes, bytes, old_text)
  @print.add(bytes)
}

// Both revisions, and the count of their sentences.
pub data Pair {
  before: Revision,
  after: Revision,
  census: Census,
  old_print: Fingerprint,
  new_print: Fingerprint,
}

pub spec fn Pair.is_of(self, old_text: [u8], new_text: [u8]) -> Bool {
  (@before.text, @before.old_text, @after.old_text, @old_print.bytes)
      == (old_text, old_text, old_text, old_text)
    and (@after.text, @new_print.bytes) == (new_text, new_text)
}

pub fn Counted.pair_with(take self, take news: News) -> Pair {
  proved require news.is_for(@before.text)
  claim result.is_of(@before.text, news.text())

  var Counted { before, census, old_print } = take self
  News { print, index, arrivals } = take news
  after = Revision(print.bytes, before.old_text, index)
  census.add_new(after, arrivals)
  Pair { before, after, census, old_print, new_print: print }
}
