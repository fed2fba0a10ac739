// Takes in the two revisions a block at a time. Each block is cut and looked up by itself, on any
// core, and the results are then added in order.
import parallel
import ./census { Arrivals, Census, nowhere }
import ./header { Fingerprint }
import ./input { BlockSize, Input }
import ./overlap
import ./revision { Index, Place, Revision, page_place }
import ./sentences { Block, Cut, Divider }
import ./wording

// The tables keep a sentence's position in 32 bits.
pub data TooManySentences {}

pub TooManySentences is Shown {
  fn text(self) -> LogLine { "a revision has more than 4,294,967,295 sentences" }
}

fn check_room(index: Index, cut: Cut) {
  if index.count() + cut.ends.size > u32.max_value() { fail TooManySentences {} }
}

data OldBlock { cut: Cut, hashes: List<u32> }

simd fn OldBlock.new(block: Block, hash: fn([u8]) -> u32) -> OldBlock {
  cut = sentences.cut(block)
  hashes = List.filled_by(cut.ends.size, i => hash(block.text[cut.start(i)..cut.ends[i]]))
  OldBlock { cut, hashes }
}

// The old revision's sentences so far.
pub type Olds { divider: Divider, index: Index = Index(), hashes: List<u32> = [] }

// Returns the old text, its fingerprint and its sentences. `hash` is wording.hash, except in tests
// of collisions.
pub fn read_old(
  take file: Input,
  block_size: BlockSize,
  hash: pure fn([u8]) -> u32,
) -> (List<u8>, Fingerprint, Olds) {
  var olds = Olds { divider: Divider(block_size) }
  olds.index.reserve(file.size() / 64)
  olds.hashes.reserve(file.size() / 64)
  (text, print) = file.load(block_size, edit olds, (edit so_far, read_so_far, is_whole) => {
    blocks = so_far.divider.next_blocks(read_so_far, is_whole)
    for block in parallel.map(blocks, each => OldBlock(each, hash)) {
      check_room(so_far.index, block.cut)
      so_far.index.add(block.cut)
      so_far.hashes.extend(block.hashes)
    }
  })

  (text, print, olds)
}

// The old revision, once it's in the table.
pub type Counted { before: Revision, census: Census, old_print: Fingerprint }

pub fn Olds.count(take self, old_text: [u8], take old_print: Fingerprint) -> Counted {
  Olds { index, hashes, .. } = take self
  before = Revision { old_text, index }
  census = Census(before, hashes)
  Counted { before, census, old_print }
}

// The positions in `arrivals` count from the start of the block.
data NewBlock { cut: Cut, arrivals: Arrivals, places: List<Place>, page: List<u8> }

simd fn NewBlock.new(
  block: Block,
  before: Revision,
  census: Census,
  hash: fn([u8]) -> u32,
) -> NewBlock {
  cut = sentences.cut(block)
  var ids = List.filled(cut.ends.size, nowhere), places = List.filled(cut.ends.size, Place(0))

  // A sentence is usually the one that follows the last, and then it needn't be looked up.
  var missed = List<(u32, u32)>(), own = List<u32>(), guess = 0, misses_in_a_row = 0
  for i, end in cut.ends {
    sentence = block.text[cut.start(i)..end]
    if guess < before.count() {
      for line in 0..2 {
        before.old_text.prefetch(before.offset(guess) + 2048 + 64 * line)
      }

      guessed = before.sentence(guess)
      shared = overlap.head(guessed, sentence)
      is_identical = (shared == guessed.size) & (shared == sentence.size)
      if is_identical
          or (parts_at_a_space(guessed, sentence, shared) and wording.is_same(guessed, sentence)) {
        (ids[i], places[i]) = (census.old_ids[guess], before.offset(guess))
        if not is_identical { own.push(u32(i)) }
        (guess, misses_in_a_row) = (guess + 1, 0)
        continue
      }
    }

    // Two misses are mostly edits. After more, the place is found again from the last but one,
    // whose slot has had time to arrive.
    hashed = hash(sentence)
    census.symbols.prefetch(hashed)
    if misses_in_a_row >= 2
        and census.symbols.find(missed[missed.size - 1].1, _ => true) is some(id) {
      (guess, misses_in_a_row) = (id + 1, 0)
    }

    missed.push((u32(i), hashed))
    (guess, misses_in_a_row) = (guess + 1, misses_in_a_row + 1)
  }

  var arrivals = Arrivals {}
  for k, (i, hashed) in missed {
    if missed.get(k + 8) is some(later) { census.symbols.prefetch(later.1) }
    sentence = block.text[cut.start(i)..cut.ends[i]]
    if census.symbols.find(hashed, id => wording.is_same(before.sentence(id), sentence))
        is some(id) {
      (ids[i], places[i]) = (u32(id), before.offset(id))
      if before.sentence(id) == sentence { continue }
    } else {
      arrivals.strangers.push(i)
      arrivals.hashes.push(hashed)
    }

    own.push(i)
  }

  var page = List<u8>()
  page.reserve_exact(own.sum(i => cut.ends[i] - cut.start(i)))
  for i in own {
    places[i] = page_place(page.size)
    page.extend(block.text[cut.start(i)..cut.ends[i]])
  }

  arrivals.ids = ids
  NewBlock { cut, arrivals, places, page }
}

// Returns whether either text has a space or has ended at the offset where they first differ.
inline fn parts_at_a_space(a: [u8], b: [u8], at: Size) -> Bool {
  (a.get(at) else ' ').is_space() | (b.get(at) else ' ').is_space()
}

// The new revision's sentences so far.
pub type News {
  print: Fingerprint = Fingerprint(),
  index: Index = Index(),
  arrivals: Arrivals = Arrivals {},
}

pub fn read_new(
  file: Input,
  olds: Counted,
  block_size: BlockSize,
  hash: pure fn([u8]) -> u32,
) -> News {
  file.fold_blocks(
    block_size,
    sentences.block_size,
    News {},
    (take raw) => {
      found = NewBlock(
        Block { text: raw.bytes, size: raw.size, is_first: raw.is_first },
        olds.before,
        olds.census,
        hash,
      )
      (raw, found)
    },
    (edit news, take next) => {
      (raw, found) = take next
      news.print.add(raw.bytes[..raw.size])
      news.add(found)
    },
  ).0
}

fn News.add(edit self, take block: NewBlock) {
  NewBlock { cut, arrivals, places, page } = take block
  check_room(@index, cut)
  first = u32(@index.count())
  for at in arrivals.strangers { @arrivals.strangers.push(first + at) }
  @arrivals.hashes.extend(arrivals.hashes)
  @arrivals.ids.extend(arrivals.ids)
  @index.add_placed(cut, places, page)
}

// Both revisions, and the count of their sentences.
pub data Pair {
  before: Revision,
  after: Revision,
  census: Census,
  old_print: Fingerprint,
  new_print: Fingerprint,
}

pub fn Counted.pair_with(take self, take news: News) -> Pair {
  var Counted { before, census, old_print } = take self
  News { print, index, arrivals } = take news
  after = Revision { old_text: before.old_text, index }
  census.add_new(after, arrivals)
  Pair { before, after, census, old_print, new_print: print }
}
