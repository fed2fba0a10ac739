// Takes in the two revisions a block at a time. Each block is cut and looked up by itself, on any
// core, and the results are then added in order.
import parallel
import ./census { Arrivals, Census, nowhere }
import ./revision { Index, Place, Revision, page_place }
import ./sentences { Block, Cut }
import ./wording

// A block of this size stays in a core's cache while it's worked on.
pub const usual_block_size = 512 * 1024

// The tables keep a sentence's position in 32 bits.
pub data TooManySentences {}

fn check_room(index: Index, cut: Cut) {
  if index.count() + cut.ends.size > u32.max_value() { fail TooManySentences {} }
}

pub data OldBlock { cut: Cut, hashes: List<u32> }

// `hash` is wording.hash, except in tests of collisions.
pub simd fn OldBlock.new(block: Block, hash: fn([u8]) -> u32) -> OldBlock {
  cut = sentences.cut(block)
  hashes = List.filled_by(cut.ends.size, i => hash(block.text[cut.start(i)..cut.ends[i]]))
  OldBlock { cut, hashes }
}

pub data OldIntake { index: Index = Index(), hashes: List<u32> = [] }

pub fn OldIntake.add(edit self, block: OldBlock) {
  check_room(@index, block.cut)
  @index.add(block.cut)
  @hashes.extend(block.hashes)
}

// The positions in `arrivals` count from the start of the block.
pub data NewBlock { cut: Cut, arrivals: Arrivals, places: List<Place>, page: List<u8> }

pub simd fn NewBlock.new(
  block: Block,
  before: Revision,
  census: Census,
  hash: fn([u8]) -> u32,
) -> NewBlock {
  cut = sentences.cut(block)
  var ids = List.filled(cut.ends.size, nowhere), places = List.filled(cut.ends.size, Place(0))

  // A sentence is usually the one that follows the last, and then it needn't be looked up.
  var missed = List<(u32, u32)>(), guess = 0, has_missed = true
  for i, end in cut.ends {
    sentence = block.text[cut.start(i)..end]
    if guess < before.count() and before.sentence(guess) == sentence {
      (ids[i], places[i], has_missed) = (census.old_ids[guess], before.offset(guess), false)
    } else {
      hashed = hash(sentence)
      missed.push((u32(i), hashed))
      census.symbols.prefetch(hashed)
      if has_missed { guess = census.symbols.find(hashed, _ => true) else guess }
      has_missed = true
    }

    guess += 1
  }

  var arrivals = Arrivals {}, own = List<u32>(), page_size = 0
  for (i, hashed) in missed {
    sentence = block.text[cut.start(i)..cut.ends[i]]
    if census.symbols.find(hashed, id => wording.is_same(before.sentence(id), sentence))
        is some(id) {
      (ids[i], places[i]) = (u32(id), before.offset(id))
      if before.sentence(id) == sentence { continue }
    } else {
      arrivals.strangers.push(i)
      arrivals.hashes.push(hashed)
    }

    own.push(i)
    page_size += sentence.size
  }

  var page = List<u8>()
  page.reserve_exact(page_size)
  for i in own {
    places[i] = page_place(page.size)
    page.extend(block.text[cut.start(i)..cut.ends[i]])
  }

  arrivals.ids = ids
  NewBlock { cut, arrivals, places, page }
}

pub data NewIntake { index: Index = Index(), arrivals: Arrivals = Arrivals {} }

pub fn NewIntake.add(edit self, take block: NewBlock) {
  NewBlock { cut, arrivals, places, page } = take block
  check_room(@index, cut)
  first = u32(@index.count())
  for at in arrivals.strangers { @arrivals.strangers.push(first + at) }
  @arrivals.hashes.extend(arrivals.hashes)
  @arrivals.ids.extend(arrivals.ids)
  @index.add_placed(cut, places, page)
}

// Both revisions, and the count of their sentences.
pub data Pair { before: Revision, after: Revision, census: Census }

// Takes in two texts that are in memory.
pub fn Pair.new(
  old_text: [u8],
  new_text: [u8],
  block_size: sentences.BlockSize = usual_block_size,
  hash: pure fn([u8]) -> u32 = wording.hash,
) -> Pair {
  var olds = OldIntake {}, news = NewIntake {}
  for block in parallel.map(
    sentences.blocks(old_text, block_size),
    block => OldBlock(block, hash),
  ) {
    olds.add(block)
  }

  before = Revision { old_text, index: take olds.index }
  var census = Census(before, olds.hashes)
  blocks = parallel.map(
    sentences.blocks(new_text, block_size),
    block => NewBlock(block, before, census, hash),
  )
  for block in take blocks { news.add(block) }

  after = Revision { old_text, index: take news.index }
  census.add_new(after, take news.arrivals)
  Pair { before, after, census }
}
