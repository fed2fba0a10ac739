// One revision of the submission, cut into sentences.
//
// Most of the new revision is in the old one byte for byte, so only the rest of it is kept.
import ./rising { Rising }
import ./sentences { Cut }
import ./stretch { Stretch, are_among, keep_firsts, source }
import ./wording { wording_of }

// Where a sentence's bytes are kept: at an offset of the old text, or if it's negative, in a page.
pub type Place = Int

const page_bits = 40
const page_limit = 1 << page_bits

pub inline fn page_place(offset: Size) -> Place { -1 - offset }

// Whether some bytes are kept at a place.
pub spec fn is_kept(bytes: [u8], place: Int, old_text: [u8], pages: [List<u8>]) -> Bool {
  if place >= 0 { return appears_at(old_text, bytes, place) }
  pages.get((-1 - place) / page_limit) is some(page)
    and appears_at(page, bytes, (-1 - place) % page_limit)
}

// Sentence i is the bytes from offset bounds[i] to bounds[i + 1], and starts on lines[i]. The old
// revision has no places or pages, since each of its sentences is at its own offset.
pub type Index {
  bounds: Rising = Rising.from(0),
  lines: Rising = Rising.from(1),
  places: List<Place> = [],
  pages: List<List<u8>> = [],
}

pub spec fn Index.offsets(self) -> List<Int> { @bounds.values }

// Whether the sentences are all of `size` bytes, in order, and none is empty.
pub spec fn Index.covers(self, size: Int) -> Bool {
  @bounds.is_right()
    and @offsets().first() == 0
    and @offsets().last() == size
    and (every offset in @offsets() { 0 <= offset <= size })
    and @offsets().strictly_sorted((a, b) => a < b)
}

// These say that it's all of an old text so far, or of a new one, and that more can be added.
pub spec fn Index.is_old(self, size: Int) -> Bool {
  @covers(size) and @bounds.is_below(size) and @places.is_empty()
}

pub spec fn Index.is_new(self, text: [u8], old_text: [u8]) -> Bool {
  @covers(text.size) and @bounds.is_below(text.size) and @keeps(text, old_text)
}

// Whether each sentence's place has its bytes.
spec fn Index.keeps(self, text: [u8], old_text: [u8]) -> Bool {
  @places.size == @offsets().size - 1 and every i, place in @places {
    is_kept(piece(text, @offsets()[i], @offsets()[i + 1]), place, old_text, @pages)
  }
}

pub spec fn Index.wordings(self, text: [u8]) -> List<List<u8>> {
  range_list(0, max(@offsets().size - 1, 0))
    .map(i => wording_of(piece(text, @offsets()[i], @offsets()[i + 1])))
}

// Whether it's `was` with a block's sentences added.
pub spec fn Index.is_after(self, was: Index, size: Int, cut: Cut) -> Bool {
  @offsets() == was.offsets() + cut.ends.map(end => size + end)
}

pub proof fn wordings_grow(was: Index, now: Index, text: [u8], bytes: [u8], cut: Cut) {
  require was.covers(text.size), cut.covers(bytes.size), now.is_after(was, text.size, cut)
  claim now.wordings(text + bytes) == was.wordings(text) + cut.wordings(bytes)
}

pub spec fn piece(text: [u8], start: Int, end: Int) -> [u8] {
  if 0 <= start <= end <= text.size { text[start..end] } else { [] }
}

pub fn Index.new() -> Index {
  claim result.is_old(0) and result.offsets() == [0]

  Index {}
}

pub fn Index.count(self) -> Size { @bounds.count() - 1 }

pub fn Index.reserve(edit self, count: Size) {
  claim self == old self

  @bounds.reserve(count)
  @lines.reserve(count)
}

// Adds the next block of the old revision.
pub fn Index.add(edit self, cut: Cut) {
  spec size = (old self).offsets().last() else 0
  spec more = cut.ends.last() else 0
  claim @places == old @places and @pages == old @pages
  claim if (old self).covers(size) and (old @bounds).is_below(size) and cut.covers(more) {
    @covers(size + more) and @bounds.is_below(size + more) and @is_after(old self, size, cut)
  }

  @bounds.extend(@bounds.last(), cut.ends)
  @lines.extend(@lines.last(), cut.lines)
}

// A block of the new revision. A place that isn't in the old text is in its own page.
pub data Placed { cut: Cut, places: List<Place>, page: List<u8> }

pub spec fn Placed.is_of(self, bytes: [u8], old_text: [u8]) -> Bool {
  @cut.covers(bytes.size) and @places.size == @cut.ends.size and every i, place in @places {
    sentence = @cut.sentence(bytes, i)
    if place >= 0 {
      appears_at(old_text, sentence, place)
    } else {
      appears_at(@page, sentence, -1 - place)
    }
  }
}

// Adds the next block of the new revision, which has `bytes` and follows `text`.
pub fn Index.add_placed(
  edit self,
  take block: Placed,
  text: ProofOnly<List<u8>>,
  bytes: [u8],
  old_text: [u8],
) {
  require block.page.size < page_limit
  claim if (old self).is_new(text, old_text) and block.is_of(bytes, old_text) {
    @is_new(text + bytes, old_text) and @is_after(old self, text.size, block.cut)
  }

  spec (was, added) = (self, block)
  Placed { cut, places, page } = take block
  @add(cut)
  first_place = @pages.size * page_limit
  @places.append(places.map(place => if place < 0 { place - first_place } else { place }))
  @pages.push(page)
  proof if was.is_new(text, old_text) and added.is_of(bytes, old_text) {
    count = was.places.size
    prove every i in 0..count {
      is_kept(piece(text + bytes, @offsets()[i], @offsets()[i + 1]), @places[i], old_text, @pages)
    } by {
      prove piece(text + bytes, @offsets()[i], @offsets()[i + 1])
        == piece(text, was.offsets()[i], was.offsets()[i + 1])
    }

    prove every i in count..@places.size {
      is_kept(piece(text + bytes, @offsets()[i], @offsets()[i + 1]), @places[i], old_text, @pages)
    }
  }
}

// `text` is the revision's own, which only the old revision holds whole. `padded` has the wordings
// of the long sentences that are mostly spaces, so that those aren't read again for each repeat.
pub type Revision {
  pub readonly old_text: [u8],
  index: Index,
  pub readonly text: ProofOnly<List<u8>>,
  padded: Map<Int, List<u8>> = Map(),
}
  // The sentences cover the text, in order, and none is empty.
  claim @index.covers(@text.size)
  // Each is kept byte for byte.
  claim (@index.places.is_empty() and @text == @old_text) or @index.keeps(@text, @old_text)
  claim every at, words in @padded { words == @wording(at) }

pub fn Revision.old(text: [u8], take index: Index) -> Revision {
  proved require index.is_old(text.size)
  claim result.text == text
    and result.old_text == text
    and result.wordings() == index.wordings(text)

  Revision { old_text: text, index, text: proof_only(text) }.with_padded()
}

pub fn Revision.new(text: ProofOnly<List<u8>>, old_text: [u8], take index: Index) -> Revision {
  proved require index.is_new(text, old_text)
  claim result.text == text
    and result.old_text == old_text
    and result.wordings() == index.wordings(text)

  Revision { old_text, index, text }.with_padded()
}

const long_sentence = 1024

fn Revision.with_padded(take self) -> Revision {
  claim (result.old_text, result.index, result.text) == (@old_text, @index, @text)

  var padded = Map<Int, List<u8>>()
  for at in 0..@count() {
    size = @offset(at + 1) - @offset(at)
    if size > long_sentence and 2 * @sentence(at).count(byte => byte.is_space()) > size {
      padded[at] = wording.of(@sentence(at))
    }
  }

  Revision { ..self, padded }
}

// Where each sentence starts, and then the size of the text.
pub spec fn Revision.offsets(self) -> List<Int> { @index.offsets() }

pub spec fn Revision.bytes_of(self, at: Int) -> [u8] {
  piece(@text, @offsets().get(at) else -1, @offsets().get(at + 1) else -1)
}

pub inline fn Revision.count(self) -> Size {
  claim result == @offsets().size - 1

  @index.count()
}

pub inline fn Revision.offset(self, at: Int) -> Size {
  claim @offsets().get(at) == result

  @index.bounds.at(at)
}

pub inline fn Revision.line(self, at: Int) -> Size { @index.lines.at(at) }

pub inline fn Revision.place(self, at: Int) -> Place {
  if @index.places.is_empty() { @offset(at) } else { @index.places[at] }
}

// Returns a sentence's bytes, and whatever happens to be kept after them.
pub inline fn Revision.onward(self, at: Int) -> [u8] {
  claim appears_at(result, @bytes_of(at), 0)

  @bytes_at(@place(at))
}

pub inline fn Revision.sentence(self, at: Int) -> [u8] {
  claim result == @bytes_of(at) and 0 <= at < @offsets().size - 1

  @onward(at)[..@offset(at + 1) - @offset(at)]
}

// This is for two sentences with the same wording.
pub inline fn has_same_bytes(before: Revision, old_at: Int, after: Revision, new_at: Int) -> Bool {
  after.place(new_at) == before.offset(old_at) or before.sentence(old_at) == after.sentence(new_at)
}

pub spec fn Revision.wording(self, at: Int) -> List<u8> { wording_of(@bytes_of(at)) }

pub spec fn Revision.wordings(self) -> List<List<u8>> { @index.wordings(@text) }

// If the answer is yes, this takes about as long as reading `other`.
pub inline fn Revision.has_wording(self, at: Int, other: [u8]) -> Bool {
  claim result == (@wording(at) == wording_of(other))

  own = @sentence(at)
  if own.size > long_sentence and @padded.get(at) is some(words) {
    return words == wording.of(other)
  }

  wording.is_same(own, other)
}

// Bytes that are kept in the old text needn't be compared with themselves.
pub inline fn has_same_wording(
  before: Revision,
  old_at: Int,
  after: Revision,
  new_at: Int,
) -> Bool {
  proved require before.text == after.old_text
  claim result == (before.wording(old_at) == after.wording(new_at))

  (was, now) = (before.sentence(old_at), after.sentence(new_at))
  (after.place(new_at) == before.offset(old_at) and was.size == now.size)
    or wording.is_same(was, now)
}

pub inline fn Revision.prefetch(self, at: Int) {
  bytes = @onward(at)
  for line in 0..4 { bytes.prefetch(64 * line) }
}

inline fn Revision.bytes_at(self, place: Place) -> [u8] {
  if place >= 0 { return @old_text[place..] }
  @index.pages[(-1 - place) >> page_bits][(-1 - place) & (page_limit - 1)..]
}

// The sentence that was last looked at.
pub data Cursor { at: Size = 0 }

// Returns whether the revision has this text at an offset. If the text is a piece of the old one,
// `old_at` says where, and then bytes that are kept right there needn't be compared with
// themselves.
pub inline fn Revision.has_text(
  self,
  edit cursor: Cursor,
  offset: Size,
  text: [u8],
  old_at: Size?,
) -> Bool {
  proved require if old_at is some(first) { appears_at(@old_text, text, first) }
  claim if result { appears_at(@text, text, offset) }

  end = offset + text.size
  if end > @offset(@count()) { return false }
  if text.is_empty() { return true }

  var at = @sentence_at(offset, cursor.at), done = offset
  while done < end {
    invariant offset <= done <= end and @text[offset..done] == text[..done - offset]
    invariant done == end
      or (0 <= at < @offsets().size - 1 and @offsets()[at] <= done < @offsets()[at + 1])

    (skipped, next) = (done - @offset(at), min(@offset(at + 1), end))
    is_itself =
      old_at is some(first) and @place(at) >= 0 and @place(at) + skipped == first + done - offset
    if not is_itself
        and not @onward(at)[skipped..].starts_with(text[done - offset..next - offset]) {
      return false
    }

    (cursor.at, at, done) = (at, at + 1, next)
  }

  true
}

// Returns the sentence that has the byte at an offset. It's usually a few after `near`.
inline fn Revision.sentence_at(self, offset: Size, near: Size) -> Size {
  proved require offset < @text.size
  claim result < @offsets().size - 1 and @offsets()[result] <= offset < @offsets()[result + 1]

  var low = 0, high = @count()
  if near + 16 <= high and @offset(near) <= offset < @offset(near + 16) {
    (low, high) = (near, near + 16)
  }

  var size = high - low
  while size > 1 {
    invariant @offsets()[low] <= offset < @offsets()[low + size]

    half = size / 2
    low += half * Int(@offset(low + half) <= offset)
    size -= half
  }

  low
}

pub fn Revision.text_of(self, stretch: Stretch) -> List<u8> {
  claim stretch.end < @offsets().size
  claim result == piece(@text, @offsets()[stretch.start], @offsets()[stretch.end])

  var text = List<u8>()
  text.reserve(@offset(stretch.end) - @offset(stretch.start))
  for at in stretch.start..stretch.end { text.extend(@sentence(at)) }

  text
}

// Makes each stretch one sentence.
pub fn Revision.join(edit self, stretches: [Stretch]) {
  claim @text == old @text and @old_text == old @old_text

  if not are_among(stretches, @count()) { panic("the stretches are in order") }
  @padded = Map()  // The positions are about to change, and no more repeats are looked up.
  spec was = self
  has_places = not @index.places.is_empty()
  if has_places {
    (page, starts) = @page_of(stretches)
    if page.size >= page_limit { panic("a page has less than a terabyte") }
    first_place = @index.pages.size * page_limit
    place_all(edit @index.places, stretches, starts.map(start => page_place(first_place + start)))
    @index.pages.push(page)
  }

  spec places = @index.places
  if has_places { keep_firsts(edit @index.places, stretches) }
  @index.bounds.keep_firsts(stretches)
  @index.lines.keep_firsts(stretches)
  proof {
    count = was.offsets().size - 1
    stretch.ends_stay(stretches, count)
    prove every at in 0..@offsets().size - 1 { @offsets()[at] < @offsets()[at + 1] } by {
      stretch.next_source(stretches, at)  // Neighbors come from sentences that were in this order.
    }

    if has_places {
      prove every at, place in @index.places {
        is_kept(piece(@text, @offsets()[at], @offsets()[at + 1]), place, @old_text, @index.pages)
      } by {
        stretch.next_source(stretches, at)
        prove place == places[source(stretches, at)]
      }
    }
  }
}

// Returns the stretches' texts in one page, and where each starts in it.
fn Revision.page_of(self, stretches: [Stretch]) -> (List<u8>, List<Size>) {
  claim result.1.size == stretches.size
  claim every i, each in stretches { appears_at(result.0, @whole(each), result.1[i]) }

  var page = List<u8>(), starts = List<Size>()
  for each in stretches {
    starts.push(page.size)
    page.append(@text_of(each))
  }

  (page, starts)
}

pub spec fn Revision.whole(self, stretch: Stretch) -> [u8] {
  piece(@text, @offsets().get(stretch.start) else -1, @offsets().get(stretch.end) else -1)
}

// Gives the first sentence of each stretch a new place.
fn place_all(edit places: [Place], stretches: [Stretch], new_places: [Place]) {
  proved require are_among(stretches, places.size) and new_places.size == stretches.size
  claim every i, each in stretches { places[each.start] == new_places[i] }
  claim every at, place in places {
    place == (old places)[at] or any each in stretches { each.start == at }
  }

  for i, each in stretches { places[each.start] = new_places[i] }
}
