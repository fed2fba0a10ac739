// One revision of the submission, cut into sentences.
//
// Most of the new revision is in the old one byte for byte, so only the rest of it is kept.
import ./rising { Rising }
import ./sentences { Cut }
import ./stretch { Stretch, keep_firsts }

// Where a sentence's bytes are kept: at an offset of the old text, or if it's negative, in a page.
pub type Place = Int

const page_bits = 40

pub inline fn page_place(offset: Size) -> Place { ~offset }

// Sentence i is the bytes from offset bounds[i] to bounds[i + 1], and starts on lines[i]. The old
// revision has no places or pages, since each of its sentences is at its own offset.
pub type Index {
  bounds: Rising = Rising.from(0),
  lines: Rising = Rising.from(1),
  places: List<Place> = [],
  pages: List<List<u8>> = [],
}

pub fn Index.new() -> Index { Index {} }
pub fn Index.count(self) -> Size { @bounds.count() - 1 }

pub fn Index.reserve(edit self, count: Size) {
  @bounds.reserve(count)
  @lines.reserve(count)
}

// Adds the next block of the old revision.
pub fn Index.add(edit self, cut: Cut) {
  @bounds.extend(@bounds.last(), cut.ends)
  @lines.extend(@lines.last(), cut.lines)
}

// Adds the next block of the new revision, with the page that its places refer to.
pub fn Index.add_placed(edit self, cut: Cut, take places: List<Place>, take page: List<u8>) {
  @add(cut)
  first_place = @pages.size << page_bits
  for edit place in places {
    place -= if place < 0 { first_place } else { 0 }
  }

  @places.append(places)
  @pages.push(page)
}

pub data Revision { old_text: [u8], index: Index }

pub inline fn Revision.count(self) -> Size { @index.count() }
pub inline fn Revision.offset(self, at: Int) -> Size { @index.bounds.at(at) }
pub inline fn Revision.line(self, at: Int) -> Size { @index.lines.at(at) }

pub inline fn Revision.place(self, at: Int) -> Place {
  if @index.places.is_empty() { @offset(at) } else { @index.places[at] }
}

// Returns a sentence's bytes, and whatever happens to be kept after them.
pub inline fn Revision.onward(self, at: Int) -> [u8] { @bytes_at(@place(at)) }

pub inline fn Revision.sentence(self, at: Int) -> [u8] {
  @onward(at)[..@offset(at + 1) - @offset(at)]
}

// This is for two sentences with the same wording.
pub inline fn has_same_bytes(before: Revision, old_at: Int, after: Revision, new_at: Int) -> Bool {
  after.place(new_at) == before.offset(old_at) or before.sentence(old_at) == after.sentence(new_at)
}

pub inline fn Revision.prefetch(self, at: Int) {
  bytes = @onward(at)
  for line in 0..4 { bytes.prefetch(64 * line) }
}

inline fn Revision.bytes_at(self, place: Place) -> [u8] {
  if place >= 0 { return @old_text[place..] }
  @index.pages[~place >> page_bits][~place & ((1 << page_bits) - 1)..]
}

// The sentence that was last looked at.
pub data Cursor { at: Size = 0 }

// Returns whether the revision has this text at an offset. If the text is a piece of the old one,
// `old_at` says where, and then bytes that are kept right there needn't be compared with
// themselves.
pub inline fn Revision.has_text(
  self,
  edit cursor: Cursor,
  offset: Size,
  text: [u8],
  old_at: Size?,
) -> Bool {
  end = offset + text.size
  if end > @offset(@count()) { return false }
  if text.is_empty() { return true }

  var at = @sentence_at(offset, cursor.at), done = offset
  while done < end {
    (skipped, next) = (done - @offset(at), min(@offset(at + 1), end))
    is_itself =
      old_at is some(first) and @place(at) >= 0 and @place(at) + skipped == first + done - offset
    if not is_itself
        and not @onward(at)[skipped..].starts_with(text[done - offset..next - offset]) {
      return false
    }

    (cursor.at, at, done) = (at, at + 1, next)
  }

  true
}

// Returns the sentence that has the byte at an offset. It's usually a few after `near`.
inline fn Revision.sentence_at(self, offset: Size, near: Size) -> Size {
  var low = 0, high = @count()
  if near + 16 <= high and @offset(near) <= offset < @offset(near + 16) {
    (low, high) = (near, near + 16)
  }

  var size = high - low
  while size > 1 {
    half = size / 2
    low += half * Int(@offset(low + half) <= offset)
    size -= half
  }

  low
}

pub fn Revision.text_of(self, stretch: Stretch) -> List<u8> {
  var text = List<u8>()
  text.reserve(@offset(stretch.end) - @offset(stretch.start))
  for at in stretch.start..stretch.end { text.extend(@sentence(at)) }
  text
}

// Makes each stretch one sentence.
pub fn Revision.join(edit self, stretches: [Stretch]) {
  if not @index.places.is_empty() {
    var page = List<u8>()
    for stretch in stretches {
      text = @text_of(stretch)
      @index.places[stretch.start] = page_place((@index.pages.size << page_bits) + page.size)
      page.append(text)
    }

    @index.pages.push(page)
    keep_firsts(edit @index.places, stretches)
  }

  @index.bounds.keep_firsts(stretches)
  @index.lines.keep_firsts(stretches)
}
