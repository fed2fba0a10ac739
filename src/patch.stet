// Applies a report to the old text. It works on bytes alone, and knows nothing about sentences.
//
// The new text is never held whole. A put mostly repeats its own cut, so only the rest of it is
// kept, and any block of the new text can be made from those and the old text.
must not panic

import ./header { Fingerprint }
import ./layout { Layout }
import ./overlap
import ./splices { Put, Splices }

pub type Error = wrong_old_text | unreadable(line: Int) | does_not_fit(line: Int) | wrong_result

Error is Shown {
  fn text(self) -> LogLine {
    match self {
      :wrong_old_text => "the report was made from a different old text"
      :unreadable(line) => "line {line} of the report can't be read"
      :does_not_fit(line) => "the change at line {line} of the report doesn't fit the text"
      :wrong_result => "the report is incomplete or altered: it doesn't give the text that it names"
    }
  }
}

// What's been read of one part of a report.
pub type Part { pub readonly splices: Splices, page: Page }
  claim if @splices.old_text is some(old_text) {
    every put in @splices.puts { @page.makes(put.place, old_text, put.text) }
  }

pub simd fn Part.new(text: [u8], is_first: Bool, old_text: [u8], old_print: Fingerprint) -> Part {
  proved require old_print.bytes == old_text
  claim if succeeds {
    result.splices.source == text and result.splices.old_text == old_text
  }

  var page = Page {}, reader = splices.Reader(text, is_first, old_text, old_print)
  page.recipes.reserve(text.size / 256)
  page.middles.reserve(text.size / 8)
  while reader.next_put() is some((old_at, _)) {
    invariant page.recipes.size == reader.puts.size

    page.add(old_text, old_at, reader.change.cut.written(), reader.change.put.written())
  }

  page.recipes.shrink_to_fit()
  page.middles.shrink_to_fit()
  Part { splices: reader.finish(), page }
}

// A recipe for each put of one part.
data Page { recipes: List<Recipe> = [], middles: List<u8> = [] }

// A put starts with `head` bytes of the old text from `head_at`, and ends with `tail` bytes from
// `tail_at`. The rest is in its page from `middle_at`.
data Recipe { head_at: Size, head: Size, middle_at: Size, tail_at: Size, tail: Size }

spec fn Page.makes(self, place: Int, old_text: [u8], text: [u8]) -> Bool {
  Recipe { head_at, head, middle_at, tail_at, tail } = @recipes.get(place) else return false
  head + tail <= text.size
    and appears_at(old_text, text[..head], head_at)
    and appears_at(@middles, text[head..text.size - tail], middle_at)
    and appears_at(old_text, text[text.size - tail..], tail_at)
}

inline fn Page.add(edit self, old_text: [u8], old_at: Size, cut: [u8], put: [u8]) {
  require old_at + cut.size <= old_text.size
  proved require appears_at(old_text, cut, old_at)
  claim @recipes.size == old @recipes.size + 1 and @makes(old @recipes.size, old_text, put)
  claim (old @recipes).is_prefix_of(@recipes) and (old @middles).is_prefix_of(@middles)

  head = overlap.head(cut, put)
  tail = overlap.tail(cut[head..], put[head..])
  tail_at = old_at + cut.size - tail
  @recipes.push(Recipe { head_at: old_at, head, middle_at: @middles.size, tail_at, tail })
  @middles.extend(put[head..put.size - tail])
}

// The parts of a report so far.
pub type Parts { pub readonly splices: Splices, pages: List<Page> = [] }
  claim not @splices.is_unreadable
  claim if @splices.old_text is some(old_text) {
    every put in @splices.puts { has_recipe(@pages, put, old_text) }
  }

pub fn Parts.new(old_text: [u8]) -> Parts {
  claim result.splices.old_text == old_text and result.splices.source == []

  Parts { splices: Splices(old_text) }
}

pub fn Parts.add(edit self, take part: Part) {
  claim if part.splices.old_text == old @splices.old_text {
    @splices.old_text == old @splices.old_text
  }

  claim if succeeds { @splices.source == old @splices.source + part.splices.source }

  Part { splices: read, page } = take part
  @splices.add(read, @pages.size)
  @pages.push(page)
}

// The text that a report gives, any block of which can be made on demand.
pub type NewText { pub readonly layout: Layout, pages: List<Page> }
  claim every put in @layout.puts { has_recipe(@pages, put, @layout.old_text) }

spec fn has_recipe(pages: [Page], put: Put, old_text: [u8]) -> Bool {
  put.part < pages.size and pages[put.part].makes(put.place, old_text, put.text)
}

pub fn NewText.new(old_text: [u8], take parts: Parts) -> NewText {
  proved require parts.splices.old_text == old_text
  claim if succeeds {
    splices.changes_of(parts.splices.cuts, parts.splices.puts).applied_to(old_text)
      == result.layout.text
  }

  Parts { splices: all, pages } = take parts
  NewText { layout: Layout(all, old_text), pages }
}

// Returns the bytes from `start` up to `end`.
pub fn NewText.bytes(self, start: Size, end: Size) -> List<u8> {
  require start <= end <= @layout.size
  claim result == @layout.text[start..end]

  var out = Copier { old_text: @layout.old_text }, walk = @layout.walk_from(start)
  out.bytes.reserve_exact(end - start)
  while walk.at < end {
    match @layout.next_piece(edit walk, end) {
      :kept(old_at, size) => out.add_old(old_at, old_at + size)
      :put(index, from, to) => {
        put = @layout.puts[index]
        @pages[put.part].add_put(edit out, put, from, to)
      }
    }
  }

  out.flush()
  take out.bytes
}

inline fn Page.add_put(self, edit out: Copier, put: Put, from: Size, to: Size) {
  proved require @makes(put.place, out.old_text, put.text)
    and from <= to <= put.size == put.text.size
  claim out.old_text == old out.old_text and out.copied() == (old out).copied() + put.text[from..to]

  Recipe { head_at, head, middle_at, tail_at, tail } = @recipes[put.place]
  middle_end = put.size - tail
  (middle_from, middle_to) = (min(max(from, head), to), max(min(to, middle_end), from))
  if from < middle_from { out.add_old(head_at + from, head_at + middle_from) }
  if middle_from < middle_to {
    out.flush()
    out.bytes.extend(@middles[middle_at + middle_from - head..middle_at + middle_to - head])
  }

  if middle_to < to {
    out.add_old(tail_at + middle_to - middle_end, tail_at + to - middle_end)
  }
}

// Pieces of the old text that follow one another are copied as one, from `start` up to `end`.
data Copier { old_text: [u8], bytes: List<u8> = [], start: Size = 0, end: Size = 0 }
  where start <= end <= old_text.size

spec fn Copier.copied(self) -> List<u8> { @bytes + @old_text[@start..@end] }

inline fn Copier.add_old(edit self, start: Size, end: Size) {
  require start <= end <= @old_text.size
  claim @old_text == old @old_text and @copied() == (old self).copied() + @old_text[start..end]

  if start == @end {
    @end = end
    return
  }

  @flush()
  (@start, @end) = (start, end)
}

inline fn Copier.flush(edit self) {
  claim @old_text == old @old_text and @bytes == (old self).copied() and @start == @end

  @bytes.extend(@old_text[@start..@end])
  @start = @end
}
