// Applies a report to the old text. It works on bytes alone, and knows nothing about sentences.
//
// The new text is never held whole. A put mostly repeats its own cut, so only the rest of it is
// kept, and any block of the new text can be made from those and the old text.
import ./header { Fingerprint }
import ./layout { Layout }
import ./overlap
import ./splices { Put, Splices }

pub type Error = wrong_old_text | unreadable(line: Int) | does_not_fit(line: Int) | wrong_result

Error is Shown {
  fn text(self) -> LogLine {
    match self {
      :wrong_old_text => "the report was made from a different old text"
      :unreadable(line) => "line {line} of the report can't be read"
      :does_not_fit(line) => "the change at line {line} of the report doesn't fit the text"
      :wrong_result => "the report is incomplete or altered: it doesn't give the text that it names"
    }
  }
}

const header_lines = 3

// Returns what a report calls its new text, and the size of its header.
pub fn read_header(text: [u8], old_print: Fingerprint) -> (List<u8>, Size) {
  var size: Size = 0
  for _ in 0..header_lines {
    size = min(size + text[size..].find_or_end('\n') + 1, text.size)
  }

  lines = text[..size].lines()
  if lines.first() != header.title.bytes { fail Error.unreadable(1) }
  old_name = lines.get(1)?.strip_prefix("old: ") else fail Error.unreadable(2)
  new_name = lines.get(2)?.strip_prefix("new: ") else fail Error.unreadable(3)
  if old_print.text().bytes != old_name { fail Error.wrong_old_text }
  (copy new_name, size)
}

// What's been read of one part of a report.
pub data Part { new_name: List<u8>, splices: Splices, page: Page }

pub simd fn Part.new(text: [u8], is_first: Bool, old_text: [u8], old_print: Fingerprint) -> Part {
  (new_name, start) = if is_first { read_header(text, old_print) } else { ([], 0) }
  var page = Page {}, reader = splices.Reader(text[start..], old_text)
  page.recipes.reserve(text.size / 256)
  page.middles.reserve(text.size / 8)
  while reader.next_put() is some((old_at, _)) {
    page.add(old_at, reader.change.cut.written(), reader.change.put.written())
  }

  page.recipes.shrink_to_fit()
  page.middles.shrink_to_fit()
  Part { new_name, splices: reader.finish(), page }
}

// A recipe for each put of one part.
pub data Page { recipes: List<Recipe> = [], middles: List<u8> = [] }

// A put starts with `head` bytes of the old text from `head_at`, and ends with `tail` bytes from
// `tail_at`. The rest is in its page from `middle_at`.
pub data Recipe { head_at: Size, head: Size, middle_at: Size, tail_at: Size, tail: Size }

inline fn Page.add(edit self, old_at: Size, cut: [u8], put: [u8]) {
  head = overlap.head(cut, put)
  tail = overlap.tail(cut[head..], put[head..])
  tail_at = old_at + cut.size - tail
  @recipes.push(Recipe { head_at: old_at, head, middle_at: @middles.size, tail_at, tail })
  @middles.extend(put[head..put.size - tail])
}

// The parts of a report so far.
pub data Parts {
  new_name: List<u8> = [],
  splices: Splices = Splices(header_lines),
  pages: List<Page> = [],
}

pub fn Parts.add(edit self, take part: Part) {
  if not @splices.add(part.splices, @pages.size) { fail Error.unreadable(@splices.lines) }
  @new_name.extend(part.new_name)
  @pages.push(take part.page)
}

pub type NewText { old_text: [u8], pub readonly layout: Layout, pages: List<Page> }

pub fn NewText.new(old_text: [u8], take all: Splices, take pages: List<Page>) -> NewText {
  NewText { old_text, layout: Layout(all, old_text.size), pages }
}

// Returns the bytes from `start` up to `end`.
pub fn NewText.bytes(self, start: Size, end: Size) -> List<u8> {
  var out = Copier { old_text: @old_text }
  out.bytes.reserve_exact(end - start)
  @layout.for_each_piece(start, end, piece => match piece {
    :kept(old_at, size) => out.add_old(old_at, old_at + size)
    :put(put, from, to) => @add_put(edit out, put, from, to)
  })

  out.flush()
  take out.bytes
}

inline fn NewText.add_put(self, edit out: Copier, put: Put, from: Size, to: Size) {
  page = @pages[put.part]
  Recipe { head_at, head, middle_at, tail_at, tail } = page.recipes[put.place]
  middle_end = put.size - tail
  if from < head { out.add_old(head_at + from, head_at + min(to, head)) }
  if max(from, head) < min(to, middle_end) {
    out.flush()
    out.bytes.extend(page.middles[middle_at..][max(from, head) - head..min(to, middle_end) - head])
  }

  if to > middle_end {
    out.add_old(tail_at + max(from - middle_end, 0), tail_at + to - middle_end)
  }
}

// Pieces of the old text that follow one another are copied as one, from `start` up to `end`.
data Copier { old_text: [u8], bytes: List<u8> = [], start: Size = 0, end: Size = 0 }

inline fn Copier.add_old(edit self, start: Size, end: Size) {
  if start != @end {
    @flush()
    @start = start
  }

  @end = end
}

inline fn Copier.flush(edit self) {
  @bytes.extend(@old_text[@start..@end])
  @start = @end
}
