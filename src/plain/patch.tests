// Applies a report to the old text. It works on bytes alone, and knows nothing about sentences.
//
// Each change cuts its "=" and "-" rows out of the old text, and puts its "=" and "+" rows into the
// new one. What's left of the old text fills the rest of the new one, in order.
import ./header
import ./quoting

pub type Error = wrong_old_text | unreadable(line: Int) | does_not_fit(line: Int) | wrong_result

Error is Shown {
  fn text(self) -> LogLine {
    match self {
      :wrong_old_text => "the report was made from a different old text"
      :unreadable(line) => "line {line} of the report can't be read"
      :does_not_fit(line) => "the change at line {line} of the report doesn't fit the text"
      :wrong_result => "the report is incomplete or altered: it doesn't give the text that it names"
    }
  }
}

// The rows of one change on one side, which belong at offset `at`. `line` is in the report.
data Splice { at: Size, text: List<u8> = [], line: Int }

// `has_cut` and `has_put` say which sides the latest change has.
type Patch {
  cuts: List<Splice> = [],
  puts: List<Splice> = [],
  has_cut: Bool = false,
  has_put: Bool = false,
}

pub fn apply(old_text: [u8], written: [u8]) -> List<u8> {
  lines = written.lines()
  if lines.first() != header.title.bytes { fail Error.unreadable(1) }
  old_print = lines.get(1)?.strip_prefix("old: ") else fail Error.unreadable(2)
  new_print = lines.get(2)?.strip_prefix("new: ") else fail Error.unreadable(3)
  if header.fingerprint(old_text).bytes != old_print { fail Error.wrong_old_text }

  var patch = Patch {}
  for index in 3..lines.size {
    if not patch.read_line(lines[index], index + 1) { fail Error.unreadable(index + 1) }
  }

  patch.cuts.sort_by(cut => (cut.at, not cut.text.is_empty()))
  patch.puts.sort_by(put => (put.at, not put.text.is_empty()))
  var text = without_cuts(old_text, patch.cuts)
  insert_puts(edit text, patch.puts)
  if header.fingerprint(text).bytes != new_print { fail Error.wrong_result }
  text
}

// Returns false if the line is malformed. A line that starts with # is a comment.
fn Patch.read_line(edit self, line: [u8], number: Int) -> Bool {
  row = line.trim()
  match row {
    [] | ['#', ..] => true
    ['=', ' ', ..] =>
      @has_cut and @has_put and add_row(edit @cuts, row[2..]) and add_row(edit @puts, row[2..])
    ['-', ' ', ..] => @has_cut and add_row(edit @cuts, row[2..])
    ['+', ' ', ..] => @has_put and add_row(edit @puts, row[2..])
    else => @read_heading(row, number)
  }
}

// Reads a line such as "3. moved: old line 5 (byte 40) new line 9 (byte 200)".
fn Patch.read_heading(edit self, line: [u8], number: Int) -> Bool {
  places = line.cut(':').1 else return false
  (old_at, after_old) = read_place(places, " old line ")
  (new_at, rest) = read_place(after_old, " new line ")
  if old_at is some(at) { @cuts.push(Splice { at, line: number }) }
  if new_at is some(at) { @puts.push(Splice { at, line: number }) }
  @has_cut = old_at is not none
  @has_put = new_at is not none
  rest.is_empty() and (@has_cut or @has_put)
}

// If the text starts with a place on this side, returns its offset. Also returns what's left.
fn read_place(text: [u8], side: Str) -> (Size?, [u8]) {
  (place, some(rest)) = text.cut(')') else return (none, text)
  (_, some(digits)) = place.cut_bytes(" (byte ") else return (none, text)
  offset = digits.parse_digits(10) else return (none, text)
  if place.starts_with(side) and Size.of(offset) is some(at) { (at, rest) } else { (none, text) }
}

fn add_row(edit splices: List<Splice>, quoted: [u8]) -> Bool {
  require not splices.is_empty()

  quoting.add_unquoted(edit splices[splices.size - 1].text, quoted)
}

fn without_cuts(text: [u8], cuts: [Splice]) -> List<u8> {
  var kept = List<u8>(), done = 0
  kept.reserve(text.size)
  for cut in cuts {
    if not (done <= cut.at <= text.size and text[cut.at..].starts_with(cut.text)) {
      fail Error.does_not_fit(cut.line)
    }

    kept.extend(text[done..cut.at])
    done = cut.at + cut.text.size
  }

  kept.extend(text[done..])
  kept
}

// Works in place, from the end, so that each byte moves once.
fn insert_puts(edit text: List<u8>, puts: [Splice]) {
  var unplaced = text.size
  for put in puts { text.grow_by(put.text.size, 0) }
  var end = text.size
  for put in reverse puts {
    if put.at > end - put.text.size { fail Error.does_not_fit(put.line) }
    put_end = put.at + put.text.size
    if end - put_end > unplaced { fail Error.does_not_fit(put.line) }

    unplaced -= end - put_end
    text.copy_items(unplaced, put_end, end - put_end)
    text[put.at..put_end].copy_from(put.text)
    end = put.at
  }
}
