// Finds the few places in a text where a sentence may end, 64 bytes at a time.
import masks

// `offsets` has every stop and newline that could matter, and then the size of the text.
pub type Marks { pub readonly offsets: List<Size>, rows: List<Row> }

// The newlines among 64 bytes, and how many came before them.
data Row { newlines: u64, before: Size }

// A byte is judged along with the two after it.
const row_size = 64
const reach = row_size + 2

// Marks the first `size` bytes of the text.
pub simd fn Marks.new(text: [u8], size: Size) -> Marks {
  var offsets = List.filled(size / 32 + row_size, Size(0)), count = 0
  var rows = List.filled(size / row_size + 1, Row { newlines: 0, before: 0 }), lines = 0
  for index, edit row in rows {
    at = index * row_size
    text.prefetch(at + 2048)
    var (found, newlines) = if at + reach <= text.size {
      read_row(text[at..at + reach])
    } else {
      read_end(text[at..])
    }

    row = Row { newlines, before: lines }
    lines += newlines.count_ones()

    // Most rows have up to two marks, so two are written without asking.
    if count + row_size > offsets.size { offsets.grow_by(offsets.size, 0) }
    edit free = offsets[count..count + row_size]
    marked = found.count_ones()
    for k in 0..2 {
      free[k] = at + masks.first_set_bit(found)
      found = masks.clear_first_set_bit(found)
    }

    for k in 2..marked {
      free[k] = at + masks.first_set_bit(found)
      found = masks.clear_first_set_bit(found)
    }

    count += marked
  }

  offsets.truncate(count)
  offsets.push(text.size)
  Marks { offsets, rows }
}

// Returns a mask of the marks, and one of the newlines. A stop before a digit ends nothing. Nor
// does a newline before a letter, unless that may start a label such as "a)" or "iv)". A newline
// right after a stop or another newline is in the gap that follows that.
inline fn read_row(bytes: [u8]) -> (u64, u64) {
  require bytes.size == reach

  newlines = masks.bitmask_x64(k => bytes[k] == '\n')
  stops = masks.bitmask_x64(k => (bytes[k] == '.') | (bytes[k] == '!') | (bytes[k] == '?'))
  before_digit = masks.bitmask_x64(k => bytes[k + 1] -% '0' < 10)
  before_letter = masks.bitmask_x64(k => (bytes[k + 1] | 32) -% 'a' < 26)
  before_roman = masks.bitmask_x64(k => is_roman(bytes[k + 1]))
  before_label =
    masks.bitmask_x64(k => bytes[k + 2] == ')') | (before_roman & ((before_roman >> 1) | (1 << 63)))
  first_newlines = newlines & ~((newlines | stops) <<% 1)
  ((stops & ~before_digit) | (first_newlines & (~before_letter | before_label)), newlines)
}

inline fn is_roman(byte: u8) -> Bool { (byte == 'i') | (byte == 'v') | (byte == 'x') }

fn read_end(bytes: [u8]) -> (u64, u64) {
  var padded = [u8(0); reach]
  padded[..bytes.size].copy_from(bytes)
  read_row(padded)
}

pub inline fn Marks.newlines_before(self, offset: Size) -> Size {
  row = @rows[offset / row_size]
  row.before + (row.newlines & ((u64(1) << (offset % row_size)) - 1)).count_ones()
}

test "newlines are counted as they would be from the start" {
  text = "ab\n\nc".repeat(300).into_bytes()[..each(0, 63, 64, 65, 66, 511, 512, 1024, 1500)]
  marks = Marks(text, text.size)
  for at in 0..=text.size {
    expect marks.newlines_before(at) == text[..at].split('\n').count() - 1
  }
}
