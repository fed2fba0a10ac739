// Bytes that are being written. There's room after them, so a short piece can be written as one
// store of a fixed size, whatever its own.

pub type Buffer { bytes: List<u8> = [], pub readonly size: Size = 0 } where size <= bytes.size

pub fn Buffer.new(room: Size = 0) -> Buffer { Buffer { bytes: List.filled(room, u8(0)) } }
pub inline fn Buffer.written(self) -> [u8] { @bytes[..@size] }
pub inline fn Buffer.truncate(edit self, size: Size) { @size = min(@size, size) }

pub fn Buffer.into_bytes(take self) -> List<u8> {
  var Buffer { bytes, size } = take self
  bytes.truncate(size)
  bytes
}

// Gives `write` at least `room` bytes, and keeps as many of them as it says.
pub inline fn Buffer.add_with(edit self, room: Size, write: fn(edit [u8]) -> Size) {
  if @bytes.size - @size < room { @bytes.grow_by(max(room, @bytes.size / 4), 0) }
  @size += write(edit @bytes[@size..])
}

pub inline fn Buffer.add(edit self, more: [u8]) {
  @add_with(more.size, (edit out) => store(edit out, 0, more))
}

// These write at an offset, and return where they ended.
pub inline fn store(edit out: [u8], at: Size, text: [u8]) -> Size {
  out[at..at + text.size].copy_from(text)
  at + text.size
}

// It needs room for 24 bytes.
pub inline fn store_number(edit out: [u8], at: Size, number: Size) -> Size {
  if number < 100_000_000 { return store_short(edit out, at, number) }
  end = store_long(edit out, at, number / 100_000_000)
  out.store_le64(end, eight_digits(number % 100_000_000) | zeros)
  end + 8
}

fn store_long(edit out: [u8], at: Size, number: Size) -> Size {
  if number < 100_000_000 {
    store_short(edit out, at, number)
  } else {
    store(edit out, at, "{number}")
  }
}

const zeros: u64 = 0x3030_3030_3030_3030

inline fn store_short(edit out: [u8], at: Size, number: Size) -> Size {
  digits = eight_digits(number)
  skipped = (digits | (1 << 56)).trailing_zeros() / 8
  out.store_le64(at, (digits | zeros) >> (8 * skipped))
  at + 8 - skipped
}

// Returns a digit in each byte, by halving the number three times, in all of its parts at once.
inline fn eight_digits(number: Size) -> u64 {
  fours = u64(number / 10_000) | (u64(number % 10_000) << 32)
  hundreds = ((fours *% 10_486) >> 20) & 0x7f_0000_007f
  twos = hundreds | ((fours -% hundreds *% 100) <<% 16)
  tens = ((twos *% 103) >> 10) & 0x000f_000f_000f_000f
  tens | ((twos -% tens *% 10) <<% 8)
}

fn stored(number: Size) -> Text {
  var out = Buffer()
  out.add_with(24, (edit room) => store_number(edit room, 0, number))
  out.written().utf8_lossy()
}

test "numbers are written in decimal" (number: Size) { expect stored(number) == "{number}" }

test "every group of four digits is written in every place" {
  for group in 0..10_000 {
    number = group * 1_0001_0001
    expect stored(group) == "{group}" and stored(number) == "{number}"
  }
}
