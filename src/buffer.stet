// Bytes that are being written. There's room after them, so a short piece can be written as one
// store of a fixed size, whatever its own.

pub type Buffer { bytes: List<u8> = [], pub readonly size: Size = 0 } where size <= bytes.size

pub fn Buffer.new(room: Size = 0) -> Buffer { Buffer { bytes: List.filled(room, u8(0)) } }
pub inline fn Buffer.written(self) -> [u8] { @bytes[..@size] }
pub inline fn Buffer.truncate(edit self, size: Size) { @size = min(@size, size) }

pub fn Buffer.into_bytes(take self) -> List<u8> {
  var Buffer { bytes, size } = take self
  bytes.truncate(size)
  bytes
}

// To write in place, make room, write at the start of `room`, and then keep what was meant.
pub inline fn Buffer.make_room(edit self, size: Size) {
  if @bytes.size - @size < size { @bytes.grow_by(max(size, @bytes.size / 4), 0) }
}

pub inline fn Buffer.room(self) -> edit [u8] { @bytes[@size..] }
pub inline fn Buffer.keep(edit self, size: Size) { @size += size }

pub inline fn Buffer.add(edit self, more: [u8]) {
  @make_room(more.size)
  @keep(store(edit @room(), 0, more))
}

// Writes at an offset, and returns where it ended.
pub inline fn store(edit out: [u8], at: Size, text: [u8]) -> Size {
  require at + text.size <= out.size

  out[at..at + text.size].copy_from(text)
  at + text.size
}

// Long pieces are copied in rows of this size, and a mask has a bit for each byte of one.
pub const row_size = 64

pub inline fn low_bits(count: Size) -> u64 {
  if count >= 64 { u64.max_value() } else { (u64(1) << count) - 1 }
}

pub inline fn copy_row(edit out: [u8], to: Size, source: [u8], from: Size) {
  require to + row_size <= out.size, from + row_size <= source.size

  edit target = out[to..to + row_size]
  row = source[from..from + row_size]
  for k in 0..row_size { target[k] = row[k] }
}
