// Writes a number in decimal, eight digits at a time.
import ./buffer { store }

// Returns where it ended. It needs room for 24 bytes.
pub inline fn store_number(edit out: [u8], at: Size, number: Size) -> Size {
  if number < 100_000_000 { return store_short(edit out, at, number) }
  end = store_long(edit out, at, number / 100_000_000)
  out.store_le64(end, eight_digits(number % 100_000_000) | zeros)
  end + 8
}

fn store_long(edit out: [u8], at: Size, number: Size) -> Size {
  if number < 100_000_000 {
    store_short(edit out, at, number)
  } else {
    store(edit out, at, "{number}")
  }
}

const zeros: u64 = 0x3030_3030_3030_3030

inline fn store_short(edit out: [u8], at: Size, number: Size) -> Size {
  digits = eight_digits(number)
  skipped = (digits | (1 << 56)).trailing_zeros() / 8
  out.store_le64(at, (digits | zeros) >> (8 * skipped))
  at + 8 - skipped
}

// Returns a digit in each byte, by halving the number three times, in all of its parts at once.
inline fn eight_digits(number: Size) -> u64 {
  fours = u64(number / 10_000) | (u64(number % 10_000) << 32)
  hundreds = ((fours *% 10_486) >> 20) & 0x7f_0000_007f
  twos = hundreds | ((fours -% hundreds *% 100) <<% 16)
  tens = ((twos *% 103) >> 10) & 0x000f_000f_000f_000f
  tens | ((twos -% tens *% 10) <<% 8)
}
