// Reads numberings such as "4" and "4.1.2", and says which follows which.

// Returns the word less any last period, if it's a numbering.
pub fn of(word: [u8]) -> [u8]? {
  var needs_digit = true
  for byte in word {
    if not (byte.is_digit() or (byte == '.' and not needs_digit)) { return none }
    needs_digit = byte == '.'
  }

  if word.is_empty() { none } else { word.strip_suffix(".") else word }
}

// This is `cut('.')`, which is slower for so few bytes.
inline fn first_part(numbering: [u8]) -> ([u8], [u8]?) {
  end = numbering.find_where(byte => byte == '.') else return (numbering, none)
  (numbering[..end], numbering[end + 1..])
}

pub inline fn has_period(word: [u8]) -> Bool { word.any(byte => byte == '.') }

// Returns whether `next` only adds ".1".
pub fn opens(next: [u8], previous: [u8]) -> Bool {
  without_shared_parts(next, previous) is (some(added), none) and is_one(added)
}

// Returns whether `next` raises one part by one and drops the later ones, or adds ".1", or both.
pub fn follows(next: [u8], previous: [u8]) -> Bool {
  (some(now), rest) = without_shared_parts(next, previous) else return false
  was = rest else return is_one(now)
  (part, added) = first_part(now)
  is_one_more(value_of(part), value_of(first_part(was).0)) and (added.map(is_one) else true)
}

// Returns each numbering from its first part that differs, or none if it has no more.
inline fn without_shared_parts(first: [u8], second: [u8]) -> ([u8]?, [u8]?) {
  var rests: ([u8]?, [u8]?) = (first, second)
  while rests is (some(one), some(other)) {
    ((part, later), (other_part, other_later)) = (first_part(one), first_part(other))
    if value_of(part) != value_of(other_part) { break }
    rests = (later, other_later)
  }

  rests
}

// A part may be too long for an Int, so its value is its digits, less any leading zeros.
inline fn value_of(part: [u8]) -> [u8] { part.trim_start_chars("0") }

fn is_one(parts: [u8]) -> Bool { value_of(parts) == "1" }

// Adding one turns a value's last nines into zeros, and raises the digit before them.
fn is_one_more(value: [u8], previous: [u8]) -> Bool {
  (head, was) = (value.trim_end_chars("0"), previous.trim_end_chars("9"))
  if value.size - head.size != previous.size - was.size { return false }
  digit = was.last() else return head == "1"
  head.strip_prefix(was[..was.size - 1]) is some([raised]) and raised == digit + 1
}

test "a numbering is digits with single periods, less any last one" {
  expect of(each("4", "4.")) == "4".bytes and of(each("4.1.2", "4.1.2.")) == "4.1.2".bytes
  expect of(each("", ".", ".4", "4..", "4..1", "4)", "4,1", "A.1", "4.1a", "-4", "½")) is none
}

test "what follows a numbering" {
  expect follows(each("1.2.4", "1.3", "2", "1.2.3.1", "1.2.4.1", "1.3.1", "2.1"), "1.2.3")
  expect not follows(
    each("1.2.3", "1.2", "1", "1.2.2", "1.2.5", "1.3.3", "2.2", "2.1.1", "1.2.3.2", "1.2.3.1.1"),
    "1.2.3",
  )
}

test "parts follow by their values, however long they are" {
  (previous, next) =
    each(("0", "1"), ("9", "10"), ("1.09", "1.10"), ("1.09", "2.01"), ("199", "200"))
  expect follows(next, previous) and not follows(previous, next)
  expect follows("1{"0".repeat(30)}", "9".repeat(30)) and not follows("1.1", "1.9")
}

test "a part follows just the one that's one less" {
  for previous in 0..220 {
    for next in 0..220 {
      expect follows("{next}", "{previous}") == (next == previous + 1)
    }
  }
}
