// Reads numberings such as "4" and "4.1.2", and says which follows which.

const digits_or_period = ascii_set("0123456789.")

// Returns the word less any last period, if it's a numbering.
pub fn of(word: [u8]) -> [u8]? {
  numbering = word.strip_suffix(".") else word
  is_numbering = numbering.skip(0, digits_or_period) == numbering.size
    and numbering.split('.').all(part => not part.is_empty())
  if is_numbering { numbering } else { none }
}

// Returns whether `next` only adds ".1".
pub fn opens(next: [u8], previous: [u8]) -> Bool {
  parts_of(next) == parts_of(previous) + ["1".bytes]
}

// Returns whether `next` raises one part by one and drops the later ones, or adds ".1", or both.
pub fn follows(next: [u8], previous: [u8]) -> Bool {
  (now, was) = (parts_of(next), parts_of(previous))
  var shared = 0
  while shared < min(now.size, was.size) and now[shared] == was[shared] { shared += 1 }
  if shared == was.size { return opens(next, previous) }

  now.get(shared) is some(part)
    and part == raised(was[shared])
    and (now[shared + 1..].is_empty() or now[shared + 1..] == ["1".bytes])
}

// A part may be too long for an Int, so it stays as its digits, less any leading zeros.
fn parts_of(numbering: [u8]) -> List<[u8]> {
  numbering.split('.').map(part => part.trim_start_chars("0"))
}

fn raised(part: [u8]) -> List<u8> {
  var digits = copy part
  for at in reverse 0..digits.size {
    digits[at] = if part[at] == '9' { '0' } else { part[at] + 1 }
    if part[at] != '9' { return digits }
  }

  concat(["1", digits])
}

test "a numbering is digits with single periods, less any last one" {
  expect of(each("4", "4.")) == "4".bytes and of(each("4.1.2", "4.1.2.")) == "4.1.2".bytes
  expect of(each("", ".", ".4", "4..", "4..1", "4)", "4,1", "A.1", "4.1a", "-4", "½")) is none
}

test "what follows a numbering" {
  expect follows(each("1.2.4", "1.3", "2", "1.2.3.1", "1.2.4.1", "1.3.1", "2.1"), "1.2.3")
  expect not follows(
    each("1.2.3", "1.2", "1", "1.2.2", "1.2.5", "1.3.3", "2.2", "2.1.1", "1.2.3.2", "1.2.3.1.1"),
    "1.2.3",
  )
}

test "parts follow by their values, however long they are" {
  (previous, next) =
    each(("0", "1"), ("9", "10"), ("1.09", "1.10"), ("1.09", "2.01"), ("199", "200"))
  expect follows(next, previous) and not follows(previous, next)
  expect follows("1{"0".repeat(30)}", "9".repeat(30)) and not follows("1.1", "1.9")
}
