// Recognizes the first word of a list item, a numbered clause, a heading or a table's row.

pub type Marker =
  | row          // A Markdown heading or table row, which ends with its line.
  | bullet       // "-", "•", "(a)" or "iv)".
  | number(Int)  // A list item's "3.", "3)" or "(3)".
  | clause       // "4.2" or "4.2.3."

const longest = 16
const first_bytes = ascii_set("|#-*(0123456789abcdefghijklmnopqrstuvwxyz")

// Returns the marker that the line starts with.
pub fn read(line: [u8]) -> Marker? {
  first = try line.first()
  if first < 128 and not first_bytes.has(first) { return none }
  if first == '|' { return :row }

  word = try line.first_items(longest + 1).words().first()
  if word.size > longest { return none }
  if word.all(byte => byte == '#') { return :row }
  if word == "-" or word == "*" or word == "•" { return :bullet }

  if word.strip_suffix(")") is some(opened) {
    label = opened.strip_prefix("(") else opened
    return if is_letter_label(label) { :bullet } else { :number(try label.parse_digits(10)) }
  }

  if not first.is_digit() or not word.has('.') { return none }
  if not word.all(byte => byte.is_digit() or byte == '.') { return none }
  (head, tail) = (word.strip_suffix(".") else word).cut_last('.')
  last_part = try (tail else head).parse_digits(10)
  if tail is none { :number(last_part) } else { :clause }
}

fn is_letter_label(label: [u8]) -> Bool {
  is_roman = not label.is_empty() and label.all(byte => byte is 'i' | 'v' | 'x')
  is_roman or label is ['a'..='z']
}

// Returns whether both are list items, and count up by one.
pub fn Marker.follows(self, previous: Marker) -> Bool {
  self is :number(number) and previous is :number(last) and number > 0 and number - 1 == last
}
