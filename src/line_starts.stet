// Reads the first word of a line, which may open a list item, a clause, a heading or a table's row.
import ./numberings { has_period }
import ./wording { spaces }

pub type Kind =
  | plain
  | row
  | heading
  | bullet          // "-", "•", "(a)" or "iv)".
  | item            // A number that's no numbering: "3)", "(3)", or a mistyped "4..2".
  | numbering       // One that has a period: "3.", "4.2" or "4.2.3."
  | bare_numbering  // "4", which could as well be any wrapped quantity.

// `number` is the word without its brackets or its last period, for the kinds that have one.
pub data LineStart { kind: Kind = :plain, word: [u8] = [], number: [u8] = [] }

const longest_marker = 16
const first_bytes = ascii_set("|#-*(0123456789abcdefghijklmnopqrstuvwxyz")

pub fn read(line: [u8]) -> LineStart {
  first = line.first() else return LineStart {}
  if first < 128 and not first_bytes.has(first) { return LineStart {} }
  if first == '|' { return LineStart { kind: :row, word: line[..1] } }

  // Only a numbering can be longer than a marker.
  head = if first.is_digit() { line } else { line.first_items(longest_marker + 1) }
  word = head[..head.find_in_or_end(spaces)]
  if first.is_digit() and numberings.of(word) is some(number) {
    return LineStart {
      kind: if has_period(word) { :numbering } else { :bare_numbering },
      word,
      number,
    }
  }

  if word.size > longest_marker { return LineStart {} }
  if word.all(byte => byte == '#') { return LineStart { kind: :heading, word } }
  if word == "-" or word == "*" or word == "•" { return LineStart { kind: :bullet, word } }
  if is_mistyped_numbering(word) { return LineStart { kind: :item, word, number: word } }

  opened = word.strip_suffix(")") else return LineStart {}
  label = opened.strip_prefix("(") else opened
  if is_letter_label(label) { return LineStart { kind: :bullet, word } }
  if label.parse_digits(10) is none { return LineStart {} }
  LineStart { kind: :item, word, number: label }
}

// This is for a word that isn't a numbering.
fn is_mistyped_numbering(word: [u8]) -> Bool {
  word[0].is_digit()
    and word.all(byte => byte.is_digit() or byte == '.')
    and not word.ends_with("..")
}

fn is_letter_label(label: [u8]) -> Bool {
  is_roman = not label.is_empty() and label.all(byte => byte is 'i' | 'v' | 'x')
  is_roman or label is ['a'..='z']
}

// Returns whether the word marks its line as an item, a clause, a heading or a row.
pub fn LineStart.is_marker(self) -> Bool {
  @kind is not :plain | :bare_numbering and @word.size <= longest_marker
}

pub fn LineStart.follows(self, previous: LineStart) -> Bool {
  not @number.is_empty()
    and not previous.number.is_empty()
    and numberings.follows(@number, previous.number)
}

// Returns whether both are list items, and count up by one.
pub fn LineStart.counts_up_from(self, previous: LineStart) -> Bool {
  @is_list_item() and previous.is_list_item() and @follows(previous)
}

fn LineStart.is_list_item(self) -> Bool {
  @kind is :item | :numbering and @is_marker() and not has_period(@number)
}

test "markers" {
  expect read(each("| a | b |", "|a|")).kind == :row and read("## Scope").kind == :heading
  expect read(each("- a", "* a", "• a", "(a) b", "a) b", "(iv) b")).kind == :bullet
  third = read(each("3. a", "3) a", "(3) a", "3."))
  expect third.is_list_item() and third.number == "3".bytes
  clause = read(each("4.2.3 a", "4.3.\ta"))
  expect clause.kind == :numbering and clause.is_marker() and not clause.is_list_item()
}

test "what's only like a marker" {
  line = each("", "The", "the", "3 mg", "-3", "#3", "2.5mg", "mg)", "(see", "()", "3..")
  expect not read(line).is_marker()
  long = read("10.10.10.10.10.10 a")
  expect long.kind == :numbering and not long.is_marker()
}

test "list items count up by one, however they're written" {
  expect read(each("10.", "10)", "(010)")).counts_up_from(read(each("9.", "9)")))
  expect not read(each("10", "11.", "9.1", "10..1", "a)")).counts_up_from(read("9."))
  expect not read("10.").counts_up_from(read(each("9", "9.1", "9..1", "-", "It")))
}
