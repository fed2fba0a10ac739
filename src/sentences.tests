import ./blocks { Divider }
import ./drafts { any_revisions, odd_words }
import ./input { BlockSize }
import ./plain/sentences as plain

// Returns the offset at which each sentence starts, and then the size of the text.
fn bounds(text: [u8], usual_size: BlockSize = 1000) -> List<Size> {
  // The sentences cover the text, in order, and none is empty.
  tested claim result.first() == 0 and result.last() == text.size
  tested claim every i in 1..result.size { result[i - 1] < result[i] }

  var starts: List<Size> = [0]
  var divider = Divider(usual_size)
  early = divider.next_blocks(text[..text.size / 2], false)
  for block in early + divider.next_blocks(text, true) {
    base = starts[starts.size - 1]
    for end in cut(block).ends { starts.push(base + end) }
  }

  starts
}

// Returns the text with a slash between its sentences.
fn slashed(text: Str) -> Text {
  starts = bounds(text)
  List.filled_by(starts.size - 1, i => copy text[starts[i]..starts[i + 1]]).join("/")
}

test "a stop before a capital ends a sentence" {
  expect slashed("It pumps. Is it safe? Yes! Good.") == "It pumps. /Is it safe? /Yes! /Good."
  expect slashed("It pumps.\r\nIt stops.\r\n") == "It pumps.\r\n/It stops.\r\n"
  expect slashed("It pumps.  \nIt stops.") == "It pumps.  \n/It stops."
  expect slashed("It says “Stop.” (See below.) Él para.")
    == "It says “Stop.” /(See below.) /Él para."
  expect slashed("Keep at 37 °C. See Annex A. Done.") == "Keep at 37 °C. /See Annex A. /Done."
}

test "a blank line ends a sentence, and a wrapped line doesn't" {
  expect slashed("Scope\n\nThe pump\nis Class\nII.\n \nend")
    == "Scope\n\n/The pump\nis Class\nII.\n \n/end"
}

test "a sentence isn't cut off from its number" {
  text = each(
    "The dose is 2.5 mg.",
    "The dose is approx. 5 mg.",
    "The dose is approx.\n5 mg.",
    "Siehe Abschn. 4 unten.",
    "Keep it at temp. -20 or temp. ±5 or temp. (5).",
    "It meets Rev. B of 2018 (cf. ISO 10993).",
    "It meets U.S. FDA rule 820, e.g. Part 30.",
    "It kills E. coli in 5 s.",
  )

  expect slashed(text) == text
}

test "what comes before the first sentence is a piece of its own" {
  expect bounds("") == [0]
  expect slashed(" \n") == " \n"
  expect slashed("\n It pumps.") == "\n /It pumps."
  expect slashed("\u{feff}It pumps.") == "\u{feff}/It pumps."
}

test "any bytes are covered exactly" (text: List<u8>) {
  starts = bounds(text)
  expect List.filled_by(starts.size - 1, i => copy text[starts[i]..starts[i + 1]]).join([]) == text
}

test "a clause keeps its number" {
  expect slashed("4.2. The pump runs.\n4.7 The pump stops.")
    == "4.2. The pump runs.\n/4.7 The pump stops."
}

test "each item of a list is a sentence" {
  expect slashed("It has:\n- steel\n- glass, and\n(a) tin")
    == "It has:\n/- steel\n/- glass, and\n/(a) tin"
  expect slashed("Steps\n1. Open\n2. Fill it\nup\n3) close")
    == "Steps\n1. Open\n/2. Fill it\nup\n/3) close"
  expect slashed("1. Open the front section\n2. fill it with\n500 mL\n3. close it")
    == "1. Open the front section\n/2. fill it with\n500 mL\n/3. close it"
}

test "a Markdown heading or table row is a sentence" {
  expect slashed("# Doses\nby age\n| a | 5 |\n| b | 6 |\nend")
    == "# Doses\n/by age\n/| a | 5 |\n/| b | 6 |\n/end"
}

test "a number that was wrapped onto a new line isn't an item" {
  text = each(
    "The dose is at most\n2.5 MBq.",
    "The dose is approx.\n2.5 MBq.",
    "The dose is:\n2.5 mg.",
    "It fits catalog\n# 5012 and\n# 5013.",
    "The range is 5\n- 10 mg.",
    "1. The dose is at most\n2.5 MBq.",
    "1. The count is at most\n5.",
  )

  expect slashed(text) == text
}

table Word     | text: Str | is_label: Bool {
  digit        | "7"       | true
  dotted       | "A.2"     | true
  bold         | "**2"     | true
  code         | "R1b"     | true
  wide_digit   | "２"      | true
  capital      | "B"       | true
  cyrillic     | "Б"       | true
  roman        | "XIV"     | true
  quoted_roman | "“II"     | true
  small        | "b"       | false
  small_roman  | "iv"      | false
  capitals     | "AB"      | false
  large_roman  | "XL"      | false
  bold_roman   | "**II"    | false
  plain        | "Safety"  | false
  nothing      | ""        | false
}

test "only a label's period, in the first two words, doesn't end a sentence" {
  (word, place, gap) = (each(Word.all), each(0..4), each(" ", "\r\n"))
  stop = each(".", ".)", "!", "?")
  head = "It pumps.\n\n{"Part{gap}".repeat(place)}{word.text}{stop}{gap}"
  is_item = word == :digit and gap == "\r\n" and stop == "."  // A line that starts with "7."
  is_whole = is_item or (word.is_label and place < 2 and stop.starts_with("."))
  expect bounds("{head}Next").has(head.size) == not is_whole
}

test "a blank line, an item, a clause, a heading or a row still ends a label" {
  label = each("Table 3.", "A.2.", "II.")
  next = each("\nNext", "- next", "(a) next", "4.1 Next", "## Next", "| next |")
  expect bounds("{label}\n{next}").size == 3
}

table Cell | text: Str {
  plain    | "Air enters"
  period   | "It stops."
  question | "Is it safe?"
  quoted   | "“Stop!”"
  numbered | "See step 4."
  item     | "- a:"
  border   | "|"
}

table Opening | text: Str {
  row         | "|"
  indented    | "  |"
  heading     | "#"
  subheading  | "###"
}

test "a row or a heading is never cut within its line" (opening: Opening, cells: List<Cell>) {
  above = each("", "\u{feff}", "It pumps.\n", "Scope\n\n", "| a |\r\n", "- a\n", "No stop\n")
  line = "{opening.text} {cells.map(cell => cell.text).join(" ")}"
  (start, end) = (above.size + line.size - line.trim_start().size, above.size + line.size)
  expect not bounds("{above}{line}\nNext.").any(at => start < at <= end)
}

test "the lines around a row or a heading are still cut" {
  expect slashed("It pumps. Good.\n| Air. Harm. |\nIt stops. Good.")
    == "It pumps. /Good.\n/| Air. Harm. |\n/It stops. /Good."
  expect slashed("It fits catalog\n# 5012 and\nothers. Good.")
    == "It fits catalog\n# 5012 and\nothers. /Good."
}

test "a text is cut as the plain program cuts it, in blocks of any size" (
  size: u8,
  usual_size: u8,
) {
  (text, _) = any_revisions(size % 40)
  expect bounds(text, Int(usual_size) + 1) == plain.bounds(text)
  expect bounds(text, 100_000) == plain.bounds(text)
}

test "no odd word misleads the shortcut for ordinary sentences" {
  (word, gap) = (each(odd_words), each(" ", "\n", "\r\n", "\n\n", " ".repeat(16)))
  filler = "The pump stops on a fault and then sounds an alarm"
  text = "{filler}. {word}{gap}Next. It {word}{gap}Next. {filler} {word}{gap}Next. "
    + "{filler}{gap}{word} Next. It has:{gap}{word} Next. {filler} no\u{0}.{gap}{filler}."
  expect bounds(text) == plain.bounds(text)
}

// A clause is a title with no stop, or a sentence that's wrapped just before a numbering.
type Body = title | dose(u8, u8) | voltage(u8) | count(u8) | bracketed(u8) | reference

// Each line of the text starts a clause or goes on with one. `depth` is how many parts its number
// has, if the sequence allows that many.
data Clause { depth: u8, body: Body }

test "clauses that have no blank lines are cut at their numbers, and nowhere else" (
  clauses: List<Clause>,
) {
  var parts: List<Int> = [0], text = "", starts: List<Size> = [0]
  for Clause { depth, body } in clauses {
    size = min(Int(depth % 3) + 1, parts.size + 1)
    parts.grow_to(size, 0)
    parts.truncate(size)
    parts[size - 1] += 1
    number = parts.map(part => "{part}").join(".")
    text.add(number + if size == 1 { ". " } else { " " })
    text.add(match body {
      :title => "Power supply\n"
      :dose(whole, tenths) => "The dose is at most\n{whole % 4}.{tenths % 4} mg.\n"
      :voltage(tenths) => "It is charged to\n9999.{tenths % 4} V.\n"
      :count(count) => "The count is at most\n{count % 4}.{count / 64}.\n"
      :bracketed(count) => "Each dose (of\n{number}.1 mg, at most\n{count % 4}) is logged.\n"
      :reference => "Test it as in Section\n{number}.1 (Alarms) before use.\n"
    })

    starts.push(text.size)
  }

  expect bounds(text) == starts
}

test "a line that opens with a numbering starts a sentence on any two signs" {
  (ending, has_paused) =
    each(("is:", 1), ("is;", 1), ("is.", 1), ("is?”", 1), ("is", 0), ("is,", 0), ("approx.", 0))
  (next, has_capital) = each((" It", 1), ("\n(It)", 1), (" mg", 0), (" 5", 0), ("\n\nIt", 0))
  (first, numbering, follows) = each(
    ("4", "4.1", 1),
    ("4.", "4.1.", 1),
    ("4.1", "5.", 1),
    ("4.1 Use\n2.5", "2.6", 1),
    ("10.10.10.10.10.10", "10.10.10.10.10.11", 1),
    ("4.1", "2.2", 0),
    ("4.1", "2.", 0),
    ("1.", "2.2", 0),
    ("4.1 Use\n500", "4.2", 0),
    ("Use 4.1", "4.2", 0),
  )

  head = "{first} of it {ending}{each("\n", " \r\n  ")}"
  expect bounds("{head}{numbering}{next}").has(head.size)
    == (has_paused + has_capital + follows >= 2)
}

test "a line that's only a number still ends with a stop" {
  expect slashed("4.1 The count is at most\n20.\n4.2 It is logged.")
    == "4.1 The count is at most\n20.\n/4.2 It is logged."
}

test "no numbering starts a sentence after a bare Section or Clause" {
  name = each("Section", "Clause", "section", "CLAUSE", "(Section", "*Clause")
  expect bounds("4.1 See {name}\n4.2 (Alarms) now.").size == 2
  other = each("Section.", "Clause:", "Sections", "Subsection", "cross-section", "Section\n")
  expect bounds("4.1 See {other}\n4.2 (Alarms) now.").size == 3
  expect slashed("## Last Section\n4.2 Alarms") == "## Last Section\n/4.2 Alarms"
}

// Some of these are a marker but no numbering, and some are the reverse.
const first_words: List<Text> = """
  It # | - a) 1 1. 2. 2) (2) 1.1 1.2. 1..2 1..2. 1.. 0000000000000001. 0000000000000002.
  """.words()
  .map(word => copy word)

test "however three lines start, they're cut as the plain program cuts them" {
  set_time_limit(120s)
  (first, second) = (each(first_words), each(first_words))
  for third in first_words {
    for ending in ["", " is", " is:"] {
      for next in [" mg", " It", "\n\nIt"] {
        text = "{first} of\n{second}{ending}\n{third}{next}"
        expect bounds(text) == plain.bounds(text)
      }
    }
  }
}
