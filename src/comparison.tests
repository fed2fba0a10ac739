import ./drafts { any_revisions, hyphenated }
import ./filings { any_filings }
import ./plain/comparison as plain
import ./printed
import ./runs

test "the report is the plain program's" (size: u8, block_size: u16) {
  (old_text, new_text) = any_revisions(size % 100)
  expect runs.compare(old_text, new_text, block_size % 2000 + 1).utf8_lossy()
    == plain.compare(old_text, new_text).utf8_lossy()
}

test "with --clauses, the report is the plain program's, and it applies" (size: u8, is_odd: Bool) {
  (old_text, new_text) = if is_odd { any_revisions(size % 40) } else { any_filings(size % 24) }
  report = runs.compare_clauses(old_text, new_text)
  expect report.utf8_lossy() == plain.compare_clauses(old_text, new_text).utf8_lossy()
  expect runs.apply(old_text, report) == new_text.bytes
}

test "with breaks, the report is the plain program's, and it applies" (size: u8) {
  (first, second) = any_revisions(size % 24)
  (old_text, new_text) = (hyphenated(first), hyphenated(second))
  report = runs.compare(old_text, new_text)
  expect report.utf8_lossy() == plain.compare(old_text, new_text).utf8_lossy()
  expect runs.apply(old_text, report) == new_text.bytes
}

test "with breaks and --clauses, the report is the plain program's, and it applies" (
  size: u8,
  is_odd: Bool,
) {
  (first, second) = if is_odd { any_revisions(size % 16) } else { any_filings(size % 16) }
  (old_text, new_text) = (hyphenated(first), hyphenated(second))
  report = runs.compare_clauses(old_text, new_text)
  expect report.utf8_lossy() == plain.compare_clauses(old_text, new_text).utf8_lossy()
  expect runs.apply(old_text, report) == new_text.bytes
}

// Few sentences, which repeat, make long chains of boilerplate. The last two are one, rewrapped.
table Item | text: Str {
  notice   | "Notice. "
  caution  | "Caution. "
  own      | "Own@ one@ a. "
  edited   | "Own@ one@ b. "
  dose     | "Use # mg. "
  whole    | "Notice. then. "
  broken   | "Notice.\n\nthen. "
}

fn Item.written(self, id: Int) -> Text { @text.replace("@", "x".repeat(id)).replace("#", "{id}") }

// Most items are the same in both texts, and sorting by the keys rearranges them.
test "with boilerplate everywhere, the report is the plain program's" (
  items: List<(Item, Item, u8)>,
) {
  var old_text = "", news = List<(u8, Text)>()
  for id, (was, other, key) in items {
    now = if key % 3 == 0 { other } else { was }
    old_text.add(was.written(id))
    news.push((key % 4, now.written(id)))
  }

  new_text = news.sorted_by(item => item.0).map(item => item.1).join("")
  expect runs.compare(old_text, new_text).utf8_lossy()
    == plain.compare(old_text, new_text).utf8_lossy()
}

// Any item may start a clause. Those that one text lacks make removals that can be shifted.
test "with boilerplate in every clause, the report is the plain program's" (
  items: List<(Item, u8, u8)>,
) {
  var olds = List<(Bool, Text)>(), news = List<(u8, (Bool, Text))>()
  for id, (item, kind, key) in items {
    parts = [(true, item.written(id)), (false, Item.own.written(id + 100)), (false, "Caution. ")]
    for i, part in parts[..1 + kind % 3] {
      if key % 4 != 0 { olds.push(part) }
      is_edited = i == 1 and kind >= 128
      now = (part.0, if is_edited { Item.edited.written(id + 100) } else { copy part.1 })
      if key % 4 != 1 { news.push((key / 200, now)) }
    }
  }

  (old_text, new_text) =
    (as_clauses(olds), as_clauses(news.sorted_by(each => each.0).map(each => each.1)))
  report = runs.compare_clauses(old_text, new_text)
  expect report.utf8_lossy() == plain.compare_clauses(old_text, new_text).utf8_lossy()
  expect runs.apply(old_text, report) == new_text.bytes
}

fn as_clauses(sentences: [(Bool, Text)]) -> Text {
  var text = "Top.", count = 0
  for (starts_clause, sentence) in sentences {
    count += Int(starts_clause)
    text.add(if starts_clause { "\n\n1.{count} {sentence}" } else { sentence })
  }

  text
}

// The cores divide the work every 16,384 sentences, and every 1,024 passages.
test "a change is the same where the work is divided" {
  set_time_limit(120s)
  olds = List.filled_by(17_000, at => if at % 5 == 4 { "None. " } else { "It has {at} now. " })
  var news = copy olds
  for at in 0..3000 by 2 { news[at] = news[at].replace("now", "too") }
  match each(0..4) {
    0 => for edit sentence in news[16_380..16_390] { sentence = sentence.replace("now", "too") }
    1 => news[16_383] = news[16_383].replace("has ", "has\n\n")
    2 => news[16_300..16_400].rotate_left(80)
    else => news.replace_range(16_384, 16_390, ["New. "])
  }

  (old_text, new_text) = (olds.join(""), news.join(""))
  expect runs.compare(old_text, new_text, 100_000) == plain.compare(old_text, new_text)
}

fn without_spacing(text: [u8]) -> List<u8> { text.filter(byte => not byte.is_space()) }

test "what's printed as moved or respaced differs only in its spacing" (size: u8) {
  (old_text, new_text) = any_revisions(size % 100)
  for change in runs.changes(old_text, new_text) {
    if change.label[..] is "moved" | "moved, in place of another number" | "respaced" {
      expect without_spacing(change.text("=-")) == without_spacing(change.text("=+"))
    }
  }
}

// Drawn from with repeats, these make boilerplate, look-alikes, edits and rewrapped stretches.
const pieces: List<Text> = ["Aa. ", "Use 5 mg. ", "Use 6 mg.\n", "It is red. ", "It is\n\nred. "]

fn any_text(size: Int) -> Text { List.filled_by(size, _ => each(pieces)).join("") }

// Nothing proves that compare passes its own checks, so this tries a small world in full.
test "compare never stops on its own checks, for any short texts" {
  set_time_limit(120s)
  (old_text, new_text) = (any_text(each(0..=3)), any_text(each(0..=3)))
  expect runs.apply(old_text, runs.compare(old_text, new_text)) == new_text.bytes
}

test "compare never stops on its own checks, with any bytes mixed in and blocks of any size" (
  size: u8,
  noise: List<(u16, List<u8>)>,
  block_size: u8,
) {
  (first, second) = any_revisions(size % 20)
  var texts = [first.into_bytes(), second.into_bytes()]
  for (place, bytes) in noise {
    edit text = texts[place % 2]
    at = place / 2 % (text.size + 1)
    text.replace_range(at, at, bytes)
  }

  report = runs.compare(texts[0], texts[1], Int(block_size) + 1)
  expect report == plain.compare(texts[0], texts[1])
  expect runs.apply(texts[0], report, Int(block_size) + 1) == texts[1]
}

// Returns the comments of the changes that are in place of another number.
fn displaced_numbers(old_text: Str, new_text: Str) -> List<Text> {
  runs.changes(old_text, new_text)
    .filter(change => change.label == "moved, in place of another number")
    .flat_map(change => copy change.comments)
}

test "a move that ends at a page break doesn't displace the numbers after it" {
  expect displaced_numbers(
    "Aa. Use 5 mg. Wait here for 3 h. Bb. Cc. Use 9 mg. Wait here\n\nDd. ",
    "Aa. Use 9 mg. Wait here\n\nfor 3 h. Bb. Cc. Dd. ",
  ) == [`numbers: "5" -> "9"`]
}

test "wherever a move starts or ends, only the numbers that it replaced are listed" {
  words = ["Wait", "1", "h", "or", "2", "h", "in", "room", "3", "now."]
  (whole, cut) = (words.join(" "), each(1..words.size))
  (head, tail) = (words[..cut].join(" "), words[cut..].join(" "))
  (gap, is_after) = (each(" ", "\n\n"), each(true, false))
  (was, moved) = if is_after {
    ("Use{gap}5 mg. {whole}", "Use 9 mg. {head}")
  } else {
    ("{whole} Use{gap}5 mg.", "{tail} Use 9 mg.")
  }

  expect displaced_numbers(
    "Aa.\n\n{was}\n\nBb. Cc. Dd.\n\n{moved}\n\nEe. ",
    "Aa.\n\n{moved}\n\nBb. Cc. Dd.\n\nEe. ",
  ) == [`numbers: "5" -> "9"`]
}

const margins: List<Text> = ["", " ", "\n", "\r\n\t "]

test "whatever follows it, other space at the start is respaced, and the report applies" {
  set_time_limit(120s)
  (old_margin, new_margin) = (each(margins), each(margins))
  (old_text, new_text) = (old_margin + any_text(each(0..=2)), new_margin + any_text(each(0..=1)))
  (was, now) = each((old_text, new_text), (new_text, old_text))
  report = runs.compare(was, now)
  expect report == plain.compare(was, now) and runs.apply(was, report) == now.bytes
  found = printed.changes(report)
  for change in found {
    if change.label[..] is "inserted" | "removed" {
      expect change.rows.all(row => row.quoted.bytes[1].is_letter())
    }
  }

  if old_margin != new_margin {
    expect found.any(
      change => change.label == "respaced"
        and change.places == "old line 1 (byte 0) new line 1 (byte 0)"
    )
  }
}
