import ./plain/comparison as plain
import ./printed
import ./runs

// Returns each change as its label, its comments and its rows, without places or quotes. The plain
// program has to print the same report.
fn with_rows(old_text: Str, new_text: Str) -> List<Text> {
  report = runs.compare(old_text, new_text)
  expect report.utf8_lossy() == plain.compare(old_text, new_text).utf8_lossy()
  printed.changes(report).map(change => {
    rows = change.rows.map(row => "{row.mark} {row.quoted}").join(" ")
    "{change.summary()}: {rows.replace("\"", "").words().list().join(" ")}"
  })
}

fn as_traded(was: Str, now: Str, sentence: Str) -> Text {
  "moved, in place of another number; numbers: {was} -> {now}: = {sentence.trim()}"
}

type Fate = kept | edited | removed

// What becomes of the sentences beside a section's limit, and whether boilerplate comes between.
data Section { above: Fate, below: Fate, has_note_above: Bool, has_note_below: Bool, key: u8 }
type Sections = List<Section> where it.size <= 6

fn limit(amount: Int) -> Text { "The limit is {amount} {["mg", "g"][amount % 2]}. " }

// Returns a neighbor in the new text, and adds the change that's expected for it.
fn Fate.revised(self, sentence: Str, edit expected: List<Text>) -> Text {
  reworded = sentence.replace(".", " too.")
  match self {
    :kept => return sentence
    :edited => expected.push("edited: - {sentence}+ {reworded.trim()}")
    :removed => expected.push("removed: - {sentence.trim()}")
  }

  if self is :edited { reworded } else { "" }
}

// In the order of their keys, the sections trade limits two by two. Every section stays in place.
test "whatever happens around them, trades are listed, and nothing else is disturbed" (
  sections: Sections,
) {
  var amounts = List.filled_by(sections.size, id => id)
  for pair in amounts.sorted_by(id => sections[id].key).chunks(2) {
    amounts.swap(pair[0], pair[pair.size - 1])
  }

  var old_text = "Note. Note. ", new_text = copy old_text, expected = List<Text>()
  for id, section in sections {
    name = "G{"x".repeat(id + 1)}"
    (above, below) = ("{name} is dosed by weight. ", "Watch {name} very closely. ")
    (first, last) =
      ("Note. ".repeat(Int(section.has_note_above)), "Note. ".repeat(Int(section.has_note_below)))
    old_text.add("{name}. {above}{first}{limit(id)}{last}{below}")
    new_text.add("{name}. {section.above.revised(above, edit expected)}{first}{limit(amounts[id])}")
    new_text.add("{last}{section.below.revised(below, edit expected)}")
    if amounts[id] != id {
      expected.push(as_traded("{id}", "{amounts[id]}", limit(amounts[id])))
    }
  }

  expect with_rows(old_text, new_text).sorted() == expected.sorted()
}

// Sentences read alike exactly if they're of one kind, and have different ids.
table Kind | pattern: Str {
  limit    | "The limit is @ mg. "
  gives    | "Pump 2 gives @ mg. "
  holds    | "Pump 2 holds @ mg. "
  filler   | "Filler~. "
  note     | "Note. "
}

// README.md's rule for trades, word for word. Sorting by the keys rearranges the sentences.
test "however the sentences are shuffled, those that traded are listed" (drawn: List<(Kind, u8)>) {
  olds = List.filled_by(drawn.size, id => id)
  news = olds.sorted_by(id => drawn[id].1)
  texts = olds.map(id => drawn[id].0.pattern.replace("@", "{id}").replace("~", "x".repeat(id)))
  (was, now) = (copy texts, news.map(id => copy texts[id]))
  found = with_rows(was.join(""), now.join(""))
  expect found.all(change => change.starts_with("moved") or not change.contains("mg"))

  for kind in [Kind.limit, Kind.gives, Kind.holds] {
    old_ranks = olds.filter(id => drawn[id].0 == kind and is_alone(was, now, id))
    new_ranks = news.filter(id => old_ranks.has(id))
    for rank, id in new_ranks {
      other = old_ranks[rank]
      if other == id or new_ranks.find(other) != old_ranks.find(id) { continue }
      opening = "moved, in place of another number; numbers: {other} -> {id}: = "
      expect found.any(change => change.starts_with(opening) and change.contains(was[id].trim()))
    }
  }
}

fn is_alone(was: [Text], now: [Text], old_at: Int) -> Bool {
  new_at = now.find(was[old_at]) else return false
  for step in [1, -1] {
    var distance = step
    while was.get(old_at + distance) is some(next) and now.get(new_at + distance) == next {
      if was.count(other => other == next) == 1 { return false }
      distance += step
    }
  }

  true
}

// Some of this boilerplate could pass for an edit or a look-alike of the rest.
const notes: List<Text> = ["Note. ", "Do not copy. ", "Do not print. ", "Wait 1 h. ", "Wait 2 h. "]

test "no boilerplate is left over when limits are rearranged with it" (
  drawn: List<(List<u8>, List<u8>, u8)>,
) {
  framed = List.filled_by(drawn.size, id => {
    (opening, closing, key) = drawn[id]
    frames = [opening, closing].map(picks => picks.map(pick => copy notes[pick % 5]).join(""))
    (key, frames[0] + limit(id) + frames[1])
  })

  // The notes come first in both, so that each is boilerplate.
  top = notes.join("").repeat(2) + "Top. "
  old_text = top + framed.map(passage => passage.1).join("")
  new_text = top + framed.sorted_by(passage => passage.0).map(passage => passage.1).join("")
  for change in with_rows(old_text, new_text) {
    expect not change.starts_with("removed") and not change.starts_with("inserted")
  }
}

test "boilerplate goes with a traded sentence if it has no other partner" {
  top = "Keep. Keep. Shake. Shake. Aa. "
  expect with_rows(
    "{top}Use 1 mg. Keep. Bb. Use 2 mg. Shake. Cc. ",
    "{top}Use 2 mg. Shake. Bb. Use 1 mg. Keep. Cc. ",
  ) == [as_traded("1", "2", "Use 2 mg. = Shake."), as_traded("2", "1", "Use 1 mg. = Keep.")]
}

test "a trade is found whatever the units and the numbers beside them" {
  (low, high, was, now) = each(
    ("Use 5 mL now. ", "Use 9 cm³ now. ", "5", "9 cm³"),
    ("Step 1: one dose. ", "Step 1: two doses. ", "one", "two"),
    ("Set it to 5, then go. ", "Set it to (9) then go. ", "5", "9"),
  )
  expect with_rows("Aa. Xx. {low}Yy. Bb. Ww. {high}Zz. ", "Aa. {high}Bb. {low}")
      .filter(change => change.starts_with("moved"))
    == [as_traded(was, now, high), as_traded(now, was, low)]
}

test "sentences with the same numbers, or with other words, haven't traded" {
  (low, high) = each(("Use 5 mg. ", "Use 5 g. "), ("Use 5 mg now. ", "Use 9 mg soon. "))
  expect with_rows("{low}Aa. Bb. {high}", "{high}Aa. Bb. {low}")
    == ["moved: = {high.trim()}", "moved: = {low.trim()}"]
}

test "a row that kept its rank between two trades stays" {
  rows = List.filled_by(9, id => limit(2 * id))
  found = with_rows(rows.join(""), [0, 5, 2, 7, 4, 1, 6, 3, 8].map(id => copy rows[id]).join(""))
  expect found == [(1, 5), (3, 7), (5, 1), (7, 3)].map(
    ((was, now)) => as_traded("{2 * was}", "{2 * now}", rows[now])
  )
}

// Ways to write an amount. Some differ only in their last words, and some only in their first.
const quantities: List<Text> = [
  "5",
  "500",
  "5 000",
  "6 000",
  "5 000 000",
  "five",
  "five hundred",
  "1/2",
  "1 1/2",
  "x5 000",
]

// Each "@" is an amount, and each "~" a unit.
const forms: List<Text> = ["The limit is @ ~.", "@ ~ is the limit.", "Set it to (@).", "- Limit: @"]

fn stated(form: Str, amount: Int) -> Text {
  form.replace("@", quantities[amount]).replace("~", ["mg", "g"][amount % 2])
}

fn flagged(old_text: Str, new_text: Str) -> Int {
  with_rows(old_text, new_text)
    .count(change => change.starts_with("moved, in place of another number"))
}

test "however two amounts are written, their trade is flagged with no neighbor to show it" {
  (form, one, other) = (each(forms), each(0..quantities.size), each(0..quantities.size))
  (low, high) = (stated(form, one), stated(form, other))
  expect flagged(
    "Aa.\n\nXx.\n\n{low}\n\nYy.\n\nBb.\n\nWw.\n\n{high}\n\nZz.\n\n",
    "Aa.\n\n{high}\n\nBb.\n\n{low}\n\n",
  ) == 2 * Int(one != other)
}

test "however two amounts are written, either neighbor shows that one took the other's place" {
  (form, one, other) = (each(forms), each(0..quantities.size), each(0..quantities.size))
  if one == other { return }
  (whole, now) = (stated(form, one), stated(form, other))
  was = each(whole, whole.replace(" ", "\n\n"))

  // If the page breaks leave all of the other amount at either end, the rest is another sentence's.
  (long, short) = (quantities[one], quantities[other])
  is_cut_off = (form.starts_with("@") and long.ends_with(" {short}"))
    or (not form.has('~') and long.starts_with("{short} "))
  if is_cut_off and was != whole { return }

  (above, below) = each(("Gone.\n\n", ""), ("", "Gone.\n\n"))
  expect flagged(
    "Aa.\n\n{above}{was}\n\n{below}Bb. Cc.\n\n{now}\n\nDd.",
    "Aa.\n\n{now}\n\nBb. Cc.\n\nDd.",
  ) == 1
}

test "a displaced number doesn't run on into the next clause's" {
  expect with_rows(
    "Aa.\n\nLimit 500\n\n4.2 Gone.\n\nBb. Cc.\n\nLimit 5 000\n\nDd.",
    "Aa.\n\nLimit 5 000\n\nBb. Cc.\n\nDd.",
  ).has(as_traded("500", "5 000", `Limit 5 000\n\n`))
}

// Few words and many numbers, so that passages read alike wherever they're cut and moved.
const cells: List<Text> = ["5", "7", "000", "(5", "7,", "two", "cm³", "mg", "g"]

test "among runs of numbers, the report is the plain program's" (drawn: List<(u8, u8, u8)>) {
  var pieces: List<(u8, Text)> = [(0, "")]
  for (cell, gap, key) in drawn {
    pieces[pieces.size - 1].1.add(
      cells[cell % cells.size] + if gap % 3 == 0 { " " } else { "\n\n" }
    )
    if gap % 3 == 2 { pieces.push((key, "")) }
  }

  _ = with_rows(
    pieces.map(piece => piece.1).join(""),
    pieces.sorted_by(piece => piece.0).map(piece => piece.1).join(""),
  )
}
