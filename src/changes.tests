import ./intake { Pair }
import ./runs { pair_of }
import ./samples { Gap, Sample, text_of, words_of }
import ./stretch { Stretch }

// Returns both revisions and their changes.
fn compared(old_text: Str, new_text: Str) -> (Revision, Revision, List<Change>) {
  var Pair { before, after, census, .. } = pair_of(old_text, new_text)
  found = list(edit before, edit after, census).0.flat_map(batch => copy batch.changes)
  (before, after, found)
}

// Describes each change by its kind and its text, without the spacing.
fn summary(old_text: Str, new_text: Str) -> List<Text> {
  (before, after, found) = compared(old_text, new_text)
  found.map(change => {
    texts = [quote(before, change.old_at, change.count), quote(after, change.new_at, change.count)]
    var shown = texts.filter(text => not text.is_empty())
    shown.dedup()
    "{change.kind.label}: {shown.join(" > ")}"
  })
}

fn quote(revision: Revision, at: u32, count: u32) -> Text {
  if at == nowhere { return "" }
  revision.text_of(Stretch { start: at, end: at + count }).utf8_lossy().words().list().join(" ")
}

test "a text has no changes from itself" (sample: Sample) {
  expect summary(text_of(sample), text_of(sample)).is_empty()
}

test "removals come before the insertions that take their place" {
  expect summary("Aa. Bb. Cc. Dd. ", "Aa. Xx. Yy. Dd. ")
    == ["removed: Bb. Cc.", "inserted: Xx. Yy."]
  expect summary("", "Aa. Bb.") == ["inserted: Aa. Bb."]
  expect summary("Aa. Bb.", "") == ["removed: Aa. Bb."]
}

test "the shorter of two swapped sections is the one that moved, with its boilerplate" {
  expect summary("Aa. None. Bb. Cc. None. Zz.", "Bb. Cc. None. Aa. None. Zz.")
    == ["moved: Aa. None."]
  expect summary("Aa. Bb. None. Cc. None. Zz.", "Cc. None. Aa. Bb. None. Zz.")
    == ["moved: Cc. None."]
}

test "boilerplate alone is never said to have moved" {
  expect summary("None. Aa. None. Bb. ", "Aa. Bb. None. None. ")
    == ["removed: None.", "removed: None.", "inserted: None. None."]
}

test "changes of spacing come last" {
  expect summary("A b. C d. Ee. Ff. ", "A\nb. C d.\n\nEe. ")
    == ["removed: Ff.", "respaced: A b. C d."]
}

test "a byte-order mark is inserted or removed, with any space after it" {
  mark = "\u{feff}"
  expect summary("Aa. ", mark + each("", "\n") + "Aa. ") == ["inserted: {mark}"]
  expect summary("{mark}Aa. ", "{mark}\nAa. ") == ["respaced: {mark}"]
  expect summary("{mark}Aa. ", "\nAa. ") == ["removed: {mark}", "respaced: "]
  expect summary("{mark}\nAa. ", "\nAa. ") == ["removed: {mark}", "inserted: "]
}

test "what's reported as merely moved or respaced has the same words and numbers" (
  first: Sample,
  second: Sample,
) {
  (old_text, new_text) = (text_of(first), text_of(second))
  for change in compared(old_text, new_text).2 {
    if change.kind is not :moved | :respaced { continue }
    for i in 0..change.count {
      (old_at, new_at) = (change.old_at, change.new_at)
      expect words_of(first[old_at + i].0.text) == words_of(second[new_at + i].0.text)
    }
  }
}

test "a sentence that keeps half of its words is edited, and any other is replaced" {
  expect summary("Aa. The pump stops now. Zz.", "Aa. The pump halts soon. Zz.")
    == ["edited: The pump stops now. > The pump halts soon."]
  expect summary("Aa. The pump stops now. Zz.", "Aa. The motor halts soon. Zz.")
    == ["removed: The pump stops now.", "inserted: The motor halts soon."]
}

test "an edit inside a moved section is set apart from the move" {
  expect summary("Aa. It is red. Bb. Vv. Ww. Xx. Yy. ", "Vv. Ww. Xx. Yy. Aa. It is blue. Bb. ")
    == ["moved: Aa.", "moved and edited: It is red. > It is blue.", "moved: Bb."]
}

test "boilerplate between two edits isn't reported" {
  expect summary("It is red. None. None. Lid is on.", "It is blue. None. None. Lid is off.")
    == ["edited: It is red. > It is blue.", "edited: Lid is on. > Lid is off."]
}

test "a row that's added to a table of edited rows doesn't shift their pairs" {
  added = each(0, 7, 8, 15, 16, 17, 49)
  var old_text = "", new_text = ""
  for row in 0..50 {
    if row == added { new_text.add("| Lot X | is | good |\n") }
    old_text.add("| Lot {row} | is | fair |\n")
    new_text.add("| Lot {row} | is | good |\n")
  }

  var expected =
    List.filled_by(50, row => "edited: | Lot {row} | is | fair | > | Lot {row} | is | good |")
  expected.insert(added, "inserted: | Lot X | is | good |")
  expect summary(old_text, new_text) == expected
}

test "a sentence that was moved alone and edited is found, and takes its boilerplate along" {
  expect summary(
    "The lid is red. None. Aa. Bb. Cc. None. ",
    "Aa. Bb. Cc. None. The lid is blue. None. ",
  ) == ["moved and edited: The lid is red. > The lid is blue.", "moved: None."]
}

test "of two distant sentences that could be its edit, the closer is taken, or else the first" {
  (was, first) = ("The lid is red and thin.", "The lid is red and wide.")
  (second, is_closer) = each(("A lid is red and thin.", false), ("Lid is red and thin.", true))
  expect summary("{was} Aa. Bb. Cc. ", "Aa. {first} Bb. {second} Cc. ")
    .has("moved and edited: {was} > {if is_closer { second } else { first }}")
}

test "boilerplate isn't paired with something like it far away" {
  expect summary(
    "The lid is red. Aa. The lid is red. Bb. ",
    "Aa. The lid is red. Bb. The lid is blue. ",
  ) == ["removed: The lid is red.", "inserted: The lid is blue."]
}

test "a changed number is called out, wherever its sentence went" {
  expect summary("Use 5 mg. Aa. Bb. ", "Use 6 mg. Aa. Bb. ")
    == ["edited, number changed: Use 5 mg. > Use 6 mg."]
  expect summary("Use 5 mg. Aa. Bb. ", "Aa. Bb. Use 6 mg. ")
    == ["moved and edited, number changed: Use 5 mg. > Use 6 mg."]
  expect summary(
    "Aa. Use 5 mg. Use 5 mg. Ww. Xx. Yy. Zz. ",
    "Ww. Xx. Yy. Zz. Aa. Use 5 mg. Use 6 mg. ",
  ) == ["moved: Aa. Use 5 mg.", "moved and edited, number changed: Use 5 mg. > Use 6 mg."]
}

test "two sections that trade numbers aren't merely moves" {
  expect summary(
    "Aa. Use 5 mg. Wait 1 h. Bb. Use 9 mg. Wait 2 h. ",
    "Aa. Use 9 mg. Wait 2 h. Bb. Use 5 mg. Wait 1 h. ",
  )
    == [
      "moved, in place of another number: Use 9 mg. Wait 2 h.",
      "moved, in place of another number: Use 5 mg. Wait 1 h.",
    ]
}

test "a number that's spelled out counts inside curly quotes" {
  expect summary("Set it to “two”.", "Set it to “six”.")
    == ["edited, number changed: Set it to “two”. > Set it to “six”."]
  expect summary("Aa. Set “two”. Bb. Set “six”. ", "Aa. Set “six”. Bb. Set “two”. ") == [
    "moved, in place of another number: Set “six”.",
    "moved, in place of another number: Set “two”.",
  ]
}

test "traded numbers aren't merely moves when their units go with them" {
  (low, high) = each(("Use 500 mg.", "Use 1 g."), ("Wait 1 hour.", "Wait 2 hours."))
  expect summary("Aa. {low} Bb. {high} Cc. ", "Aa. {high} Bb. {low} Cc. ")
    == ["moved, in place of another number: {high}", "moved, in place of another number: {low}"]
}

test "a number that changes to one from another section isn't merely a move" {
  expect summary("Aa. Use 5 mg. Bb. Cc. Use 9 mg. Dd. ", "Aa. Use 9 mg. New. Bb. Cc. Dd. ")
    == ["removed: Use 5 mg.", "moved, in place of another number: Use 9 mg.", "inserted: New."]
}

test "sections that take their numbers with them are merely moved" {
  expect summary("Aa. Use 5 mg. Bb. Use 9 mg. Cc. ", "Bb. Use 9 mg. Cc. Aa. Use 5 mg. ")
    == ["moved: Aa. Use 5 mg."]
}

test "a guessed edit doesn't push a sentence out of its place" {
  expect summary("Aa. Use 3 mg. Bb. Use 1 mg. ", "Aa. Use 1 mg. Bb. Use 2 mg. ") == [
    "moved, in place of another number: Use 1 mg.",
    "moved and edited, number changed: Use 3 mg. > Use 2 mg.",
  ]
}

// Each pump has a dose, and only the doses change. They often change to another pump's.
test "whatever the doses become, nothing is merely moved" (doses: List<(Dose, Dose)>) {
  var old_text = "", new_text = ""
  for pump, (was, now) in doses {
    name = "x".repeat(pump + 1)
    old_text.add("Pump {name}. Use {was} mg. ")
    new_text.add("Pump {name}. Use {now} mg. ")
  }

  found = compared(old_text, new_text).2
  expect not found.any(change => change.kind == :moved)
  for pump, (was, now) in doses {
    if was == now { continue }
    expect found.any(change => change.new_at == 2 * pump + 1)
  }
}

type Dose = Int where 1 <= it <= 6

test "a section that moves to where its new number stood isn't merely moved" {
  found = summary(
    "Aa. Use 5 mg. Bb. Mm. Nn. Oo. Pp. Use 9 mg. Qq. Xx. Yy. ",
    "Yy. Xx. Mm. Nn. Oo. Aa. Use 9 mg. Bb. ",
  )
  expect found.last_items(3)
    == ["moved: Aa.", "moved, in place of another number: Use 9 mg.", "moved: Bb."]
}

// A pump's section has its old dose and its new one. Sorting by the keys rearranges the sections.
data Pump { was: Dose, now: Dose, key: u8 }
type Pumps = List<Pump> where it.size <= 6

test "however the sections move, each changed dose is listed, and not as merely moved" (
  pumps: Pumps,
) {
  order = List.filled_by(pumps.size, i => i).sorted_by(i => pumps[i].key)
  old_text = List.filled_by(pumps.size, i => pump_section(i, pumps[i].was)).join("")
  found = compared(old_text, order.map(i => pump_section(i, pumps[i].now)).join("")).2
  for place, i in order {
    if pumps[i].was == pumps[i].now { continue }
    expect found.any(change => change.new_at == 3 * place + 1 and change.kind != :moved)
  }
}

fn pump_section(id: Int, dose: Dose) -> Text {
  amount = ["1 tablet", "2 tablets", "3 tablets", "500 mg", "750 mg", "1.5 g"][dose - 1]
  "Top{"x".repeat(id)}. Use {amount} daily. End{"x".repeat(id)}. "
}

test "a long run of boilerplate survives changes at both of its ends" {
  run = "None. ".repeat(each(15, 16, 17, 40))
  expect summary(run, "Aa. {run}Zz. ") == ["inserted: Aa.", "inserted: Zz."]
  expect summary("Aa. {run}Zz. ", run) == ["removed: Aa.", "removed: Zz."]
}

// A section is a title and up to three sentences of boilerplate. Sorting by the keys rearranges
// them.
test "rearranged sections are only ever moves" (keys: List<(u8, u8)>) {
  sections = List.filled_by(
    keys.size,
    i => (keys[i].0, "Tx{"x".repeat(i)}. {"None. ".repeat(keys[i].1 % 4)}"),
  )
  old_text = sections.map(section => section.1).join("")
  new_text = sections.sorted_by(section => section.0).map(section => section.1).join("")
  found = summary(old_text, new_text)
  expect found.all(line => line.starts_with("moved: T"))
  expect found.is_empty() == (old_text == new_text)
}

// The last two are alike enough to pass for an edit.
table Notice | text: Str {
  secret     | "Confidential. "
  no_copies  | "Do not copy. "
  no_prints  | "Do not print. "
}

// A sentence of its own, with boilerplate around it. Sorting by the keys rearranges these.
data Framed { opening: List<Notice>, closing: List<Notice>, key: u8 }

fn Framed.text(self, id: Int) -> Text {
  (opening, closing) = (@opening.map(each => each.text), @closing.map(each => each.text))
  "{opening.join("")}Tx{"x".repeat(id)}. {closing.join("")}"
}

test "whatever opens and closes them, rearranged passages are only moves" (passages: List<Framed>) {
  ids = List.filled_by(passages.size, id => id)
  margin = each("", "\n")
  old_text = ids.map(id => passages[id].text(id)).join("")
  new_text = ids.sorted_by(id => passages[id].key).map(id => passages[id].text(id)).join("")
  found = summary(old_text, margin + new_text).filter(line => line != "respaced: ")
  expect found.all(line => line.starts_with("moved: ") and line.contains("Tx"))
  expect found.is_empty() == (old_text == new_text)
}

// Returns a section's sentences.
fn framed_alike(name: Str, opening: [Text], closing: [Text]) -> List<Text> {
  [copy opening, ["The {name} top{name} end. ", "Body{name}. "], copy closing].flatten()
}

test "among like sections, a change anywhere adds no removal or insertion to a move" {
  set_time_limit(120s)
  frame: List<Text> = ["Confidential. ", "Do not copy. "]
  (opening, closing) = (frame[..each(0..=2)], frame[each(1, 2)..])
  olds = ["a", "b", "c"].map(name => framed_alike(name, opening, closing))
  var news = copy olds
  news.insert(each(0..3), news.remove(each(0..3)))
  (index, change) = (each(0..3), each(0..3))
  match change {
    0 => news[index][opening.size] = news[index][opening.size].replace("end", "tip")
    1 => news[index].insert(each(0..=news[index].size), "New. ")
    else => news.insert(index + each(0, 1), framed_alike("d", opening, closing))
  }

  (first, second) = (olds.flatten().join(""), news.flatten().join(""))
  (old_text, new_text) = each((first, second), (second, first))
  expect compared(old_text, new_text).2.count(found => found.kind is :inserted | :removed)
    == Int(change > 0)
}

type Style = heading | bold | caption | annex | clause | letter | roman

fn Style.label(self, index: Int) -> Text {
  number = index + 1
  match self {
    :heading => "## {number}."
    :bold => "**{number}."
    :caption => "Table {number}."
    :annex => "A.{number}."
    :clause => "4.{number}."
    :letter => "Annex {Char(u8(index) + 'A')}."
    :roman => "{["I", "II", "III", "IV", "V", "VI", "VII", "VIII", "IX", "X"][index]}."
  }
}

type Outline = List<(Style, u8)> where it.size <= 10

// Sorting by the keys rearranges the sections, and each is then numbered by its new place.
test "a renumbered title is one edit, however its label is written" (outline: Outline) {
  order = List.filled_by(outline.size, i => i).sorted_by(i => outline[i].1)
  old_text = List.filled_by(outline.size, i => section(outline[i].0, i, i)).join("")
  new_text = List.filled_by(order.size, at => section(outline[order[at]].0, at, order[at])).join("")
  found = summary(old_text, new_text)
  for place, i in order {
    if place == i { continue }
    style = outline[i].0
    kind = if style is :letter | :roman { "edited" } else { "edited, number changed" }
    edit_line = "{kind}: {style.label(i)} {title(i)} > {style.label(place)} {title(i)}"
    mentions = found.filter(line => line.contains(title(i)))
    expect mentions.map(line => copy line.trim_prefix("moved and ")) == [edit_line]
  }
}

// No two titles have a word in common.
fn title(id: Int) -> Text {
  ["Ta", "tb", "tc", "td"].map(word => word + "x".repeat(id)).join(" ")
}

fn section(style: Style, place: Int, id: Int) -> Text {
  "{style.label(place)} {title(id)}\n\nBody{"x".repeat(id)}.\n\n"
}

// Words that start or end a sentence or don't, depending on the space around them.
type Token = small | capital | stop | colon | clause | bullet | heading | row

// The id keeps each word unique, so that no piece of a text can pass for another.
fn Token.text(self, id: Int) -> Text {
  match self {
    :small => "w{id}"
    :capital => "W{id}"
    :stop => "w{"x".repeat(id)}."
    :colon => "w{id}:"
    :clause => "4.{id}."
    :bullet => "- w{id}"
    :heading => "# w{id}"
    :row => "|w{id}"
  }
}

// Each word has the gap that follows it in the old text, and the one in the new.
type Rewrapping = List<(Token, Gap, Gap)>

fn both_wrappings(words: Rewrapping) -> (Text, Text) {
  var old_text = "", new_text = ""
  for id, (token, old_gap, new_gap) in words {
    old_text.add(token.text(id) + old_gap.text)
    new_text.add(token.text(id) + new_gap.text)
  }

  (old_text, new_text)
}

test "however a text is rewrapped, it's only respaced" (words: Rewrapping) {
  (old_text, new_text) = both_wrappings(words)
  found = summary(old_text, new_text)
  expect found.all(line => line.starts_with("respaced: ") and not line.contains(" > "))
  expect found.is_empty() == (old_text == new_text)
}

test "however a passage is rewrapped inside, it moves as one" (words: Rewrapping) {
  (old_text, new_text) = both_wrappings(words)
  rest = "Aa. {"None. ".repeat(words.size + 2)}\n\n"
  found = summary("Top.\n\n{old_text}\n\nEnd.\n\n{rest}", "{rest}Top.\n\n{new_text}\n\nEnd.\n\n")
  expect found == ["moved: {"Top. {old_text} End.".words().list().join(" ")}"]
}

test "rewrapping never hides a changed number" (words: Rewrapping, place: Size) {
  (old_text, new_text) = both_wrappings(words)
  number = "{place % max(words.size, 1)}"
  if not new_text.contains(number) { return }
  found = summary(old_text, new_text.replace(number, "{number}½"))
  expect found.any(line => line.contains("½"))
  for line in found {
    if line.starts_with("moved: ") or line.starts_with("respaced: ") {
      expect not line.contains("½") and not line.contains(" > ")
    }
  }
}

test "a rewrapped stretch counts as one sentence when passages pass each other" {
  expect summary(
    "Aa. B\n\nc\n\nd\n\ne. Ff. Ww. Xx. Yy. Zz. ",
    "Ww. Xx. Yy. Zz. Aa. B c\n\nd e. Ff. ",
  ) == ["moved: Aa. B c d e. Ff."]
}

test "rewrapped stretches are found in passages that changed places" {
  expect summary(
    "Aa. B\n\nc. Dd. Ww. X y. Yy. Zz. Use 5 mg. ",
    "Ww. X\n\ny. Yy. Zz. Use 6 mg. Aa. B c. Dd. ",
  ) == ["edited, number changed: Use 5 mg. > Use 6 mg.", "moved: Aa. B c. Dd.", "respaced: X y."]
}

test "stretches that differ in a word or in a neighbor are compared sentence by sentence" {
  expect summary("Aa. It is red\n\nnow. Zz. ", "Aa. It is red today. Zz. ")
    == ["edited: It is red > It is red today.", "removed: now."]
  expect summary("Aa. It is red\n\nnow. Zz. ", "Aa. It is red now. New. Zz. ")
    == ["edited: It is red > It is red now.", "removed: now.", "inserted: New."]
  expect summary("Aa. It is red\n\nnow. Yy. Zz. ", "Aa. It is red now. Zz. Yy. ")
    == ["edited: It is red > It is red now.", "removed: now.", "moved: Zz."]
  expect summary("Aa. It is 1\n\n000 mg. Zz. ", "Aa. It is 1000 mg. Zz. ")
    == ["edited, number changed: It is 1 > It is 1000 mg.", "removed: 000 mg."]
}

test "joining a stretch doesn't make an anchor of boilerplate" {
  expect summary("Aa. It is\n\nNone. Bb. None. Cc. Dd. ", "Aa. It is None. Bb. Cc. Dd. None. Zz. ")
    == ["removed: None.", "inserted: None. Zz.", "respaced: It is None."]
}

test "a page break doesn't let traded numbers pass for a move" {
  expect summary(
    "Aa. Use 5 mg. It is\n\nred. Wait 1 h. Bb. Use 9 mg. It is\n\nred. Wait 2 h. ",
    "Aa. Use 9 mg. It is red. Wait 2 h. Bb. Use 5 mg. It is\n\nred. Wait 1 h. ",
  )
    == [
      "moved, in place of another number: Use 9 mg. It is red. Wait 2 h.",
      "moved, in place of another number: Use 5 mg. It is red. Wait 1 h.",
    ]
}

test "wherever the pages break, a changed dose is never merely moved" {
  texts = [(5, 9), each((9, 5), (9, 7), (7, 5))].map(((a, b)) => dosing("Aa", a) + dosing("Bb", b))
  found = summary(texts[0], texts[1])
  expect not found.any(
    line => line.starts_with("moved: ") and line.bytes.any(byte => byte.is_digit())
  )
  expect found.any(line => line.contains("number") and line.contains("Use"))
}

// A section with a page break at each place that it could be, or none.
fn dosing(name: Str, dose: Int) -> Text {
  middle = each("It is red.", "It\n\nis red.", "It is\n\nred.", "It\n\nis\n\nred.")
  "{name}. Use {dose} mg. {middle} Wait {dose} h. "
}

test "a move that only starts like the sentence it displaced is merely a move" {
  expect summary(
    "Aa. Bb.\n\nDose 5 is given once. Cc. Dd.\n\nDose 9\n\n",
    "Aa. Bb.\n\nDose 9\n\nCc. Dd.\n\n",
  ) == ["removed: Dose 5 is given once.", "moved: Dose 9"]
}
