import ./runs

// In these tests, each "/" is a blank line.
fn spaced(text: Str) -> Text { text.replace("/", "\n\n") }

// Returns each change that `compare --clauses` prints, as its label and then its comments.
fn clause_summaries(old_text: Str, new_text: Str) -> List<Text> {
  runs.summaries(spaced(old_text), spaced(new_text), by_clause: true)
}

test "a title goes with its words" {
  expect clause_summaries("# 1. Scope/# 2. Safety/", "# 1. Safety/# 2. Scope/")
    == ["moved and renumbered; clause: 2 -> 1", "renumbered; clause: 1 -> 2"]
}

test "each renumbered pair is one change whatever its spacing, and respacings come after them" {
  expect clause_summaries(
    "1.1 Aa a. Bb b./1.2 Cc c./1.3 Dd d.",
    "2.1 Aa a. Bb\nb./2.2\tCc\nc./2.3. Dd d.",
  )
    == [
      "renumbered; clause: 1.1 -> 2.1",
      "renumbered; clause: 1.2 -> 2.2",
      "renumbered; clause: 1.3 -> 2.3",
      "respaced; clause: 1.1 -> 2.1",
    ]
}

test "a sentence that gains or loses a clause number is renumbered" {
  (plain, numbered) = ("# Scope/# Safety/", "# 1. Scope/# 2. Safety/")
  expect clause_summaries(plain, numbered)
    == ["renumbered; clause:  -> 1", "renumbered; clause:  -> 2"]
  expect clause_summaries(numbered, plain)
    == ["renumbered; clause: 1 -> ", "renumbered; clause: 2 -> "]
}

test "a passage that moves within its clause is a plain move" {
  expect clause_summaries("1.1 Aa a. Bb. Cc. Dd./1.2 Ee./", "1.1 Aa a. Cc. Dd. Bb./1.2 Ee./")
    == ["moved; clause: 1.1 -> 1.1", "respaced; clause: 1.1 -> 1.1"]
}

test "a list item's number is a changed number" {
  expect clause_summaries("1. Prime it./2. Close it./", "2. Prime it./3. Close it./")
    == ["edited, number changed; numbers: 1 -> 2", "edited, number changed; numbers: 2 -> 3"]
}

test "clauses that are the same but for their numbers are boilerplate" {
  expect clause_summaries(
    "1.1 Void./1.2 Aa./1.3 Bb./1.4 Void./",
    "1.1 Aa./1.2 Void./1.3 Bb./1.4 Void./",
  ) == ["removed; clause: 1.1 -> ", "inserted; clause:  -> 1.2", "renumbered; clause: 1.2 -> 1.1"]
}

test "an unchanged sentence stays or moves as it is, though only one revision has it for a clause" {
  (alone, followed) = ("Aa./Bb./Cc./1.1 Scope/Dd./", "Aa./Bb./Cc./1.1 Scope/Dd./1.2 Ee./")
  expect clause_summaries(alone, followed) == ["inserted; clause:  -> 1.2"]
  expect clause_summaries(followed, alone) == ["removed; clause: 1.2 -> "]
  expect clause_summaries("1.1 Scope/Dd./Aa./Bb./Cc./", followed)
    == ["moved; clause:  -> 1.1", "inserted; clause:  -> 1.2"]
  expect clause_summaries("1.1 Aa/Bb./1.1 Aa/1.2 Cc./", "1.1 Aa/1.2 Dd d./Bb./1.1 Aa/")
    == ["inserted; clause:  -> 1.2", "removed; clause: 1.2 -> "]
}

test "a numbering that an edit kept isn't a changed number, whichever takes it for a clause's" {
  expect clause_summaries("1.1 The lid is red./", "1.1 The lid is blue./1.2 Aa./")
    == ["edited; clause:  -> 1.1", "inserted; clause:  -> 1.2"]
}

test "a quantity that comes to fit the sequence is still a changed number, or a trade" {
  expect clause_summaries(
    "1.1 Aa./1.2 Bb./3.6 V is the limit./",
    "1.1 Aa./1.2 Bb./1.3 V is the limit./",
  ) == ["edited, number changed; clause: 1.2 -> 1.3; numbers: 3.6 -> "]
  expect clause_summaries(
    "1.1 Aa./1.2 Bb./1.3 V is all./Cc./7 V is all./# 7 Dd/# 8 Ee/",
    "1.1 Aa./1.2 Bb./7 V is all./Cc./# 7 Dd/# 8 Ee/1.3 V is all./",
  )
    == [
      "moved, in place of another number; clause: 1.3 -> 1.2; numbers: 1.3 -> 7",
      "moved, in place of another number; clause: 1.3 -> 8; numbers: 7 -> 1.3",
    ]
}

test "a title goes with its words though a list of contents still has its old number" {
  contents = "1. Scope/2. Safety/Text./"
  expect clause_summaries(
    "{contents}1. Scope/1.1 Aa./2. Safety/2.1 Bb./",
    "{contents}1. Safety/1.1 Bb./2. Scope/2.1 Aa./",
  )
    == [
      "moved and renumbered; clause: 2 -> 1",
      "renumbered; clause: 1 -> 2",
      "renumbered; clause: 1.1 -> 2.1",
    ]
}

test "a sentence is matched whatever its references, and a change to one is a changed number" {
  expect clause_summaries("Section 7 and Clause 8. Aa. Bb. ", "Aa. Bb. Section 5 and Clause 6. ")
    == ["moved and edited, number changed; numbers: 7 8 -> 5 6"]
  expect clause_summaries("See Section 7 now.", "See Section now.")
    == ["edited, number changed; numbers: 7 -> "]
}

test "a changed reference is set apart from the move around it" {
  expect clause_summaries(
    "Aa. See Clause 7. Bb. Ww. Xx. Yy. Zz. ",
    "Ww. Xx. Yy. Zz. Aa. See Clause 8. Bb. ",
  ) == ["moved", "moved and edited, number changed; numbers: 7 -> 8", "moved"]
}

// Each dose is followed by a reference that stays where it is.
fn dosing(doses: [Int]) -> Text {
  List
    .filled_by(doses.size, i => "Pump{"x".repeat(i)}. Use {doses[i]} mg, by Clause {i}. ")
    .join("")
}

test "doses that trade or pass round are flagged, though their references stay behind" {
  expect clause_summaries(dosing([5, 9]), dosing([9, 5])) == [
    "moved and edited, number changed; numbers: 1 -> 0; numbers: 5 -> 9",
    "moved and edited, number changed; numbers: 0 -> 1; numbers: 9 -> 5",
  ]

  expect clause_summaries(dosing([5, 7, 9]), dosing([7, 9, 5])) == [
    "moved and edited, number changed; numbers: 1 -> 0; numbers: 5 -> 7",
    "moved and edited, number changed; numbers: 2 -> 1; numbers: 7 -> 9",
    "moved and edited, number changed; numbers: 0 -> 2; numbers: 9 -> 5",
  ]
}

// Returns the changes to a sentence at the start, when clauses 1.1 and 1.2 become 1.2 and 1.3.
fn after_shift(was: Str, now: Str) -> List<Text> {
  found = clause_summaries("{was}/1.1 Aa./1.2 Bb./", "{now}/1.1 New./1.2 Aa./1.3 Bb./")
  found.filter(change => not change.contains("clause: "))
}

test "a reference that kept up is renumbered, and any other change to one is a changed number" {
  expect after_shift("See Section 1.1, Clause 1.2.", "See Section\n1.2, Clause 1.3.")
    == ["renumbered"]
  expect after_shift("See Section 1.1, Clause 1.2.", "See Section 1.3, Clause 1.2.")
    == ["edited, number changed; numbers: 1.1 -> 1.3"]
  expect after_shift("See Section 1.0.", "See Section 1.1.")
    == ["edited, number changed; numbers: 1.0 -> 1.1"]
  expect after_shift("Section 1.2 has 1.1 it.", "It has 1.2 Section 1.1.")
    == ["edited, number changed; numbers: 1.2 -> 1.1"]
}

test "only a reference can keep up" {
  form = each("See Sections # now.", "See Section # of it.", "Use # mg now.", "By Clause #/of it.")
  expect after_shift(form.replace("#", "1.1"), form.replace("#", "1.2"))
    == ["edited, number changed; numbers: 1.1 -> 1.2"]
}

test "no other change hides beside a reference that kept up" {
  was = "Use 5 mg, by Section 1.1, for 2 h."
  expect after_shift(was, "Use 6 mg, by Section 1.2, for 3 h.")
    == ["edited, number changed; numbers: 5 2 -> 6 3"]
  (word, other) = each(("mg", "g"), ("Section", "Clause"), ("Section", "section"), ("1.2,", "1.2;"))
  expect after_shift(was, was.replace("1.1", "1.2").replace(word, other)) == ["edited"]
  expect after_shift("See Section 1.1 or Section", "See Section or Section 1.2") == ["edited"]
}

test "a clause became the one that holds the first of its sentences to have a counterpart" {
  expect clause_summaries(
    "See Clause 1.2./1.1 Aa./1.2 Gone. It is red. Bb./",
    "See Clause 1.1./1.1 Aa. It is blue./1.2 Bb./",
  ).has("renumbered")
}

test "a reference can't keep up if several clauses of either revision have either number" {
  (number, is_old) = (each("1.1", "2.1"), each(true, false))
  twin = "{number} Cc./{number}.1 Dd./".repeat(2)
  (old_twin, new_twin) = if is_old { (twin, "") } else { ("", twin) }
  expect clause_summaries(
    "See Section 1.1./1.1 Aa./1.2 Bb./{old_twin}",
    "See Section 2.1./2.1 Aa./2.2 Bb./{new_twin}",
  )[0] == "edited, number changed; numbers: 1.1 -> 2.1"
}

test "two trades are both flagged, though only a renumbering is between them" {
  expect clause_summaries(
    "Use 5 mg./7.1 By Clause 1.1./Wait 1 h./Aa./Use 9 mg./Bb./Wait 2 h./1.1 Cc./1.2 Dd./",
    "Use 9 mg./Aa./Wait 2 h./Bb./Use 5 mg./7.1 By Clause 7.2./Wait 1 h./7.2 Cc./7.3 Dd./",
  ).count(change => change.contains("in place of another number")) == 4
}

// Returns the report's lines about stale references.
fn stale(old_text: Str, new_text: Str) -> List<Text> {
  report = runs.compare_clauses(spaced(old_text), spaced(new_text))
  report.utf8_lossy()
    .lines()
    .filter_map(
      line => line.strip_prefix("# stale reference, new line ").map(rest => rest.replace("\"", ""))
    )
}

test "each stale reference gets a line in the new order, with its sentence's first line" {
  (first, second) = ("See\nClause 1.2 and Clause 1.1./", "Note Clause 1.1 too./")
  expect stale("{first}{second}1.1 Aa./1.2 Bb./", "{second}{first}1.1 Bb./1.2 Aa./")
    == ["1: 1.1 -> 1.2", "3: 1.2 -> 1.1", "3: 1.1 -> 1.2"]
}

test "an edited sentence's references are compared in order" {
  expect stale(
    "See Clause 1.1 and Clause 1.2 for this./1.1 Aa./1.2 Bb./",
    "See Clause 1.1 and Clause 2.2 or Clause 1.2 for this./2.1 Aa./2.2 Bb./",
  ) == ["1: 1.1 -> 2.1"]
}

test "a clause whose sentences went before the first clause became nothing" {
  expect stale("See Clause 1.1./1.1 Aa./1.2 Bb./", "See Clause 1.1./Aa./1.1 Bb./1.2 Cc./")
    == ["1: 1.1 -> "]
}

test "a reference isn't stale if it's new, still right, or names no one clause" {
  (was, now) = each(
    ("1.1 Aa./1.2 Bb./", "See Clause 1.1./2.1 Aa./2.2 Bb./"),
    ("See Clause 1.1./1.1 Aa./1.2 Bb./", "See Clause 1.1./1.1 Aa./1.2 Cc./1.3 Bb./"),
    ("See Clause 2.1./1.1 Aa./1.2 Bb./", "See Clause 2.1./2.1 Aa./2.2 Bb./"),
    ("See Clause 1.1 of it./1.1 Aa./1.2 Bb./", "See Clause 1.1 of it./2.1 Aa./2.2 Bb./"),
    ("See Clause 1.1./1.1 Aa./1.2 Bb./1.1 Cc./1.2 Dd./", "See Clause 1.1./2.1 Aa./2.2 Bb./"),
    ("See Clause 1.1./1.1 Aa./1.2 Bb./", "See Clause 1.1./2.1 Aa./2.2 Bb./2.1 Cc./2.2 Dd./"),
  )
  expect stale(was, now) == []
}

test "wherever a page break falls, a renumbered sentence is only renumbered" {
  words = "See Section # and Clause 7 of it.".words().list()
  at = each(1..words.size)
  (whole, broken) = (words.join(" "), "{words[..at].join(" ")}/{words[at..].join(" ")}")
  (was, now) = each((whole, broken), (broken, whole))
  expect clause_summaries(
    "1.1 {was.replace("#", "1.2")}/1.2 Aa./",
    "2.1 {now.replace("#", "2.2")}/2.2 Aa./",
  ) == ["renumbered; clause: 1.1 -> 2.1", "renumbered; clause: 1.2 -> 2.2"]
  expect clause_summaries(
    "1.1 {was.replace("#", "1.2")}/1.2 Aa./",
    "2.1 {now.replace("#", "2.1")}/2.2 Aa./",
  )
    == [
      "edited, number changed; clause: 1.1 -> 2.1; numbers: 1.2 -> 2.1",
      "renumbered; clause: 1.2 -> 2.2",
    ]
  expect stale("1.1 {was.replace("#", "1.2")}/1.2 Aa./", "2.1 {now.replace("#", "1.2")}/2.2 Aa./")
    == ["1: 1.2 -> 2.2"]
}

test "a clause that starts inside a rewrapped stretch became the one that holds its words" {
  references = "See Clause 1, Clause 2, Clause 2.1 and Clause 2.2./"
  expect stale(
    "{references}# 1. Aa/aa/2. Bb/bb/2.1 Cc/cc/2.2 Dd/dd/",
    "{references}# 3. Aa aa/4. Bb bb/4.1 Cc cc Dd dd/",
  ) == ["1: 1 -> 3", "1: 2 -> 4", "1: 2.1 -> 4.1", "1: 2.2 -> 4.1"]
}

test "a line break that makes a clause number of a word is only a respacing" {
  expect clause_summaries(
    "1.1 Aa./1.2 It is red. 1.3 It is hot./",
    "1.1 Aa./1.2 It is red.\n1.3 It is hot./",
  ) == ["respaced; clause: 1.2 -> 1.2"]
}

test "a rewrapped stretch doesn't hide a number that isn't a clause's" {
  expect clause_summaries(
    "1.1 Use at most/2.5 mg./1.2 Aa./",
    "2.1 Use at most 2.6 mg./2.2 Aa./",
  )[..2]
    == ["edited, number changed; clause: 1.1 -> 2.1; numbers:  -> 2.6", "removed; clause: 1.1 -> "]
}

type Dose = Int where 1 <= it <= 4

// Sorting by the keys rearranges the chapters. Each refers to the `target`th.
data Chapter { key: u8, target: u8, is_updated: Bool, was: Dose, now: Dose }
type Chapters = List<Chapter> where 2 <= it.size <= 8

fn chapter_text(id: Int, place: Int, dose: Int, target: Int) -> Text {
  name = "x".repeat(id + 1)
  "## {place + 1}. T{name}\n\n{place + 1}.1 Use {dose} mg. Body{name}.\n\n"
    + "{place + 1}.2 For {name} see Section {target + 1}.1.\n\n"
}

// Returns both revisions, and the ids in their new order.
fn rearranged(chapters: Chapters, has_new_doses: Bool) -> (Text, Text, List<Int>) {
  order = List.filled_by(chapters.size, id => id).sorted_by(id => chapters[id].key)
  var old_text = "", new_text = ""
  for place, id in order {
    old_text.add(
      chapter_text(place, place, chapters[place].was, chapters[place].target % order.size)
    )
    Chapter { target, is_updated, was, now, .. } = chapters[id]
    old_target = target % order.size
    new_target = if is_updated {
      order.find(old_target) else panic("it's there")
    } else {
      old_target
    }

    new_text.add(chapter_text(id, place, if has_new_doses { now } else { was }, new_target))
  }

  (old_text, new_text, order)
}

test "rearranged chapters are only moved and renumbered, and each forgotten reference is stale" (
  chapters: Chapters,
) {
  (old_text, new_text, order) = rearranged(chapters, false)
  for change in runs.changes(old_text, new_text, by_clause: true) {
    expect change.label[..] is "moved and renumbered" | "renumbered" | "moved"
  }

  var expected = List<Text>()
  for place, id in order {
    was = chapters[id].target % order.size
    now = order.find(was) else panic("it's there")
    if was != now and not chapters[id].is_updated {
      expected.push("{6 * place + 5}: {was + 1}.1 -> {now + 1}.1")
    }
  }

  expect stale(old_text, new_text) == expected
}

test "however the chapters are renumbered, each changed dose is listed as more than that" (
  chapters: Chapters,
) {
  (old_text, new_text, order) = rearranged(chapters, true)
  found = runs.changes(old_text, new_text, by_clause: true)
  for place, id in order {
    if chapters[id].was == chapters[id].now { continue }
    opening = "\"{place + 1}.1 Use {chapters[id].now} mg."
    expect found.any(change => {
      change.rows.any(row => row.mark != "-" and row.quoted.starts_with(opening))
        and (change.label == "inserted"
          or change.comments.any(each => each.starts_with("numbers: ")))
    })
  }
}

test "a sentence that differs only in breaks moves as one, whichever of its words are broken" {
  (was, now) = each(
    ("See Sec-\ntion 4.", "See Section 4."),
    ("Sub-\nsection 4 holds.", "Subsection 4 holds."),
    ("See Section 4 of-\nten.", "See Section 4 often."),
    ("See Section 4-\n1 now.", "See Section 4-1 now."),
  )
  expect clause_summaries("{was} Aa. Bb. ", "Aa. Bb. {now} ") == ["moved"]
}

test "a broken sentence moves as it is, though only one revision has it for a clause" {
  expect clause_summaries("1.1 Sco-\npe/Dd./Aa./Bb./Cc./", "Aa./Bb./Cc./1.1 Scope/Dd./1.2 Ee./")
    == ["moved; clause:  -> 1.1", "inserted; clause:  -> 1.2"]
}

test "a break is no changed number beside a reference that kept up" {
  expect after_shift("Use 1-\n2 mg of-\nten, by Section 1.1.", "Use 1-2 g often, by Section 1.2.")
    == ["edited"]
}

test "wherever it's broken, a renumbered sentence is only renumbered" {
  form = "See Sec|tion # for pre-| and sin|gle-|use sets. Zz."
  (one, other) = (each(0..4), each(0..4))
  (was, now) =
    (broken_at(form, one).replace("#", "1.1"), broken_at(form, other).replace("#", "1.2"))
  expect after_shift(was, now.replace(" for ", each(" for ", " for/"))) == ["renumbered"]
}

// Makes a break of one "|", and leaves out the others.
fn broken_at(form: Str, index: Int) -> Text {
  parts = form.split('|').list()
  "{parts[..=index].join("").trim_suffix("-")}-\n{parts[index + 1..].join("").trim_start()}"
}

test "no other change hides beside a break and a reference that kept up" {
  (was, now, change) = each(
    ("re-use", "reuse", "edited"),
    ("hypo-\ntonic", "hypertonic", "edited"),
    ("10-\n20", "1020", "edited, number changed; numbers: 10- 20 -> 1020"),
    ("sub-\nsection 1.1", "sub-\nsection 1.2", "edited, number changed; numbers: 1.1 -> 1.2"),
  )
  expect after_shift("See Sec-\ntion 1.1 for {was} now.", "See Section 1.2 for {now} now.")
    == [change]
}

test "a clause that starts inside a broken stretch became the one that holds its words" {
  references = "See Clause 1.1, Clause 1.2 and Clause 1.3./"
  expect stale(
    "{references}1.1 A-\na-\na-\na/aa/1.2 Bb/bb/1.3 C-\nc/cc/",
    "{references}2.1 Aaaa aa/2.2 Bb bb/2.3 Cc cc/",
  ) == ["1: 1.1 -> 2.1", "1: 1.2 -> 2.2", "1: 1.3 -> 2.3"]
}

test "a break that spoils a heading's number is only a respacing" {
  expect clause_summaries("## 1 Aa a/## 2 Bb b/## 3 Cc c/", "## 1 Aa a/## 2 Bb b/#-\n# 3 Cc c/")
    == ["respaced; clause: 3 -> 2"]
}

// What becomes of a clause. One that's `skipped` leaves its number unused.
type Outcome = kept | deleted | skipped | in_small_letters | in_bold | number_apart
type Outcomes = List<Outcome> where 2 <= it.size <= 6

fn own_words(id: Int) -> Text {
  ["Aa", "bb", "cc", "dd"].map(word => word + "x".repeat(id)).join(" ")
}

// Returns the clauses of both revisions, and each one's new number or "".
fn revised(outcomes: Outcomes, mark: Str) -> (Text, Text, List<Text>) {
  var old_text = "", new_text = "", now = List<Text>(), last = 0
  for id, outcome in outcomes {
    old_text.add("{mark}1.{id + 1} {own_words(id)}/")
    last += Int(outcome != :deleted)
    now.push(if outcome is :deleted | :skipped { "" } else { "1.{last}" })
    new_text.add(match outcome {
      :deleted | :skipped => ""
      :kept => "{mark}1.{last} {own_words(id)}/"
      :in_small_letters => "{mark}1.{last} pH {own_words(id)}/"
      :in_bold => "{mark}1.{last} **New** {own_words(id)}/"
      :number_apart => "{mark}1.{last}/{own_words(id)}/"
    })
  }

  (old_text, new_text, now)
}

test "whatever breaks the sequence, no reference is led to another clause" (
  outcomes: Outcomes,
  target: u8,
  is_heading: Bool,
) {
  (old_text, new_text, now) = revised(outcomes, if is_heading { "## " } else { "" })
  id = target % outcomes.size
  citing = "See Section 1.{id + 1} now./"
  warnings = stale(citing + old_text, citing + new_text)
  right = if now[id] == "1.{id + 1}" { [] } else { ["1: 1.{id + 1} -> {now[id]}"] }
  is_in_sequence =
    outcomes.all(each => each is :kept | :deleted) and outcomes.count(each => each is :kept) > 1
  expect warnings == right or (warnings.is_empty() and not is_in_sequence)

  for other in 1..=outcomes.size {
    if other == id + 1 or now[id] == "1.{other}" { continue }
    expect clause_summaries(citing + old_text, "See Section 1.{other} now./{new_text}")[0]
      == "edited, number changed; numbers: 1.{id + 1} -> 1.{other}"
  }
}

test "a list item or a later quantity leaves no doubt about what a clause became" {
  clause = each("New./1. Aa./2. Bb.", "New./500 mg is all./Aa.", "Aa./3.6 mV is all.")
  expect stale("See Clause 1.1./1.1 Aa./1.2 Zz./", "See Clause 1.1./2.1 {clause}/2.2 Zz./")
    == ["1: 1.1 -> 2.1"]
}

test "a title whose first clause is missed isn't passed over as a list item" {
  head = "See Clause 2./1. Aa/1.1 Bb./2. Cc/"
  expect stale("{head}2.1 It is kept at 7./", "{head}2.1 pH is kept at 7./") == []
}

// What happens to a clause's own sentence, or to all of it if it's `dropped`.
type Lot = kept | edited | extended | dropped | replaced

// Every clause opens and closes with this many sentences of boilerplate.
data Form { opening: Int, closing: Int } where 0 <= opening <= 2 and 0 <= closing <= 2

fn Form.clause(self, number: Int, body: Str) -> Text {
  (head, tail) = (["Test report. ", "In force. "], [" It was verified.", " Signed."])
  "1.{number} {head[..@opening].join("")}{body}{tail[..@closing].join("")}/"
}

// Returns both revisions, and each clause's new number or "". Two more clauses always come first.
fn Form.revised(self, lots: [Lot]) -> (Text, Text, List<Text>) {
  var old_text = @clause(1, "First.") + @clause(2, "Second."), now = List<Text>(), last = 2
  var new_text = copy old_text
  for id, lot in lots {
    own = own_words(id)
    old_text.add(@clause(id + 3, "{own}."))
    last += Int(lot != :dropped)
    now.push(if lot is :dropped | :replaced { "" } else { "1.{last}" })
    new_text.add(match lot {
      :dropped => ""
      :kept => @clause(last, "{own}.")
      :edited => @clause(last, "{own} too.")
      :extended => @clause(last, "{own}. More{"x".repeat(id)}.")
      :replaced => @clause(last, "Other{"x".repeat(id)}.")
    })
  }

  (old_text, new_text, now)
}

type Lots = List<Lot> where it.size <= 5

test "whatever boilerplate they share, each clause became itself or nothing" (
  form: Form,
  lots: Lots,
) {
  (old_text, new_text, now) = form.revised(lots)
  var citing = "See", expected = List<Text>()
  for id, number in now {
    citing.add(" Section 1.{id + 3}")
    if number != "1.{id + 3}" { expected.push("1: 1.{id + 3} -> {number}") }
  }

  expect stale("{citing}/{old_text}", "{citing}/{new_text}") == expected
}

// Returns the text of each change that has this label.
fn texts_of(label: Str, old_text: Str, new_text: Str) -> List<Text> {
  runs.changes(spaced(old_text), spaced(new_text), by_clause: true)
    .filter(change => change.label == label)
    .map(change => change.text().utf8_lossy().replace("\n\n", "/"))
}

test "whatever boilerplate they share, clauses are removed and inserted whole" (
  form: Form,
  lots: Lots,
) {
  // A clause that was replaced keeps the boilerplate, and is left to the test above.
  unreplaced = lots.map(lot => if lot is :replaced { Lot.edited } else { lot })
  (long, short, _) = form.revised(unreplaced)
  var expected = ""
  for id, lot in lots {
    if lot is :dropped { expected.add(form.clause(id + 3, "{own_words(id)}.")) }
  }

  expect texts_of("removed", long, short).join("") == expected
  expect texts_of("inserted", short, long).join("") == expected
}

test "a clause that has nothing but boilerplate goes by that" {
  expect stale(
    "See Clause 1.2./1.1 Aa./1.2 Void./1.3 Bb./1.4 Void./",
    "See Clause 1.2./2.1 Aa./2.2 Void./2.3 Bb./2.4 Void./",
  ) == ["1: 1.2 -> 2.2"]
}

test "an inserted clause is listed whole though its title is the next one's" {
  head = "See Section 4.2./## 4.1 Report/Aa./## 4.2 Report/"
  (old_text, new_text) = ("{head}Bb./", "{head}Cc./## 4.3 Report/Bb./")
  expect texts_of("inserted", old_text, new_text) == ["## 4.2 Report/Cc./"]
  expect stale(old_text, new_text) == ["1: 4.2 -> 4.3"]

  reworded = new_text.replace("Report", "Report form")
  expect texts_of("inserted", old_text, reworded) == ["## 4.2 Report form/Cc./"]
}

test "a clause is removed whole inside a moved section, and where a sentence left or landed" {
  (old_text, new_text) = each(
    (
      "1.1 It is red. End./1.2 Gone. End./1.3 Yy./1.4 A. Bb. Cc. Dd. Ee. Ff./",
      "1.1 A. Bb. Cc. Dd. Ee. Ff./1.2 It is blue. End./1.3 Yy./",
    ),
    ("1.1 Aa. Mm. End./1.2 Gone. End./1.3 Yy. Zz./", "1.1 Aa. End./1.2 Yy. Zz. Mm./"),
    ("1.1 Aa. End./1.2 Gone. End./1.3 Yy. Zz. Mm./", "1.1 Aa. Mm. End./1.2 Yy. Zz./"),
  )
  expect texts_of("removed", old_text, new_text) == ["1.2 Gone. End./"]
  expect texts_of("inserted", new_text, old_text) == ["1.2 Gone. End./"]
}

test "a removal isn't shifted if that would split a move, or hide a displaced number" {
  expect clause_summaries(
    "1.1 Aa. End./1.2 Gone. End./1.3 Yy./1.4 Bb. Cc. Dd./",
    "1.1 Aa./1.2 Bb. Cc. Dd. End./1.3 Yy./",
  ).filter(change => not change.starts_with("re")) == ["moved; clause: 1.2 -> 1.2"]
  expect clause_summaries(
    "1.1 Aa./1.2 Dose. Use 5 mg./1.3 Dose. Bb. Cc./1.4 Dd. Use 9 mg./",
    "1.1 Aa./1.2 Dose. Use 9 mg. Bb. Cc./1.3 Dd./",
  ).has("moved, in place of another number; clause: 1.4 -> 1.2; numbers: 5 -> 9")
}
