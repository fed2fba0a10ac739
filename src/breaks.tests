import sim
import ./plain/breaks as plain
import ./runs { summaries }

const line_ends: List<Text> = ["\n", "\r\n", " \n", "\n   ", " \r\n\t", "\n\u{c}"]

// Tries both orders, and the plain program too.
fn is_match(first: Str, second: Str) -> Bool {
  found = are_same(first, second)
  expect found == are_same(second, first) and found == plain.are_same(first, second)
  found
}

test "a break matches each spelling of its place, and those don't match each other" {
  spellings = ["", "-", "- "]
  (one, other) = (each(spellings), each(spellings))
  expect is_match("It is a-{each(line_ends)}b. ", "It  is a{one}b.\n")
  expect is_match("It is a{one}b c-\nd.", "It is a{other}b cd.") == (one == other)
}

test "both sentences may have breaks, in different places" {
  expect is_match(
    "ster-\nilized single-\nuse",
    each("steril-\nized single-use", "sterilized singleuse"),
  )
  expect is_match("single-use", each("single--\nuse", "single-\n-use", "sin-\ngle-u-\nse"))
  expect is_match("стери-\nлизация", "стерилизация")
}

test "what's only like a break" {
  expect not is_match(each("a -\nb", "a-\n\nb", "a-\r\n \r\nb", "a- b", "a–\nb", "a\nb"), "ab")
  expect not is_match(each("a -\nb", "a-\nb"), "a b")
  expect not is_match("a-\nb", each("a - b", "a -b", "a--b", "a--\nb", "a-", "aB", "abb"))
  expect not is_match(each("ab-\n", "-\nab"), "ab")
}

test "a break isn't closed up where that would change a number" {
  (head, tail) = each(
    ("10", "20"),
    ("1.", "5"),
    ("1", ".5"),
    ("10", "-5"),
    ("(", "5)"),
    ("10^", "3"),
    ("1e", "5"),
    ("¼", "½"),
    ("١", "٢"),
  )
  expect not is_match("Use {head}-\n{tail} mg", "Use {head}{tail} mg")
  expect is_match("Use {head}-\n{tail} mg", "Use {head}-{each("", " ")}{tail} mg")
}

test "any other break in a number is closed up" {
  (head, tail) = each(("X", "200"), ("Type", "2"), ("Ø", "5"), ("5", "mg"), ("twen", "ty"))
  expect is_match("Use {head}-\n{tail} now", "Use {head}{tail} now")
}

fn any_text(size: Int) -> Text {
  List.filled_by(size, _ => each("a", "1", "-", " ", "\n")).join("")
}

test "any two short joints match as they do in the plain program" {
  set_time_limit(120s)
  (head, tail) = each(("a", "a"), ("1", "1"))
  _ = is_match("{head}-\n{any_text(each(0..=2))}{tail}", "{head}{any_text(each(0..=3))}{tail}")
}

test "a sentence that differs only in breaks is respaced, or part of its move" {
  (was, now) = ("It is ster-\nilized by the gas.", "It is steril-\nized by the gas.")
  expect summaries("Aa. {was} Bb. ", "Aa. {now} Bb. ") == ["respaced"]
  expect summaries("Aa. {was} Bb. Ww. Xx. Yy. Zz. ", "Ww. Xx. Yy. Zz. Aa. {now} Bb. ") == ["moved"]
}

test "a sentence that moved alone is found, however short it is and however it's spelled" {
  (was, now) = each(("Re-\nuse.", "Re{each("", "-", "- ")}use."), ("Re-\nuse.", "Reu-\nse."))
  expect summaries("{was} Aa. Bb. ", "Aa. Bb. {now} ") == ["moved"]
  expect summaries("{now} Aa. Bb. ", "Aa. Bb. {was} ") == ["moved"]
}

test "boilerplate is no anchor, though just one copy in each revision is whole" {
  expect summaries("None. Aa. Bb. Cc. No-\nne. Dd. ", "Aa. Bb. None. Cc. Non-\ne. Dd. ")
    == ["removed", "inserted", "respaced"]
}

test "sentences that differ in a hyphen within a line are each an anchor, beside any other break" {
  (first, second) = ("Re-use the tub-\ning. ", "Reuse the tubing. ")
  expect summaries(
    "{first}Aa. Bb. {second}Cc. Re-\nuse it. ",
    "Aa. Bb. {second}Cc. Reuse it. {first}",
  ) == ["moved", "respaced"]
}

test "a break that matches two spellings doesn't make them match each other" {
  expect summaries("Aa. Re-use it. Bb. Re-\nuse it. ", "Aa. Reuse it. Bb. Re-use it. ")
    == ["edited", "respaced"]
}

test "a range that's closed up is a changed number, and never merely moved" {
  expect summaries("Use 10-\n20 mg a day. Aa. Bb. ", "Aa. Bb. Use 1020 mg a day. ")
    == ["moved and edited, number changed; numbers: 10- 20 -> 1020"]
}

// Returns a word whole, or broken at either of two places.
fn any_form(word: Str) -> Text {
  marked = each(word, word.replace_first("/", "-\n"), word.replace_first("|", "-\n"))
  marked.replace("/", "").replace("|", "").replace("--", "-").replace("\n ", "\n")
}

test "wherever they're broken, sentences that trade numbers are both flagged" {
  set_time_limit(120s)
  word = each("ster/il|ized", "sin/gle-|use", "pre-/ and po|st", "ten/si|on")
  (a, b, c, d) = (any_form(word), any_form(word), any_form(word), any_form(word))
  expect summaries(
    "Aa. Use 5 mg {a}. Bb. Use 9 mg {b}. Cc. ",
    "Aa. Use 9 mg {c}. Bb. Use 5 mg {d}. Cc. ",
  )
    == [
      "moved, in place of another number; numbers: 5 -> 9",
      "moved, in place of another number; numbers: 9 -> 5",
    ]
}

test "a broken number is still seen to have traded" {
  (low, high) = each(("two-\nyear", "six-year"), ("1-\n2", "3-4"), ("twen-\nty", "for-\nty"))
  found = summaries(
    "Aa. Use {low} now. Bb. Use {high} now. Cc. ",
    "Aa. Use {high} now. Bb. Use {low} now. Cc. ",
  )
  expect found.map(change => change.cut(';').0) == ["moved, in place of another number"; 2]
}

test "a move is flagged though the look-alike that it displaced was broken" {
  expect summaries(
    "Aa. Use 5 mg single-\nuse. Bb. Cc. Use 9 mg single-use. Dd. ",
    "Aa. Use 9 mg single-use. New. Bb. Cc. Dd. ",
  ) == ["removed", "moved, in place of another number; numbers: 5 -> 9", "inserted"]
}

test "a broken word counts as shared in an edit" {
  expect summaries("Aa. Keep re-\nfrig-\nerated now. Zz.", "Aa. Keep refrigerated here. Zz.")
    == ["edited"]
}

// Returns the change to a sentence that stayed.
fn edit_of(was: Str, now: Str) -> List<Text> {
  summaries("Aa. The lid of it is {was} now. Zz.", "Aa. The lid of it is {now} now. Zz.")
}

test "a break in an edited sentence isn't a changed number" {
  (broken, whole) = each(
    ("10-\n20", "10-20"),
    ("X-\n200", each("X200", "X-200")),
    ("of-\nten", each("often", "oft-\nen")),
    ("twen-\nty", "twenty"),
    ("5-\nand 6-mm", "5- and 6-mm"),
  )
  expect edit_of("{broken} red", "{whole}, blue") == ["edited"]
  expect edit_of("{whole} at 5", "{broken} at 6") == ["edited, number changed; numbers: 5 -> 6"]
}

test "a part that's a number counts as one, if neither sentence has its word whole" {
  expect edit_of("of-\nten", "seldom") == ["edited, number changed; numbers: of-ten -> "]
}

test "a break hides no changed number" {
  (was, now, numbers) = each(
    ("twen-\nty", "thir-\nty", "twenty -> thirty"),
    ("two-\nyear", "six-\nyear", "two-year -> six-year"),
    ("10-\n20", "10-\n30", "20 -> 30"),
    ("(-\n5)", "(5)", "-5 -> 5"),
    ("X-200 or X-\n200", "X200 or X200", "X-200 -> X200"),
  )
  expect edit_of(was, now) == ["edited, number changed; numbers: {numbers}"]
}

test "a stretch that was cut elsewhere is respaced, or part of its move, though it has breaks" {
  (was, now) = each(
    ("It is ster-\nilized\n\nby gas.", "It is steril-\nized by gas."),
    ("It is the cli-\nmax. Stop it.", "It is the climax. Stop it."),
    ("Fig-\nure 3. Leaks.", "Figure 3. Leaks."),
  )
  expect summaries("Aa. {was} Bb. ", "Aa. {now} Bb. ") == ["respaced"]
  expect summaries("Aa. {was} Bb. Ww. Xx. Yy. Zz. ", "Ww. Xx. Yy. Zz. Aa. {now} Bb. ") == ["moved"]
}

test "a hyphen that ends a sentence isn't a break" {
  (was, now) = each(
    ("It is steril-\n\nized now.", "It is sterilized now."),
    ("# It is steril-\nized now.", "# It is sterilized now."),
  )
  expect summaries("A-\na.\n\n{was}\n\nBb. ", "Aa.\n\n{now}\n\nBb. ")
    == ["edited", "removed", "respaced"]
}

// Few words, so that sentences repeat, read alike and are edited. Each "|" may become a break.
const vocabulary: List<Text> = [
  "ster|il|ized", "single-|use", "pre-| and", "of|ten", "by", "5", "9", "1-|2",
]

// Each has "often" whole, since an edit's numbers go by its two sentences alone.
fn any_sentence() -> Text {
  words = List.filled_by(1 + Sim.below(3), _ => sim.one_of(vocabulary))
  "{sim.one_of(["It", "Kee|ping"])} often {words.join(" ")} now. "
}

// Leaves out each "|", or writes a break for some of them.
fn wrapped(text: Str, has_breaks: Bool) -> Text {
  var out = ""
  for part in text.split('|') {
    if out.is_empty() or not has_breaks or Sim.below(3) > 0 {
      out.add(part)
    } else {
      out.add(
        "{if out.ends_with("-") { "" } else { "-" }}{sim.one_of(line_ends)}{part.trim_start()}"
      )
    }
  }

  out
}

test "whatever was changed, breaks add only respacings to the report" (size: u8, by_clause: Bool) {
  olds = List.filled_by(size % 12 + 1, _ => any_sentence())
  var news = copy olds
  for _ in 0..Sim.below(4) {
    at = Sim.below(news.size)
    if Sim.below(2) == 0 { news[at] = any_sentence() } else { news.swap(at, Sim.below(news.size)) }
  }

  // Each word is spelled out somewhere, as in any long text.
  glossary = vocabulary.join(" ").replace("|", "") + ".\n\n"
  reports = [false, true].map(has_breaks => {
    was = glossary + wrapped(olds.join(""), has_breaks)
    now = glossary + wrapped(news.join(""), has_breaks)
    runs.changes(was, now, by_clause)
      .filter(change => change.summary() != "respaced")
      .map(change => copy change.label)
  })

  expect reports[0] == reports[1]
}
