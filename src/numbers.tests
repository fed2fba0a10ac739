import sim
import ./drafts { odd_words }
import ./plain/numbers as plain

fn shown(before: Str, after: Str) -> Text {
  var lines = List<u8>()
  if not add_difference(edit lines, before, after) { return "same" }
  lines.lines().join(" > ").utf8_lossy()
}

test "any change to a number counts" {
  (before, after) = each(
    ("2.5", "25"),
    ("0.5", ".5"),
    ("5", "-5"),
    ("<5", ">5"),
    ("5mg", "5g"),
    ("1,000", "1.000"),
    ("1 000", "1000"),
    ("5 7", "7 5"),
    ("10⁻⁶", "10⁻³"),
    ("½", "¼"),
    ("５", "６"),
    ("Two", "Three"),
    ("two-year", "seventeen-year"),
  )

  expect shown("Use 1 of ({before}), or 9.", "Take 1 of {after} or 9.") == "{before} > {after}"
}

expect shown("Use 5 mg.", "Take 5, at most.") == "same"
expect shown("Use 5 and 5.", "Use 5.") == "5 > "
expect shown("Use some.", "Use 5.") == " > 5"

test "the numbers that differ are those that the plain program finds" (size: u8) {
  (head, tail) = (any_words(size % 4), any_words(size / 64))
  (before, after) = (head + any_words(Sim.below(3)) + tail, head + any_words(Sim.below(3)) + tail)
  found = plain.difference(before, after)
  expect shown(before, after)
    == (found.map(both => "{both.before.utf8_lossy()} > {both.after.utf8_lossy()}") else "same")
}

fn any_words(count: Int) -> Text {
  words = List.filled_by(count, _ => if Sim.below(2) == 0 {
    "{Sim.below(2)}"
  } else {
    sim.one_of(odd_words)
  })

  words.map(word => word + sim.one_of([" ", " ", "\n", "  ", ""])).join("")
}

test "every number word gets past the filter, in any case" {
  for word in number_words { expect as_number(word.upper_ascii()) is not none }
}

// Signs and spaces that documents put right next to a word.
const signs: List<Char> = "\"'()[]<>*_`~/|+=%&,;:-–—…“”‘’„«»±≤×·\u{a0}\u{202f}".char_list()

test "a number word counts next to any sign, and never as part of a longer word" {
  (sign, word) = (each(signs), each("", "mg", "é"))
  (before, after) = each(("{word}{sign}", ""), ("", "{sign}{word}"), ("{sign}", "{sign}"))
  expect shown("Use {before}two{after} now.", "Use {before}Six{after} now.") != "same"

  longer = each("often", "tenth", "éten", "tené")
  expect shown("Use {before}{longer}{after} now.", "Use it now.") == "same"
}
