import ./runs { pair_of }

// Each word of `openings` starts a paragraph, with "_" for a space.
fn numbers_among(openings: Str) -> Text {
  numbers_in(openings.words().map(word => "{word.replace("_", " ")} Title\n\n").join(""))
}

fn numbers_in(text: Str) -> Text {
  Outline(pair_of(text, "").before).clauses.map(clause => clause.number.utf8_lossy()).join(" ")
}

test "a clause number follows the one before, or the next follows it" {
  expect numbers_among("##_1. 1.1 1.2. 3.6 #_2 2.1") == "1 1.1 1.2 2 2.1"
  expect numbers_among("1.1 1.2 7.1 7.2 9.9") == "1.1 1.2 7.1 7.2"
  expect numbers_among(each("", "1.1", "##_1.", "1.1 1.1", "1.1 3.6 1.2")) == ""
}

test "list items are skipped, unless the next adds .1" {
  expect numbers_among("1. 1.1 1. 2. 1.2 1. 2. 2. 2.1") == "1 1.1 1.2 2 2.1"
  expect numbers_among(each("1. 2. 3.", "1. 2.1")) == ""
  expect numbers_among("#_1 #_2 3") == "1 2"
}

test "a clause number opens its sentence, and comes before a capital" {
  expect numbers_in("1.1 Aa.\n\n1.2{each(" Bb", "\nBb", " “Bb”", " Él", ". Bb")}") == "1.1 1.2"
  other = each("1.2 mA", "1.2", "1.2\n\nBb", "1.2Bb", "See 1.2 Bb", "#1.2 Bb", "| 1.2 Bb |")
  expect numbers_in("1.1 Aa.\n\n{other}") == ""
}

test "a clause runs from its heading's start to the next clause number" {
  text = "Title\n\n## 1. Aa\n\n1. Item\n\n## 2. Bb\n\nCc."
  outline = Outline(pair_of("", text).after)
  expect [6, 7, 25, 26, text.size].map(at => outline.number_at(at).utf8_lossy())
    == ["", "1", "1", "2", "2"]
}
