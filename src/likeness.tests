import sim
import ./drafts { any_revisions, odd_words }
import ./plain/likeness as plain

expect percent(Bag("The pump stops."), Bag("the PUMP, stops")) == 100
expect percent(Bag("| 1 | 2.5 | 30 |"), Bag("| 4 | 6.5 | 70 |")) == 50
expect percent(Bag("---"), Bag("---")) is none

table Word | text: Str {
  the      | "the"
  pump     | "pump"
  stops    | "stops"
  at       | "at"
  once     | "once"
}

test "agrees with counting the shared words" (a: List<Word>, b: List<Word>) {
  shared = Word.all.sum(word => min(a.count(each => each == word), b.count(each => each == word)))
  is_alike = shared > 0 and 4 * shared >= a.size + b.size
  expect percent(Bag(a.map(word => word.text).join(" ")), Bag(b.map(word => word.text).join(" ")))
    == if is_alike { 200 * shared / (a.size + b.size) } else { none }
}

test "sentences are as alike as the plain program finds them" (size: u8) {
  (a, b) = any_revisions(size % 6)
  expect percent(Bag(a), Bag(b)) == plain.percent(plain.Bag(a), plain.Bag(b))
}

test "sentences are at least as alike as they seem at a glance" (size: u8) {
  (head, tail) = (any_words(size % 12), any_words(size / 32))
  (a, b) = ("{head}{any_words(Sim.below(6))}{tail}", "{head}{any_words(Sim.below(6))}{tail}")
  expect least_percent(a, b) <= (plain.percent(plain.Bag(a), plain.Bag(b)) else threshold - 1)
}

fn any_words(count: Int) -> Text {
  List.filled_by(count, _ => sim.one_of(odd_words) + sim.one_of([" ", " ", "\n", ""])).join("")
}

expect least_percent("1.2.3 The pump stops at once.\n\n", "1.4.3 The pump\nstops at once. ") == 85
