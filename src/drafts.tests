// Draws two revisions of a document, for comparing the program with the plain one in plain/.
import sim

const common_words: List<Text> = ["the", "pump", "stops", "at", "once", "on", "a", "fault", "lid"]

// Words that a rule singles out, or that come near to it.
pub const odd_words: List<Text> = """
  approx. Fig. no. e.g. U.S. II. A. iv. 4.2. 7. 3) (3) a) (iv) mg) 2.5 12 -20 ½ two Twenty-one
  - * • # ## | |a| |---| °C °C. µA Él. él. “Stop.” (See below.) "Yes!" why? has: so; ... . \\ \u{a0}
  X200. **2. sterilization. mL/h. \u{b} \u{1}x \u{feff} 文。 2.5.1 1.1 1.2 approximately V.
  “two” **six** one/ten often tené
  """.words()
  .map(word => copy word)

const odd_gaps: List<Text> = [
  "\n",
  "\n",
  "\r\n",
  "  ",
  " \n",
  "\n  ",
  "\t",
  "\n\n",
  "\r\n\r\n",
  "\u{c}",
]

// One word or gap in `rarity` is an odd one.
data Style { rarity: Int }

fn Style.word(self) -> Text {
  if Sim.below(@rarity) == 0 { return sim.one_of(odd_words) }
  match Sim.below(8) {
    0 => "{Sim.below(12)}"
    1..=3 => "{sim.one_of(common_words)}{sim.one_of(common_words)}"
    else => sim.one_of(common_words)
  }
}

fn Style.gap(self, usual: Str) -> Text {
  if Sim.below(@rarity) == 0 { sim.one_of(odd_gaps) } else { usual }
}

// A sentence, a heading or a row, as words that each have the gap after them.
type Line = List<(Text, Text)>

fn Style.line(self) -> Line {
  (first, last, end) = match Sim.below(10) {
    0 => ("## {Sim.below(9)}.", "Scope", "\n\n")
    1 | 2 => ("|", "|", "\n")
    3 => ("{Sim.below(3)}.{Sim.below(3)} It", "{@word()}.", "\n\n")
    4 => return [("Not", @gap(" ")), ("applicable.", " ")]
    else => (sim.one_of(["The", "It", "A"]), "{@word()}.", sim.one_of([" ", " ", "\n"]))
  }

  var line: Line = [(first, " ")]
  for _ in 0..Sim.below(sim.one_of([3, 12, 12, 24, 70])) {
    line.push((@word(), @gap(if Sim.below(12) == 0 and end == " " { "\n" } else { " " })))
  }

  line.push((last, @gap(end)))
  line
}

// Makes one change, of any kind.
fn Style.revise(self, edit lines: List<Line>) {
  at = Sim.below(lines.size)
  end = min(at + 1 + Sim.below(sim.one_of([1, 3, 20])), lines.size)
  match Sim.below(8) {
    0 => lines.insert(at, @line())
    1 => lines.insert(at, sim.one_of(lines))
    2 => if end - at < lines.size { lines.remove_range(at, end) }
    3 => lines[Sim.below(at + 1)..end].rotate_right(end - at)
    4 => for edit line in lines[at..end] { line[Sim.below(line.size)].1 = sim.one_of(odd_gaps) }
    5 => {
      // A look-alike, which differs only in its numbers.
      var other = sim.one_of(lines)
      for edit (word, _) in other {
        if word.to_int() is some(number) { word = "{number + 1}" }
      }

      lines.insert(at, other)
    }
    else => for edit line in lines[at..end] { line[Sim.below(line.size)].0 = @word() }
  }
}

fn written(lines: [Line]) -> Text {
  var text = ""
  for line in lines {
    for (word, gap) in line { text.add("{word}{gap}") }
  }

  text
}

// Both revisions come from one draft of about `size` sentences.
pub fn any_revisions(size: Size) -> (Text, Text) {
  style = Style { rarity: sim.one_of([2, 10, 100]) }
  var olds = List.filled_by(size + 1, _ => style.line())
  for _ in 0..Sim.below(size / 4 + 1) { style.revise(edit olds) }
  var news = copy olds
  for _ in 0..Sim.below(size / 2 + 2) { style.revise(edit news) }
  (written(olds), written(news))
}

// Breaks some words, at a hyphen or anywhere else. Now and then it's not quite a break.
pub fn hyphenated(text: Str) -> Text {
  (chars, rarity) = (text.char_list(), sim.one_of([4, 30, 200]))
  var broken = ""
  for i, char in chars {
    broken.push_char(char)
    if char.is_space() or Sim.below(if char == '-' { 2 } else { rarity }) > 0 { continue }
    if (chars.get(i + 1) else ' ').is_space() and char != '-' { continue }
    if char != '-' { broken.push('-') }
    broken.add(if Sim.below(8) == 0 { sim.one_of([""] + odd_gaps) } else { "\n" })
  }

  broken
}
