// Draws two revisions of a document with numbered clauses that refer to one another.
import sim

// A sentence has "@" where it refers to the clause with the id `target`.
data Line { text: Text, target: Int = 0 }
data Clause { id: Int, depth: Int, lines: List<Line> }

// Each has "#" for a number and "~" for a word.
const forms: List<Text> = [
  "The ~ is ~ and ~.",
  "A ~ has ~.",
  "Scope~",
  "Reserved.",
  "Use # mg.",
  "Use # mg, by Section @.",
  "See Section @.",
  "The ~ (clause @) has # or Clause @, ~.",
  "It meets Clause @ of ~.",
  "Sections @ and @ have ~.",
  "Do thus:\n\n#. Take ~.\n\n#. Close it.",
  "It is ~.\n\n#.# V is all.",
  "Read this section.",
]

fn any_line(clause_count: Int) -> Line {
  var text = sim.one_of(forms)
  while text.has('#') { text = text.replace_first("#", "{1 + Sim.below(4)}") }
  while text.has('~') {
    text = text.replace_first("~", "w{"x".repeat(Sim.below(12))}")
  }

  Line { text, target: Sim.below(clause_count) }
}

fn any_clause(id: Int, clause_count: Int) -> Clause {
  lines = List.filled_by(1 + Sim.below(3), _ => any_line(clause_count))
  Clause { id, depth: sim.one_of([1, 2, 2, 2, 3]), lines }
}

// Numbers the clauses in order. Now and then a number is repeated or skipped.
fn numbers_of(clauses: [Clause], rarity: Int) -> Map<Int, Text> {
  var numbers = Map<Int, Text>(), parts: List<Int> = [0]
  for clause in clauses {
    parts.grow_to(clause.depth, 0)
    parts.truncate(clause.depth)
    parts[clause.depth - 1] += if Sim.below(rarity) == 0 { sim.one_of([0, 2]) } else { 1 }
    parts = parts.map(part => max(part, 1))
    numbers[clause.id] = parts.map(part => "{part}").join(".")
  }

  numbers
}

// A reference is as in `stale` one time in four. One space in `rarity` is a break.
fn written(
  clauses: [Clause],
  numbers: Map<Int, Text>,
  stale: Map<Int, Text>,
  heading: Str,
  rarity: Int,
) -> Text {
  var text = ""
  for clause in clauses {
    number = numbers[clause.id]
    var body = if clause.depth == 1 { heading.replace("@", number) } else { "{number} " }
    for line in clause.lines {
      names = if Sim.below(4) == 0 { stale } else { numbers }
      body.add(line.text.replace("@", names.get(line.target) else stale.get(line.target) else "9"))
      body.add(if line.text.ends_with(".") and clause.depth > 1 { " " } else { "\n\n" })
    }

    for part in body.trim_end().split(' ') {
      text.add(part + if Sim.below(rarity) == 0 { sim.one_of(["\n", "\n\n"]) } else { " " })
    }

    text.add(if Sim.below(rarity) == 0 { "" } else { "\n\n" })
  }

  text
}

// Makes one change, of any kind.
fn revise(edit clauses: List<Clause>, next_id: Int) {
  (at, other) = (Sim.below(clauses.size), Sim.below(clauses.size))
  line = Sim.below(clauses[at].lines.size)
  match Sim.below(8) {
    0 => clauses.insert(at, any_clause(next_id, next_id))
    1 => if clauses.size > 1 { _ = clauses.remove(at) }
    2 | 3 => clauses[min(at, other)..max(at, other) + 1].rotate_right(
      1 + Sim.below((at - other).abs() + 1)
    )
    4 => clauses[at].lines.insert(line, any_line(next_id))
    5 => clauses[at].lines[line].target = Sim.below(next_id)
    6 => clauses[at].lines[line].text =
      clauses[at].lines[line].text.replace(sim.one_of(["1", "2", "wx"]), "5")
    else => {
      moved = replace(edit clauses[at].lines[line].text, copy clauses[other].lines[0].text)
      clauses[other].lines[0].text = moved
    }
  }
}

// Both revisions come from one draft of about `size` clauses.
pub fn any_filings(size: Size) -> (Text, Text) {
  (rarity, heading) = (sim.one_of([6, 30, 1000]), sim.one_of(["## @. ", "# @ ", "@. "]))
  olds = List.filled_by(size + 1, id => any_clause(id, size + 1))
  var news = copy olds
  for i in 0..Sim.below(size / 2 + 3) { revise(edit news, olds.size + i) }
  (was, now) = (numbers_of(olds, rarity), numbers_of(news, rarity))
  (written(olds, was, was, heading, rarity), written(news, now, was, heading, rarity))
}
