// Cuts a printed report into its changes, for the tests. It shares no code with `apply`.
import ./plain/quoting

// `places` is what follows the label in the heading. The comments are without their "# ".
pub data Change { label: Text, places: Text, comments: List<Text>, rows: List<Row> }

// `mark` is "-", "+" or "=".
pub data Row { mark: Text, quoted: Text }

// Returns the report's opening and then each change, without the blank lines between them.
pub fn paragraphs(report: [u8]) -> List<[u8]> { report.split_bytes("\n\n") }

pub fn changes(report: [u8]) -> List<Change> {
  paragraphs(report)[1..].map(paragraph => change_in(paragraph.utf8_lossy().lines()))
}

fn change_in(lines: [Str]) -> Change {
  (_, some(heading)) = lines[0].cut(' ') else panic("a change has a number")
  (label, some(places)) = heading.cut_text(": ") else panic("a change has a place")
  var change = Change { label, places, comments: [], rows: [] }
  for line in lines[1..] {
    (mark, rest) = (line[2..3], line[4..])
    if mark == "#" {
      change.comments.push(rest)
    } else {
      change.rows.push(Row { mark, quoted: rest })
    }
  }

  change
}

// Returns the label and then the comments, without their quotes.
pub fn Change.summary(self) -> Text { ([copy @label] + @comments).join("; ").replace("\"", "") }

// Returns the text of the rows that have any of these marks.
pub fn Change.text(self, marks: Str = "-+=") -> List<u8> {
  var text = List<u8>()
  for row in @rows {
    if marks.contains(row.mark) { expect quoting.add_unquoted(edit text, row.quoted) }
  }

  text
}
