// Small generated documents for the tests. They draw on few sentences, so that they overlap.

pub table Sentence | text: Str {
  pump             | "The pump stops on a fault."
  pump_wrapped     | "The pump stops\n  on a fault."
  pump_reworded    | "The pump halts on a fault."
  five             | "The limit is 5 mg."
  ten              | "The limit is 10 mg."
  fifteen          | "The limit is 15 mg."
  boilerplate      | "Not applicable."
  alarm            | "An alarm sounds."
  battery          | "Batteries last two years."
  label            | "Labels say “sterile”, \\ or \"clean\"."
}

pub table Gap | text: Str {
  space       | " "
  newline     | "\r\n"
  paragraph   | "\n\n"
}

pub type Sample = List<(Sentence, Gap)>

pub fn text_of(sample: Sample) -> Text {
  sample.map(((sentence, gap)) => "{sentence.text}{gap.text}").join("")
}

// The plain meaning of "the same wording".
pub fn words_of(text: [u8]) -> List<List<u8>> { text.words().map(word => copy word) }
