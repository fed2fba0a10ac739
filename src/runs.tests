// Runs either command on texts that are in memory, by the steps that main takes.
import ./application
import ./census { Hashing }
import ./comparison
import ./input { BlockSize }
import ./intake { Pair }
import ./printed
import ./report { Report }

const small_block = 1000

pub fn pair_of(
  old_text: [u8],
  new_text: [u8],
  block_size: BlockSize = small_block,
  hashing: Hashing = Hashing {},
) -> Pair {
  (_, old_print, olds) = intake.read_old(:memory(copy old_text), block_size, hashing)
  counted = olds.count(old_text, old_print)
  news = intake.read_new(:memory(copy new_text), counted, block_size)
  counted.pair_with(news)
}

pub fn compare(old_text: [u8], new_text: [u8], block_size: BlockSize = small_block) -> List<u8> {
  text_of(comparison.compare(pair_of(old_text, new_text, block_size), false))
}

pub fn compare_clauses(old_text: [u8], new_text: [u8]) -> List<u8> {
  text_of(comparison.compare(pair_of(old_text, new_text), true))
}

fn text_of(report: Report) -> List<u8> {
  List.filled_by(report.part_count(), index => report.part(index)).flatten()
}

pub fn apply(old_text: [u8], written: [u8], block_size: BlockSize = small_block) -> List<u8> {
  (text, old_print) = application.load(:memory(copy old_text), block_size)
  parts = application.read_report(:memory(copy written), text, old_print, block_size)
  new_text = application.apply(text, parts, block_size)
  application.fold_blocks(
    new_text,
    block_size,
    List<u8>(),
    (edit all, take block) => all.append(block),
  ).0
}

// Returns the changes that `compare` prints, once `apply` has made the new text of them.
pub fn changes(old_text: [u8], new_text: [u8], by_clause: Bool = false) -> List<printed.Change> {
  report = text_of(comparison.compare(pair_of(old_text, new_text), by_clause))
  expect apply(old_text, report) == new_text
  printed.changes(report)
}

// Returns each of those changes as its label and then its comments.
pub fn summaries(old_text: [u8], new_text: [u8], by_clause: Bool = false) -> List<Text> {
  changes(old_text, new_text, by_clause).map(change => change.summary())
}
