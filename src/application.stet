// The whole of applying a report, from two inputs to a new text that has been checked.
import cores
import ./header { Fingerprint }
import ./input { BlockSize, Input }
import ./patch { Error, NewText, Part, Parts }
import ./splices

// Returns the old text and its fingerprint.
pub fn load(take old_input: Input, block_size: BlockSize) -> (List<u8>, Fingerprint) {
  var print = Fingerprint()
  text = old_input.load(
    block_size,
    edit print,
    (edit so_far, read_so_far, _) => so_far.add(read_so_far[so_far.size..]),
  )
  (text, print)
}

pub fn read_report(
  report: Input,
  old_text: [u8],
  old_print: Fingerprint,
  block_size: BlockSize,
) -> Parts {
  report.fold_blocks(
    block_size,
    (text, _) => splices.part_size(text),
    Parts {},
    (take block) => Part(block.bytes[..block.size], block.is_first, old_text, old_print),
    (edit parts, take part) => parts.add(part),
  )
}

pub fn apply(old_text: [u8], take parts: Parts, block_size: BlockSize) -> NewText {
  // No text is returned unless it was found to be the one that the report names.
  claim if succeeds { last has_name returned true }

  Parts { new_name, splices: all, pages } = take parts
  new_text = NewText(old_text, all, pages)
  if not has_name(new_text, new_name, block_size) { fail Error.wrong_result }
  new_text
}

fn has_name(text: NewText, name: [u8], block_size: BlockSize) -> Bool {
  print =
    fold_blocks(text, block_size, Fingerprint(), (edit so_far, take block) => so_far.add(block))
  print.text().bytes == name
}

// Makes the text's blocks on all cores, and adds them in order.
pub inline fn fold_blocks<S: Owned, E: Copy>(
  text: NewText,
  block_size: BlockSize,
  take initial: S,
  add: concurrent fn(edit S, take List<u8>) fails E,
) -> S {
  size = text.layout.size
  starts = List.filled_by(size.ceil_div(block_size), i => i * block_size)
  cores.fold(
    starts,
    :in_order,
    initial,
    start => text.bytes(start, min(start + block_size, size)),
    add,
  )
}
