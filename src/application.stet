// The whole of applying a report, from two inputs to a new text that has been checked.
import cores
import ./format
import ./header { Fingerprint }
import ./input { BlockSize, Input, Loader }
import ./output { Output }
import ./patch { Error, NewText, Part, Parts }
import ./splices

// Returns the old text and its fingerprint.
pub fn load(take old_input: Input, block_size: BlockSize) -> (List<u8>, Fingerprint) {
  claim if succeeds { result.1.bytes == result.0 }

  var loader = Loader(old_input, block_size), nothing = ()
  while loader.has_more() {
    loader = loader.with_more(edit nothing, (edit _, _) => {})
  }

  loader.finish(edit nothing, (edit _, _) => {})
}

pub fn read_report(
  report: Input,
  old_text: [u8],
  old_print: Fingerprint,
  block_size: BlockSize,
) -> Parts {
  proved require old_print.bytes == old_text
  claim never panics
  claim if succeeds { result.splices.old_text == old_text }
  claim every contents: List<u8> {
    if succeeds and report.holds(contents) { result.splices.source == contents }
  }

  (parts, progress) = report.fold_blocks(
    block_size,
    (text, _) => splices.part_size(text),
    Parts(old_text),
    (take block) => Part(block.bytes[..block.size], block.is_first, old_text, old_print),
    (edit so_far, take part) => so_far.add(part),
  )

  prove parts.splices.source == progress.given and parts.splices.old_text == old_text
  prove progress.is_done
  prove every contents: List<u8> {
    if report.holds(contents) { progress.is_within(contents) }
  }

  parts
}

pub fn apply(old_text: [u8], take parts: Parts, block_size: BlockSize) -> NewText {
  proved require parts.splices.old_text == old_text
  claim never panics
  claim if succeeds {
    format.applied(old_text, parts.splices.source) == result.layout.text
  }

  new_name = copy (parts.splices.new_name else fail Error.unreadable(1))
  new_text = NewText(old_text, parts)
  if fingerprint(new_text, block_size).name().bytes != new_name { fail Error.wrong_result }
  new_text
}

fn fingerprint(text: NewText, block_size: BlockSize) -> Fingerprint {
  claim if succeeds { result.bytes == text.layout.text }

  (print, end) =
    fold_blocks(text, block_size, Fingerprint(), (edit so_far, take block) => so_far.add(block))
  prove end <= text.layout.size and print.bytes == text.layout.text[..end]
  print
}

pub fn print(text: NewText, block_size: BlockSize) -> Output {
  claim never panics
  claim if succeeds { result.bytes == text.layout.text }

  (output, end) =
    fold_blocks(text, block_size, Output(), (edit out, take block) => out.print(block))
  prove end <= text.layout.size and output.bytes == text.layout.text[..end]
  output
}

// Makes the text's blocks on all cores, and adds them in order. Also returns how far it got.
pub inline fn fold_blocks<S: Owned, E: Copy>(
  text: NewText,
  block_size: BlockSize,
  take initial: S,
  add: concurrent fn(edit S, take List<u8>) fails E,
) -> (S, Size) {
  size = text.layout.size
  cores.fold_stream(
    Size(0),
    (edit at) => {
      if at >= size { return none }
      start = replace(edit at, min(at + block_size, size))
      some((start, at))
    },
    :in_order,
    initial,
    (take range) => text.bytes(range.0, range.1),
    add,
  )
}
