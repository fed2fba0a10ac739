import system { FakeDisk }
import ./application

with Fs, Disk, FileInfo, FileControl = FakeDisk.new()

fn lines_of(count: Size) -> List<u8> {
  List.filled_by(count, i => "{"x".repeat(i % 7 * i % 40)}\n").join("").into_bytes()
}

fn whole_lines(text: [u8], _is_first: Bool) -> Size? { text.find_last('\n').map(at => at + 1) }

test "a file is loaded whole, and digested as it comes" {
  (text, block_size) = (lines_of(each(0, 1, 50)), each(1, 3, 1000))
  Fs.files["text"] = text
  var seen = List<(List<u8>, Bool)>()
  file = io.open("text")
  var loader = Loader(:file(file, text.size), block_size)
  while loader.has_more() {
    loader = loader.with_more(edit seen, (edit all, so_far) => all.push((copy so_far, false)))
  }

  (loaded, _) = loader.finish(edit seen, (edit all, whole) => all.push((copy whole, true)))
  expect loaded == text and seen.pop() == (text, true)
  expect seen.all(((so_far, is_whole)) => text.starts_with(so_far) and not is_whole)
}

test "a file's blocks are all of it, in order, even if a line is longer than a block" {
  (text, block_size) = (lines_of(each(0, 1, 50)), each(1, 30, 1000))
  Fs.files["text"] = text
  file = io.open("text")
  (blocks, _) = Input.file(file, text.size).fold_blocks(
    block_size,
    whole_lines,
    List<Block>(),
    (take block) => block,
    (edit all, take block) => all.push(block),
  )
  expect blocks.flat_map(block => copy block.bytes[..block.size]) == text
  expect blocks[0].is_first and blocks.count(block => block.is_first) == 1
}

test "a long file that changes while it's read is read again" {
  Fs.files["text"] = List.filled(usual_block_size + 10, u8('a'))
  rewritten = List.filled(usual_block_size + each(5, 20), u8('b'))
  loaded = with_input("text", (take input) => {
    Fs.files["text"] = rewritten
    application.load(input, usual_block_size).0
  })

  expect loaded == rewritten
}
