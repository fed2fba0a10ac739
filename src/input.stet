// Reads a long file while other cores work on what's been read.
import cores
import io
import parallel
import system { Disk }
import ./header { Fingerprint }

pub type Input = file(read io.File, size: Size) | memory(List<u8>)

// A block of this size stays in a core's cache while it's worked on.
pub const usual_block_size = 512 * 1024

pub type BlockSize = Size where it > 0

// Calls `work` with a file's contents. Only a long, regular file that holds still is read bit by
// bit.
pub inline fn with_input<T: Owned, E>(
  path: Path,
  work: fn(take Input) -> T fails E | io.Error,
) -> T {
  if io.stat(path) is some(stat) and stat.kind is :file and stat.size > usual_block_size {
    file = io.open(path)
    size = file.size()
    done = (some(
      file.fail_if_changed(() => work(:file(file, size)))
    )) catch io.Error { reason: :changed, .. } {
      none
    }

    if take done is some(result) { return result }
  }

  work(:memory(io.read(path)))
}

// Whether every read of a file so far has agreed with `contents`.
pub spec fn file_holds(path: Path, contents: [u8]) -> Bool {
  io.holds(path.display(), contents)
    and every io.read(from, _) returned got { from != path or got == contents }
}

pub spec fn Input.holds(self, contents: [u8]) -> Bool {
  match self {
    :file(file, size) => size == contents.size and io.holds(file.name, contents)
    :memory(bytes) => bytes == contents
  }
}

pub fn Input.size(self) -> Size {
  match self {
    :file(_, size) => size
    :memory(bytes) => bytes.size
  }
}

// This never waits for another task, so it can run beside a parallel loop.
fn read_into(file: io.File, at: Size, edit into: [u8]) {
  match Disk.read_at(file.handle, at, edit into) {
    :ok(size) => if size < into.size { fail file.error(:changed) }
    :failed(reason) => fail file.error(reason)
  }
}

// Loads all of an input, a window at a time. The first `size` bytes of `text` have been read, and
// the first `hashed` are in the fingerprint.
pub type Loader {
  file: read io.File?,
  window: Size,
  text: List<u8>,
  size: Size,
  hashed: Size = 0,
  print: Fingerprint = Fingerprint(),
} where hashed <= size <= text.size
  claim @print.bytes == @text[..@hashed]

pub spec fn Loader.loaded(self) -> List<u8> { @text[..@size] }

pub fn Loader.new(take input: Input, block_size: BlockSize) -> Loader {
  match take input {
    :memory(bytes) => Loader { file: none, window: 0, size: bytes.size, text: bytes }
    :file(file, size) => {
      var text = List.filled(size, u8(0))
      window = min(16 * block_size, size)
      touch(edit text[..window])
      Loader { file, window, text, size: 0 }
    }
  }
}

pub fn Loader.has_more(self) -> Bool { @size < @text.size }

// Meanwhile `digest` gets all that was read before.
pub inline fn Loader.with_more<S, E>(
  take self,
  edit state: S,
  digest: pure fn(edit S, [u8]) fails E,
) -> Loader {
  var Loader { file, window, text, size: start, hashed, print } = take self
  source = file else panic("only a file has more to read")
  end = min(start + window, text.size)
  text.edit_split(
    start,
    (edit done, edit rest) => rest.edit_split(end - start, (edit now, edit later) => {
      _ = parallel.both_complete(
        () => read_into(source, start, edit now),
        () => parallel.both_complete(
          () => parallel.both_complete(
            () => print.add(done[hashed..]),
            () => digest(edit state, done),
          ),
          () => touch(edit later.first_items(window)),
        ),
      )
    }),
  )
  Loader { file, window, text, size: end, hashed: start, print }
}

// Returns the text and its fingerprint. Meanwhile `digest` gets the text.
pub inline fn Loader.finish<S, E>(
  take self,
  edit state: S,
  digest: pure fn(edit S, [u8]) fails E,
) -> (List<u8>, Fingerprint) {
  require not @has_more()

  var Loader { text, hashed, print, .. } = take self
  _ = parallel.both_complete(() => print.add(text[hashed..]), () => digest(edit state, text))
  (text, print)
}

// The system clears each page when it's first written to, which costs as much as reading into it.
fn touch(edit bytes: [u8]) {
  bytes.parallel_chunks(2 * 1024 * 1024, (_, edit chunk) => {
    for at in 0..chunk.size by 4096 { chunk[at] = 1 }
  })
}

// The first `size` bytes are the block, and the rest are the start of the next.
pub data Block { bytes: List<u8>, size: Size, is_first: Bool } where size <= bytes.size

// `given` is the blocks so far, which end at `at`.
pub data Progress {
  at: Size = 0,
  is_done: Bool = false,
  given: ProofOnly<List<u8>> = proof_only([]),
}

pub spec fn Progress.is_within(self, contents: [u8]) -> Bool {
  @at <= contents.size and @given == contents[..@at] and (not @is_done or @at == contents.size)
}

// Goes through the input in blocks, of which there's at least one. `split` is given the start of
// what's left and whether it's the first, and returns a block's size, or none to be given more.
// `work` runs on any core, and `add` gets its results in order.
pub inline fn Input.fold_blocks<S: Owned, R: Copy + Owned, E: Copy>(
  self,
  block_size: BlockSize,
  split: pure fn([u8], Bool) -> Size?,
  take initial: S,
  work: concurrent fn(take Block) -> R fails E | io.Error,
  add: concurrent fn(edit S, take R) fails E | io.Error,
) -> (S, Progress) {
  cores.fold_stream(
    Progress {},
    (edit progress) => @next_block(edit progress, block_size, split),
    :in_order,
    initial,
    work,
    add,
  )
}

inline fn Input.next_block(
  self,
  edit progress: Progress,
  block_size: BlockSize,
  split: pure fn([u8], Bool) -> Size?,
) -> Block? {
  claim if succeeds {
    match result {
      some(block) => progress.given == old progress.given + block.bytes[..block.size]
      none => progress == old progress and progress.is_done
    }
  }

  claim every contents: List<u8> {
    if succeeds and @holds(contents) and (old progress).is_within(contents) {
      progress.is_within(contents)
    }
  }

  if progress.is_done { return none }
  at = min(progress.at, @size())
  left = @size() - at
  var wanted = min(block_size, left)
  loop {
    bytes = @read(at, wanted)
    if (if wanted == left { wanted } else { split(bytes, at == 0) }) is some(size) {
      given: ProofOnly<List<u8>> = proof_only(progress.given + bytes[..size])
      progress = Progress { at: at + size, is_done: wanted == left, given }
      return Block { bytes, size, is_first: at == 0 }
    }

    wanted = min(16 * wanted, left)
  }
}

fn Input.read(self, at: Size, size: Size) -> List<u8> {
  require at + size <= @size()
  claim if succeeds { result.size == size }
  claim every contents: List<u8> {
    if succeeds and @holds(contents) { result == contents[at..at + size] }
  }

  match self {
    :file(file, _) => file.read_exact(at, size) else fail file.error(:changed)
    :memory(bytes) => copy bytes[at..at + size]
  }
}
