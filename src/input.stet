// Reads a long file while other cores work on what's been read.
import cores
import io
import parallel
import system { Disk }

pub type Input = file(read io.File, size: Size) | memory(List<u8>)

// A block of this size stays in a core's cache while it's worked on.
pub const usual_block_size = 512 * 1024

pub type BlockSize = Size where it > 0

// Calls `work` with a file's contents. Only a long, regular file that holds still is read bit by
// bit.
pub fn with_input<T: Owned, E>(path: Path, work: fn(take Input) -> T fails E | io.Error) -> T {
  if io.stat(path) is some(stat) and stat.kind is :file and stat.size > usual_block_size {
    file = io.open(path)
    size = file.size()
    done = (some(
      file.fail_if_changed(() => work(:file(file, size)))
    )) catch io.Error { reason: :changed, .. } {
      none
    }

    if take done is some(result) { return result }
  }

  work(:memory(io.read(path)))
}

pub fn Input.size(self) -> Size {
  match self {
    :file(_, size) => size
    :memory(bytes) => bytes.size
  }
}

// This never waits for another task, so it can run beside a parallel loop.
fn read_into(file: io.File, at: Size, edit into: [u8]) {
  match Disk.read_at(file.handle, at, edit into) {
    :ok(size) => if size < into.size { fail file.error(:changed) }
    :failed(reason) => fail file.error(reason)
  }
}

// Returns all of the input. Meanwhile `digest` gets all that's been read so far, again and again,
// and last of all with `true` for the whole.
pub inline fn Input.load<S, E>(
  take self,
  block_size: BlockSize,
  edit state: S,
  digest: pure fn(edit S, [u8], Bool) fails E,
) -> List<u8> {
  var text = List<u8>()
  match take self {
    :memory(bytes) => text = bytes
    :file(file, size) => {
      text = List.filled(size, 0)
      window = 16 * block_size
      touch(edit text.first_items(window))
      for start in 0..size by window {
        end = min(start + window, size)
        text.edit_split(
          start,
          (edit done, edit rest) => rest.edit_split(end - start, (edit now, edit later) => {
            _ = parallel.both_complete(
              () => read_into(file, start, edit now),
              () => parallel.both_complete(
                () => digest(edit state, done, false),
                () => touch(edit later.first_items(window)),
              ),
            )
          }),
        )
      }
    }
  }

  digest(edit state, text, true)
  text
}

// The system clears each page when it's first written to, which costs as much as reading into it.
fn touch(edit bytes: [u8]) {
  bytes.parallel_chunks(2 * 1024 * 1024, (_, edit chunk) => {
    for at in 0..chunk.size by 4096 { chunk[at] = 1 }
  })
}

// The first `size` bytes are the block, and the rest are the start of the next.
pub data Block { bytes: List<u8>, size: Size, is_first: Bool }

// Goes through the input in blocks, of which there's at least one. `split` is given the start of
// what's left and whether it's the first, and returns a block's size, or none to be given more.
// `work` runs on any core, and `add` gets its results in order.
pub inline fn Input.fold_blocks<S: Owned, R: Copy + Owned, E: Copy>(
  self,
  block_size: BlockSize,
  split: pure fn([u8], Bool) -> Size?,
  take initial: S,
  work: concurrent fn(take Block) -> R fails E | io.Error,
  add: concurrent fn(edit S, take R) fails E | io.Error,
) -> S {
  start: Size? = 0
  cores.fold_stream(
    start,
    (edit next) => @next_block(edit next, block_size, split),
    :in_order,
    initial,
    work,
    add,
  ).0
}

inline fn Input.next_block(
  self,
  edit next: Size?,
  block_size: BlockSize,
  split: pure fn([u8], Bool) -> Size?,
) -> Block? {
  at = try next
  var wanted: Size = block_size
  loop {
    bytes = @read(at, min(wanted, @size() - at))
    is_last = at + bytes.size == @size()
    if (if is_last { bytes.size } else { split(bytes, at == 0) }) is some(size) {
      next = if is_last { none } else { at + size }
      return Block { bytes, size, is_first: at == 0 }
    }

    wanted *= 16
  }
}

fn Input.read(self, at: Size, size: Size) -> List<u8> {
  match self {
    :file(file, _) => file.read_exact(at, size) else fail file.error(:changed)
    :memory(bytes) => copy bytes[at..at + size]
  }
}
