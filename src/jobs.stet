// Shares work on a long list among the cores. Each job takes a run of its positions.
import parallel

pub const sentences_per_job = 16 * 1024

// Returns in order what `work` makes of each job, given the positions where that starts and ends.
pub inline fn map<T>(
  count: Size,
  work: pure fn(Size, Size) -> T,
  per_job: Size = sentences_per_job,
) -> List<T> {
  parallel.filled_by(
    count.ceil_div(per_job),
    job => work(job * per_job, min((job + 1) * per_job, count)),
  )
}

// Returns in order all that `add` adds for each position.
pub inline fn gather<T: Copy>(
  count: Size,
  add: pure fn(edit List<T>, Size),
  per_job: Size = sentences_per_job,
) -> List<T> {
  map(count, (start, end) => {
    var found = List<T>()
    for at in start..end { add(edit found, at) }
    found
  }, per_job).flatten()
}

test "each position is visited once, in order" {
  (count, per_job) = (each(0..8), each(1, 3, 7))
  expect gather<Int>(count, (edit found, at) => found.push(at), per_job)
    == List.filled_by(count, at => at)
}
