// Finds where each old clause landed in the new revision, which shows what it became.
import ./census { Census, nowhere }
import ./clauses { Outline }
import ./matching { Matching }
import ./revision { Revision }

// What a clause's sentences have shown so far.
data Landing { offset: Size? = none, has_own_words: Bool = false }

// Takes the clause's next sentence, given the new offset of any counterpart. The first to have one
// counts. But boilerplate only does if the clause has nothing else, since its counterpart may be
// any clause's.
inline fn Landing.add(edit self, counterpart: Size?, is_boilerplate: Bool) {
  if is_boilerplate and @has_own_words { return }
  if not is_boilerplate and not @has_own_words { (@offset, @has_own_words) = (none, true) }
  @offset = @offset else counterpart
}

// Returns an offset of the new revision for each old clause, or none if it became nothing.
pub fn find(
  olds: Outline,
  matching: Matching,
  census: Census,
  before: Revision,
  after: Revision,
) -> List<Size?> {
  // The text above the first clause has a landing too, which is dropped.
  var landings = List.filled(1 + olds.clauses.size, Landing {}), started = 0
  for old_at, new_at in matching.new_of {
    start = before.offset(old_at)
    while olds.clauses.get(started) is some(next) and next.start <= start { started += 1 }
    counterpart: Size? = if new_at == nowhere { none } else { after.offset(new_at) }
    landings[started].add(counterpart, census.is_old_boilerplate(old_at))

    // Other clauses may start inside a rewrapped stretch. Each lands where its first letter does.
    if counterpart is some(new_start)
        and olds.clauses.get(started) is some(next)
        and next.start < before.offset(old_at + 1) {
      for_each_letter(before.sentence(old_at), after.sentence(new_at), (i, j) => {
        landings[olds.count_started(start + i)].add(new_start + j, is_boilerplate: false)
      })
    }
  }

  landings[1..].map(landing => landing.offset)
}

// What numberings, breaks and spacing are made of.
const may_differ = ascii_set_where(byte => byte.is_digit() or byte.is_space() or byte is '.' | '-')

// The two sides of a rewrapped stretch have the same letters and other marks. Passes on the offset
// of each in both.
inline fn for_each_letter(was: [u8], now: [u8], handle: fn(Size, Size)) {
  var i = was.skip(0, may_differ), j = now.skip(0, may_differ)
  while i < was.size {
    handle(i, j)
    (i, j) = (was.skip(i + 1, may_differ), now.skip(j + 1, may_differ))
  }
}
