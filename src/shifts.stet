// Shifts removals and insertions so that they cover whole clauses.
//
// If two clauses end with the same sentence and the second is deleted, either copy may be the one
// that's left over. The matching can't tell, but the clause numbers can.
import ./census { nowhere }
import ./clauses { Outline }
import ./look_alikes { LookAlike }
import ./matching { Matching, free_runs_where }
import ./passages { Passage }
import ./revision { Revision }
import ./side { Side }
import ./stretch { Stretch }

// Finds the shifts in one revision. Sentences are compared as its bare copy has them.
pub data Shifter { revision: read Revision, outline: read Outline, bare: Side }

// A run of free sentences that passes `count` matched ones, going on if `step` is 1 and back if
// it's -1. The run's sentences take over their partners in turn.
data Shift { run: Stretch, step: Int, count: Int }

fn Shift.taker(self, i: Int) -> Int {
  if @step > 0 { @run.start + i } else { @run.end - 1 - i }
}

fn Shift.passed(self, i: Int) -> Int { @taker(i) + @step * @run.count() }

// `arrange` returns a matching's passages, and the look-alike that each has displaced.
pub fn cover_clauses(
  edit matching: Matching,
  olds: Shifter,
  news: Shifter,
  arrange: fn(Matching) -> (List<Passage>, Map<Int, LookAlike>),
) {
  (removals, insertions) = (olds.choices(matching.new_of), news.choices(matching.old_of))
  if removals.is_empty() and insertions.is_empty() { return }

  // A look-alike is found by its neighbors' old places, so those mustn't be shifted away from it.
  (found, displaced) = arrange(matching)
  var old_stays = List.filled(matching.new_of.size, false)
  var new_stays = List.filled(matching.old_of.size, false)
  for index, passage in found {
    if not passage.stays or displaced.has(index - 1) or displaced.has(index + 1) { continue }
    old_stays[passage.old_at..passage.old_end()].fill(true)
    new_stays[passage.new_at..passage.new_end()].fill(true)
  }

  shift_removals(edit matching, removals, old_stays)
  matching.swap_sides()
  shift_removals(edit matching, insertions, new_stays)
  matching.swap_sides()
}

// For each free run that doesn't cover whole clauses but could, returns the shortest shift either
// way, with the shorter first.
fn Shifter.choices(self, partners: [u32]) -> List<List<Shift>> {
  free_runs_where(partners, _ => true).filter_map(run => {
    shifts = [1, -1].filter_map(step => @shortest_shift(partners, run, step))
    if shifts.is_empty() or @covers_clauses(run, 0) { return none }
    shifts.sorted_by(shift => shift.count)
  })
}

fn Shifter.shortest_shift(self, partners: [u32], run: Stretch, step: Int) -> Shift? {
  var shift = Shift { run, step, count: 0 }
  loop {
    passed = shift.passed(shift.count)
    if (try partners.get(passed)) == nowhere { return none }
    if not @bare.is_repeat(shift.taker(shift.count), passed) { return none }
    shift.count += 1
    if @covers_clauses(run, step * shift.count) { return shift }
  }
}

fn Shifter.covers_clauses(self, run: Stretch, distance: Int) -> Bool {
  [run.start + distance, run.end + distance].all(
    at => at == @revision.count() or @outline.has_start(@revision.offset(at))
  )
}

fn shift_removals(edit matching: Matching, choices: [List<Shift>], stays: [Bool]) {
  for shifts in choices {
    shift = shifts.first_where(each => does_as_well(each, matching, stays)) else continue
    for i in 0..shift.count {
      partner = matching.new_of[shift.passed(i)]
      matching.unpair(shift.passed(i))
      matching.pair(shift.taker(i), partner)
    }
  }
}

// A shift mustn't make a move of its own out of boilerplate. So each sentence that it passes has to
// have stayed, or else to stand next to the one that it's joining, insertions aside.
fn does_as_well(shift: Shift, matching: Matching, stays: [Bool]) -> Bool {
  Shift { step, count, .. } = shift
  for i in 0..count {
    passed = shift.passed(i)
    if matching.is_old_free(passed) { return false }  // Another run was shifted here.
    if stays[passed] { continue }

    var neighbor = Int(matching.new_of[passed]) - step
    while matching.is_new_free(neighbor) { neighbor -= step }
    joined = if i == 0 { shift.taker(0) - step } else { passed - step }
    if Int(matching.old_of.get(neighbor) else return false) != joined { return false }
  }

  true
}
