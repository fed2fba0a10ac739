import ./intake { Pair }
import ./runs { pair_of }

// Reads both texts from their starts, or from their ends.
fn are_look_alikes(was: Str, now: Str) -> Bool {
  Pair { before, after, .. } = pair_of(was, now)
  elsewhere = Passage { old_at: u32(before.count() + 1), new_at: 0, count: u32(after.count()) }
  (edge, step) = each((0, 1), (before.count(), -1))
  look_alike(elsewhere, edge, step, before, after) is not none
}

fn read_alike(was: Str, now: Str) -> Bool {
  text = "{was}\n\n{now}"
  alike.are_alike(pair_of(text, "").before, 0, 1)
}

test "look-alikes differ in their numbers, and otherwise only in spacing and those numbers' units" {
  expect are_look_alikes(
    "Use 5 mg for two days.",
    each("Use 7.5\nmg for 3 days. ", "Use 5\n\nmg for 3 days."),
  )
  expect not are_look_alikes(
    "Use 5 mg.",
    each("Use 5 g.", "Use no mg.", "Use 6", "Use 6 mg. now", "Use (5) mg.", "Take 6 mg."),
  )
}

test "only the word right after a changed number may be another unit" {
  expect are_look_alikes("Use 5 mg.", each("Use 6 g.", "Use 6\n\ng."))
  expect not are_look_alikes(
    "Use 5 mg now.",
    each("Use 6 g soon.", "Use 6 mg soon.", "Use 6, g now."),
  )
  expect not are_look_alikes("## 2. Scope", "## 3. Safety")
}

test "numbers with only spacing between them count as one" {
  (was, now) = each(
    ("Use 500 mg now.", "Use 5\n000 g now."),
    ("Use 5 000 mg now.", "Use 6 000 g now."),
    ("Use 5 mL twice a day.", "Use 9 cm³ twice a day."),
  )
  expect are_look_alikes(was, now) and read_alike(was, now)

  other = each("Use 5\n000 mg.", "Use 5, 7 mg.", "Use 5 (7) mg.", "Use 5 to 7 mg.", "Use 5 000 g.")
  expect not are_look_alikes("Use 5 000 mg.", other) and not read_alike("Use 5 000 mg.", other)
}
