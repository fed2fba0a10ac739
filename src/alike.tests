import ./runs { pair_of }

const quantities: List<Text> = ["5", "9", "5 000", "two", "(5)", "5,"]
const units: List<Text> = ["mg", "g", "cm³"]

fn any_dose() -> Text {
  "Use {each(quantities)} {each(units)} {each("now", "soon")}.\n\n"
}

test "sentences that read alike have one shape" {
  (first, second) = (any_dose(), any_dose())
  text = first + second
  revision = pair_of(text, "").before
  if not are_alike(revision, 0, 1) { return }
  amounts = changing_amounts(revision, [0, 1])
  expect shape(revision, 0, _ => true) == shape(revision, 1, _ => true)
  expect shape(revision, 0, at => amounts.has(at)) == shape(revision, 1, at => amounts.has(at))
}
