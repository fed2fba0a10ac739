fn shown(before: Str, after: Str) -> Text {
  found = difference(before, after) else return "same"
  "{found.before.utf8_lossy()} > {found.after.utf8_lossy()}"
}

test "any change to a number counts" {
  (before, after) = each(
    ("2.5", "25"),
    ("0.5", ".5"),
    ("5", "-5"),
    ("<5", ">5"),
    ("5mg", "5g"),
    ("1,000", "1.000"),
    ("1 000", "1000"),
    ("5 7", "7 5"),
    ("10⁻⁶", "10⁻³"),
    ("½", "¼"),
    ("５", "６"),
    ("Two", "Three"),
    ("two-year", "seventeen-year"),
  )

  expect shown("Use 1 of ({before}), or 9.", "Take 1 of {after} or 9.") == "{before} > {after}"
}

expect shown("Use 5 mg.", "Take 5, at most.") == "same"
expect shown("Use 5 and 5.", "Use 5.") == "5 > "
expect shown("Use some.", "Use 5.") == " > 5"
