import ./intake { Pair }
import ./printed
import ./runs { compare, pair_of }

const old_text = "Aa. Bb. Cc. Dd. Ee. "
const new_text = "Cc. Dd.\nXx. Ee. Aa. "

fn passes(written: [u8], wanted: Str = new_text) -> Bool {
  pair = pair_of(old_text, wanted)
  passes_in_parts([copy written], pair, pair.after)
}

test "a report with a changed byte, or cut short, passes only if it still applies" {
  var written = compare(old_text, new_text)
  at = each(0..written.size)
  byte: u8? = each(none, '0', '4', 'B', '\n', '=')
  if byte is some(other) { written[at] = other } else { written.truncate(at) }
  expect passes(written) == ((runs.apply(old_text, written) == new_text.bytes) catch _ { false })
}

test "what a report leaves alone has to be in the new text" {
  wanted = each("Aa. Bb. Cc. Dd. Ff. ", "Bb. Aa. Cc. Dd. Ee. ", "Aa. Bb. ", old_text + "Ff. ")
  expect not passes(compare(old_text, wanted).lines()[..3].join("\n"), wanted)
}

// A long sentence, so that a few make up a megabyte.
fn clause(number: Int, last_word: Str) -> Text {
  "Clause {number} has {"much to say and ".repeat(250)}{last_word}.\n\n"
}

// Two revisions of over two megabytes. One clause in each hundred is edited.
fn long_revisions() -> (Text, Text) {
  (
    List.filled_by(600, at => clause(at, "ends")).join(""),
    List.filled_by(600, at => clause(at, if at % 100 == 50 { "stops" } else { "ends" })).join(""),
  )
}

// Returns a report with its opening and each of its changes as a part.
fn in_parts(written: [u8]) -> List<List<u8>> {
  printed.paragraphs(written).map(part => concat([part, "\n"]))
}

// The header is right for `named`, so only the changes can give a wrong report away.
fn passes_in_parts(parts: [List<u8>], named: Pair, after: Revision) -> Bool {
  Pair { old_print, new_print, .. } = named
  gives(
    read_all(after, old_print, parts.size, index => copy parts[index]).0,
    after,
    new_print,
  ) catch _ {
    false
  }
}

test "one wrong byte is noticed anywhere in a long text, whether it's kept or put" {
  set_time_limit(120s)
  (was, now) = long_revisions()
  (parts, named) = (in_parts(compare(was, now, 100_000)), pair_of(was, now, 100_000))
  expect parts.size == 7 and now.size > 2 * bytes_per_job
  expect passes_in_parts(parts, named, named.after)

  last_put = now.bytes.find_last_bytes("stops") else panic("a clause is edited")
  for at in [0, bytes_per_job - 1, bytes_per_job, 2 * bytes_per_job, last_put, now.size - 1] {
    var wanted = copy now.bytes
    wanted[at] = '~'
    expect not passes_in_parts(parts, named, pair_of(was, wanted, 100_000).after)
  }
}

test "a wrong, missing or repeated part is noticed, whichever it is" {
  olds = List.filled_by(8, at => clause(at, "ends") + "Aa{at}x. ")
  (was, now) = (olds.join(""), olds.join("").replace("ends", "stops"))
  var parts = in_parts(compare(was, now))
  named = pair_of(was, now)
  expect parts.size == 9 and passes_in_parts(parts, named, named.after)

  index = each(1, 2, 8)
  match each(0..4) {
    0 => parts[index] = parts[index].replace("stops", "slips")
    1 => parts[index] = parts[index].replace("ends", "adds")
    2 => _ = parts.remove(index)
    else => parts.push(parts[index])
  }

  expect not passes_in_parts(parts, named, named.after)
}

test "a passage can't be called moved or respaced if any of its numbers changed" {
  Pair { before, after, .. } = pair_of("Aa. Use 5 mg. Bb. Cc. ", "Aa.\nUse 6 mg. Bb. Cc.")
  (kind, start, count) = (each(changes.Kind.all), each(0..3), each(1, 2))
  change = Change { kind, old_at: u32(start), new_at: u32(start), count: u32(count) }
  hides_an_edit = start <= 1 < start + count and kind is :moved | :moved_onto_number | :respaced
  expect has_true_labels([Batch {}, Batch { changes: [change] }], before, after)
    == not hides_an_edit
}

test "only space can be called respaced if one revision lacks it" {
  Pair { before, after, .. } = pair_of("\nAa. ", " Bb. ")
  (at, count) = each((0, 1), (0, 2), (1, 1))
  (old_at, new_at) = each((u32(at), nowhere), (nowhere, u32(at)))
  change = Change { kind: :respaced, old_at, new_at, count: u32(count) }
  expect has_true_labels([Batch { changes: [change] }], before, after) == (at + count == 1)
}

test "a passage can't be called renumbered if any other number changed" {
  var Pair { before, after, census, .. } = pair_of(
    "1.1 Aa.\n\n1.2 Use 5 mg. See Section 1.1. Not Section 1.2.",
    "2.1 Aa.\n\n2.2 Use 6 mg. See Section 2.1. Not Section 2.1.",
  )
  (_, known) = changes.list(edit before, edit after, census, by_clause: true)
  (kind, start, count) = (each(changes.Kind.all), each(0..3), each(1, 2))
  change = Change { kind, old_at: u32(start), new_at: u32(start), count: u32(count) }
  hides_an_edit = (start == 1 or count == 2) and kind.label.contains("renumbered")
  expect has_true_renumberings([Batch {}, Batch { changes: [change] }], known, before, after)
    == not hides_an_edit
}

test "without --clauses, nothing can be called renumbered" {
  Pair { before, after, .. } = pair_of("Aa. ", "Aa. ")
  change = Change { kind: each(changes.Kind.all), old_at: 0, new_at: 0, count: 1 }
  expect has_true_renumberings([Batch { changes: [change] }], none, before, after)
    == not change.kind.label.contains("renumbered")
}

test "a passage can be called moved or respaced with another break, but not another hyphen" {
  (was, now, is_true) = each(
    ("It is ster-\nile.", "It is sterile.", true),
    ("Do re-use it.", "Do reuse it.", false),
    ("Use 10-\n20 mg.", "Use 1020 mg.", false),
  )
  Pair { before, after, .. } = pair_of(was, now)
  change = Change { kind: each(:moved, :respaced), old_at: 0, new_at: 0, count: 1 }
  expect has_true_labels([Batch { changes: [change] }], before, after) == is_true
}
