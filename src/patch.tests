import sim
import ./drafts { any_revisions }
import ./plain/patch as plain
import ./printed
import ./runs { apply, compare }
import ./samples { Sample, text_of }

test "the report rebuilds any document" (first: Sample, second: Sample) {
  (old_text, new_text) = (text_of(first), text_of(second))
  expect apply(old_text, compare(old_text, new_text)) == new_text.bytes
}

test "the report rebuilds any bytes" (a: List<u8>, b: List<u8>, c: List<u8>) {
  (old_text, new_text) = (concat([a, ". X", b, "\n\n", c]), concat([c, "\n\n", a]))
  expect apply(old_text, compare(old_text, new_text)) == new_text
  expect apply(a, compare(a, b)) == b
}

const old_sample = "Aa. Bb. Cc. Dd. Ee. "
const new_sample = "Cc. Dd.\nXx. Ee. Aa. "

fn sample_report() -> Text { compare(old_sample, new_sample).utf8_lossy() }

test "a report with a changed byte, or cut short, gives the right text or none" {
  var written = sample_report().into_bytes()
  at = each(0..written.size)
  byte: u8? = each(none, '0', '9', '\n', '"', '\\', '=', 0xff)
  if byte is some(other) { written[at] = other } else { written.truncate(at) }
  rebuilt = apply(old_sample, written) catch _ { return }
  expect rebuilt == new_sample.bytes
}

test "each kind of damage is named" {
  written = sample_report()
  expect apply(old_sample, written.replace("Xx", "Yy")) fails :wrong_result
  expect apply(old_sample, written.replace("Bb", "Yy")) fails :does_not_fit(_)
  expect apply(
    old_sample,
    written.replace(each("(byte 4)", "(byte 8)"), "(byte 72057594037927936)"),
  ) fails :does_not_fit(_)
  expect apply(old_sample, written.replace("(byte 8)", "(byte 0)")) fails :wrong_result
  expect apply(old_sample, written.replace("(byte 8)", "(byte 5)")) fails :does_not_fit(_)
  expect apply(
    old_sample,
    written.replace("(byte 4)", "(byte 9223372036854775807)"),
  ) fails :unreadable(_)
  expect apply(old_sample, written.replace("- \"Bb", "+ \"Bb")) fails :unreadable(_)
}

test "a report survives comments and Windows line endings" {
  written = sample_report() + "  # Agreed with the notified body.\n"
  expect apply(old_sample, written.replace("\n", "\r\n")) == new_sample.bytes
}

test "a report that cuts sentences elsewhere than compare does now still applies" {
  written = """
    clausediff report 1
    old: 48 bytes, xxh64 88fc4a5f457f5b40
    new: 48 bytes, xxh64 bc534c09a817355d
    # 1 moved, in place of another number
    # 1 moved

    1. moved: old line 5 (byte 40) new line 1 (byte 6)
      = "Safety\\n\\n"

    2. moved, in place of another number: old line 5 (byte 34) new line 3 (byte 14)
      # numbers: "1" -> "2"
      = "## 2. "

    """
  expect apply("## 1. Scope\n\nIt pumps. It beeps.\n\n## 2. Safety\n\n", written)
    == "## 1. Safety\n\n## 2. Scope\n\nIt pumps. It beeps.\n\n".bytes
}

test "a change with nothing on one side applies wherever it's listed" {
  (bare, spaced) = ("Use 5 mg. ", "\nUse 6 mg. ")
  (old_text, new_text) = each((bare, spaced), (spaced, bare))
  (old_at, new_at, mark) = if old_text == bare { (0, 1, "+") } else { (1, 0, "-") }
  edited = "1. edited: old line 1 (byte {old_at}) new line 1 (byte {new_at})\n"
    + "  - \"{old_text.trim_start()}\"\n  + \"{new_text.trim_start()}\"\n"
  respaced = "2. respaced: old line 1 (byte 0) new line 1 (byte 0)\n  {mark} \"\\n\"\n"
  opening = compare(old_text, new_text).utf8_lossy().lines()[..3].join("\n")
  written = "{opening}\n{each(edited + respaced, respaced + edited)}"
  expect apply(old_text, written) == new_text.bytes
  expect plain.apply(old_text, written) == new_text.bytes
}

// Each is text that means something in a report.
const scraps: List<Text> = [
  "",
  "0",
  "9",
  "\n",
  "\r\n",
  " ",
  "\"",
  "\\",
  "\\x4",
  "=",
  "-",
  "+",
  "#",
  ":",
  ")",
  " (byte ",
  "\n1",
  " old line 1 (byte 0)",
  " new line 1 (byte 3)",
  "\n  = \"\"\n",
  "\n1: new line 1 (byte 0)\n",
]

fn damaged(take report: List<u8>) -> List<u8> {
  if Sim.below(2) == 0 {
    at = Sim.below(report.size + 1)
    report.replace_range(at, min(at + Sim.below(3), report.size), sim.one_of(scraps).into_bytes())
    return report
  }

  var changes = printed.paragraphs(report)
  (at, other) = (Sim.below(changes.size), Sim.below(changes.size))
  match Sim.below(3) {
    0 => changes.swap(at, other)
    1 => changes.insert(at, changes[other])
    else => _ = changes.remove(at)
  }

  changes.join("\n\n")
}

test "any report is applied or refused as the plain program would" (size: u8, part_size: u16) {
  (old_text, new_text) = any_revisions(size % 30)
  report = compare(old_text, new_text)
  expect apply(old_text, report, part_size % 2000 + 1) == new_text.bytes
  for _ in 0..10 {
    written = damaged(if Sim.below(4) == 0 { damaged(report) } else { report })
    expect (apply(old_text, written, part_size % 2000 + 1).utf8_lossy() catch e { "{e}" })
      == (plain.apply(old_text, written).utf8_lossy() catch e { "{e}" })
  }
}
