import ./intake { Pair }
import ./runs { compare, pair_of }

const old_text = "Aa. Bb. Cc. Dd. Ee. "
const new_text = "Cc. Dd.\nXx. Ee. Aa. "

fn passes(written: [u8], wanted: Str = new_text) -> Bool {
  Pair { before, after, old_print, new_print, .. } = pair_of(old_text, wanted)
  is_right(before, after, old_print, new_print, 1, _ => copy written)
}

test "a report with a changed byte, or cut short, passes only if it still applies" {
  var written = compare(old_text, new_text)
  at = each(0..written.size)
  byte: u8? = each(none, '0', '4', 'B', '\n', '=')
  if byte is some(other) { written[at] = other } else { written.truncate(at) }
  expect passes(written) == ((runs.apply(old_text, written) == new_text.bytes) catch _ { false })
}

test "what a report leaves alone has to be in the new text" {
  wanted = each("Aa. Bb. Cc. Dd. Ff. ", "Bb. Aa. Cc. Dd. Ee. ", "Aa. Bb. ", old_text + "Ff. ")
  expect not passes(compare(old_text, wanted).lines()[..3].join("\n"), wanted)
}
