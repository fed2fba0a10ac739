import ./drafts { any_revisions }
import ./plain/quoting as plain
import ./unquoting { add_unquoted, add_usual_line }

fn quoted(text: [u8], after: [u8] = []) -> Text {
  var out = Buffer()
  add_quoted(edit out, concat([text, after]), text.size)
  out.into_bytes().into_text() else panic("a quoted text is UTF-8")
}

test "only what can't be seen is escaped" {
  expect quoted("37 °C, “5 µg”") == `"37 °C, “5 µg”"`
  expect quoted("a\"b\\c\t\r\n") == `"a\"b\\c\t\r\n"`
  expect quoted("\u{1b}[0m 5\u{a0}mg\u{200b}") == `"\x1b[0m 5\xc2\xa0mg\xe2\x80\x8b"`
  expect quoted([0xb5, 'g', 0]) == `"\xb5g\x00"`
}

test "any bytes become safe to print" (text: List<u8>) {
  expect not quoted(text).char_list().any(char => char.is_unsafe_to_print())
}

test "any bytes read back the same" (text: List<u8>) {
  var out = Buffer(), other = Buffer()
  expect add_unquoted(edit out, quoted(text)) and out.written() == text
  expect add_usual_line(edit other, quoted(text) + "\n".repeat(130)) == quoted(text).size + 1
  expect other.written() == text
}

test "a malformed quotation is refused" {
  var out = Buffer()
  expect not add_unquoted(edit out, each("", `"`, `"a`, `a"`, `"\"`, `"\q"`, `"\x1"`, `"\xg0"`))
}

test "a text is quoted as the plain program quotes it, whatever follows it" (
  bytes: List<u8>,
  size: u8,
) {
  (prose, after) = any_revisions(size % 30)
  text = concat([prose.bytes.first_items(size), bytes, prose])
  var expected = List<u8>()
  plain.add_quoted(edit expected, text)
  expect quoted(text).bytes == expected and quoted(text, after).bytes == expected
}

test "a character that's cut short isn't finished by what follows it" {
  expect quoted("µ".bytes[..1], concat(["µ".bytes[1..], "a".repeat(130)])) == `"\xc2"`
}

test "escapes are written and read at any offset" {
  text = "{"a".repeat(each(0, 1, 60, 61, 62, 63, 64, 65, 127))}{each("\n", "\n\n\n", "\\n", "\n\"", "µ\n")}{each("", "n")}"
  var expected = List<u8>(), out = Buffer()
  plain.add_quoted(edit expected, text)
  expect quoted(text, "\n".repeat(130)).bytes == expected
  expect add_usual_line(edit out, concat([expected, "\n".repeat(130)])) == expected.size + 1
  expect out.written() == text.bytes
}
