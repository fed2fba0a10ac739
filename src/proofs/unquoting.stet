// Lemmas about reading an escaped text a piece at a time.
part of unquoting

// Whether `now` is `was` and then what some escaped text stands for.
spec fn has_added(was: [u8], now: [u8], escaped: [u8]) -> Bool {
  unescaped(escaped) is some(added) and now == was + added
}

proof fn ordinary(text: [u8]) {
  require every byte in text { byte != '\\' }
  claim unescaped(text) == text

  if text.size > 0 { ordinary(text[1..]) }
}

proof fn joining(a: [u8], b: [u8]) {
  decreases a.size
  claim if unescaped(a) is some(x) and unescaped(b) is some(y) { unescaped(a + b) == x + y }

  if a.size > 0 and unescaped(a) is not none {
    size = if a[0] == '\\' and escape(a) is some((_, n)) { n } else { 1 }
    joining(a[size..], b)
  }
}

proof fn adding(was: [u8], now: [u8], text: [u8], start: Int, at: Int, end: Int) {
  require 0 <= start <= at <= end <= text.size, has_added(was, now, text[start..at])
  claim if unescaped(text[at..end]) is some(more) { has_added(was, now + more, text[start..end]) }

  joining(text[start..at], text[at..end])
}

proof fn line_added(rows: [u8], from: Int, at: Int) {
  require 0 <= from <= at <= rows.size - 2, rows[at] == '\\', rows[at + 1] == 'n'
  require every k in from..at { rows[k] != '\\' }
  claim if unescaped(rows[..from]) is some(done) {
    unescaped(rows[..at + 2]) == done + rows[from..at] + ['\n']
  }

  ordinary(rows[from..at])
  joining(rows[..from], rows[from..at])
  joining(rows[..at], rows[at..at + 2])
}
