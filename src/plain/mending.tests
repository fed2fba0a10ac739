// Gives sentences that differ only in breaks the same wording.
import ./breaks { is_in_number, marked }
import ./numbers { as_number, is_number_word }
import ./revision { Revision }

// A text without its hyphens and the gaps after them, and what stood before each of its bytes and
// at its end. A hyphen that may be part of a number leaves a "-" behind.
data Parted { rest: List<u8>, joints: List<List<u8>> }

fn parted(text: [u8]) -> Parted {
  var rest = List<u8>(), joints: List<List<u8>> = [[]]
  for at, byte in text {
    if byte == '-' or (byte.is_space() and not joints[rest.size].is_empty()) {
      joints[rest.size].push(byte)
      continue
    }

    if not joints[rest.size].is_empty() and is_in_number(rest, text[at..]) {
      rest.push('-')
      joints.push([])
    }

    rest.push(byte)
    joints.push([])
  }

  Parted { rest, joints }
}

fn Parted.text(self) -> List<u8> {
  var text = List<u8>()
  for at, joint in @joints {
    text.extend(joint)
    if @rest.get(at) is some(byte) and byte != '-' { text.push(byte) }
  }

  text
}

fn shortest(joints: [List<u8>]) -> List<u8> {
  joints.sorted().sorted_by(joint => joint.size + if joint.has('\n') { 3 } else { 0 })[0]
}

// Wherever this sentence or one with the same rest has a break, gives it their shortest joint.
fn unified(take own: Parted, all: [Parted]) -> List<u8> {
  kin = all.filter(other => other.rest == own.rest)
  for at, edit joint in own.joints {
    joints = kin.map(other => copy other.joints[at])
    if joints.any(each => each.has('\n')) { joint = shortest(joints) }
  }

  own.text()
}

const punctuation = ascii_set(".,;:!?()[]\"'*")

// Returns each word of a marked text, with the punctuation before and after it. A word that ends
// with a hyphen goes on with the next.
fn words_of(text: [u8]) -> List<([u8], [u8], [u8])> {
  var words = List<([u8], [u8], [u8])>(), start = 0
  for end in 1..=text.size {
    if end < text.size and (text[end] != ' ' or text[end - 1] == '-') { continue }
    whole = text[start..end]
    rest = whole.trim_start_chars(punctuation)
    first = if rest.is_empty() or rest[0] == '-' { 0 } else { whole.size - rest.size }
    core = whole[first..].trim_end_chars(punctuation)
    words.push((whole[..first], core, whole[first + core.size..]))
    start = end + 1
  }

  words
}

// Spells each break of a marked text as the marked `sources` spell its word.
fn spelled_out(text: [u8], sources: [List<u8>], dash: Str) -> List<u8> {
  if not text.has('\n') { return text }
  known = sources.flat_map(source => words_of(source).map(word => parted(word.1)))
  words_of(text)
    .map(((head, word, tail)) => {
      var own = parted(marked(word))
      cuts = List.filled_by(own.joints.size, at => at).filter(at => not own.joints[at].is_empty())
      for at, edit joint in own.joints {
        if joint != "-\n".bytes { continue }
        seen = known.filter(other => other.rest == own.rest).map(other => copy other.joints[at])
        start = cuts.last_where(cut => cut < at) else 0
        end = cuts.first_where(cut => cut > at) else own.rest.size
        sides = [own.rest[start..at], own.rest[at..end]]
        joint = if ["", "-", "- "].first_where(each => seen.has(each.bytes)) is some(spelling) {
          copy spelling.bytes
        } else if own.rest.get(at) == '-' and as_number(sides[0]) is not none {
          copy dash.bytes
        } else if own.rest.get(at) == '-'
            or (sides.any(side => as_number(side) is not none)
              and not is_number_word(own.rest[start..end])) {
          ['-']
        } else {
          []
        }
      }

      concat([head, if word.has('\n') { own.text() } else { word }, tail])
    })
    .join(" ")
}

// Compares two sentences' numbers, with each break spelled as they spell its word.
pub fn difference(was: [u8], now: [u8]) -> numbers.Difference? {
  pair = [marked(was), marked(now)]
  numbers.difference(spelled_out(pair[0], pair, "- "), spelled_out(pair[1], pair, "- "))
}

// Returns a revision's mended text, and its sentences' bounds.
pub fn mended(revision: Revision, other: Revision) -> (List<u8>, List<Size>) {
  sentences = [revision, other].flat_map(
    side => List.filled_by(side.count(), at => marked(side.sentence(at)))
  )
  if not sentences.any(sentence => sentence.has('\n')) { return (revision.text, revision.bounds) }

  all = sentences.map(sentence => parted(sentence))
  texts = all.map(own => unified(own, all))

  // A word that's still broken may have had another of its breaks spelled.
  broken =
    texts.flat_map(each => words_of(each).map(word => copy word.1)).filter(word => word.has('\n'))
  var text = List<u8>(), bounds: List<Size> = [0]
  for own in texts[..revision.count()] {
    text.extend(spelled_out(own, sentences + broken, "-"))
    text.push(' ')
    bounds.push(text.size)
  }

  (text, bounds)
}
