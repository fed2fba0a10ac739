// Settles how each break is to be read, from other copies of the same text.
//
// A break matches spellings that don't match each other, so it can't be hashed as it is. But texts
// that match have one skeleton, which is their wording without its hyphens.
import ./breaks
import ./numbers { as_number, is_number_word }
import ./wording { spaces }

const punctuation = ascii_set(".,;:!?()[]\"'*")
const hyphen_or_spaces = ascii_set_where(byte => byte == '-' or byte.is_space())

// A hyphen with the hyphens and gaps after it, which stood `at` this offset of a skeleton. A
// break's gap is written as a line feed, and any other as a space.
data Joint { at: Size, text: List<u8> }

// `text` only has a hyphen for a joint that can't be closed up. The joints are in order.
pub type Skeleton { pub readonly text: List<u8> = [], joints: List<Joint> = [] }

pub fn Skeleton.new(sentence: [u8]) -> Skeleton {
  body = sentence.trim()
  var text = List<u8>(), joints = List<Joint>(), at = 0
  text.reserve(body.size)
  while at < body.size {
    if body[at] != '-' {
      if not body[at].is_space() {
        text.push(body[at])
      } else if not body[at - 1].is_space() {
        text.push(' ')
      }

      at += 1
      continue
    }

    end = body.skip(at, hyphen_or_spaces)
    joints.push(Joint { at: text.size, text: joint_text(body, at, end) })
    if not breaks.may_close(text, body[end..]) { text.push('-') }
    at = end
  }

  Skeleton { text, joints }
}

fn joint_text(body: [u8], start: Size, end: Size) -> List<u8> {
  var text = List<u8>()
  for at in start..end {
    if body[at] == '-' {
      text.push('-')
    } else if body[at - 1] == '-' {
      text.push(if breaks.end_of(body, at - 1) is none { ' ' } else { '\n' })
    }
  }

  text
}

// Returns nothing if the text is closed up there.
fn Skeleton.joint_at(self, at: Size) -> [u8] {
  next = @joints.get(@joints.partition_point(joint => joint.at < at)) else return []
  if next.at == at { next.text } else { [] }
}

fn Skeleton.with_joints(self, joints: [Joint]) -> List<u8> {
  var text = List<u8>(), done = 0
  text.reserve(@text.size + 8)
  for joint in joints {
    text.extend(@text[done..joint.at])
    text.extend(joint.text)
    done = joint.at + Int(@text.get(joint.at) == '-')
  }

  text.extend(@text[done..])
  text
}

// For each skeleton, one joint for each place where some text with it has a break.
pub type Spellings { places: Map<List<u8>, Map<Size, List<u8>>> }

pub fn Spellings.new(skeletons: [Skeleton]) -> Spellings {
  var places = Map<List<u8>, Map<Size, List<u8>>>()
  for skeleton in skeletons {
    if not skeleton.joints.any(joint => joint.text.has('\n')) { continue }
    edit chosen = places.get_or_insert(skeleton.text, Map())
    for joint in skeleton.joints {
      if joint.text.has('\n') { chosen[joint.at] = joint.text }
    }
  }

  for skeleton in skeletons {
    edit chosen = places.get(skeleton.text) else continue
    for at, edit best in chosen {
      own = skeleton.joint_at(at)
      if (cost(own), own) < (cost(best), best[..]) { best = own }
    }
  }

  Spellings { places }
}

// The shortest spelling is chosen. A break loses to any but a long dash, which could otherwise be
// copied any number of times.
fn cost(joint: [u8]) -> Int { joint.size + 3 * Int(joint.has('\n')) }

// Returns the wording with the chosen joint at each place where some text has a break. So texts
// that match come out the same, and a hyphen that's never broken still tells two apart.
pub fn Spellings.unified(self, skeleton: Skeleton) -> List<u8> {
  chosen = @places.get(skeleton.text) else return skeleton.with_joints(skeleton.joints)
  var joints = skeleton.joints.filter(joint => not chosen.has(joint.at))
  for at, text in chosen { joints.push(Joint { at, text }) }
  joints.sort_by(joint => joint.at)
  skeleton.with_joints(joints)
}

// Passes on where each word starts and ends, without the punctuation around it. A word that ends
// with a hyphen goes on with the next.
pub inline fn for_each_word(sentence: [u8], handle: fn(Size, Size)) {
  var start = sentence.skip(0, spaces), at = start
  while at < sentence.size {
    end = at + sentence[at..].find_in_or_end(spaces)
    at = sentence.skip(end, spaces)
    if sentence[end - 1] == '-' and at < sentence.size { continue }

    // A hyphen that has nothing before it is no break.
    core = sentence.skip(start, punctuation)
    if core < end and sentence[core] != '-' { start = core }
    handle(start, start + sentence[start..end].trim_end_chars(punctuation).size)
    start = at
  }
}

// Returns the sentence with each break spelled as its word is, where these are words' spellings.
// A range that's never spelled out gets `dash`.
pub fn Spellings.without_breaks(self, sentence: [u8], dash: Str = "-") -> List<u8> {
  var text = List<u8>(), done = 0
  for_each_word(sentence, (start, end) => {
    if not sentence[start..end].has('\n') { return }
    skeleton = Skeleton(sentence[start..end])
    chosen = @places.get(skeleton.text)
    joints = List.filled_by(skeleton.joints.size, i => Joint {
      at: skeleton.joints[i].at,
      text: spelling(skeleton, i, chosen, dash),
    })

    text.extend(sentence[done..start])
    text.append(skeleton.with_joints(joints))
    done = end
  })

  text.extend(sentence[done..])
  text
}

// Returns what to write for one of a word's joints. A break that's never spelled out is closed up,
// unless that might spoil a number, as in "two-year" and "10-20".
fn spelling(word: Skeleton, index: Size, chosen: read Map<Size, List<u8>>?, dash: Str) -> List<u8> {
  Joint { at, text } = word.joints[index]
  if text != "-\n".bytes { return text }
  if chosen?.get(at) is some(seen) and seen.utf8() is some("" | "-" | "- ") { return seen }

  start = word.joints.get(index - 1)?.at else 0
  end = word.joints.get(index + 1)?.at else word.text.size
  follows_number = as_number(word.text[start..at]) is not none
  if word.text.get(at) == '-' {
    return if follows_number { dash.bytes } else { "-" }
  }

  has_number = follows_number or as_number(word.text[at..end]) is not none
  if has_number and not is_number_word(word.text[start..end]) { "-" } else { "" }
}

// This is `numbers.add_difference`, with each break spelled as the two sentences spell its word. A
// range that neither spells is shown in two parts, as it's written.
pub inline fn add_difference(edit out: List<u8>, was: [u8], now: [u8]) -> Bool {
  if not (breaks.is_in(was) or breaks.is_in(now)) {
    return numbers.add_difference(edit out, was, now)
  }

  known = spellings_in([was, now])
  numbers.add_difference(edit out, known.without_breaks(was, "- "), known.without_breaks(now, "- "))
}

fn spellings_in(sentences: [[u8]]) -> Spellings {
  var words = List<Skeleton>()
  for sentence in sentences {
    for_each_word(sentence, (start, end) => words.push(Skeleton(sentence[start..end])))
  }

  Spellings(words)
}

fn unified_among(texts: [Str]) -> List<Text> {
  spellings = Spellings(texts.map(text => Skeleton(text)))
  texts.map(text => spellings.unified(Skeleton(text)).utf8_lossy())
}

test "a break is spelled as another copy has it, and stays if none does" {
  joint = each("", "-", "- ", "-\n")
  expect unified_among(["A  b-\r\n c d-\ne. ", "A b{joint}c de.\n"])
    == List.filled(2, "A b{joint}c de.")
}

test "spellings are only made one where some copy has a break" {
  expect unified_among(["a-b c-\nd", "ab cd", "a-b"]) == ["a-b cd", "ab cd", "a-b"]
  expect unified_among(["a-b", "ab", "a-\nb"]) == ["ab", "ab", "ab"]
  expect unified_among(["1-2", "12", "1-\n2"]) == ["1-2", "12", "1-2"]
}

fn spelled_by(words: [Str], sentence: Str) -> Text {
  Spellings(words.map(word => Skeleton(word))).without_breaks(sentence).utf8_lossy()
}

test "a break is spelled as its word is, whatever punctuation is around it" {
  joint = each("", "-", "- ")
  expect spelled_by(["ten{joint}sion", "ten-\nsion"], "It  (ten-\r\n sion).\n")
    == "It  (ten{joint}sion).\n"
}

test "a word that's never spelled out is closed up, unless that might spoil a number" {
  expect spelled_by([], "ster-\nil-\nized twen-\nty six-\nteen") == "sterilized twenty sixteen"
  expect spelled_by([], "per-two-\nyear 5-\nday 1-\n2 (-\n5)") == "per-two-year 5-day 1-2 (-5)"
}
