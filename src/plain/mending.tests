// Gives sentences that differ only in breaks the same wording.
import ./breaks { is_in_number, marked }
import ./revision { Revision }

// A text without its hyphens and the gaps after them, and what stood before each of its bytes and
// at its end. A hyphen that may be part of a number leaves a "-" behind.
data Parted { rest: List<u8>, joints: List<List<u8>> }

fn parted(text: [u8]) -> Parted {
  var rest = List<u8>(), joints: List<List<u8>> = [[]]
  for at, byte in text {
    if byte == '-' or (byte.is_space() and not joints[rest.size].is_empty()) {
      joints[rest.size].push(byte)
      continue
    }

    if not joints[rest.size].is_empty() and is_in_number(rest, text[at..]) {
      rest.push('-')
      joints.push([])
    }

    rest.push(byte)
    joints.push([])
  }

  Parted { rest, joints }
}

fn Parted.text(self) -> List<u8> {
  var text = List<u8>()
  for at, joint in @joints {
    text.extend(joint)
    if @rest.get(at) is some(byte) and byte != '-' { text.push(byte) }
  }

  text
}

fn shortest(joints: [List<u8>]) -> List<u8> {
  joints.sorted().sorted_by(joint => joint.size + if joint.has('\n') { 3 } else { 0 })[0]
}

// Wherever this sentence or one with the same rest has a break, gives it their shortest joint.
fn unified(take own: Parted, all: [Parted]) -> List<u8> {
  kin = all.filter(other => other.rest == own.rest)
  for at, edit joint in own.joints {
    joints = kin.map(other => copy other.joints[at])
    if joints.any(each => each.has('\n')) { joint = shortest(joints) }
  }

  own.text()
}

// Returns a revision's mended text, and its sentences' bounds.
pub fn mended(revision: Revision, other: Revision) -> (List<u8>, List<Size>) {
  sentences = [revision, other].flat_map(
    side => List.filled_by(side.count(), at => marked(side.sentence(at)))
  )
  if not sentences.any(sentence => sentence.has('\n')) { return (revision.text, revision.bounds) }

  all = sentences.map(sentence => parted(sentence))
  var text = List<u8>(), bounds: List<Size> = [0]
  for own in all[..revision.count()] {
    text.extend(unified(own, all))
    text.push(' ')
    bounds.push(text.size)
  }

  (text, bounds)
}
