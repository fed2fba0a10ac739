// Shifts removals and insertions over repeated sentences, so that they cover whole clauses.
import ./clauses { Clause }
import ./matching { Matching }
import ./revision { Revision }
import ./wording

// `is_joined` and `stays` say which sentences are rewrapped stretches, and which kept their places
// with no look-alike beside them.
pub data Side {
  revision: read Revision,
  bare: read Revision,
  all: [Clause],
  is_joined: List<Bool>,
  stays: List<Bool>,
}

// This is for the side that the matching has as the old one.
pub fn cover_clauses(edit matching: Matching, side: Side) {
  partners = copy matching.new_of
  for start in 0..partners.size {
    if partners[start] is not none or (start > 0 and partners[start - 1] is none) { continue }
    size = partners[start..].find_where(partner => partner is not none) else partners.size - start
    if side.is_whole(start, size) { continue }

    places = List.filled_by(partners.size - size + 1, at => at).filter(at => {
      side.is_whole(at, size) and moves(start, size, at).all(((from, to)) => {
        partners[from] is not none
          and not side.is_joined[from]
          and wording.is_same(side.bare.sentence(from), side.bare.sentence(to))
      })
    })

    for place in places.sorted_by(at => ((at - start).abs(), -at)) {
      handed = moves(start, size, place)
      if not does_as_well(handed, matching, side.stays) { continue }
      for (from, to) in handed {
        partner = matching.new_of[from] else panic("it was checked")
        matching.unpair(from)
        matching.pair(to, partner)
      }

      break
    }
  }
}

fn Side.is_whole(self, start: Int, size: Int) -> Bool {
  edges = @all.map(clause => clause.start) + [@revision.text.size]
  edges.has(@revision.bounds[start]) and edges.has(@revision.bounds[start + size])
}

// Returns each sentence that hands over its partner as a run goes to `place`, and the one that gets
// it.
fn moves(start: Int, size: Int, place: Int) -> List<(Int, Int)> {
  List.filled_by((place - start).abs(), i => {
    if place > start {
      (start + size + i, start + i)
    } else {
      (start - 1 - i, start + size - 1 - i)
    }
  })
}

// Whether each sentence stayed, or its partner has that of its new neighbor for the nearest match.
fn does_as_well(handed: [(Int, Int)], matching: Matching, stays: [Bool]) -> Bool {
  order = matching.old_of.filter_map(origin => origin.map(at => Int(at)))
  for i, (from, to) in handed {
    rank = order.find(from) else return false
    step = (from - to).sign()
    neighbor = if i == 0 { to - step } else { handed[i - 1].0 }
    if not stays[from] and order.get(rank - step) != neighbor { return false }
  }

  true
}
