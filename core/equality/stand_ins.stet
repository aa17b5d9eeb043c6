// A shortcut for words. Two routines that differ only in how they group each update make the same
// totals along the way. Once one's earlier total stands in for the other's, the next two totals are
// compared by opening just that update, however long their words have grown.
import ../terms { Id, Terms }
import ./algebra { spelling }
import ./fingerprints { Fingerprint }

// Terms that don't line up could take exponentially many moves. This many cost far less than the
// recompression that's then needed.
const max_moves_per_term = 64

spec fn word_of(terms: Terms, id: Id) -> [Int] { spelling(terms.expression_of(id)) }

pub spec fn are_for(terms: Terms, stand_ins: [Id]) -> Bool {
  every id, other in stand_ins { other <= id and word_of(terms, other) == word_of(terms, id) }
}

// Gives each part of the roots an earlier term that spells the same word, if it finds one. Any
// other term stands in for itself. The fingerprints only suggest which terms to compare.
pub fn find(terms: Terms, roots: [Id], prints: [Fingerprint]) -> List<Id> {
  claim result.size == terms.items.size and are_for(terms, result)

  var stand_ins = List<Id>(), firsts = Map<Fingerprint, Id>()
  var moves_left = max_moves_per_term * terms.items.size
  for id, is_needed in terms.reached_from(roots) {
    invariant stand_ins.size == id and are_for(terms, stand_ins)

    first = if is_needed { firsts.get_or_insert(prints[id], id) } else { id }
    is_found = first < id and line_up(terms, stand_ins, first, id, edit moves_left)
    stand_ins.push(if is_found { first } else { id })
  }

  stand_ins
}

// Reads two terms side by side from the left, and passes over any part that both have next. It
// returns false if they differ, or if it runs out of moves.
fn line_up(terms: Terms, stand_ins: [Id], a: Id, b: Id, edit moves_left: Int) -> Bool {
  proved require are_for(terms, stand_ins)

  claim if result { word_of(terms, a) == word_of(terms, b) }

  var ours: List<Id> = [a], theirs: List<Id> = [b]
  while moves_left > 0 and ours.last() is some(our) and theirs.last() is some(their) {
    invariant if unread(terms, ours) == unread(terms, theirs) {
      word_of(terms, a) == word_of(terms, b)
    }

    moves_left -= 1
    if terms.items[our] == terms.items[their] {
      _ = ours.pop()
      _ = theirs.pop()
    } else if rank(terms, our) > rank(terms, their) {
      open(terms, stand_ins, edit ours)
    } else if terms.items[their] is :combined(_, _) {
      open(terms, stand_ins, edit theirs)
    } else {
      return false
    }
  }

  ours.is_empty() and theirs.is_empty()
}

// A term can only be a part of one that has a higher rank, so that's the one to open.
fn rank(terms: Terms, id: Id) -> Int {
  if terms.items[id] is :combined(_, _) { id } else { -1 }
}

// Replaces the combination on top of a stack with what stands in for its operands.
fn open(terms: Terms, stand_ins: [Id], edit stack: List<Id>) {
  proved require are_for(terms, stand_ins)

  claim unread(terms, stack) == unread(terms, old stack)

  (left, right) = terms.operands(stack[stack.size - 1])
  stack[stack.size - 1] = stand_ins[right]
  stack.push(stand_ins[left])
}

spec fn unread(terms: Terms, stack: [Id]) -> [Int] {
  top = stack.last() else return []
  word_of(terms, top) + unread(terms, stack[..stack.size - 1])
}
