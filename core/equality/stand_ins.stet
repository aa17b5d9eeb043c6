// A shortcut for words. Two routines that differ only in how they group each update make the same
// totals along the way. Once one's earlier total stands in for the other's, the next two totals are
// compared by opening just that update, however long their words have grown.
part proofs/stand_ins

import ../symbols { word_of }
import ../terms { Id, Terms }
import ./fingerprints { Fingerprint }

// Terms that don't line up could take exponentially many moves. This many cost far less than the
// recompression that's then needed.
const max_moves_per_term = 64

// Some copies of a term in a row. There are many ways to multiply a total by 1,000, and they all
// make the same Power.
pub data Power { base: Id, copies: Size }

pub spec fn Power.word(self, terms: Terms) -> [Int] { repeated(word_of(terms, @base), @copies) }

pub spec fn are_for(terms: Terms, stand_ins: [Power]) -> Bool {
  every id, stand_in in stand_ins { stand_in.word(terms) == word_of(terms, id) }
}

// Gives each term a Power that spells its word. Parts of the roots that spell the same word get the
// same one, if they can be lined up. The fingerprints only suggest which terms to try.
pub fn find(terms: Terms, roots: [Id], prints: [Fingerprint]) -> List<Power> {
  claim result.size == terms.items.size and are_for(terms, result)

  var stand_ins = List<Power>(), firsts = Map<Fingerprint, Id>()
  var moves_left = max_moves_per_term * terms.items.size
  for id, is_needed in terms.reached_from(roots) {
    invariant stand_ins.size == id and are_for(terms, stand_ins)

    own = power_of(terms, stand_ins, id)
    first = if is_needed { firsts.get_or_insert(prints[id], id) } else { id }
    is_found = first < id and line_up(terms, stand_ins, stand_ins[first], own, edit moves_left)
    stand_ins.push(if is_found { stand_ins[first] } else { own })
  }

  stand_ins
}

fn power_of(terms: Terms, stand_ins: [Power], id: Id) -> Power {
  proved require are_for(terms, stand_ins)

  claim result.word(terms) == word_of(terms, id)

  if terms.items[id] is :combined(left, right) {
    (a, b) = (stand_ins[left], stand_ins[right])
    if a.base == b.base and Size.of(a.copies + b.copies) is some(copies) {
      proof copies_add_up(word_of(terms, a.base), a.copies, b.copies)
      return Power { base: a.base, copies }
    }
  }

  Power { base: id, copies: 1 }
}

// Reads two words side by side from the left, and passes over any term that both have next. It
// returns false if they differ, or if it runs out of moves.
fn line_up(terms: Terms, stand_ins: [Power], a: Power, b: Power, edit moves_left: Int) -> Bool {
  proved require are_for(terms, stand_ins)

  claim if result { a.word(terms) == b.word(terms) }

  var ours: List<Power> = [a], theirs: List<Power> = [b]
  while moves_left > 0 and ours.last() is some(our) and theirs.last() is some(their) {
    invariant if unread(terms, ours) == unread(terms, theirs) { a.word(terms) == b.word(terms) }

    moves_left -= 1
    if terms.items[our.base] == terms.items[their.base] {
      copies = min(our.copies, their.copies)
      pass_over(edit ours, copies, proof_only(terms))
      pass_over(edit theirs, copies, proof_only(terms))
    } else if rank(terms, our.base) > rank(terms, their.base) {
      open(terms, stand_ins, edit ours)
    } else if terms.items[their.base] is :combined(_, _) {
      open(terms, stand_ins, edit theirs)
    } else {
      return false
    }
  }

  ours.is_empty() and theirs.is_empty()
}

// A term can only be a part of one that has a higher rank, so that's the one to open.
fn rank(terms: Terms, id: Id) -> Int {
  if terms.items[id] is :combined(_, _) { id } else { -1 }
}

// Takes some copies of the next term off a stack.
fn pass_over(edit stack: List<Power>, copies: Size, terms: ProofOnly<Terms>) {
  claim (old stack).last() is some(top)
    and unread(terms, old stack)
      == repeated(word_of(terms, top.base), copies) + unread(terms, stack)

  top = stack.remove(stack.size - 1)
  if top.copies != copies { stack.push(Power { ..top, copies: top.copies - copies }) }
  proof copies_add_up(word_of(terms, top.base), copies, top.copies - copies)
}

// Replaces one copy of the next term with what stands in for its operands.
fn open(terms: Terms, stand_ins: [Power], edit stack: List<Power>) {
  proved require are_for(terms, stand_ins)

  claim unread(terms, stack) == unread(terms, old stack)

  (left, right) = terms.operands(stack[stack.size - 1].base)
  pass_over(edit stack, 1, proof_only(terms))
  stack.push(stand_ins[right])
  stack.push(stand_ins[left])
}
