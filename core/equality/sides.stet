// Reads a term from its front or its back, for the order in which its symbols first appear.
part proofs/sides

import ../expressions { Expression }
import ../symbols { Symbol, listed, spelling }
import ../terms { Id, Terms }

pub type Side = front | back

pub spec fn reading(side: Side, expression: Expression) -> [Int] {
  claim result.size > 0

  :times(left, right) = expression else return spelling(expression)
  match side {
    :front => reading(side, left) + reading(side, right)
    :back => reading(side, right) + reading(side, left)
  }
}

// Adds each of a word's symbols to those seen so far, unless it's among them.
pub spec fn noted(seen: [Int], word: [Int]) -> [Int] {
  last = word.last() else return seen
  earlier = noted(seen, word[..word.size - 1])
  if earlier.has(last) { earlier } else { earlier + [last] }
}

// How many inputs a word has, if each is only counted once.
pub spec fn different_inputs(word: [Int]) -> Int { noted([], symbols.without_identity(word)).size }

// Lists a term's symbols in the order that they first appear, reading from one side.
pub fn first_seen(terms: Terms, root: Id, side: Side) -> List<Symbol> {
  spec all = noted([], reading(side, terms.expression_of(root)))
  claim result == all

  var firsts = Set<Symbol>(), visited = Set<Id>(), pending: List<Id> = [root]
  while pending.pop() is some(id) {
    invariant noted(listed(firsts), unread(terms, side, pending)) == all
    invariant every done in visited { is_covered(terms, side, listed(firsts), pending, done) }

    spec seen = listed(firsts)
    spec word = reading(side, terms.expression_of(id))
    spec below = pending
    proof notes_in_turn(seen, word, unread(terms, side, pending))
    proof notes_all(seen, word)
    prove noted(noted(seen, word), unread(terms, side, pending)) == all
    if not visited.add(id) { continue }
    match terms.items[id] {
      :identity => firsts.add(symbols.identity)
      :input(input) => firsts.add(symbols.symbol_of(input))
      :combined(left, right) =>
        pending.extend(if side is :front { [right, left] } else { [left, right] })
    }

    spec is_leaf = terms.items[id] is not :combined(_, _)
    prove listed(firsts) == if is_leaf { noted(seen, word) } else { seen }
    prove if not is_leaf { pending[..pending.size - 1][..pending.size - 2] == below }
    prove if not is_leaf {
      unread(terms, side, pending) == word + unread(terms, side, below)
    }

    prove is_covered(terms, side, listed(firsts), pending, id)
  }

  firsts.into_list()
}
