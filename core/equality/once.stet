// A shortcut for bands. Most outputs take each input once at most, though they may have the
// identity any number of times. Once each run of identities is squeezed into one, two such words
// are equal only if they're the same word.
part proofs/once

import ../expressions { Expression }
import ../laws { band_laws }
import ../symbols { Symbol, spelling, word_of }
import ../terms { Id, Terms }
import ./algebra { Algebra }
import ./proofs/absorption { before_first, same }
import ./proofs/spellings
import ./sides { first_seen }

// Whether no identity comes just after another.
pub spec fn is_squeezed(word: [Int]) -> Bool {
  every at in 1..word.size {
    word[at - 1] != symbols.identity or word[at] != symbols.identity
  }
}

// Makes a term for each root that has one identity for each run of them.
pub fn squeezed(terms: Terms, roots: [Id]) -> (Terms, List<Id>) {
  claim result.1.size == roots.size
  claim every at, root in roots {
    word = word_of(result.0, result.1[at])
    is_squeezed(word) and same(word, word_of(terms, root))
  }

  var squeezer = Squeezer {}
  found = algebra.evaluate(edit squeezer, terms, roots)
  (take squeezer.terms, found.map(each => each.whole))
}

// `rest` is the whole word without the identity that it starts with, if it starts with one.
data Squeezed { whole: Id, rest: Id?, ends_with_identity: Bool }

type Squeezer { terms: Terms = Terms() }

Squeezer is Algebra {
  spec fn describes(self, value: Squeezed, expression: Expression) -> Bool {
    value.is_in(@terms) and same(word_of(@terms, value.whole), spelling(expression))
  }

  fn leaf(edit self, symbol: Symbol) -> Squeezed {
    if symbols.input_of(symbol) is some(input) {
      whole = @terms.add(:input(input))
      Squeezed { whole, rest: whole, ends_with_identity: false }
    } else {
      Squeezed { whole: @terms.add(:identity), rest: none, ends_with_identity: true }
    }
  }

  fn combine(edit self, left: Squeezed, right: Squeezed) -> Squeezed {
    proof squeezes(word_of(@terms, left.whole), word_of(@terms, right.whole))
    tail = (if left.ends_with_identity { right.rest } else { right.whole }) else return left
    whole = @terms.add(:combined(left.whole, tail))
    rest = match left.rest {
      none => tail
      some(head) if head == left.whole => whole
      some(head) => @terms.add(:combined(head, tail))
    }

    Squeezed { whole, rest, ends_with_identity: right.ends_with_identity }
  }
}

pub spec fn has_inputs_once(word: [Int]) -> Bool {
  symbols.without_identity(word).all_distinct(symbol => symbol)
}

// Whether a term has no input twice.
pub fn takes_inputs_once(terms: Terms, root: Id) -> Bool {
  spec word = word_of(terms, root)
  claim if result { has_inputs_once(word) }

  inputs = first_seen(terms, root, :front).filter(symbol => symbol != symbols.identity)
  proof {
    sides.reads_all(:front, terms.expression_of(root))
    sides.notes_all([], word)
    pigeonhole(inputs, symbol => Int(symbol), symbols.without_identity(word))
  }

  input_counts(terms, [root])[0] == inputs.size
}

// How many inputs each root has, counting repeats. It's none if that's too many for a Size.
pub fn input_counts(terms: Terms, roots: [Id]) -> List<Size?> {
  claim result.size == roots.size
  claim every at, root in roots {
    if result[at] is some(count) { count == symbols.without_identity(word_of(terms, root)).size }
  }

  var counter = InputCounter {}
  algebra.evaluate(edit counter, terms, roots)
}

type InputCounter {}

InputCounter is Algebra {
  spec fn describes(self, count: Size?, expression: Expression) -> Bool {
    if count is some(known) { known == symbols.without_identity(spelling(expression)).size }
  }

  fn leaf(edit self, symbol: Symbol) -> Size? {
    if symbol == symbols.identity { 0 } else { 1 }
  }

  fn combine(edit self, left: Size?, right: Size?) -> Size? { Size.of((try left) + (try right)) }
}
