// A shortcut for bands. Most outputs take each input once at most, though they may have the
// identity any number of times. Once each run of identities is squeezed into one, two such words
// are equal only if they're the same word.
part proofs/once

import ../expressions { Expression }
import ../laws { Laws, band_laws }
import ../symbols { Symbol, spelling, word_of }
import ../terms { Id, Terms }
import ./algebra { Algebra }
import ./pairing { Pair, are_verdicts, map_pairs, roots_of }
import ./proofs/absorption { before_first, same }
import ./proofs/spellings
import ./rewriting { equal }
import ./sides { different_inputs, noted }
import ./words

// Whether no identity comes just after another.
pub spec fn is_squeezed(word: [Int]) -> Bool {
  every at in 1..word.size {
    word[at - 1] != symbols.identity or word[at] != symbols.identity
  }
}

pub spec fn is_squeezed_from(word: [Int], original: [Int]) -> Bool {
  is_squeezed(word) and same(word, original)
}

spec fn has_inputs_once(word: [Int]) -> Bool {
  symbols.without_identity(word).all_distinct(symbol => symbol)
}

// What `compare` needs of a pair's count. One that's too low can't make a verdict wrong.
pub spec fn is_shared_count(count: Size?, terms: Terms, pair: Pair) -> Bool {
  (u, v) = (word_of(terms, pair.0), word_of(terms, pair.1))
  known = count else return not spellings.have_same_symbols(u, v)
  known <= different_inputs(u) and known <= different_inputs(v)
}

// Compares pairs that have been squeezed. Each one's count is how many different inputs its terms
// have, or none if they don't have the same symbols. There's a verdict for all but the pairs that
// have the same symbols, spell different words and repeat an input.
pub fn compare(terms: Terms, pairs: [Pair], counts: [Size?]) -> List<Bool?> {
  proved require counts.size == pairs.size and every at, pair in pairs {
    is_squeezed(word_of(terms, pair.0))
      and is_squeezed(word_of(terms, pair.1))
      and is_shared_count(counts[at], terms, pair)
  }

  claim are_verdicts(band_laws, terms, pairs, result)

  is_same_word = words.compare(terms, pairs)
  prove every at, pair in pairs { is_told_by_words(terms, pair, is_same_word[at]) } by {
    words_tell(terms, pair)
  }

  if not is_same_word.has(false) { return List.filled(pairs.size, some(true)) }
  takes_once = take_inputs_once(terms, pairs, counts)
  List.filled_by(pairs.size, at => {
    is_decided = is_same_word[at] or counts[at] is none or takes_once[at]
    if is_decided { some(is_same_word[at]) } else { none }
  })
}

// A term takes each input once if it has no more inputs in all than it has different ones.
fn take_inputs_once(terms: Terms, pairs: [Pair], counts: [Size?]) -> List<Bool> {
  proved require counts.size == pairs.size
    and every at, pair in pairs { is_shared_count(counts[at], terms, pair) }

  claim result.size == pairs.size
  claim every at, pair in pairs {
    if result[at] {
      has_inputs_once(word_of(terms, pair.0)) and has_inputs_once(word_of(terms, pair.1))
    }
  } by {
    // Each word has at least `counts[at]` different inputs, which leaves no room for a repeat.
    has_no_repeats(word_of(terms, pair.0))
    has_no_repeats(word_of(terms, pair.1))
  }

  totals = map_pairs(input_counts(terms, roots_of(pairs)), (a, b) => if a == b { a } else { none })
  List.filled_by(pairs.size, at => totals[at] is not none and totals[at] == counts[at])
}

// Makes new terms for each pair, which have one identity for each run of them.
pub fn squeezed(terms: Terms, pairs: [Pair]) -> (Terms, List<Pair>) {
  claim result.1.size == pairs.size
  claim every at, pair in pairs {
    is_squeezed_from(word_of(result.0, result.1[at].0), word_of(terms, pair.0))
      and is_squeezed_from(word_of(result.0, result.1[at].1), word_of(terms, pair.1))
  }

  var squeezer = Squeezer {}
  found = algebra.evaluate(edit squeezer, terms, roots_of(pairs))
  (take squeezer.terms, map_pairs(found, (a, b) => (a.whole, b.whole)))
}

// `rest` is the whole word without the identity that it starts with, if it starts with one.
data Squeezed { whole: Id, rest: Id?, ends_with_identity: Bool }

type Squeezer { terms: Terms = Terms() }

Squeezer is Algebra {
  spec fn describes(self, value: Squeezed, expression: Expression) -> Bool {
    value.is_in(@terms) and same(word_of(@terms, value.whole), spelling(expression))
  }

  fn leaf(edit self, symbol: Symbol) -> Squeezed {
    if symbols.input_of(symbol) is some(input) {
      whole = @terms.add(:input(input))
      Squeezed { whole, rest: whole, ends_with_identity: false }
    } else {
      Squeezed { whole: @terms.add(:identity), rest: none, ends_with_identity: true }
    }
  }

  fn combine(edit self, left: Squeezed, right: Squeezed) -> Squeezed {
    proof squeezes(word_of(@terms, left.whole), word_of(@terms, right.whole))
    tail = (if left.ends_with_identity { right.rest } else { right.whole }) else return left
    whole = @terms.add(:combined(left.whole, tail))
    rest = match left.rest {
      none => tail
      some(head) if head == left.whole => whole
      some(head) => @terms.add(:combined(head, tail))
    }

    Squeezed { whole, rest, ends_with_identity: right.ends_with_identity }
  }
}

// How many inputs each root has, counting repeats. It's none if that's too many for a Size.
fn input_counts(terms: Terms, roots: [Id]) -> List<Size?> {
  claim result.size == roots.size
  claim every at, root in roots {
    if result[at] is some(count) { count == symbols.without_identity(word_of(terms, root)).size }
  }

  var counter = InputCounter {}
  algebra.evaluate(edit counter, terms, roots)
}

type InputCounter {}

InputCounter is Algebra {
  spec fn describes(self, count: Size?, expression: Expression) -> Bool {
    if count is some(known) { known == symbols.without_identity(spelling(expression)).size }
  }

  fn leaf(edit self, symbol: Symbol) -> Size? {
    if symbol == symbols.identity { 0 } else { 1 }
  }

  fn combine(edit self, left: Size?, right: Size?) -> Size? { Size.of((try left) + (try right)) }
}
