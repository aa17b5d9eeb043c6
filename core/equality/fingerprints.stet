// A number for each term that depends only on the word that it spells, and takes constant time for
// each combination. Terms whose fingerprints differ spell different words. Equal ones prove
// nothing.
part proofs/fingerprints

import ../expressions { Expression }
import ../symbols { Symbol, spelling, word_of }
import ../terms { Terms }

// Half of one less than this prime is prime too, so that doubling a word doesn't wear its
// fingerprint down to zero, as it would with a power of two.
const modulus = 2_147_483_579
const base = 1_327_217_885

type Residue = Int where 0 <= it < modulus

// A word's value if its symbols are read as digits, and the base to the power of its length.
pub data Fingerprint { value: Residue, scale: Residue }

pub spec fn Fingerprint.is_of(self, word: [Int]) -> Bool {
  @value == value_of(word) % modulus and @scale == scale_of(word) % modulus
}

pub fn of_each(terms: Terms) -> List<Fingerprint> {
  claim result.size == terms.items.size
  claim every id, print in result { print.is_of(word_of(terms, id)) }

  var prints = List<Fingerprint>()
  for id, term in terms.items {
    // Each term's operands come before it, so theirs are already known.
    invariant prints.size == id
    invariant every done, print in prints { print.is_of(word_of(terms, done)) }

    prints.push(match term {
      :identity => single(symbols.identity)
      :input(input) => single(symbols.symbol_of(input))
      :combined(left, right) => joined(prints[left], prints[right])
    })
  }

  prints
}

fn single(symbol: Symbol) -> Fingerprint {
  claim result.is_of([symbol])

  Fingerprint { value: symbol % modulus, scale: base }
}

fn joined(left: Fingerprint, right: Fingerprint) -> Fingerprint {
  claim every a: Expression {
    every b: Expression {
      if left.is_of(spelling(a)) and right.is_of(spelling(b)) {
        result.is_of(spelling(:times(a, b)))
      }
    }
  } by {
    are_joined(left, right, result, spelling(a), spelling(b))
  }

  Fingerprint {
    value: (left.value * right.scale + right.value) % modulus,
    scale: left.scale * right.scale % modulus,
  }
}
