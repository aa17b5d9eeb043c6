// Equality for an operation that's associative and commutative, where all that matters is how many
// times each symbol appears. If it's idempotent too, all that matters is whether it appears.
part proofs/bags

import big { Nat }
import ../expressions { Expression }
import ../laws { Laws }
import ../leaves
import ../symbols { Symbol, spelling, word_of }
import ../terms { Id, Terms }
import ./algebra { Algebra }
import ./pairing { Pair, are_verdicts, map_pairs, roots_of }
import ./proofs/spellings
import ./rewriting { equal }
import ./sides { first_seen, noted, reading }
import ./tries

spec fn laws_of(is_idempotent: Bool) -> Laws {
  Laws { associative: true, commutative: true, idempotent: is_idempotent }
}

// Has a verdict for every pair, unless their tries would take too much room.
pub fn compare(terms: Terms, pairs: [Pair], is_idempotent: Bool) -> List<Bool?>? {
  claim if result is some(verdicts) { are_verdicts(laws_of(is_idempotent), terms, pairs, verdicts) }

  roots = roots_of(pairs)
  numbers = try tries.classes(terms, roots, is_idempotent)
  proof classes_decide(terms, roots, is_idempotent, numbers)
  map_pairs(numbers, (a, b) => some(a == b))
}

// Compares one pair by counting its symbols, which is much quicker than building its tries.
pub fn are_equal(terms: Terms, a: Id, b: Id, is_idempotent: Bool) -> Bool {
  claim result == equal(laws_of(is_idempotent), terms.expression_of(a), terms.expression_of(b))

  spec (u, v) = (word_of(terms, a), word_of(terms, b))
  proof spellings.decide_equality(
    laws_of(is_idempotent),
    terms.expression_of(a),
    terms.expression_of(b),
  )
  proof spellings.order_is_free(laws_of(is_idempotent), u, v)
  distinct = first_seen(terms, a, :front).sorted()
  others = first_seen(terms, b, :front).sorted()
  proof are_the_symbols(terms.expression_of(a), distinct)
  proof are_the_symbols(terms.expression_of(b), others)
  proof if spellings.have_same_symbols(u, v) {
    same_members_sorted(distinct, others, (x, y) => x < y)
  }

  prove (distinct == others) == spellings.have_same_symbols(u, v)
  if distinct != others { return false }
  if is_idempotent { return true }

  var counter = IdentityCounter {}
  identities = algebra.evaluate(edit counter, terms, [a, b])
  proof identities[0].equals_by_value(identities[1])
  if identities[0] != identities[1] { return false }

  // Neither term has an input past that of its largest symbol, so the counts can stop there.
  input_count = symbols.input_count_up_to(distinct[distinct.size - 1])
  counts = leaves.appearances(terms, a, input_count)
  other_counts = leaves.appearances(terms, b, input_count)
  proof counts_decide(terms, a, b, counts, other_counts)
  counts == other_counts
}

type IdentityCounter {}

IdentityCounter is Algebra {
  spec fn describes(self, count: Nat, expression: Expression) -> Bool {
    count.value() == spelling(expression).count_of(symbols.identity)
  }

  fn leaf(edit self, symbol: Symbol) -> Nat {
    Nat.from_u64(if symbol == symbols.identity { 1 } else { 0 })
  }

  fn combine(edit self, left: Nat, right: Nat) -> Nat { left.add(right) }
}
