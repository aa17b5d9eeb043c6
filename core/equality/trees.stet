// Applies every declared law but associativity. Without that law, two terms are equal exactly when
// they end up with the same id. With it, this is a first step that leaves less to compare.
part proofs/trees

import ../expressions { Expression, is_part_of }
import ../laws { Laws }
import ../symbols { Symbol }
import ../terms { Id, Term, Terms }
import ./algebra { Algebra }
import ./proofs/identities
import ./rewriting { Rewrite, equal, is_repairable }

pub type Trees { pub readonly terms: Terms, pub readonly laws: Laws, ids: Map<Term, Id> }
  claim every term, id in @ids { @terms.items.get(id) == term }
  claim every id, term in @terms.items { @ids.get(term) == id }
  claim every term in @terms.items { is_simplest(@terms, @laws, term) }

// No term is stored twice, and no law but associativity could simplify one.
pub spec fn are_reduced(terms: Terms, laws: Laws) -> Bool {
  every id, term in terms.items {
    is_simplest(terms, laws, term) and every earlier in 0..id { terms.items[earlier] != term }
  }
}

spec fn is_simplest(terms: Terms, laws: Laws, term: Term) -> Bool {
  :combined(left, right) = term else return true
  has_identity =
    terms.items.get(left) is some(:identity) or terms.items.get(right) is some(:identity)
  not (laws.identity and has_identity)
    and not (laws.idempotent and left == right)
    and not (laws.commutative and right < left)
}

pub fn Trees.new(laws: Laws) -> Trees {
  claim result.laws == laws

  Trees { terms: Terms(), laws, ids: Map() }
}

pub Trees is Algebra {
  spec fn describes(self, id: Id, expression: Expression) -> Bool {
    id < @terms.items.size and equal(@laws, @terms.expression_of(id), expression)
  }

  fn leaf(edit self, symbol: Symbol) -> Id {
    proof rewriting.reflexive(@laws, symbols.leaf_of(symbol))
    @id_of(if symbols.input_of(symbol) is some(input) { :input(input) } else { :identity })
  }

  fn combine(edit self, left: Id, right: Id) -> Id {
    proof combines(@laws, @terms.expression_of(left), @terms.expression_of(right))
    if @laws.identity and @terms.items[left] is :identity { return right }
    if @laws.identity and @terms.items[right] is :identity { return left }
    if @laws.idempotent and left == right { return left }
    if @laws.commutative and right < left { return @id_of(:combined(right, left)) }
    @id_of(:combined(left, right))
  }
}

fn Trees.id_of(edit self, term: Term) -> Id {
  proved require is_simplest(@terms, @laws, term)

  claim @terms.items.get(result) == term and @laws == old @laws
  claim (old @terms.items).is_prefix_of(@terms.items)
  claim every id in 0..old @terms.items.size {
    @terms.expression_of(id) == (old @terms).expression_of(id)
  }

  @ids.get_or_insert_by(term, () => @terms.add(term))
}
