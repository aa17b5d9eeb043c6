// Applies every declared law but associativity. Without that law, two terms are equal exactly when
// they end up with the same id. With it, this is a first step that leaves less to compare.
import ../laws { Laws }
import ../terms { Id, Term, Terms }
import ./algebra { Algebra, Symbol }

pub type Trees { pub readonly terms: Terms, laws: Laws, ids: Map<Term, Id> }

pub fn Trees.new(laws: Laws) -> Trees { Trees { terms: Terms(), laws, ids: Map() } }

pub Trees is Algebra {
  fn leaf(edit self, symbol: Symbol) -> Id {
    @id_of(if algebra.input_of(symbol) is some(input) { :input(input) } else { :identity })
  }

  fn combine(edit self, left: Id, right: Id) -> Id {
    if @laws.identity and @terms.items[left] is :identity { return right }
    if @laws.identity and @terms.items[right] is :identity { return left }
    if @laws.idempotent and left == right { return left }
    if @laws.commutative and right < left { return @id_of(:combined(right, left)) }
    @id_of(:combined(left, right))
  }
}

fn Trees.id_of(edit self, term: Term) -> Id { @ids.get_or_insert_by(term, () => @terms.add(term)) }
