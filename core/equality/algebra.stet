// Gives terms a meaning. Each way of comparing terms is an Algebra whose values tell them apart.
part proofs/algebra

import ../expressions { Expression }
import ../laws { Laws }
import ../symbols { Symbol, leaf_of }
import ../terms { Id, Terms }
import ./rewriting { equal }

pub trait Algebra {
  type Value: Copy + Owned

  // What a value says about an expression. Once that's true, it stays true.
  spec describes(self, value: Self.Value, expression: Expression) -> Bool

  leaf(edit self, symbol: Symbol) -> Self.Value
    claim @describes(result, leaf_of(symbol))
    claim extends(self, old self)

  combine(edit self, left: Self.Value, right: Self.Value) -> Self.Value
    proved require any a: Expression { @describes(left, a) }
    proved require any b: Expression { @describes(right, b) }
    claim every a: Expression {
      every b: Expression {
        if (old self).describes(left, a) and (old self).describes(right, b) {
          @describes(result, :times(a, b))
        }
      }
    }
    claim extends(self, old self)
}

pub spec fn extends<A: Algebra>(later: A, earlier: A) -> Bool {
  every value: A.Value {
    every expression: Expression {
      if earlier.describes(value, expression) { later.describes(value, expression) }
    }
  }
}

// Returns the value of each root. Each term that the roots are made of is evaluated once.
pub fn evaluate<A: Algebra>(edit algebra: A, terms: Terms, roots: [Id]) -> List<A.Value> {
  claim result.size == roots.size
  claim every at, root in roots { algebra.describes(result[at], terms.expression_of(root)) }
  claim extends(algebra, old algebra)

  is_needed = terms.reached_from(roots)
  var values = List<A.Value>(), places = List.filled(terms.items.size, -1)
  for id, term in terms.items {
    invariant places.size == terms.items.size and extends(algebra, old algebra)
    invariant are_values(algebra, terms, values, places)

    if not is_needed[id] { continue }
    spec earlier = algebra
    value = match term {
      :identity => algebra.leaf(symbols.identity)
      :input(input) => algebra.leaf(symbols.symbol_of(input))
      :combined(left, right) => algebra.combine(values[places[left]], values[places[right]])
    }

    prove algebra.describes(value, terms.expression_of(id))
    prove extends(algebra, earlier)
    proof extends_in_turn(algebra, earlier, old algebra)
    proof adds_a_value(algebra, earlier, terms, values, places, id, value)
    places[id] = values.size
    values.push(value)
  }

  roots.map(root => values[places[root]])
}

// Whether two roots have the same number exactly when they're equal.
pub spec fn are_classes(laws: Laws, terms: Terms, roots: [Id], numbers: [Size]) -> Bool {
  numbers.size == roots.size and every i, a in roots {
    every j, b in roots {
      (numbers[i] == numbers[j]) == equal(laws, terms.expression_of(a), terms.expression_of(b))
    }
  }
}
