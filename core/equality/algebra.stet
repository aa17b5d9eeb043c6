// Gives terms a meaning. Each way of comparing terms is an Algebra whose values tell them apart.
import ../terms { Id, Terms }

// A leaf of a term. The identity is 0, and the inputs follow it in order.
pub type Symbol = Size

pub const identity: Symbol = 0

pub fn input_of(symbol: Symbol) -> Int? {
  if symbol == identity { none } else { symbol - 1 }
}

pub trait Algebra {
  type Value: Copy + Owned
  leaf(edit self, symbol: Symbol) -> Self.Value
  combine(edit self, left: Self.Value, right: Self.Value) -> Self.Value
}

// Returns the value of each root. Each term that the roots are made of is evaluated once.
pub fn evaluate<A: Algebra>(edit algebra: A, terms: Terms, roots: [Id]) -> List<A.Value> {
  is_needed = terms.reached_from(roots)
  var values = List<A.Value>(), places = List.filled(terms.items.size, -1)
  for id, term in terms.items {
    if not is_needed[id] { continue }
    places[id] = values.size
    values.push(match term {
      :identity => algebra.leaf(identity)
      :input(input) => algebra.leaf(input + 1)
      :combined(left, right) => algebra.combine(values[places[left]], values[places[right]])
    })
  }

  roots.map(root => values[places[root]])
}

pub type Side = front | back

// Lists a term's symbols in the order that they first appear, reading from one side.
pub fn first_seen(terms: Terms, root: Id, side: Side) -> List<Symbol> {
  var symbols = Set<Symbol>(), visited = Set<Id>(), pending: List<Id> = [root]
  while pending.pop() is some(id) {
    if not visited.add(id) { continue }
    match terms.items[id] {
      :identity => symbols.add(identity)
      :input(input) => symbols.add(input + 1)
      :combined(left, right) =>
        pending.extend(if side is :front { [right, left] } else { [left, right] })
    }
  }

  symbols.into_list()
}
