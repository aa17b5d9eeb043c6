// Equality for an operation that's associative and idempotent but not commutative, which algebra
// calls a band. Deleting doubled parts isn't enough here, since abc * b * abc equals abc.
import ../expressions { Expression }
import ../laws { Laws }
import ../terms { Id, Terms }
import ./algebra { Algebra, Side, Symbol, first_seen }
import ./pool { Pool }
import ./spans { Span }
import ./words

const band_laws = Laws { associative: true, idempotent: true }

// The general method can take time cubic in the number of symbols, so cheaper ones go first.
pub fn are_equal(terms: Terms, a: Id, b: Id) -> Bool {
  order = first_seen(terms, a, :front)
  if order != first_seen(terms, b, :front) { return false }
  if first_seen(terms, a, :back) != first_seen(terms, b, :back) { return false }

  // Renumbering makes a range out of a window that wraps around, or any other order of the inputs.
  var renumbered = Renumbered { order: Set.of(order) }
  found = algebra.evaluate(edit renumbered, terms, [a, b])
  if spans.are_equal(found[0], found[1], band_laws) is some(answer) { return answer }

  if words.are_equal(terms, a, b) { return true }
  forms = classes(terms, [a, b])
  forms[0] == forms[1]
}

type Renumbered { order: Set<Symbol> }

Renumbered is Algebra {
  // Nothing is claimed of these values yet.
  spec fn describes(self, _value: Span, _expression: Expression) -> Bool { true }

  fn leaf(edit self, symbol: Symbol) -> Span {
    spans.single(@order.position(symbol) else panic("the order lists all of the symbols"))
  }

  fn combine(edit self, left: Span, right: Span) -> Span { spans.joined(left, right, band_laws) }
}

type FormId = Size

// Reading from one side, the last symbol to make its first appearance, and all that's before it.
data Edge { symbol: Symbol, before: FormId? }

// By the theorem of Green and Rees, two words are equal exactly when both of their edges are.
data Form { front: Edge, back: Edge }

fn Form.edge(self, side: Side) -> Edge {
  if side is :front { @front } else { @back }
}

type Forms { pool: Pool<Form> = Pool(), products: Map<(FormId, FormId), FormId> = Map() }

fn classes(terms: Terms, roots: [Id]) -> List<Size> {
  var forms = Forms {}
  algebra.evaluate(edit forms, terms, roots)
}

Forms is Algebra {
  // Nothing is claimed of these values yet.
  spec fn describes(self, _value: FormId, _expression: Expression) -> Bool { true }

  fn leaf(edit self, symbol: Symbol) -> FormId {
    edge = Edge { symbol, before: none }
    @pool.id_of(Form { front: edge, back: edge })
  }

  fn combine(edit self, left: FormId, right: FormId) -> FormId { @product(left, right) }
}

// allow(may-not-terminate): each call that this leads to has fewer symbols.
fn Forms.product(edit self, left: FormId, right: FormId) -> FormId {
  if @products.get((left, right)) is some(known) { return known }
  form = Form {
    front: @edge_of_product(left, right, :front),
    back: @edge_of_product(right, left, :back),
  }

  product = @pool.id_of(form)
  @products[(left, right)] = product
  product
}

// `near` is the operand that's read first from this side.
fn Forms.edge_of_product(edit self, near: FormId, far: FormId, side: Side) -> Edge {
  seen = Set.of(@edges(near, side).map(edge => edge.symbol))
  last_new = @edges(far, side).first_where(edge => not seen.has(edge.symbol))
    else return @pool.at(near).edge(side)

  between = last_new.before else return Edge { symbol: last_new.symbol, before: near }
  before = if side is :front { @product(near, between) } else { @product(between, near) }
  Edge { symbol: last_new.symbol, before }
}

// An edge for each of a word's symbols, starting with the last to appear.
fn Forms.edges(self, form: FormId, side: Side) -> List<Edge> {
  var edges = List<Edge>(), rest: FormId? = form
  while rest is some(id) {
    edge = @pool.at(id).edge(side)
    edges.push(edge)
    rest = edge.before
  }

  edges
}
