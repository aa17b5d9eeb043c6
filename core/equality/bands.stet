// Equality for an operation that's associative and idempotent but not commutative, which algebra
// calls a band. Deleting doubled parts isn't enough here, since abc * b * abc equals abc.
part proofs/bands

import ../expressions { Expression }
import ../laws { band_laws }
import ../symbols { Symbol, spelling, word_of }
import ../terms { Id, Terms }
import ./algebra { Algebra }
import ./once
import ./pairing { Pair, are_verdicts, map_pairs, roots_of }
import ./pool { Pool }
import ./proofs/absorption { before_first, in_turn, leads, same }
import ./proofs/spellings { has_all, have_same_symbols }
import ./rewriting { Rewrite, equal }
import ./sides { Side, first_seen }
import ./spans { Span }
import ./tries

// Shares its work among the pairs, and has the verdicts of `once.compare`. It returns none if the
// tries would take too much room.
pub fn compare(terms: Terms, pairs: [Pair]) -> List<Bool?>? {
  claim if result is some(verdicts) { are_verdicts(band_laws, terms, pairs, verdicts) }

  (squeezed, own_pairs) = once.squeezed(terms, pairs)
  sets = try tries.symbol_sets(squeezed, roots_of(own_pairs))
  counts = map_pairs(sets, (a, b) => if a.class == b.class { some(a.input_count) } else { none })
  prove every at, pair in pairs {
    equal(band_laws, terms.expression_of(pair.0), terms.expression_of(pair.1)) == equal(
      band_laws,
      squeezed.expression_of(own_pairs[at].0),
      squeezed.expression_of(own_pairs[at].1),
    )
  } by {
    squeezing_is_harmless(terms, pair, squeezed, own_pairs[at])
  }

  once.compare(squeezed, own_pairs, counts)
}

// The general method can take time cubic in the number of symbols, so cheaper ones go first.
pub fn are_equal(terms: Terms, a: Id, b: Id) -> Bool {
  spec x = terms.expression_of(a)
  spec y = terms.expression_of(b)

  claim result == equal(band_laws, x, y)

  proof absorption.same_order(:front, x, y)
  proof absorption.same_order(:back, x, y)
  order = first_seen(terms, a, :front)
  if order != first_seen(terms, b, :front) { return false }
  if first_seen(terms, a, :back) != first_seen(terms, b, :back) { return false }

  // Renumbering makes a range out of a window that wraps around, or any other order of the inputs.
  var renumbered = Renumbered { order: Set.of(order) }
  found = algebra.evaluate(edit renumbered, terms, [a, b])
  proof {
    sides.reads_all(:front, x)
    sides.reads_all(:front, y)
    sides.notes_all([], spelling(x))
    sides.notes_all([], spelling(y))
    renumbering_is_harmless(renumbered.order, x, y)
  }

  if spans.are_equal(found[0], found[1], band_laws) is some(answer) { return answer }

  // For one pair, `order` is a far quicker way to count the inputs than tries are.
  inputs = order.filter(symbol => symbol != symbols.identity)
  (squeezed, own_pairs) = once.squeezed(terms, [(a, b)])
  proof {
    squeezing_is_harmless(terms, (a, b), squeezed, own_pairs[0])
    sides.has_at_least(inputs, word_of(squeezed, own_pairs[0].0))
    sides.has_at_least(inputs, word_of(squeezed, own_pairs[0].1))
  }

  if once.compare(squeezed, own_pairs, [inputs.size])[0] is some(answer) { return answer }

  forms = classes(terms, [a, b])
  forms[0] == forms[1]
}

type Renumbered { order: Set<Symbol> }

Renumbered is Algebra {
  spec fn describes(self, span: Span, expression: Expression) -> Bool {
    span.sums_up(band_laws, spelling(renamed(@order, :to_position, expression)))
  }

  fn leaf(edit self, symbol: Symbol) -> Span {
    spans.single(@order.position(symbol) else panic("the order lists all of the symbols"))
  }

  fn combine(edit self, left: Span, right: Span) -> Span { spans.joined(left, right, band_laws) }
}

type FormId = Size

// Reading from one side, the last symbol to make its first appearance, and all that's before it.
data Edge { symbol: Symbol, before: FormId? }

// By the theorem of Green and Rees, two words are equal exactly when both of their edges are.
data Form { front: Edge, back: Edge }

fn Form.edge(self, side: Side) -> Edge {
  if side is :front { @front } else { @back }
}

type Forms { pool: Pool<Form> = Pool(), products: Map<(FormId, FormId), FormId> = Map() }
  claim are_forms(@pool.items())
  claim every pair, product in @products { is_product(@pool.items(), pair.0, pair.1, product) }

fn classes(terms: Terms, roots: [Id]) -> List<Size> {
  claim algebra.are_classes(band_laws, terms, roots, result)

  var forms = Forms {}
  found = algebra.evaluate(edit forms, terms, roots)
  proof tell_apart(forms, terms, roots, found)
  found
}

Forms is Algebra {
  spec fn describes(self, id: FormId, expression: Expression) -> Bool {
    id < @pool.items().size and same(form_word(@pool.items(), id), spelling(expression))
  }

  fn leaf(edit self, symbol: Symbol) -> FormId {
    edge = Edge { symbol, before: none }
    proof spellings.merge_parts(band_laws, [symbol])
    @id_of(Form { front: edge, back: edge })
  }

  fn combine(edit self, left: FormId, right: FormId) -> FormId {
    spec (u, v) = (form_word(@pool.items(), left), form_word(@pool.items(), right))
    product = @product(left, right)
    proof stands_for_product(form_word(@pool.items(), product), u, v)
    product
  }
}

fn Forms.id_of(edit self, form: Form) -> FormId {
  proved require is_form(@pool.items(), form)

  spec before = (old self).pool.items()
  claim keeps(before, @pool.items()) and result < @pool.items().size
  claim form_word(@pool.items(), result)
    == up_to(before, :front, form.front) + up_to(before, :back, form.back)

  id = @pool.id_of(form)
  proof stay_as_they_were(before, @pool.items())
  id
}

// allow(may-not-terminate): each call that this leads to has fewer symbols.
fn Forms.product(edit self, left: FormId, right: FormId) -> FormId {
  proved require left < @pool.items().size and right < @pool.items().size

  claim keeps((old self).pool.items(), @pool.items())
  claim is_product(@pool.items(), left, right, result)

  if @products.get((left, right)) is some(known) { return known }
  form = Form {
    front: @edge_of_product(left, right, :front),
    back: @edge_of_product(right, left, :back),
  }

  spec (u, v) = (form_word(@pool.items(), left), form_word(@pool.items(), right))
  proof absorption.is_its_ends(
    u + v,
    up_to(@pool.items(), :front, form.front),
    up_to(@pool.items(), :back, form.back),
  )
  product = @id_of(form)
  @products[(left, right)] = product
  product
}

// `near` is the operand that's read first from this side.
fn Forms.edge_of_product(edit self, near: FormId, far: FormId, side: Side) -> Edge {
  spec forms = (old self).pool.items()
  spec u = form_word(forms, near)
  spec v = form_word(forms, far)

  claim keeps(forms, @pool.items()) and is_edge_of(@pool.items(), side, result, in_turn(side, u, v))

  seen = Set.of(@edges(near, side).map(edge => edge.symbol))
  prove every symbol in u { seen.has(symbol) }
  prove every symbol in seen { u.has(symbol) }
  far_edges = @edges(far, side)
  last_new = far_edges.first_where(edge => not seen.has(edge.symbol)) else {
    proof keeps_its_edge(forms, side, near, v)
    return @pool.at(near).edge(side)
  }

  prove every symbol in v { u.has(symbol) or up_to(forms, side, last_new).has(symbol) }
  between = last_new.before else {
    proof spellings.reflexive(band_laws, u)
    proof takes_new_edge(forms, side, u, v, last_new, near)
    return Edge { symbol: last_new.symbol, before: near }
  }

  before = if side is :front { @product(near, between) } else { @product(between, near) }
  proof takes_new_edge(@pool.items(), side, u, v, last_new, before)
  Edge { symbol: last_new.symbol, before }
}

// An edge for each of a word's symbols, starting with the last to appear.
fn Forms.edges(self, form: FormId, side: Side) -> List<Edge> {
  spec forms = @pool.items()
  spec word = form_word(forms, form)

  claim form < forms.size and are_edges(forms, side, result, word)
  claim every symbol in word { result.any(edge => edge.symbol == symbol) }

  var edges = List<Edge>(), rest: FormId? = form
  proof spellings.merge_parts(band_laws, word)
  while rest is some(id) {
    invariant form < forms.size or rest == form
    invariant are_edges(forms, side, edges, word) and leads(side, word_before(forms, rest), word)
    invariant every symbol in word {
      word_before(forms, rest).has(symbol) or edges.any(each => each.symbol == symbol)
    }

    edge = @pool.at(id).edge(side)
    proof edge_leads(forms, side, id, word)
    edges.push(edge)
    rest = edge.before
  }

  edges
}
