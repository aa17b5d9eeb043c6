part of bands

proof fn squeezing_is_harmless(terms: Terms, pair: Pair, squeezed: Terms, own: Pair) {
  spec (u, v) = (word_of(squeezed, own.0), word_of(squeezed, own.1))

  require same(u, word_of(terms, pair.0)), same(v, word_of(terms, pair.1))

  claim equal(band_laws, terms.expression_of(pair.0), terms.expression_of(pair.1))
    == equal(band_laws, squeezed.expression_of(own.0), squeezed.expression_of(own.1))
  claim have_same_symbols(u, word_of(terms, pair.0))
    and have_same_symbols(v, word_of(terms, pair.1))

  // Each pair is equal just when its words are, and one pair's words stand in for the other's.
  spellings.decide_equality(band_laws, terms.expression_of(pair.0), terms.expression_of(pair.1))
  spellings.decide_equality(band_laws, squeezed.expression_of(own.0), squeezed.expression_of(own.1))
  spellings.stand_in(band_laws, word_of(terms, pair.0), word_of(terms, pair.1), u, v)
  spellings.alike_words_agree(band_laws, u, word_of(terms, pair.0))
  spellings.alike_words_agree(band_laws, v, word_of(terms, pair.1))
}

// One of the words that a form stands for: all up to its front edge, and all from its back one.
spec fn form_word(forms: [Form], id: Int) -> [Int] {
  decreases id + 1

  form = forms.get(id) else return []
  first: Int = form.front.before else -1
  last: Int = form.back.before else -1
  if first >= id or last >= id { return [] }
  form_word(forms, first) + [form.front.symbol] + [form.back.symbol] + form_word(forms, last)
}

spec fn word_before(forms: [Form], before: FormId?) -> [Int] {
  if before is some(id) { form_word(forms, id) } else { [] }
}

spec fn up_to(forms: [Form], side: Side, edge: Edge) -> [Int] {
  in_turn(side, word_before(forms, edge.before), [edge.symbol])
}

spec fn is_edge(forms: [Form], edge: Edge) -> Bool {
  (if edge.before is some(id) { id < forms.size })
    and not word_before(forms, edge.before).has(edge.symbol)
}

spec fn is_form(forms: [Form], form: Form) -> Bool {
  is_edge(forms, form.front)
    and is_edge(forms, form.back)
    and have_same_symbols(up_to(forms, :front, form.front), up_to(forms, :back, form.back))
}

spec fn are_forms(forms: [Form]) -> Bool {
  every id, form in forms {
    is_form(forms, form) and (form.front.before else -1) < id and (form.back.before else -1) < id
  }
}

spec fn is_product(forms: [Form], left: FormId, right: FormId, product: FormId) -> Bool {
  left < forms.size
    and right < forms.size
    and product < forms.size
    and same(form_word(forms, product), form_word(forms, left) + form_word(forms, right))
}

spec fn is_edge_of(forms: [Form], side: Side, edge: Edge, word: [Int]) -> Bool {
  is_edge(forms, edge)
    and leads(side, up_to(forms, side, edge), word)
    and have_same_symbols(up_to(forms, side, edge), word)
}

// Each edge leads the word, and lacks only the symbols of the edges that are listed before it.
spec fn are_edges(forms: [Form], side: Side, edges: [Edge], word: [Int]) -> Bool {
  every at, edge in edges {
    part = up_to(forms, side, edge)
    is_edge(forms, edge)
      and leads(side, part, word)
      and word.has(edge.symbol)
      and every symbol in word {
        part.has(symbol) or any earlier in 0..at { edges[earlier].symbol == symbol }
      }
  }
}

spec fn keeps(earlier: [Form], later: [Form]) -> Bool {
  earlier.is_prefix_of(later)
    and every id in 0..earlier.size { form_word(later, id) == form_word(earlier, id) }
}

proof fn stay_as_they_were(earlier: [Form], later: [Form]) {
  require earlier.is_prefix_of(later)

  claim keeps(earlier, later)
}

proof fn stands_for_product(word: [Int], u: [Int], v: [Int]) {
  claim every a: Expression {
    every b: Expression {
      if same(word, u + v) and same(u, spelling(a)) and same(v, spelling(b)) {
        same(word, spelling(:times(a, b)))
      }
    }
  } by {
    spellings.join(band_laws, u, v, spelling(a), spelling(b))
    spellings.transitive(band_laws, word, u + v, spelling(a) + spelling(b))
  }
}

spec fn opposite(side: Side) -> Side {
  if side is :front { :back } else { :front }
}

// What follows a form's edge, reading from that side.
spec fn beyond(forms: [Form], side: Side, id: Id) -> [Int] {
  form = forms.get(id) else return []
  up_to(forms, opposite(side), form.edge(opposite(side)))
}

proof fn starts_with_edge(forms: [Form], side: Side, id: FormId) {
  require are_forms(forms), id < forms.size

  spec edge = forms[id].edge(side)
  claim form_word(forms, id) == in_turn(side, up_to(forms, side, edge), beyond(forms, side, id))
  claim is_edge(forms, edge) and have_same_symbols(up_to(forms, side, edge), form_word(forms, id))
}

proof fn edge_leads(forms: [Form], side: Side, id: FormId, word: [Int]) {
  require are_forms(forms), id < forms.size, leads(side, form_word(forms, id), word)

  spec edge = forms[id].edge(side)
  spec part = up_to(forms, side, edge)
  claim is_edge(forms, edge) and has_all(part, form_word(forms, id)) and word.has(edge.symbol)
  claim leads(side, part, word) and leads(side, word_before(forms, edge.before), word)

  starts_with_edge(forms, side, id)
  absorption.start_leads(side, part, in_turn(side, beyond(forms, side, id), word), word)
  absorption.start_leads(
    side,
    word_before(forms, edge.before),
    in_turn(side, [edge.symbol], word),
    word,
  )
  spellings.alike_words_agree(band_laws, in_turn(side, part, word), word)
}

proof fn keeps_its_edge(forms: [Form], side: Side, near: FormId, far: [Int]) {
  require are_forms(forms), near < forms.size, has_all(form_word(forms, near), far)

  spec word = in_turn(side, form_word(forms, near), far)
  spec edge = forms[near].edge(side)
  claim is_edge_of(forms, side, edge, word)

  starts_with_edge(forms, side, near)
  spellings.reflexive(band_laws, word)
  absorption.start_leads(
    side,
    up_to(forms, side, edge),
    in_turn(side, beyond(forms, side, near), far),
    word,
  )
}

proof fn takes_new_edge(
  forms: [Form],
  side: Side,
  near: [Int],
  far: [Int],
  edge: Edge,
  before: FormId,
) {
  spec part = up_to(forms, side, edge)
  spec joined = in_turn(side, near, word_before(forms, edge.before))

  require is_edge(forms, edge), leads(side, part, far), not near.has(edge.symbol)
  require every symbol in far { near.has(symbol) or part.has(symbol) }
  require before < forms.size, same(form_word(forms, before), joined)

  spec word = in_turn(side, near, far)
  spec new_edge = Edge { symbol: edge.symbol, before }
  claim is_edge_of(forms, side, new_edge, word)

  rest = in_turn(side, [edge.symbol], far)
  spellings.alike_words_agree(band_laws, form_word(forms, before), joined)
  spellings.alike_words_agree(band_laws, in_turn(side, part, far), far)
  spellings.reflexive(band_laws, near)
  spellings.reflexive(band_laws, rest)
  absorption.join_in_turn(side, form_word(forms, before), rest, joined, rest)
  absorption.join_in_turn(side, near, in_turn(side, part, far), near, far)
  prove in_turn(side, joined, rest) == in_turn(side, near, in_turn(side, part, far))
  spellings.transitive(
    band_laws,
    in_turn(side, form_word(forms, before), rest),
    in_turn(side, joined, rest),
    word,
  )
  absorption.start_leads(side, up_to(forms, side, new_edge), far, word)
  prove has_all(up_to(forms, side, new_edge), word)
  prove has_all(word, up_to(forms, side, new_edge))
}

proof fn tell_apart(forms: Forms, terms: Terms, roots: [Id], ids: [FormId]) {
  require ids.size == roots.size
  require every at, root in roots { forms.describes(ids[at], terms.expression_of(root)) }

  claim algebra.are_classes(band_laws, terms, roots, ids)

  prove every i, a in roots {
    every j, b in roots {
      (ids[i] == ids[j]) == equal(band_laws, terms.expression_of(a), terms.expression_of(b))
    }
  } by {
    (x, y, items) = (terms.expression_of(a), terms.expression_of(b), forms.pool.items())
    spellings.decide_equality(band_laws, x, y)
    spellings.stand_in(
      band_laws,
      spelling(x),
      spelling(y),
      form_word(items, ids[i]),
      form_word(items, ids[j]),
    )
    if equal(band_laws, x, y) { is_stored_once(items, ids[i], ids[j]) }
  }
}

proof fn is_stored_once(forms: [Form], a: FormId, b: FormId) {
  require are_forms(forms),
    a < forms.size,
    b < forms.size,
    same(form_word(forms, a), form_word(forms, b))
  require every id, form in forms {
    every earlier in 0..id { forms[earlier] != form }
  }

  decreases a

  claim a == b

  have_same_edge(forms, :front, a, b)
  have_same_edge(forms, :back, a, b)
  if forms[a].front.before is some(x) and forms[b].front.before is some(y) {
    is_stored_once(forms, x, y)
  }

  if forms[a].back.before is some(x) and forms[b].back.before is some(y) {
    is_stored_once(forms, x, y)
  }
}

proof fn have_same_edge(forms: [Form], side: Side, a: FormId, b: FormId) {
  require are_forms(forms),
    a < forms.size,
    b < forms.size,
    same(form_word(forms, a), form_word(forms, b))

  spec (first, second) = (forms[a].edge(side), forms[b].edge(side))
  claim first.symbol == second.symbol and (first.before is none) == (second.before is none)
  claim same(word_before(forms, first.before), word_before(forms, second.before))

  (u, v, symbol) = (form_word(forms, a), form_word(forms, b), second.symbol)
  starts_with_edge(forms, side, a)
  starts_with_edge(forms, side, b)
  spellings.alike_words_agree(band_laws, u, v)
  is_before_edge(forms, side, a, symbol)
  is_before_edge(forms, side, b, symbol)
  absorption.same_before_first(side, u, v, symbol)
  spellings.alike_words_agree(
    band_laws,
    before_first(side, u, symbol),
    before_first(side, v, symbol),
  )
  prove u.has(first.symbol) and v.has(first.symbol)
  prove not before_first(side, u, symbol).has(first.symbol)
  prove before_first(side, v, symbol) == word_before(forms, second.before)
  prove not word_before(forms, second.before).has(first.symbol)
  prove up_to(forms, side, second).has(first.symbol)
  prove first.symbol == symbol
}

proof fn is_before_edge(forms: [Form], side: Side, id: FormId, symbol: Int) {
  require are_forms(forms), id < forms.size, form_word(forms, id).has(symbol)

  spec edge = forms[id].edge(side)
  spec before = word_before(forms, edge.before)
  claim before_first(side, form_word(forms, id), symbol) == before_first(side, before, symbol)

  starts_with_edge(forms, side, id)
  absorption.before_first_of_both(side, up_to(forms, side, edge), beyond(forms, side, id), symbol)
  absorption.before_first_of_both(side, before, [edge.symbol], symbol)
}

type Renaming = to_position | to_symbol

spec fn renamed(order: Set<Symbol>, renaming: Renaming, expression: Expression) -> Expression {
  if expression is :times(a, b) {
    return :times(renamed(order, renaming, a), renamed(order, renaming, b))
  }

  name = spelling(expression)[0]
  symbols.leaf_of(match renaming {
    :to_position if 0 <= name <= Size.largest() => order.position(Size(name)) else 0
    :to_symbol if 0 <= name < order.size => order.key_at(name)
    else => 0
  })
}

proof fn renumbering_is_harmless(order: Set<Symbol>, a: Expression, b: Expression) {
  require every symbol in spelling(a) { order.has(symbol) }
  require every symbol in spelling(b) { order.has(symbol) }

  spec (x, y) = (renamed(order, :to_position, a), renamed(order, :to_position, b))
  claim equal(band_laws, a, b) == equal(band_laws, x, y)

  renaming_keeps_equality(order, :to_position, a, b)
  is_renamed_back(order, a)
}

proof fn is_renamed_back(order: Set<Symbol>, expression: Expression) {
  require every symbol in spelling(expression) { order.has(symbol) }

  claim renamed(order, :to_symbol, renamed(order, :to_position, expression)) == expression

  if expression is :times(a, b) {
    is_renamed_back(order, a)
    is_renamed_back(order, b)
  }
}

proof fn renaming_keeps_equality(
  order: Set<Symbol>,
  renaming: Renaming,
  a: Expression,
  b: Expression,
) {
  spec are_still_equal = equal(band_laws, renamed(order, renaming, a), renamed(order, renaming, b))
  claim if equal(band_laws, a, b) { are_still_equal }

  prove every rewrite: Rewrite {
    if rewrite.shows(band_laws, a, b) { are_still_equal }
  } by {
    can_be_renamed(order, renaming, rewrite)
  }
}

proof fn can_be_renamed(order: Set<Symbol>, renaming: Renaming, rewrite: Rewrite) {
  require rewrite.is_allowed(band_laws)

  spec start = renamed(order, renaming, rewrite.start())
  spec end = renamed(order, renaming, rewrite.end())
  claim equal(band_laws, start, end)

  rewriting.reflexive(band_laws, start)
  if rewrite is :regroup(_, _, _) and start is :times(:times(a, b), c) {
    rewriting.is_shown(band_laws, :regroup(a, b, c))
  }

  if rewrite is :merge(_) { rewriting.is_shown(band_laws, :merge(end)) }
  if rewrite is :backward(other) {
    can_be_renamed(order, renaming, other)
    rewriting.symmetric(band_laws, end, start)
  }

  if rewrite is :in_turn(first, second) {
    can_be_renamed(order, renaming, first)
    can_be_renamed(order, renaming, second)
    rewriting.transitive(band_laws, start, renamed(order, renaming, first.end()), end)
  }

  if rewrite is :in_operands(left, right) and start is :times(a, b) and end is :times(c, d) {
    can_be_renamed(order, renaming, left)
    can_be_renamed(order, renaming, right)
    rewriting.equal_operands(band_laws, a, b, c, d)
  }
}
