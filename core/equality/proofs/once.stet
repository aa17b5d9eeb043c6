part of once

spec fn word_or_nothing(terms: Terms, id: Id?) -> [Int] {
  if id is some(term) { word_of(terms, term) } else { [] }
}

spec fn rest_of(word: [Int]) -> [Int] {
  if word.first() == symbols.identity { word[1..] } else { word }
}

spec fn Squeezed.is_in(self, terms: Terms) -> Bool {
  word = word_of(terms, @whole)
  @whole < terms.items.size
    and (@rest else 0) < terms.items.size
    and is_squeezed(word)
    and word_or_nothing(terms, @rest) == rest_of(word)
    and @ends_with_identity == (word.last() == symbols.identity)
}

proof fn squeezes(u: [Int], v: [Int]) {
  require u.size > 0, v.size > 0, is_squeezed(u), is_squeezed(v)

  spec both = u + if u.last() == symbols.identity { rest_of(v) } else { v }
  claim is_squeezed(both) and both.last() == v.last()
  claim every a: Expression {
    every b: Expression {
      if same(u, spelling(a)) and same(v, spelling(b)) { same(both, spelling(:times(a, b))) }
    }
  } by {
    spellings.join(band_laws, u, v, spelling(a), spelling(b))
    spellings.transitive(band_laws, both, u + v, spelling(a) + spelling(b))
  }

  if u.last() == symbols.identity and v.first() == symbols.identity {
    (before, one, after) = (u[..u.size - 1], u[u.size - 1..], v[1..])

    // The two identities that meet are merged into one.
    spellings.merge_parts(band_laws, one)
    spellings.inside(band_laws, before, one + one, one, after)
    spellings.symmetric(band_laws, u + v, both)
  }
}

proof fn has_no_repeats(word: [Int]) {
  spec inputs = symbols.without_identity(word)
  claim if inputs.size <= different_inputs(word) { has_inputs_once(word) }

  sides.notes_all([], inputs)
  pigeonhole(noted([], inputs), symbol => symbol, inputs)
}

// Terms that are one word are equal. Equal ones have the same symbols, and are one word if they
// take each input once.
spec fn is_told_by_words(terms: Terms, pair: Pair, is_same_word: Bool) -> Bool {
  (u, v) = (word_of(terms, pair.0), word_of(terms, pair.1))
  if equal(band_laws, terms.expression_of(pair.0), terms.expression_of(pair.1)) {
    spellings.have_same_symbols(u, v)
      and if has_inputs_once(u) and has_inputs_once(v) { is_same_word }
  } else {
    not is_same_word
  }
}

proof fn words_tell(terms: Terms, pair: Pair) {
  spec (u, v) = (word_of(terms, pair.0), word_of(terms, pair.1))

  require is_squeezed(u), is_squeezed(v)

  claim is_told_by_words(terms, pair, words.are_one_word(terms, pair))

  (a, b) = (terms.expression_of(pair.0), terms.expression_of(pair.1))
  spellings.decide_equality(band_laws, a, b)
  spellings.alike_words_agree(band_laws, u, v)
  rewriting.more_laws_keep_equality(Laws { associative: true }, band_laws, a, b)
  if same(u, v) and has_inputs_once(u) and has_inputs_once(v) { are_one_word(u, v) }
}

// Words that are equal are also equal after an input's last appearance. So they can be matched an
// input at a time, from the front.
proof fn are_one_word(u: [Int], v: [Int]) {
  require is_squeezed(u), has_inputs_once(u), is_squeezed(v), has_inputs_once(v), same(u, v)
  decreases u.size

  claim u == v

  spellings.alike_words_agree(band_laws, u, v)
  if u.is_empty() { return }
  skipped = if u[0] == symbols.identity { 1 } else { 0 }
  if u.size == skipped {
    prove if v.size > 1 { u.has(v[1]) }
    return
  }

  (input, start) = (u[skipped], u[..skipped])
  prove v.has(input) and v.size > skipped and v[..skipped] == start
  absorption.same_before_first(:front, u, v, input)
  spellings.alike_words_agree(
    band_laws,
    before_first(:front, u, input),
    before_first(:front, v, input),
  )
  is_cut_at(u, skipped)
  prove v[skipped] == input by { unfold before_first(:front, v, input) 3 }
  is_cut_at(v, skipped)
  absorption.same_before_first(:back, u, v, input)
  are_one_word(u[skipped + 1..], v[skipped + 1..])
  prove u == start + [input] + u[skipped + 1..] and v == start + [input] + v[skipped + 1..]
}

proof fn is_cut_at(word: [Int], at: Int) {
  require has_inputs_once(word), 0 <= at < word.size, word[at] != symbols.identity

  spec (before, input, after) = (word[..at], word[at], word[at + 1..])
  claim before_first(:front, word, input) == before and before_first(:back, word, input) == after
  claim has_inputs_once(after)

  prove not symbols.without_identity(before).has(input)
    and not symbols.without_identity(after).has(input)
  absorption.before_first_of_both(:front, before, [input] + after, input)
  absorption.before_first_of_both(:back, after, before + [input], input)
}
