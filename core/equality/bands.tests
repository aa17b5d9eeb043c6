import ./model

fn expect_as_model(terms: Terms) {
  ids = model.all_ids(terms)
  model.expect_classes(terms, band_laws, classes(terms, ids))
  forms = ids.map(id => model.normal_form(terms, id, band_laws))
  for a in ids {
    for b in 0..a { expect are_equal(terms, a, b) == (forms[a] == forms[b]) }
  }
}

test "all small words are told apart as in the model" { expect_as_model(model.all_terms(2, 3)) }

test "larger words are told apart as in the model" (picks: List<(u8, u8)>) {
  expect_as_model(model.picked_terms(3, picks))
}

// These sizes are published, as sequence A030449 in the OEIS.
test "there are 1, 6 and 159 different words on one, two and three symbols" {
  (symbol_count, expected) = each((1, 1), (2, 6), (3, 159))
  var forms = Forms {}
  var found = Set.of(List.filled_by(symbol_count, symbol => forms.leaf(symbol))), next = 0
  while next < found.size {
    for symbol in 0..symbol_count {
      found.add(forms.product(found.key_at(next), forms.leaf(symbol)))
    }

    next += 1
  }

  expect found.size == expected
}

fn spelled(edit terms: Terms, word: Str) -> Id {
  var id = Int(word[0])
  for letter in word.bytes[1..] { id = terms.add(:combined(id, Int(letter))) }
  id
}

fn words_are_equal(a: Str, b: Str) -> Bool {
  require not a.is_empty(), not b.is_empty()

  var terms = model.picked_terms(256, [])
  (first, second) = (spelled(edit terms, a), spelled(edit terms, b))
  are_equal(terms, first, second)
}

expect words_are_equal("abcbabc", "abc")
expect words_are_equal("abcacabc", "abc")
expect words_are_equal("cdadab", "cdab")
expect words_are_equal("abacacab", "abacab")
expect not words_are_equal("aba", "ab")

// The symbols first appear in the same order from both sides.
expect not words_are_equal("abcacbc", "abc")
expect not words_are_equal("abaca", "abca")

// Each has x0, x1 and x2 in order, with up to two identities at each of the four places around
// them.
test "words that take each input once are told apart by where the identity is" {
  var terms = model.picked_terms(3, [])
  roots = List.filled_by(81, pattern => {
    var id: Id? = none
    for input in 0..4 {
      identities = List.filled(pattern / 3.pow(input) % 3, 3)
      for leaf in identities + if input < 3 { [input] } else { [] } {
        id = if id is some(start) { terms.add(:combined(start, leaf)) } else { leaf }
      }
    }

    id else panic("it has three inputs")
  })

  forms = roots.map(id => model.normal_form(terms, id, band_laws))
  for a in 0..roots.size {
    for b in 0..a {
      expect are_equal(terms, roots[a], roots[b]) == (forms[a] == forms[b])
    }

    // Comparing them together leaves none in doubt.
    verdicts = try compare(terms, roots.map(root => (roots[a], root)))
    expect verdicts == forms.map(form => some(form == forms[a]))
  }
}
