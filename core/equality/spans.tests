import ./model

fn associative_with(commutative: Bool, idempotent: Bool) -> Laws {
  Laws { associative: true, commutative, idempotent }
}

fn spans_of(terms: Terms, laws: Laws) -> List<Span> {
  var spans = Spans { laws }
  algebra.evaluate(edit spans, terms, model.all_ids(terms))
}

fn expect_as_model(terms: Terms, laws: Laws) {
  forms = model.all_ids(terms).map(id => model.normal_form(terms, id, laws))
  spans = spans_of(terms, laws)
  for a in 0..spans.size {
    for b in 0..a {
      if are_equal(spans[a], spans[b], laws) is some(answer) {
        expect answer == (forms[a] == forms[b])
      }
    }
  }
}

test "no answer about small terms is wrong" {
  expect_as_model(model.all_terms(2, 4), associative_with(each(false, true), each(false, true)))
}

test "no answer about larger terms is wrong" (picks: List<(u8, u8)>, laws: Laws) {
  expect_as_model(model.picked_terms(4, picks), Laws { ..laws, associative: true, identity: false })
}

test "a word that never skips forward equals the range" (steps_back: List<u8>) {
  var terms = model.picked_terms(6, []), word = 0, at = 0
  for step in steps_back.first_items(12) {
    at = if step % 3 == 0 { Int(step) % (at + 1) } else { min(at + 1, 5) }
    word = terms.add(:combined(word, at))
  }

  for input in at + 1..6 { word = terms.add(:combined(word, input)) }
  var range = 0
  for input in 1..6 { range = terms.add(:combined(range, input)) }

  laws = associative_with(commutative: false, idempotent: true)
  spans = spans_of(terms, laws)
  expect are_equal(spans[word], spans[range], laws) == true
  expect model.normal_form(terms, word, laws) == model.normal_form(terms, range, laws)
}
