import ./model

fn expect_as_model(terms: Terms, laws: Laws) {
  var trees = Trees(laws)
  model.expect_classes(terms, laws, algebra.evaluate(edit trees, terms, model.all_ids(terms)))
}

test "all small trees are told apart as in the model" {
  laws = Laws {
    commutative: each(false, true),
    idempotent: each(false, true),
    identity: each(false, true),
  }

  expect_as_model(model.all_terms(3, 4), laws)
}

test "larger trees are told apart as in the model" (picks: List<(u8, u8)>, laws: Laws) {
  expect_as_model(model.picked_terms(2, picks), Laws { ..laws, associative: false })
}
