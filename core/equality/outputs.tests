import ./model

fn expect_as_model(terms: Terms, pairs: [(Id, Id)]) {
  found = Circuit { terms, outputs: pairs.map(pair => pair.0) }
  intended = Circuit { terms, outputs: pairs.map(pair => pair.1) }
  outputs: List<Size> = List.filled_by(pairs.size, at => at)
  var sufficient = List<Laws>()
  for declared in laws.all_sets() {
    forms = model.all_ids(terms).map(id => model.normal_form(terms, id, declared))
    expected = outputs.filter(at => forms[pairs[at].0] != forms[pairs[at].1])
    expect unequal(found, intended, outputs, declared) == expected
    if expected.is_empty() { sufficient.push(declared) }
  }

  expect sufficient_laws(found, intended, outputs) == sufficient
}

fn all_pairs(terms: Terms) -> List<(Id, Id)> {
  model.all_ids(terms).flat_map(a => List.filled_by(a + 1, b => (a, b)))
}

test "all pairs of small terms are judged as in the model, under all 16 sets of laws" {
  terms = model.all_terms(3, 3)
  expect_as_model(terms, all_pairs(terms))
}

test "larger terms are judged as in the model" (picks: List<(u8, u8)>) {
  terms = model.picked_terms(3, picks)
  expect_as_model(terms, all_pairs(terms))
}

// Terms that have the same inputs are equal under some laws, so these test the search for those.
test "the sufficient laws are the model's" (picks: List<(u8, u8)>, chosen: List<u8>) {
  terms = model.picked_terms(2, picks)
  every_law = Laws { associative: true, commutative: true, idempotent: true, identity: true }
  forms = model.all_ids(terms).map(id => model.normal_form(terms, id, every_law))
  alike = all_pairs(terms).filter(pair => forms[pair.0] == forms[pair.1])
  expect_as_model(
    terms,
    chosen.first_items(3).map(at => alike[alike.size - 1 - Int(at) % alike.size]),
  )
}
