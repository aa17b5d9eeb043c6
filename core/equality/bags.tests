import ./model

test "one pair is compared as in the model" (picks: List<(u8, u8)>, idempotent: Bool) {
  terms = model.picked_terms(2, picks)
  laws = Laws { associative: true, commutative: true, idempotent }
  forms = model.all_ids(terms).map(id => model.normal_form(terms, id, laws))
  for a in 0..forms.size {
    for b in 0..a {
      expect are_equal(terms, a, b, idempotent) == (forms[a] == forms[b])
    }
  }
}
