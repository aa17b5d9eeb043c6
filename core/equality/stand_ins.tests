import ./model

fn of_all(terms: Terms) -> List<Id> {
  find(terms, model.all_ids(terms), fingerprints.of_each(terms))
}

test "a small term's stand-in is the first that spells its word" (picks: List<(u8, u8)>) {
  terms = model.picked_terms(each(1, 3), picks)
  words = model.all_ids(terms).map(id => model.word_of(terms, id))
  expect of_all(terms).map(id => some(Int(id))) == words.map(word => words.find(word))
}

test "misleading fingerprints give no wrong stand-in" (picks: List<(u8, u8)>) {
  terms = model.picked_terms(1, picks)
  prints = List.filled(terms.items.size, Fingerprint { value: 0, scale: 0 })
  last = terms.items.size - 1
  for roots in [model.all_ids(terms), [last, last - 1]] {
    for id, other in find(terms, roots, prints) {
      expect model.word_of(terms, other) == model.word_of(terms, id)
    }
  }
}

test "totals that double at each input are matched an update at a time" {
  var terms = model.picked_terms(300, []), plain = 0, regrouped = 0
  for input in 1..300 {
    plain = terms.add(:combined(terms.add(:combined(plain, plain)), input))
    regrouped = terms.add(:combined(regrouped, terms.add(:combined(regrouped, input))))
  }

  expect of_all(terms)[regrouped] == plain
}

test "it gives up on long words whose parts never line up" {
  var terms = model.picked_terms(1, []), copies = 0
  for _ in 0..300 { copies = terms.add(:combined(copies, copies)) }
  _ = terms.add(:combined(copies, 0))
  shifted = terms.add(:combined(0, copies))
  expect of_all(terms)[shifted] == shifted
}
