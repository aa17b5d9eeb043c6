import ./model

fn of_all(terms: Terms) -> List<Power> {
  find(terms, model.all_ids(terms), fingerprints.of_each(terms))
}

fn expect_same_words(terms: Terms, stand_ins: [Power]) {
  for id, power in stand_ins {
    copies = List.filled(power.copies, model.written_out(terms, power.base))
    expect copies.flat_map(word => word) == model.written_out(terms, id)
  }
}

test "small terms share a stand-in just when they spell the same word" (picks: List<(u8, u8)>) {
  terms = model.picked_terms(each(1, 3), picks)
  words = model.all_ids(terms).map(id => model.written_out(terms, id))
  found = of_all(terms)
  expect_same_words(terms, found)
  expect found.map(power => found.find(power)) == words.map(word => words.find(word))
}

test "misleading fingerprints give no wrong stand-in" (picks: List<(u8, u8)>) {
  terms = model.picked_terms(1, picks)
  prints = List.filled(terms.items.size, Fingerprint { value: 0, scale: 0 })
  last = terms.items.size - 1
  for roots in [model.all_ids(terms), [last, last - 1]] {
    expect_same_words(terms, find(terms, roots, prints))
  }
}

test "totals that double at each input are matched an update at a time" {
  var terms = model.picked_terms(300, []), plain = 0, regrouped = 0
  for input in 1..300 {
    plain = terms.add(:combined(terms.add(:combined(plain, plain)), input))
    regrouped = terms.add(:combined(regrouped, terms.add(:combined(regrouped, input))))
  }

  found = of_all(terms)
  expect found[regrouped] == found[plain]
}

test "it gives up on long words whose parts never line up" {
  var terms = model.picked_terms(2, [])
  abs = model.doubled(edit terms, terms.add(:combined(0, 1)), 300)
  bas = model.doubled(edit terms, terms.add(:combined(1, 0)), 300)
  (a, b) = (terms.add(:combined(abs, 0)), terms.add(:combined(0, bas)))
  found = of_all(terms)
  expect found[a] != found[b]
}
