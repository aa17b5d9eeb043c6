import ./model

test "a squeezed term has one identity for each run of them" (picks: List<(u8, u8)>) {
  terms = model.picked_terms(each(1, 3), picks)
  (own, pairs) = squeezed(terms, model.all_ids(terms).map(id => (id, id)))
  for id, (root, again) in pairs {
    var expected = List<Text>()
    for letter in model.written_out(terms, id) {
      if letter != "e" or expected.last() != "e" { expected.push(letter) }
    }

    expect model.written_out(own, root) == expected and again == root
  }
}

test "each term that has no input twice is recognized" (picks: List<(u8, u8)>) {
  terms = model.picked_terms(6, picks)
  for id in model.all_ids(terms) {
    inputs = model.written_out(terms, id).filter(letter => letter != "e")
    count = Set.of(inputs).size
    expect take_inputs_once(terms, [(id, id)], [count]) == [count == inputs.size]
  }
}

test "2^64 extra copies of an input aren't taken for none" {
  var terms = model.picked_terms(1, [])
  copies = model.doubled(edit terms, 0, 64)
  root = terms.add(:combined(copies, 0))
  expect take_inputs_once(terms, [(root, root), (0, root), (0, 0)], [1, 1, 1])
    == [false, false, true]
}
