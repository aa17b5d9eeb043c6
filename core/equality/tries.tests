import ../laws { Laws }
import ./model

fn expect_as_model(terms: Terms, idempotent: Bool) {
  laws = Laws { associative: true, commutative: true, idempotent }
  model.expect_classes(
    terms,
    laws,
    classes(terms, model.all_ids(terms), idempotent) else panic("small tries fit"),
  )
}

test "all small tries are told apart as in the model" {
  expect_as_model(model.all_terms(4, 4), each(false, true))
}

test "larger tries are told apart as in the model" (picks: List<(u8, u8)>, idempotent: Bool) {
  expect_as_model(model.picked_terms(each(2, 9), picks), idempotent)
}

test "a trie is the same in whatever order it's filled" (inputs: List<u8>, idempotent: Bool) {
  var terms = model.picked_terms(256, [])
  var forward = 256, sorted = 256
  for input in inputs { forward = terms.add(:combined(forward, input)) }
  for input in inputs.sorted() { sorted = terms.add(:combined(input, sorted)) }
  found = try classes(terms, [forward, sorted], idempotent)
  expect found[0] == found[1]
}

test "each term's different inputs are counted" (picks: List<(u8, u8)>) {
  terms = model.picked_terms(6, picks)
  for id, set in try symbol_sets(terms, model.all_ids(terms)) {
    inputs = model.written_out(terms, id).filter(letter => letter != "e")
    expect set.input_count == Set.of(inputs).size
  }
}

test "counts that differ by 2^64 are told apart" {
  var terms = model.picked_terms(1, [])
  doubled = model.doubled(edit terms, 0, 64)
  roots = [0, terms.add(:combined(doubled, 0)), terms.add(:combined(0, doubled))]
  found = try classes(terms, roots, is_idempotent: false)
  expect found[0] != found[1] and found[1] == found[2]
}

test "it gives up on tries that share nothing" {
  var terms = model.picked_terms(1000, []), sum = 0, sum_of_sums = 0
  for input in 1..1000 {
    sum = terms.add(:combined(sum, input))
    sum_of_sums = terms.add(:combined(sum_of_sums, sum))
  }

  expect classes(terms, [sum], is_idempotent: false) is not none
  expect classes(terms, [sum_of_sums], is_idempotent: false) is none
}
