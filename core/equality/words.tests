import ../laws { Laws }
import ./model

fn expect_as_model(terms: Terms) {
  model.expect_classes(terms, Laws { associative: true }, classes(terms, model.all_ids(terms)))
}

test "all small words are told apart as in the model" { expect_as_model(model.all_terms(1, 6)) }

test "larger words are told apart as in the model" (picks: List<(u8, u8)>) {
  expect_as_model(model.picked_terms(each(1, 3), picks))
}

test "one pair is compared as in the model" (picks: List<(u8, u8)>) {
  terms = model.picked_terms(1, picks)
  forms = model.all_ids(terms).map(id => model.normal_form(terms, id, Laws { associative: true }))
  for a in 0..forms.size {
    for b in 0..a { expect are_equal(terms, a, b) == (forms[a] == forms[b]) }
  }
}

type Input = Int where 0 <= it < 3

test "a word is the same however it's grouped" (word: List<Input>, cuts: List<u8>) {
  var terms = model.picked_terms(3, []), in_turn = 3, parts: List<Id> = [3]
  for input in word {
    in_turn = terms.add(:combined(in_turn, input))
    parts.push(input)
  }

  while parts.size > 1 {
    at = Int(cuts.get(parts.size) else 255) % (parts.size - 1)
    parts[at] = terms.add(:combined(parts[at], parts.remove(at + 1)))
  }

  found = classes(terms, [in_turn, parts[0]])
  expect found[0] == found[1]
}

test "(ab)^n a is a (ba)^n, and isn't (ba)^n a, for n = 2^300" {
  var terms = model.picked_terms(2, [])
  abs = model.doubled(edit terms, terms.add(:combined(0, 1)), 300)
  bas = model.doubled(edit terms, terms.add(:combined(1, 0)), 300)
  roots = [terms.add(:combined(abs, 0)), terms.add(:combined(0, bas)), terms.add(:combined(bas, 0))]
  found = classes(terms, roots)
  expect found[0] == found[1] and found[0] != found[2]
}

// With f(n + 1) = f(n) f(n - 1), the words f(n) f(n - 1) and f(n - 1) f(n) differ only in their
// last two letters, which are swapped.
test "Fibonacci words of 10^41 letters that differ in two are told apart" {
  var terms = model.picked_terms(2, []), shorter = 0, longer = 1
  for _ in 0..200 {
    (shorter, longer) = (longer, terms.add(:combined(longer, shorter)))
  }

  forward = terms.add(:combined(longer, shorter))
  backward = terms.add(:combined(shorter, longer))
  roots = [
    forward,
    backward,
    terms.add(:combined(forward, longer)),
    terms.add(:combined(longer, backward)),
  ]
  found = classes(terms, roots)
  expect found[0] != found[1] and found[2] == found[3]
}

// These two inputs differ by the modulus.
test "words with the same fingerprint are still told apart" {
  var terms = Terms()
  (a, b) = (terms.add(:input(0)), terms.add(:input(2_147_483_579)))
  (ab, ba) = (terms.add(:combined(a, b)), terms.add(:combined(b, a)))
  prints = fingerprints.of_each(terms)
  expect prints[a] == prints[b] and prints[ab] == prints[ba]
  expect compare(terms, [(a, b), (ab, ab), (ab, ba)]) == [false, true, false]
}
