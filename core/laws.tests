expect "{Laws {}}" == "no laws"
expect "{Laws { associative: true, identity: true }}" == "associative + identity"
expect "{Laws { commutative: true, idempotent: true }}" == "commutative + idempotent"

test "every set of laws is listed once, after its subsets" {
  sets = all_sets()
  expect sets.size == 16
  for at, laws in sets { expect not sets[..at].any(earlier => earlier.includes(laws)) }
}

test "sets that don't include each other are both minimal" {
  regroup = Laws { associative: true }
  reorder = Laws { commutative: true }
  both = Laws { associative: true, commutative: true }
  expect minimal([both, regroup, reorder]) == [regroup, reorder]
  expect minimal(all_sets()) == [Laws {}]
  expect minimal([]).is_empty()
}
