part of comparison

spec fn are_shared(found: Circuit, intended: Circuit, shared: [Size]) -> Bool {
  shared.size == min(found.outputs.size, intended.outputs.size)
    and every at, output in shared { output == at }
}

proof fn are_the_wrong_ones(
  found: Circuit,
  intended: Circuit,
  declared: Laws,
  shared: [Size],
  wrong: [Size],
) {
  spec expected = shared.filter(output => not outputs.is_right(found, intended, declared, output))

  require are_shared(found, intended, shared), is_permutation(wrong, expected), wrong.is_sorted()

  spec (made, wanted) = (found.expressions(), intended.expressions())
  claim wrong == wrong_among(declared, made, wanted)
  claim all_equal(declared, made, wanted) == (made.size == wanted.size and wrong.is_empty())

  prove wrong == expected by { permutation_sorted(wrong, expected, (a, b) => a < b) }
  are_wrong_so_far(found, intended, declared, shared)
}

proof fn cover_all(found: Circuit, intended: Circuit, shared: [Size]) {
  require are_shared(found, intended, shared)

  claim every candidate: Laws {
    all_equal(candidate, found.expressions(), intended.expressions())
      == (found.outputs.size == intended.outputs.size
        and outputs.are_right(found, intended, candidate, shared))
  }
}

proof fn are_wrong_so_far(found: Circuit, intended: Circuit, declared: Laws, first: [Size]) {
  require every at, output in first { output == at }
  decreases first.size

  spec (made, wanted) = (found.expressions(), intended.expressions())

  require first.size <= min(made.size, wanted.size)

  claim first.filter(output => not outputs.is_right(found, intended, declared, output))
    == range_list(0, first.size).filter(at => is_wrong(declared, made, wanted, at))

  if first.last() is some(last) {
    are_wrong_so_far(found, intended, declared, first[..last])
    prove first == first[..last] + [last]
    prove range_list(0, first.size) == range_list(0, last) + [last]
  }
}

proof fn is_among_the_wrong(declared: Laws, found: [Expression], intended: [Expression], at: Int) {
  require 0 <= at < min(found.size, intended.size)

  claim wrong_among(declared, found, intended).has(at) == is_wrong(declared, found, intended, at)

  prove range_list(0, min(found.size, intended.size))[at] == at
}
