import big { Nat }
import symcheck { Difference, Laws, Miscount, Reordering }
import ../demo/law_sets { like_sum }
import ./helpers/words { compare_words, spell }

fn difference(found: [Int], intended: [Int]) -> Difference {
  compare_words(5, Laws {}, found, intended).difference(0)
}

fn miscount(input: Int, found: u64, intended: u64) -> Miscount {
  Miscount { input, found: Nat.from_u64(found), intended: Nat.from_u64(intended) }
}

test "missing, repeated, unexpected and reordered inputs are told apart" {
  expect difference([3, 4, 0, 0, 0, 2], [0, 1, 2, 3]) == Difference {
    missing: [miscount(1, 0, 1)],
    repeated: [miscount(0, 3, 1)],
    unexpected: [miscount(4, 1, 0)],
    reordered: [Reordering { early: 3, late: 0 }],
    has_moved_repeats: false,
    required_laws: [],
  }
}

test "an input that's meant to appear twice is missing if it appears once" {
  expect difference([0, 1], [0, 1, 0]).missing == [miscount(0, 1, 2)]
}

test "repeats in other places are noticed" {
  found = difference([0, 1, 1, 0], [0, 1, 0, 1])
  expect found.has_moved_repeats and found.reordered.is_empty()
  expect found.required_laws.has(Laws { associative: true, commutative: true })
}

type Input = Int where 0 <= it < 5

test "something is reported exactly when the inputs differ" (a: List<Input>, b: List<Input>) {
  found: List<Int> = a.first_items(12).map(input => input)
  other: List<Int> = b.first_items(12).map(input => input)
  intended = each(other, found, found.sorted(), found.reversed())
  reported = difference(found, intended)
  for input in 0..5 {
    (has, wants) = (found.count(x => x == input), intended.count(x => x == input))
    entry = miscount(input, u64(has), u64(wants))
    expect reported.missing.has(entry) == (has < wants)
    expect reported.repeated.has(entry) == (has > wants > 0)
    expect reported.unexpected.has(entry) == (has > 0 and wants == 0)
  }

  for swap in reported.reordered {
    expect (try found.find(swap.early)) < (try found.find(swap.late))
    expect (try intended.find(swap.early)) > (try intended.find(swap.late))
  }

  miscounts = reported.missing + reported.repeated + reported.unexpected
  is_clean =
    miscounts.is_empty() and reported.reordered.is_empty() and not reported.has_moved_repeats
  expect is_clean == (found == intended)
}

test "an output that passed still has the difference that its laws excused" {
  compared = symcheck.compare(3, like_sum, symcheck.fold, (edit context, xs) => {
    spell(edit context, xs, [0, 2, 1])
  })

  expect compared.outcome.passed()
  expect compared.difference(0) == Difference {
    missing: [],
    repeated: [],
    unexpected: [],
    reordered: [Reordering { early: 2, late: 1 }],
    has_moved_repeats: false,
    required_laws: [like_sum],
  }
}
