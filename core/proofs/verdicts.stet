part of verdicts

pub proof fn has_each_size(outcomes: [Outcome], rising: [Int], sizes: [Int]) {
  require outcomes.size == rising.size, every at, size in rising { outcomes[at].size == size }
  require rising.all(size => sizes.has(size)), sizes.all(size => rising.has(size))

  claim every outcome in outcomes { sizes.has(outcome.size) }
  claim every size in sizes {
    any outcome in outcomes { outcome.size == size }
  }
}

// What a report says of the routine, given that each of its outcomes is the true one.
pub proof fn speaks_for<E>(
  results: Report,
  sizes: [Int],
  intended: readonly fn(edit Context, [Element]) -> List<Element> fails E,
  routine: readonly fn(edit Context, [Element]) -> List<Element> fails E,
) {
  spec declared = results.declared

  require every outcome in results.outcomes {
    sizes.has(outcome.size) and is_outcome_of(outcome, declared, intended, routine)
  }

  require every size in sizes {
    any outcome in results.outcomes { outcome.size == size }
  }

  claim every outcome in results.outcomes {
    outcome.passed() == is_right_at(outcome.size, declared, intended, routine)
  } by {
    tells_truth(outcome, declared, declared, intended, routine)
  }

  claim every size: Int {
    results.covers(size) == (sizes.has(size) and is_right_at(size, declared, intended, routine))
  }

  claim every candidate: Laws {
    results.says_is_enough(candidate)
      == (sizes.size > 0
        and every size in sizes { is_right_at(size, candidate, intended, routine) })
  }
}

proof fn tells_truth<E>(
  outcome: Outcome,
  declared: Laws,
  candidate: Laws,
  intended: readonly fn(edit Context, [Element]) -> List<Element> fails E,
  routine: readonly fn(edit Context, [Element]) -> List<Element> fails E,
) {
  require is_outcome_of(outcome, declared, intended, routine)

  claim is_right_at(outcome.size, declared, intended, routine) == outcome.passed()
  claim is_right_at(outcome.size, candidate, intended, routine)
    == any needed in outcome.required_laws { candidate.includes(needed) }
}
