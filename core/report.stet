// The outcomes of one routine at several sizes.
import ./comparison { Comparison, Outcome }
import ./laws { Laws }
import ./wording

pub type Report {
  pub readonly declared: Laws,
  pub readonly outcomes: List<Outcome>,

  // The smallest size that failed is kept in full. For any other, call `compare`.
  pub readonly first_failure: Comparison?,
}
  claim (@first_failure is none) == @outcomes.all(outcome => outcome.passed())

pub Report is Shown {
  fn text(self) -> Text { wording.of_report(self) }
}

// Compares once at each size, from the smallest up, and carries on past sizes that fail.
pub fn gather<E>(sizes: [Int], declared: Laws, compare: fn(Size) -> Comparison fails E) -> Report
    fails E {
  require sizes.all(size => size >= 0)

  var rising = sizes.sorted()
  rising.dedup()
  var outcomes = List<Outcome>(), first_failure: Comparison? = none
  for size in rising {
    compared = compare(size)
    outcomes.push(compared.outcome)
    if first_failure is none and not compared.outcome.passed() { first_failure = compared }
  }

  Report { declared, outcomes, first_failure }
}

// Whether at least one size was run, and all that were run passed. It says nothing of other sizes.
pub fn Report.passed(self) -> Bool {
  claim result == (@outcomes.size > 0 and every outcome in @outcomes { outcome.passed() })

  not @outcomes.is_empty() and @first_failure is none
}

// Whether this very size was run, and passed.
pub fn Report.covers(self, size: Int) -> Bool {
  @outcomes.any(outcome => outcome.size == size and outcome.passed())
}

// The smallest sets of laws under which the routine is right at every size that was run. Any one of
// them is enough. The list is empty if no laws would do, or if no size was run.
pub fn Report.required_laws(self) -> List<Laws> {
  claim every needed in result { @is_right_under(needed) }
  claim every candidate: Laws {
    if @is_right_under(candidate) {
      any needed in result { candidate.includes(needed) }
    }
  }

  claim every needed in result {
    every fewer: Laws {
      if needed.includes(fewer) and fewer != needed { not @is_right_under(fewer) }
    }
  }

  laws.minimal(laws.all_sets().filter(candidate => @is_right_under(candidate)))
}

fn Report.is_right_under(self, candidate: Laws) -> Bool {
  not @outcomes.is_empty()
    and @outcomes.all(outcome => outcome.required_laws.any(needed => candidate.includes(needed)))
}
