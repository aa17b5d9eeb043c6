// The outcomes of one routine at several sizes.
import ./comparison { Comparison, Outcome }
import ./laws { Laws }
import ./stage_costs { Listing }
import ./wording

pub type Report {
  pub readonly declared: Laws,
  pub readonly outcomes: List<Outcome>,

  // The smallest size that failed is kept in full. For any other, call `compare`.
  pub readonly first_failure: Comparison?,

  // These are of the last size, whose cost is the one that's shown. Only what's shown is kept,
  // since a failed test prints nothing of a failure that has too many values.
  internal readonly stages: Listing,
}
  claim (@first_failure is none) == @outcomes.all(outcome => outcome.passed())
  claim if @first_failure is some(failure) {
    @outcomes.find_where(outcome => not outcome.passed()) is some(at)
      and @outcomes[at] == failure.outcome
  }

pub Report is Shown {
  fn text(self) -> Text { wording.of_report(self) }
}

// `empty`, `add` and `restored` aren't methods, so that the package's users can't call them.
pub fn empty(declared: Laws) -> Report {
  claim result.outcomes.is_empty() and result.declared == declared and result.first_failure is none

  Report { declared, outcomes: [], first_failure: none, stages: Listing {} }
}

pub fn add(edit results: Report, take compared: Comparison) {
  claim results.outcomes == old results.outcomes + [(old compared).outcome]
  claim results.declared == old results.declared
  claim identical(results.first_failure, old results.first_failure)
    or identical(results.first_failure, some(old compared))
  claim results.stages.is_of((old compared).found.circuit, results.first_failure is not none)

  has_failed = results.first_failure is not none or not compared.outcome.passed()
  results.stages = stage_costs.listing(compared.found, has_failed)
  results.outcomes.push(compared.outcome)
  if results.first_failure is none and not compared.outcome.passed() {
    results.first_failure = compared
  }
}

// Puts a report together again from its own parts.
pub fn restored(
  declared: Laws,
  outcomes: [Outcome],
  take first_failure: Comparison?,
  stages: Listing,
  original: ProofOnly<Report>,
) -> Report {
  proved require declared == original.declared and outcomes == original.outcomes
  proved require identical(first_failure, original.first_failure) and stages == original.stages

  claim identical(result, original)

  Report { declared, outcomes, first_failure, stages }
}

// Whether at least one size was run, and all that were run passed. It says nothing of other sizes.
pub fn Report.passed(self) -> Bool {
  claim result == (@outcomes.size > 0 and every outcome in @outcomes { outcome.passed() })

  not @outcomes.is_empty() and @first_failure is none
}

// Whether this very size was run, and passed.
pub fn Report.covers(self, size: Int) -> Bool {
  claim result == any outcome in @outcomes { outcome.size == size and outcome.passed() }

  @outcomes.any(outcome => outcome.size == size and outcome.passed())
}

// The smallest sets of laws under which the routine is right at every size that was run. Any one of
// them is enough. The list is empty if no laws would do, or if no size was run.
pub fn Report.required_laws(self) -> List<Laws> {
  claim every needed in result { @says_is_enough(needed) }
  claim every candidate: Laws {
    if @says_is_enough(candidate) {
      any needed in result { candidate.includes(needed) }
    }
  }

  claim every needed in result {
    every fewer: Laws {
      if needed.includes(fewer) and fewer != needed { not @says_is_enough(fewer) }
    }
  }

  sufficient = laws.all_sets().filter(candidate => @is_right_under(candidate))
  laws.minimal(sufficient)
}

// Whether some size was run, and these laws include a set that each size requires.
pub spec fn Report.says_is_enough(self, candidate: Laws) -> Bool {
  @outcomes.size > 0 and every outcome in @outcomes {
    any needed in outcome.required_laws { candidate.includes(needed) }
  }
}

fn Report.is_right_under(self, candidate: Laws) -> Bool {
  claim result == @says_is_enough(candidate)

  not @outcomes.is_empty()
    and @outcomes.all(outcome => outcome.required_laws.any(needed => candidate.includes(needed)))
}
