// Runs a generic fold, scan or routing routine on symbols, and compares its outputs with the
// intended expressions under the laws that the caller declares.

pub module

import ./core/comparison
import ./core/context
import ./core/difference
import ./core/expressions { grouped_from_left, grouped_from_right }
import ./core/finding
import ./core/laws
import ./core/packing
import ./core/recording
import ./core/report
import ./core/stage_costs
import ./core/verdicts { has_stages_of, is_comparison_of, is_cost_of, is_outcome_of, is_right_at }
import ./core/wording

pub type Context = context.Context
pub type Element = context.Element
pub type Laws = laws.Laws
pub type Cost = recording.Cost
pub type StageCost = stage_costs.StageCost
pub type Recording = recording.Recording
pub type Comparison = comparison.Comparison
pub type Outcome = comparison.Outcome
pub type Difference = difference.Difference
pub type Miscount = difference.Miscount
pub type Reordering = difference.Reordering
pub type Finding = finding.Finding
pub type Step = finding.Step
pub type Report = report.Report

// Only claims can use this.
pub type Expression = expressions.Expression

// Runs a routine once, on the symbols x0, x1 and so on, and returns what it did. If the routine
// fails, so does this.
pub fn record<E>(
  size: Size,
  routine: readonly fn(edit Context, [Element]) -> List<Element> fails E,
) -> Recording fails E {
  claim if succeeds {
    result.size == size and result.expressions() == context.outputs_of(size, routine)
  }

  claim if succeeds { result.is_run_of(routine) }

  recording.new(size, context.run(size, routine))
}

// Runs a routine at one size, and compares its outputs with those of `intended`. That's `fold`,
// `scan` or another of the routines below, or a plain one of your own.
pub fn compare<E>(
  size: Size,
  declared: Laws,
  intended: readonly fn(edit Context, [Element]) -> List<Element> fails E,
  routine: readonly fn(edit Context, [Element]) -> List<Element> fails E,
) -> Comparison fails E {
  claim if succeeds { result.outcome.size == size and result.declared == declared }
  claim if succeeds { is_outcome_of(result.outcome, declared, intended, routine) }
  claim if succeeds { is_comparison_of(result, intended, routine) }
  claim if succeeds { is_cost_of(result.outcome, routine) }
  claim if succeeds {
    result.intended.size == size and result.intended.is_run_of(intended)
  }

  comparison.new(record(size, routine), record(size, intended), declared)
}

// Runs `compare` at each of the sizes, and returns a report whether or not the routine is right.
pub fn examine<E>(
  sizes: [Int],
  declared: Laws,
  intended: readonly fn(edit Context, [Element]) -> List<Element> fails E,
  routine: readonly fn(edit Context, [Element]) -> List<Element> fails E,
) -> Report fails E {
  require sizes.all(size => size >= 0)

  claim if succeeds {
    every size in sizes {
      any outcome in result.outcomes { outcome.size == size }
    }
  }

  claim if succeeds {
    every outcome in result.outcomes { sizes.has(outcome.size) }
  }

  claim if succeeds {
    every size: Int {
      if result.covers(size) { sizes.has(size) }
    }
  }

  claim if succeeds { result.declared == declared }
  claim if succeeds {
    every outcome in result.outcomes { is_outcome_of(outcome, declared, intended, routine) }
  }

  claim if succeeds {
    every outcome in result.outcomes { is_cost_of(outcome, routine) }
  }

  claim if succeeds { has_stages_of(result, routine) }

  // Each size is listed once, smallest first, so the failure that's kept is the smallest.
  claim if succeeds {
    every at in 1..result.outcomes.size { result.outcomes[at - 1].size < result.outcomes[at].size }
  }

  claim if succeeds and result.first_failure is some(failure) {
    failure.declared == declared and is_comparison_of(failure, intended, routine)
  }

  // A size is covered exactly when it was given, and the routine is right there.
  claim if succeeds {
    every size: Int {
      result.covers(size) == (sizes.has(size) and is_right_at(size, declared, intended, routine))
    }
  }

  claim if succeeds {
    result.passed()
      == (sizes.size > 0 and every size in sizes { is_right_at(size, declared, intended, routine) })
  }

  // `required_laws` returns the smallest of these sets.
  claim if succeeds {
    every candidate: Laws {
      result.says_is_enough(candidate)
        == (sizes.size > 0
          and every size in sizes { is_right_at(size, candidate, intended, routine) })
    }
  }

  var rising = sizes.sorted()
  rising.dedup()
  var results = report.empty(declared)
  for at, size in rising {
    invariant results.outcomes.size == at
    invariant every done in 0..at { results.outcomes[done].size == rising[done] }
    invariant results.declared == declared
    invariant if results.first_failure is some(failure) {
      failure.declared == declared and is_comparison_of(failure, intended, routine)
    }

    invariant has_stages_of(results, routine)
    invariant every outcome in results.outcomes { is_cost_of(outcome, routine) }
    invariant every outcome in results.outcomes {
      is_outcome_of(outcome, declared, intended, routine)
    }

    report.add(edit results, compare(size, declared, intended, routine))
  }

  proof verdicts.has_each_size(results.outcomes, rising, sizes)
  proof verdicts.speaks_for(results, sizes, intended, routine)
  results
}

// A test that fails prints only the start of a failure's fields. So `words` comes first, and has
// the report's lines with what's wrong at the top.
pub type NotVerified { pub readonly words: Text, packed: packing.PackedReport }

// Unpacks the report, which takes a pass over the two runs at the smallest size that failed.
pub fn NotVerified.report(self) -> Report {
  claim identical(result, @packed.original)

  @packed.unpacked()
}

pub NotVerified is Shown {
  fn text(self) -> Text { "{@report()}" }
}

// Like `examine`, but fails unless the report is a pass. This is the one to call in a test.
pub fn verify<E>(
  sizes: [Int],
  declared: Laws,
  intended: readonly fn(edit Context, [Element]) -> List<Element> fails E,
  routine: readonly fn(edit Context, [Element]) -> List<Element> fails E,
) -> ignorable Report fails NotVerified | E {
  claim if succeeds {
    sizes.size > 0 and every size in sizes { result.covers(size) }
  }

  // It neither lets a wrong routine through, nor refuses a right one.
  spec is_right = sizes.size > 0
    and every size in sizes { is_right_at(size, declared, intended, routine) }
  claim if succeeds { is_right }
  claim if fails NotVerified(_) { not is_right }

  // Either way, the report is the one that `examine` makes, so all of its claims hold here too.
  claim if succeeds { is_report_of(result, sizes, declared, intended, routine) }
  claim if fails NotVerified(failure) {
    is_report_of(failure.packed.original, sizes, declared, intended, routine)
  }

  results = examine(sizes, declared, intended, routine)
  if not results.passed() {
    fail NotVerified { words: wording.for_failed_test(results), packed: packing.packed(results) }
  }

  results
}

// Whether this is the report that `examine` makes. If a routine fails, there's none to hold it to,
// and that failure may be a NotVerified of the routine's own.
spec fn is_report_of<E>(
  results: Report,
  sizes: [Int],
  declared: Laws,
  intended: readonly fn(edit Context, [Element]) -> List<Element> fails E,
  routine: readonly fn(edit Context, [Element]) -> List<Element> fails E,
) -> Bool {
  examined = examine(sizes, declared, intended, routine) catch _ { return true }
  identical(results, examined)
}

// The sizes from `first` to `last`, including both.
pub fn sizes_from(first: Size, last: Size) -> List<Int> {
  claim result == range_list(first, last + 1)

  List.filled_by(max(last - first + 1, 0), offset => first + offset)
}

// The sizes 1, 2, 4 and so on, up to and including `limit`.
pub fn powers_of_two(limit: Size) -> List<Int> {
  claim every exponent, size in result { size == 1 << exponent and size <= limit }
  claim 1 << result.size > limit

  List.filled_by(64 - u64(limit).leading_zeros(), exponent => 1 << exponent)
}

// One output, (x0 * x1) * x2 and so on. With no inputs, it's the identity.
pub fn fold(edit operation: Context, inputs: [Element]) -> List<Element> {
  spec operands = inputs.map(input => (old operation).expression_of(input))
  spec are_own = inputs.all(input => (old operation).has(input))

  claim operation.extends(old operation)
  claim result.size == 1
  claim if are_own {
    operation.has(result[0]) and operation.expression_of(result[0]) == grouped_from_left(operands)
  }

  [scan(edit operation, inputs).last() else operation.identity()]
}

// An output for each input: x0, x0 * x1, (x0 * x1) * x2 and so on.
pub fn scan(edit operation: Context, inputs: [Element]) -> List<Element> {
  spec operands = inputs.map(input => (old operation).expression_of(input))
  spec are_own = inputs.all(input => (old operation).has(input))

  claim operation.extends(old operation)
  claim result.size == inputs.size
  claim if are_own {
    every at, output in result {
      operation.has(output)
        and operation.expression_of(output) == grouped_from_left(operands[..=at])
    }
  }

  var outputs = copy inputs
  for at in 1..outputs.size {
    invariant operation.extends(old operation) and outputs.size == inputs.size
    invariant if are_own {
      every done in 0..min(at, outputs.size) {
        operation.has(outputs[done])
          and operation.expression_of(outputs[done]) == grouped_from_left(operands[..=done])
      }
    }

    outputs[at] = operation.combine(outputs[at - 1], outputs[at])
  }

  outputs
}

// An output for each input, which leaves that input out: e, x0, x0 * x1 and so on.
pub fn exclusive_scan(edit operation: Context, inputs: [Element]) -> List<Element> {
  spec operands = inputs.map(input => (old operation).expression_of(input))
  spec are_own = inputs.all(input => (old operation).has(input))

  claim operation.extends(old operation)
  claim result.size == inputs.size
  claim if are_own {
    every at, output in result {
      operation.has(output) and operation.expression_of(output) == grouped_from_left(operands[..at])
    }
  }

  if inputs.is_empty() { return [] }
  var outputs = scan(edit operation, inputs[..inputs.size - 1])
  outputs.insert(0, operation.identity())
  outputs
}

// A scan from the right. Of three inputs, it makes x0 * (x1 * x2), x1 * x2 and x2.
pub fn suffix_scan(edit operation: Context, inputs: [Element]) -> List<Element> {
  spec operands = inputs.map(input => (old operation).expression_of(input))
  spec are_own = inputs.all(input => (old operation).has(input))

  claim operation.extends(old operation)
  claim result.size == inputs.size
  claim if are_own {
    every at, output in result {
      operation.has(output)
        and operation.expression_of(output) == grouped_from_right(operands[at..])
    }
  }

  var outputs = copy inputs
  for at in reverse 1..outputs.size {
    invariant operation.extends(old operation) and outputs.size == inputs.size
    invariant if are_own {
      every done in max(at - 1, 0)..outputs.size {
        operation.has(outputs[done])
          and operation.expression_of(outputs[done]) == grouped_from_right(operands[done..])
      }
    }

    outputs[at - 1] = operation.combine(outputs[at - 1], outputs[at])
  }

  outputs
}

// Moves elements without combining them: each output is the input that `source` names for it.
pub fn route(inputs: [Element], output_count: Size, source: fn(Int) -> Int) -> List<Element> {
  claim result.size == output_count
  claim every at, output in result { inputs.get(source(at)) == output }

  List.filled_by(output_count, output => inputs[source(output)])
}
