// What it means for a result to be true of a routine. Only claims use these.
part proofs/verdicts

import ./comparison { Comparison, Outcome }
import ./context { Context, Element }
import ./equality/rewriting { all_equal }
import ./laws { Laws }
import ./recording
import ./report { Report }

// Whether a comparison is between what these two routines return at its size, and has just the
// steps and stages of the one that's checked.
pub spec fn is_comparison_of<E>(
  compared: Comparison,
  intended: readonly fn(edit Context, [Element]) -> List<Element> fails E,
  routine: readonly fn(edit Context, [Element]) -> List<Element> fails E,
) -> Bool {
  opaque

  size = compared.outcome.size
  made = context.circuit_of(size, routine) catch _ { return false }
  wanted = context.outputs_of(size, intended) catch _ { return false }
  compared.found.circuit == made and compared.intended.expressions() == wanted
}

// Whether an outcome is the true one for what these two routines return at its size.
pub spec fn is_outcome_of<E>(
  outcome: Outcome,
  declared: Laws,
  intended: readonly fn(edit Context, [Element]) -> List<Element> fails E,
  routine: readonly fn(edit Context, [Element]) -> List<Element> fails E,
) -> Bool {
  opaque

  found = context.outputs_of(outcome.size, routine) catch _ { return false }
  wanted = context.outputs_of(outcome.size, intended) catch _ { return false }
  outcome.judges(declared, found, wanted)
}

// Whether an outcome has the cost of all that the routine combines at its size.
pub spec fn is_cost_of<E>(
  outcome: Outcome,
  routine: readonly fn(edit Context, [Element]) -> List<Element> fails E,
) -> Bool {
  opaque

  circuit = context.circuit_of(outcome.size, routine) catch _ { return false }
  recording.measures(outcome.cost, circuit)
}

// Whether a report has the stages of what the routine does at the last of its sizes.
pub spec fn has_stages_of<E>(
  results: Report,
  routine: readonly fn(edit Context, [Element]) -> List<Element> fails E,
) -> Bool {
  opaque

  last = results.outcomes.last() else return true
  circuit = context.circuit_of(last.size, routine) catch _ { return false }
  results.stages.is_of(circuit, results.first_failure is not none)
}

// Whether the laws make each of the routine's outputs equal to the intended one, at this size.
pub spec fn is_right_at<E>(
  size: Int,
  under: Laws,
  intended: readonly fn(edit Context, [Element]) -> List<Element> fails E,
  routine: readonly fn(edit Context, [Element]) -> List<Element> fails E,
) -> Bool {
  opaque

  count = Size.of(size) else return false
  found = context.outputs_of(count, routine) catch _ { return false }
  wanted = context.outputs_of(count, intended) catch _ { return false }
  all_equal(under, found, wanted)
}
