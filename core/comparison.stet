// Compares what a routine did at one size with what was intended.
part proofs/comparison

import ./context { Circuit }
import ./difference { Difference }
import ./equality/outputs
import ./equality/rewriting { all_equal, are_required, equal }
import ./expressions { Expression }
import ./finding { Finding }
import ./laws { Laws }
import ./recording { Cost, Recording }
import ./wording

// What was established at one size.
pub data Outcome {
  size: Size,
  cost: Cost,
  output_count: Size,
  intended_output_count: Size,

  // Of the outputs that both routines have, how many differ under the declared laws.
  wrong_count: Size,

  // The smallest sets of laws under which the routine is right, whatever was declared. Any one of
  // them is enough. The list is empty if no laws would do, and is [Laws {}] if none are needed.
  required_laws: List<Laws>,
}

pub fn Outcome.passed(self) -> Bool {
  @output_count == @intended_output_count and @wrong_count == 0
}

// Whether an outcome's verdict and required laws are the true ones for these outputs.
pub spec fn Outcome.judges(
  self,
  declared: Laws,
  found: [Expression],
  intended: [Expression],
) -> Bool {
  @output_count == found.size
    and @intended_output_count == intended.size
    and @wrong_count == wrong_among(declared, found, intended).size
    and @passed() == all_equal(declared, found, intended)
    and are_required(@required_laws, found, intended)
}

spec fn wrong_among(declared: Laws, found: [Expression], intended: [Expression]) -> [Int] {
  range_list(0, min(found.size, intended.size))
    .filter(at => is_wrong(declared, found, intended, at))
}

spec fn is_wrong(declared: Laws, found: [Expression], intended: [Expression], at: Int) -> Bool {
  found.get(at) is some(a) and intended.get(at) is some(b) and not equal(declared, a, b)
}

pub type Comparison {
  pub readonly found: Recording,
  pub readonly intended: Recording,
  pub readonly declared: Laws,
  pub readonly outcome: Outcome,
  pub readonly wrong_outputs: List<Size>,
}
  claim @outcome.judges(@declared, @found.expressions(), @intended.expressions())
  claim @outcome.passed()
    == (@found.output_count() == @intended.output_count() and @wrong_outputs.is_empty())
  claim @outcome.size == @found.size and @outcome.cost == @found.cost
  claim @wrong_outputs == wrong_among(@declared, @found.expressions(), @intended.expressions())

pub Comparison is Shown {
  fn text(self) -> Text { wording.of_comparison(self) }
}

pub fn new(take found: Recording, take intended: Recording, declared: Laws) -> Comparison {
  claim identical(result.found, old found) and identical(result.intended, old intended)
  claim result.declared == declared

  shared: List<Size> =
    List.filled_by(min(found.output_count(), intended.output_count()), output => output)
  (made, wanted) = (found.circuit, intended.circuit)
  sufficient = if found.output_count() == intended.output_count() {
    outputs.sufficient_laws(made, wanted, shared)
  } else {
    List<Laws>()
  }

  // If fewer laws are enough, comparing under all of the declared ones could take far longer.
  wrong_outputs = if sufficient.has(declared) {
    List<Size>()
  } else {
    outputs.unequal(made, wanted, shared, declared)
  }

  proof are_the_wrong_ones(made, wanted, declared, shared, wrong_outputs)
  proof cover_all(made, wanted, shared)
  proof rewriting.more_laws_keep_all_equal(found.expressions(), intended.expressions())
  required_laws = laws.minimal(sufficient)
  prove are_required(required_laws, found.expressions(), intended.expressions())
  outcome = Outcome {
    size: found.size,
    cost: found.cost,
    output_count: found.output_count(),
    intended_output_count: intended.output_count(),
    wrong_count: wrong_outputs.size,
    required_laws,
  }

  Comparison { found, intended, declared, outcome, wrong_outputs }
}

// Puts a comparison together again from its own parts, without comparing anything.
pub fn restored(
  take found: Recording,
  take intended: Recording,
  declared: Laws,
  outcome: Outcome,
  take wrong_outputs: List<Size>,
  original: ProofOnly<Comparison>,
) -> Comparison {
  proved require identical(found, original.found) and identical(intended, original.intended)
  proved require declared == original.declared and outcome == original.outcome
  proved require wrong_outputs == original.wrong_outputs

  claim identical(result, original)

  Comparison { found, intended, declared, outcome, wrong_outputs }
}

// Says which inputs an output lacks, repeats or reorders. It can be asked about an output that
// passed, to see what the laws excused. Each call takes several passes over both recordings.
pub fn Comparison.difference(self, output: Size) -> Difference {
  require output < @found.output_count(), output < @intended.output_count()

  claim result.explains(@found, @intended, output)

  difference.of(@found, @intended, output)
}

// Says at which step an output went wrong. An output that passed has no finding, and nor does one
// that no step made. Each call takes a few passes over both recordings.
pub fn Comparison.finding(self, output: Size) -> Finding? {
  require output < @found.output_count(), output < @intended.output_count()

  claim if is_wrong(@declared, @found.expressions(), @intended.expressions(), output) {
    finding.is_finding_of(result, @found, @intended, output, @declared)
  } else {
    result is none
  }

  proof is_among_the_wrong(@declared, @found.expressions(), @intended.expressions(), output)
  if not @wrong_outputs.has(output) { return none }
  finding.of(@found, @intended, output, @declared)
}
