// Compares what a routine did at one size with what was intended.
import ./difference { Difference }
import ./equality/outputs
import ./laws { Laws }
import ./recording { Cost, Recording }
import ./wording

// What was established at one size.
pub data Outcome {
  size: Size,
  cost: Cost,
  output_count: Size,
  intended_output_count: Size,

  // Of the outputs that both routines have, how many differ under the declared laws.
  wrong_count: Size,

  // The smallest sets of laws under which the routine is right, whatever was declared. Any one of
  // them is enough. The list is empty if no laws would do, and is [Laws {}] if none are needed.
  required_laws: List<Laws>,
}

pub fn Outcome.passed(self) -> Bool {
  @output_count == @intended_output_count and @wrong_count == 0
}

pub type Comparison {
  pub readonly found: Recording,
  pub readonly intended: Recording,
  pub readonly declared: Laws,
  pub readonly outcome: Outcome,
  pub readonly wrong_outputs: List<Size>,
}

pub Comparison is Shown {
  fn text(self) -> Text { wording.of_comparison(self) }
}

pub fn new(take found: Recording, take intended: Recording, declared: Laws) -> Comparison {
  claim result.outcome.size == (old found).size and result.outcome.cost == (old found).cost
  claim identical(result.found, old found) and identical(result.intended, old intended)
  claim result.declared == declared
  claim result.outcome.output_count == (old found).expressions().size
  claim result.outcome.intended_output_count == (old intended).expressions().size
  claim result.outcome.passed()
    == (result.found.output_count() == result.intended.output_count()
      and result.wrong_outputs.is_empty())

  shared: List<Size> =
    List.filled_by(min(found.output_count(), intended.output_count()), output => output)
  wrong_outputs = outputs.unequal(found.circuit, intended.circuit, shared, declared)
  required_laws = if found.output_count() == intended.output_count() {
    laws.minimal(outputs.sufficient_laws(found.circuit, intended.circuit, shared))
  } else {
    List<Laws>()
  }

  outcome = Outcome {
    size: found.size,
    cost: found.cost,
    output_count: found.output_count(),
    intended_output_count: intended.output_count(),
    wrong_count: wrong_outputs.size,
    required_laws,
  }

  Comparison { found, intended, declared, outcome, wrong_outputs }
}

// Says which inputs an output lacks, repeats or reorders. It can be asked about an output that
// passed, to see what the laws excused. Each call takes several passes over both recordings.
pub fn Comparison.difference(self, output: Size) -> Difference {
  require output < @found.output_count(), output < @intended.output_count()

  difference.of(@found, @intended, output)
}
