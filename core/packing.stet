// Packs the report that `verify` fails with, and unpacks it again.
//
// A failed test prints nothing of a failure that has over two million values or 64 MiB in it, but a
// list of bytes counts as one value. So the parts that can be long are turned into bytes:
//
// - A PackedReport is a Report whose first failure is a PackedComparison.
// - That's a Comparison whose two recordings and list of wrong outputs are bytes.
// - A recording's bytes are those of a FlatRun, which has only what can't be worked out again.
//
// README.md says how many bytes each part may take.
import bytes
import ./comparison { Comparison, Outcome }
import ./context { Circuit }
import ./equality/pool { Pool }
import ./laws { Laws }
import ./recording { Recording }
import ./report { Report }
import ./stage_costs { Listing }
import ./stages { Stages }
import ./terms { Id, Terms }

pub type PackedReport {
  declared: Laws,
  outcomes: List<Outcome>,
  first_failure: PackedComparison?,
  stages: Listing,
  pub readonly original: ProofOnly<Report>,
}
  claim @declared == @original.declared and @outcomes == @original.outcomes
  claim @stages == @original.stages
  claim match @first_failure {
    some(failure) => identical(@original.first_failure, some(failure.original))
    none => @original.first_failure is none
  }

pub fn packed(results: Report) -> PackedReport {
  claim identical(result.original, results)

  PackedReport {
    declared: results.declared,
    outcomes: results.outcomes,
    first_failure: results.first_failure.map(packed_comparison),
    stages: results.stages,
    original: proof_only(results),
  }
}

pub fn PackedReport.unpacked(self) -> Report {
  claim identical(result, @original)

  first_failure = @first_failure.map(failure => failure.unpacked())
  report.restored(@declared, @outcomes, first_failure, @stages, @original)
}

type PackedComparison {
  found: List<u8>,
  intended: List<u8>,
  declared: Laws,
  outcome: Outcome,
  wrong_outputs: List<u8>,
  original: ProofOnly<Comparison>,
}
  claim holds(@found, @original.found) and holds(@intended, @original.intended)
  claim @declared == @original.declared and @outcome == @original.outcome
  claim bytes.spells(@wrong_outputs, @original.wrong_outputs)

fn packed_comparison(compared: Comparison) -> PackedComparison {
  claim identical(result.original, compared)

  PackedComparison {
    found: packed_run(compared.found),
    intended: packed_run(compared.intended),
    declared: compared.declared,
    outcome: compared.outcome,
    wrong_outputs: bytes.encode(compared.wrong_outputs),
    original: proof_only(compared),
  }
}

fn PackedComparison.unpacked(self) -> Comparison {
  claim identical(result, @original)

  comparison.restored(
    unpacked_run(@found, proof_only(@original.found)),
    unpacked_run(@intended, proof_only(@original.intended)),
    @declared,
    @outcome,
    bytes.try_decode<List<Size>>(@wrong_outputs) else panic("what was packed can be read back"),
    @original,
  )
}

spec fn holds(encoded: [u8], recorded: Recording) -> Bool {
  any flat: FlatRun { bytes.spells(encoded, flat) and is_flat_form(flat, recorded) }
}

fn packed_run(recorded: Recording) -> List<u8> {
  claim holds(result, recorded)

  bytes.encode(flattened(recorded))
}

fn unpacked_run(encoded: [u8], original: ProofOnly<Recording>) -> Recording {
  proved require holds(encoded, original)

  claim identical(result, original)

  flat = bytes.try_decode<FlatRun>(encoded) else panic("what was packed can be read back")
  (size, steps, outputs, named) = flat
  spec circuit = original.circuit
  recorded = recording.new(size, Circuit {
    terms: terms_from(size, steps, proof_only(circuit.terms)),
    outputs,
    stages: stages_from(named, proof_only(circuit.stages)),
  })

  proof recording.is_settled_by_its_circuit(recorded, original)
  recorded
}

// A run's size, steps, outputs and stages. These are tuples, since a line for Bytes would make a
// record a saved type, which a release has to record. A list of plain numbers takes four bytes for
// each.
type FlatRun = (Size, FlatSteps, List<Id>, FlatStages)

// The left operands, and the right ones. The terms before the steps follow from the size.
type FlatSteps = (List<Id>, List<Id>)

// Where each stage starts, the number of its name, and each different name.
type FlatStages = (List<Id>, List<Size>, List<Text>)

spec fn is_flat_form(flat: FlatRun, recorded: Recording) -> Bool {
  (size, steps, outputs, named) = flat
  circuit = recorded.circuit
  size == recorded.size
    and are_steps_of(steps, size, circuit.terms)
    and outputs == circuit.outputs
    and are_stages_of(named, circuit.stages)
}

spec fn are_steps_of(steps: FlatSteps, size: Size, terms: Terms) -> Bool {
  (lefts, rights) = steps
  terms.items.size == size + 1 + lefts.size
    and rights.size == lefts.size
    and every at, left in lefts { terms.items[size + 1 + at] == :combined(left, rights[at]) }
}

spec fn are_stages_of(named: FlatStages, stages: Stages) -> Bool {
  (starts, numbers, names) = named
  starts.size == stages.items.size
    and numbers.size == starts.size
    and every at, stage in stages.items {
      starts[at] == stage.start and names.get(numbers[at]) == stage.name
    }
}

fn flattened(recorded: Recording) -> FlatRun {
  claim is_flat_form(result, recorded)

  circuit = recorded.circuit
  (
    recorded.size,
    flat_steps(recorded.size, circuit.terms),
    circuit.outputs,
    flat_stages(circuit.stages),
  )
}

fn flat_steps(size: Size, terms: Terms) -> FlatSteps {
  proved require context.numbers_its_steps(terms, size)

  claim are_steps_of(result, size, terms)

  count = terms.items.size - size - 1
  (
    List.filled_by(count, at => terms.operands(size + 1 + at).0),
    List.filled_by(count, at => terms.operands(size + 1 + at).1),
  )
}

fn terms_from(size: Size, steps: FlatSteps, original: ProofOnly<Terms>) -> Terms {
  proved require context.numbers_its_steps(original, size) and are_steps_of(steps, size, original)

  claim result == original

  (lefts, rights) = steps
  var terms = context.first_terms(size)
  for at, left in lefts {
    invariant terms.items == original.items[..size + 1 + at]

    _ = terms.add(:combined(left, rights[at]))
  }

  terms
}

fn flat_stages(stages: Stages) -> FlatStages {
  claim are_stages_of(result, stages)

  var names = Pool<Text>.new(), numbers = List<Size>()
  for at, stage in stages.items {
    invariant numbers.size == at
    invariant every done, number in numbers { names.items().get(number) == stages.items[done].name }

    numbers.push(names.id_of(stage.name))
  }

  starts = stages.items.map(stage => stage.start)
  (starts, numbers, List.filled_by(names.size(), number => copy names.at(number)))
}

fn stages_from(named: FlatStages, original: ProofOnly<Stages>) -> Stages {
  proved require are_stages_of(named, original)

  claim result == original

  (starts, numbers, names) = named
  var stages = Stages()
  for at, start in starts { stages.begin(start, names[numbers[at]]) }
  stages
}
