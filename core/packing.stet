// Turns a recording into bytes and back.
//
// A failed test prints nothing of a failure that has over two million values or 64 MiB in it. A
// list of bytes counts as one value. README.md says how many bytes each part of a run may take.
import bytes
import ./context { Circuit }
import ./equality/pool { Pool }
import ./recording { Recording }
import ./stages { Stages }
import ./terms { Id, Terms }

pub spec fn holds(encoded: [u8], recorded: Recording) -> Bool {
  any flat: Flat { bytes.spells(encoded, flat) and is_flat_form(flat, recorded) }
}

pub fn packed(recorded: Recording) -> List<u8> {
  claim holds(result, recorded)

  bytes.encode(flattened(recorded))
}

pub fn unpacked(encoded: [u8], original: ProofOnly<Recording>) -> Recording {
  proved require holds(encoded, original)

  claim identical(result, original)

  flat = bytes.try_decode<Flat>(encoded) else panic("what was packed can be read back")
  (size, steps, outputs, named) = flat
  spec circuit = original.circuit
  recorded = recording.new(size, Circuit {
    terms: terms_from(size, steps, proof_only(circuit.terms)),
    outputs,
    stages: stages_from(named, proof_only(circuit.stages)),
  })

  proof recording.is_settled_by_its_circuit(recorded, original)
  recorded
}

// A run's size, steps, outputs and stages. A line for Bytes on their own types would make those
// saved types, which a release has to record. A list of plain numbers takes four bytes for each.
type Flat = (Size, FlatSteps, List<Id>, FlatStages)

// The left operands, and the right ones. The terms before the steps follow from the size.
type FlatSteps = (List<Id>, List<Id>)

// Where each stage starts, the number of its name, and each different name.
type FlatStages = (List<Id>, List<Size>, List<Text>)

spec fn is_flat_form(flat: Flat, recorded: Recording) -> Bool {
  circuit = recorded.circuit
  flat.0 == recorded.size
    and are_steps_of(flat.1, recorded.size, circuit.terms)
    and flat.2 == circuit.outputs
    and are_stages_of(flat.3, circuit.stages)
}

spec fn are_steps_of(steps: FlatSteps, size: Size, terms: Terms) -> Bool {
  (lefts, rights) = steps
  terms.items.size == size + 1 + lefts.size
    and rights.size == lefts.size
    and every at, left in lefts { terms.items[size + 1 + at] == :combined(left, rights[at]) }
}

spec fn are_stages_of(named: FlatStages, stages: Stages) -> Bool {
  (starts, numbers, names) = named
  starts.size == stages.items.size
    and numbers.size == starts.size
    and every at, stage in stages.items {
      starts[at] == stage.start and names.get(numbers[at]) == stage.name
    }
}

fn flattened(recorded: Recording) -> Flat {
  claim is_flat_form(result, recorded)

  circuit = recorded.circuit
  (
    recorded.size,
    flat_steps(recorded.size, circuit.terms),
    circuit.outputs,
    flat_stages(circuit.stages),
  )
}

fn flat_steps(size: Size, terms: Terms) -> FlatSteps {
  proved require context.numbers_its_steps(terms, size)

  claim are_steps_of(result, size, terms)

  count = terms.items.size - size - 1
  (
    List.filled_by(count, at => terms.operands(size + 1 + at).0),
    List.filled_by(count, at => terms.operands(size + 1 + at).1),
  )
}

fn terms_from(size: Size, steps: FlatSteps, original: ProofOnly<Terms>) -> Terms {
  proved require context.numbers_its_steps(original, size) and are_steps_of(steps, size, original)

  claim result == original

  (lefts, rights) = steps
  var terms = context.first_terms(size)
  for at, left in lefts {
    invariant terms.items == original.items[..size + 1 + at]

    _ = terms.add(:combined(left, rights[at]))
  }

  terms
}

fn flat_stages(stages: Stages) -> FlatStages {
  claim are_stages_of(result, stages)

  var names = Pool<Text>.new(), numbers = List<Size>()
  for at, stage in stages.items {
    invariant numbers.size == at
    invariant every done, number in numbers { names.items().get(number) == stages.items[done].name }

    numbers.push(names.id_of(stage.name))
  }

  starts = stages.items.map(stage => stage.start)
  (starts, numbers, List.filled_by(names.size(), number => copy names.at(number)))
}

fn stages_from(named: FlatStages, original: ProofOnly<Stages>) -> Stages {
  proved require are_stages_of(named, original)

  claim result == original

  (starts, numbers, names) = named
  var stages = Stages()
  for at, start in starts { stages.begin(start, names[numbers[at]]) }
  stages
}
