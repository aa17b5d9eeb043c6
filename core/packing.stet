// Turns a recording into bytes and back.
//
// A failed test prints nothing of a failure that has over two million values in it, and a run of a
// million inputs has far more. A list of bytes counts as one.
import bytes
import ./context { Circuit }
import ./recording { Recording }
import ./terms { Id, Term, Terms }

pub spec fn holds(encoded: [u8], recorded: Recording) -> Bool {
  any flat: Flat { bytes.spells(encoded, flat) and is_flat_form(flat, recorded) }
}

pub fn packed(recorded: Recording) -> List<u8> {
  claim holds(result, recorded)

  bytes.encode(flattened(recorded))
}

pub fn unpacked(encoded: [u8], original: ProofOnly<Recording>) -> Recording {
  proved require holds(encoded, original)

  claim identical(result, original)

  flat = bytes.try_decode<Flat>(encoded) else panic("what was packed can be read back")
  recorded = recording.new(flat.0, restored(flat, original))
  proof recording.is_settled_by_its_circuit(recorded, original)
  recorded
}

// A run's size, terms, outputs and stages. A line for Bytes on those types would make them saved
// types, which a release has to record.
type Flat = (Size, List<(Int, Int)>, List<Id>, List<(Id, Text)>)

spec fn is_flat_form(flat: Flat, recorded: Recording) -> Bool {
  circuit = recorded.contents.circuit
  flat.0 == recorded.size
    and flat.1 == circuit.terms.items.map(as_pair)
    and flat.2 == circuit.outputs
    and flat.3 == circuit.stages.items.map(stage => (stage.start, stage.name))
}

fn flattened(recorded: Recording) -> Flat {
  claim is_flat_form(result, recorded)

  circuit = recorded.contents.circuit
  named = circuit.stages.items.map(stage => (stage.start, stage.name))
  (recorded.size, circuit.terms.items.map(as_pair), circuit.outputs, named)
}

fn restored(flat: Flat, original: ProofOnly<Recording>) -> Circuit {
  proved require is_flat_form(flat, original)

  claim result == original.contents.circuit

  var circuit = Circuit { terms: Terms(), outputs: flat.2 }
  for pair in flat.1 { _ = circuit.terms.add(as_term(pair)) }
  for (start, name) in flat.3 { circuit.stages.begin(start, name) }
  circuit
}

fn as_pair(term: Term) -> (Int, Int) {
  match term {
    :identity => (-1, -1)
    :input(input) => (-1, input)
    :combined(left, right) => (left, right)
  }
}

fn as_term(pair: (Int, Int)) -> Term {
  match pair {
    (-1, -1) => :identity
    (-1, input) => :input(input)
    (left, right) => :combined(left, right)
  }
}
