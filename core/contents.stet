// The bulk of a recording, and the two ways to keep it.
//
// A failed test prints nothing of a failure that has over two million values in it, and a run of a
// million inputs has far more. A list of bytes counts as one, so a large run is packed into that.
import bytes
import ./context { Circuit }
import ./leaves
import ./terms { Id, Term, Terms }

// A failure has two recordings, and some room is left for the rest of it.
const max_printed_values = 900_000

// A circuit, and what's worked out once for each of its terms.
pub type Contents {
  pub readonly circuit: Circuit,
  pub readonly depths: List<Size>,
  pub readonly is_blank: List<Bool>,
}
  claim leaves.marks_blanks(@circuit.terms, @is_blank)
  claim @depths.size == @circuit.terms.items.size
  claim every id, depth in @depths { depth == @circuit.terms.depth_of(id) }

pub fn Contents.new(take circuit: Circuit) -> Contents {
  claim result.circuit == old circuit

  Contents { depths: circuit.terms.depths(), is_blank: leaves.blanks(circuit.terms), circuit }
}

// At most how many values these add to a failure. An output may also be listed as wrong.
fn Contents.value_count(self) -> Int {
  5 * @circuit.terms.items.size + 2 * @circuit.outputs.size + 3 * @circuit.stages.items.size
}

pub type Storage = open(Frozen<Contents>) | packed(List<u8>)

pub spec fn Storage.holds(self, circuit: Circuit) -> Bool {
  match self {
    :open(contents) => contents.circuit == circuit
    :packed(encoded) => any flat: Flat {
      bytes.spells(encoded, flat) and is_flat_form(flat, circuit)
    }
  }
}

// This takes a pass over the whole run if it was packed, and no time otherwise.
pub fn Storage.contents(self, circuit: ProofOnly<Circuit>) -> Frozen<Contents> {
  proved require @holds(circuit)

  claim result.circuit == circuit

  match self {
    :open(contents) => contents
    :packed(encoded) => {
      flat = bytes.try_decode<Flat>(encoded) else panic("what was packed can be read back")
      Frozen.of(Contents(restored(flat, circuit)))
    }
  }
}

pub type Purpose = reading | failing

pub fn storage_for(contents: Frozen<Contents>, purpose: Purpose) -> Storage {
  claim result.holds(contents.circuit)

  if purpose is :reading or contents.value_count() <= max_printed_values { return :open(contents) }
  :packed(bytes.encode(flattened(contents.circuit)))
}

// A circuit's terms, outputs and stages. A line for Bytes on those types would make them saved
// types, which a release has to record.
type Flat = (List<(Int, Int)>, List<Id>, List<(Id, Text)>)

spec fn is_flat_form(flat: Flat, circuit: Circuit) -> Bool {
  flat.0 == circuit.terms.items.map(as_pair)
    and flat.1 == circuit.outputs
    and flat.2 == circuit.stages.items.map(stage => (stage.start, stage.name))
}

fn flattened(circuit: Circuit) -> Flat {
  claim is_flat_form(result, circuit)

  named = circuit.stages.items.map(stage => (stage.start, stage.name))
  (circuit.terms.items.map(as_pair), circuit.outputs, named)
}

fn restored(flat: Flat, original: ProofOnly<Circuit>) -> Circuit {
  proved require is_flat_form(flat, original)

  claim result == original

  var circuit = Circuit { terms: Terms(), outputs: flat.1 }
  for pair in flat.0 { _ = circuit.terms.add(as_term(pair)) }
  for (start, name) in flat.2 { circuit.stages.begin(start, name) }
  circuit
}

fn as_pair(term: Term) -> (Int, Int) {
  match term {
    :identity => (-1, -1)
    :input(input) => (-1, input)
    :combined(left, right) => (left, right)
  }
}

fn as_term(pair: (Int, Int)) -> Term {
  match pair {
    (-1, -1) => :identity
    (-1, input) => :input(input)
    (left, right) => :combined(left, right)
  }
}
