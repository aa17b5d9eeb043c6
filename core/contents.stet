// The bulk of a recording.
import ./context { Circuit }
import ./leaves

// A circuit, and what's worked out once for each of its terms.
pub type Contents {
  pub readonly circuit: Circuit,
  pub readonly depths: List<Size>,
  pub readonly is_blank: List<Bool>,
}
  claim leaves.marks_blanks(@circuit.terms, @is_blank)
  claim @depths.size == @circuit.terms.items.size
  claim every id, depth in @depths { depth == @circuit.terms.depth_of(id) }

pub fn Contents.new(take circuit: Circuit) -> Contents {
  claim result.circuit == old circuit

  Contents { depths: circuit.terms.depths(), is_blank: leaves.blanks(circuit.terms), circuit }
}
