// What one routine did at one size.
import ./context { Circuit }

// A routine's cost, if each combination takes one step.
pub data Cost {
  work: Size,  // How many combinations it made.
  unused_work: Size,  // How many of those reach no output.
  depth: Size,  // The longest chain of them, which is the time taken with unlimited processors.
}

pub type Recording {
  pub readonly size: Size,
  pub readonly cost: Cost,
  circuit: Circuit,
  depths: List<Size>,
}

pub fn new(size: Size, take circuit: Circuit) -> Recording {
  spec terms = (old circuit).terms

  claim result.cost.work == terms.items.count(term => term is :combined(_, _))
  claim every id in 0..terms.items.size { terms.depth_of(id) <= result.cost.depth }
  claim result.cost.depth == 0
    or any id in 0..terms.items.size { terms.depth_of(id) == result.cost.depth }

  depths = circuit.terms.depths()
  cost = Cost {
    work: circuit.terms.items.count(term => term is :combined(_, _)),
    unused_work: unused_work(circuit),
    depth: depths.max() else 0,
  }

  Recording { size, cost, circuit, depths }
}

fn unused_work(circuit: Circuit) -> Size {
  is_used = circuit.terms.reached_from(circuit.outputs)
  var unused = 0
  for id, term in circuit.terms.items {
    if term is :combined(_, _) and not is_used[id] { unused += 1 }
  }

  unused
}

pub fn Recording.output_count(self) -> Size { @circuit.outputs.size }

// The longest chain of combinations that an output waits for.
pub fn Recording.depth(self, output: Size) -> Size {
  require output < @output_count()

  @depths[@circuit.outputs[output]]
}

// Writes an output just as it was grouped, as in "(x0 * x1) * e". After `max_leaves` symbols, each
// operand that's left is written as "...".
pub fn Recording.expression(self, output: Size, max_leaves: Size = 16) -> Text {
  require output < @output_count()

  @circuit.terms.write(@circuit.outputs[output], max_leaves)
}
