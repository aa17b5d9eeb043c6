// What one routine did at one size.
import big { Nat }
import ./context { Circuit, Context, Element }
import ./expressions { Expression, inputs_in }
import ./leaves
import ./stage_costs { StageCost }
import ./terms { Id }

const usual_max_leaves = 16

// A routine's cost, if each combination takes one step.
pub data Cost {
  work: Size,  // How many combinations it made.
  unused_work: Size,  // How many of those reach no output.
  depth: Size,  // The longest chain of them, which is the time taken with unlimited processors.
}

// Whether a cost is that of making all of a circuit's terms.
pub spec fn measures(cost: Cost, circuit: Circuit) -> Bool {
  terms = circuit.terms
  cost.work == terms.items.count(term => term is :combined(_, _))
    and cost.unused_work == range_list(0, terms.items.size).count(id => is_unused(circuit, id))
    and (every id in 0..terms.items.size { terms.depth_of(id) <= cost.depth })
    and (cost.depth == 0 or any id in 0..terms.items.size { terms.depth_of(id) == cost.depth })
}

pub spec fn is_unused(circuit: Circuit, id: Int) -> Bool {
  circuit.terms.items.get(id) is some(:combined(_, _))
    and not circuit.outputs.any(root => circuit.terms.is_part_of(id, root))
}

pub type Recording {
  pub readonly size: Size,
  pub readonly cost: Cost,

  // These may be large, so copies of a recording share them. The lists have an item for each term.
  internal readonly circuit: Frozen<Circuit>,
  internal readonly is_blank: Frozen<List<Bool>>,
  depths: Frozen<List<Size>>,
}
  claim measures(@cost, @circuit)
  claim leaves.marks_blanks(@circuit.terms, @is_blank)
  claim @depths.size == @circuit.terms.items.size
  claim every id, depth in @depths { depth == @circuit.terms.depth_of(id) }
  claim context.numbers_its_steps(@circuit.terms, @size)

pub fn new(size: Size, take circuit: Circuit) -> Recording {
  proved require context.numbers_its_steps(circuit.terms, size)

  claim result.size == size and result.circuit == old circuit

  (depths, is_blank) = (circuit.terms.depths(), leaves.blanks(circuit.terms))
  cost = Cost {
    work: circuit.terms.items.count(term => term is :combined(_, _)),
    unused_work: unused_work(circuit),
    depth: depths.max() else 0,
  }

  Recording {
    size,
    cost,
    circuit: Frozen.of(circuit),
    is_blank: Frozen.of(is_blank),
    depths: Frozen.of(depths),
  }
}

pub proof fn is_settled_by_its_circuit(a: Recording, b: Recording) {
  require a.size == b.size, a.circuit == b.circuit

  claim identical(a, b)
}

fn unused_work(circuit: Circuit) -> Size {
  claim result == range_list(0, circuit.terms.items.size).count(id => is_unused(circuit, id))

  is_used = circuit.terms.reached_from(circuit.outputs)
  var unused = 0
  for id, term in circuit.terms.items {
    if term is :combined(_, _) and not is_used[id] { unused += 1 }
  }

  unused
}

// Whether this has just what the routine does at this size.
pub spec fn Recording.is_run_of<E>(
  self,
  routine: readonly fn(edit Context, [Element]) -> List<Element> fails E,
) -> Bool {
  made = context.circuit_of(@size, routine) catch _ { return false }
  @circuit == made
}

pub spec fn Recording.expressions(self) -> [Expression] { @circuit.expressions() }

pub fn Recording.output_count(self) -> Size { @circuit.outputs.size }

// Returns how many times each input appears in an output, indexed by the input. This takes a pass
// over the whole recording.
pub fn Recording.appearances(self, output: Size) -> List<Nat> {
  require output < @output_count()

  claim result.size == @size
  claim every input, count in result {
    count.value() == @inputs_of(output).count(each => each == input)
  }

  leaves.appearances(@circuit.terms, @circuit.outputs[output], @size)
}

// Lists the inputs in an output from left to right, with any repeats, and without identities. A
// routine that keeps doubling a value can make more than memory holds, so pass a `limit` for that.
pub fn Recording.order(self, output: Size, limit: Size = Size.max_items()) -> List<Int> {
  require output < @output_count()

  claim result == @inputs_of(output)[..min(limit, @inputs_of(output).size)]

  leaves.in_order(@circuit.terms, @is_blank, @circuit.outputs[output], limit)
}

pub spec fn Recording.inputs_of(self, output: Int) -> [Int] {
  claim if @expressions().get(output) is some(expression) { result == inputs_in(expression) } by {
    leaves.are_the_expressions(@circuit.terms, @circuit.outputs[output])
  }

  root = @circuit.outputs.get(output) else return []
  leaves.inputs_of(@circuit.terms, root)
}

// The longest chain of combinations that an output waits for.
pub fn Recording.depth(self, output: Size) -> Size {
  require output < @output_count()

  claim result == @circuit.terms.depth_of(@circuit.outputs[output])

  @depths[@circuit.outputs[output]]
}

// Writes an output just as it was grouped, as in "(x0 * x1) * e". If it has more than `max_leaves`
// symbols, it shows only that many, and each "..." stands for one or more operands.
pub fn Recording.expression(self, output: Size, max_leaves: Size = usual_max_leaves) -> Text {
  require output < @output_count()

  @circuit.terms.write(@circuit.outputs[output], max_leaves)
}

// The stage that a step belongs to, if one had been named. Each combination is a step, whether or
// not it's used, and they're numbered from 1 up to `cost.work`.
pub fn Recording.stage(self, step: Size) -> Text? {
  require 1 <= step <= @cost.work

  claim result == @circuit.stages.name_of(@size + step)

  @circuit.stages.name_at(@size + step)
}

// Divides the work among the stages that have a step, in the order of their first steps. Any steps
// with no stage have an entry too. This takes a pass over the whole recording if a stage was named.
pub fn Recording.stage_costs(self) -> List<StageCost> {
  claim stage_costs.are_costs_of(result, @circuit)

  // No step is lost or counted twice.
  claim result.sum(entry => entry.work) == @cost.work
  claim result.sum(entry => entry.unused_work) == @cost.unused_work

  if not @circuit.stages.items.is_empty() { return stage_costs.of(@circuit) }
  proof stage_costs.with_no_names(@circuit, @circuit.terms.items.size)
  if @cost.work == 0 { return [] }
  [StageCost { stage: none, work: @cost.work, unused_work: @cost.unused_work }]
}

// Writes the left and right operands of a step, as `expression` writes an output.
pub fn Recording.operands(self, step: Size) -> (Text, Text) {
  require 1 <= step <= @cost.work

  (left, right) = @operand_ids(step)
  terms = @circuit.terms
  (terms.write(left, usual_max_leaves), terms.write(right, usual_max_leaves))
}

internal fn Recording.operand_ids(self, step: Size) -> (Id, Id) {
  claim @circuit.terms.items.get(@size + step) == :combined(result.0, result.1)

  @circuit.terms.operands(@size + step)
}
