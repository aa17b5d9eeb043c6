import ./context { Context, Element }

type Name = Int where 0 <= it < 3
type Action = combine(u8, u8) | name(Name) | output(u8)

fn acted_out(edit operation: Context, inputs: [Element], actions: [Action]) -> List<Element> {
  var made = inputs + [operation.identity()], outputs = List<Element>()
  for action in actions {
    match action {
      :combine(a, b) =>
        made.push(operation.combine(made[Int(a) % made.size], made[Int(b) % made.size]))
      :name(name) => operation.name_stage("é".repeat(name))
      :output(at) => outputs.push(made[Int(at) % made.size])
    }
  }

  outputs
}

test "a run is read back as it was" (actions: List<Action>) {
  size = each(0, 1, 300)
  circuit =
    context.run(size, (edit operation, inputs) => acted_out(edit operation, inputs, actions))
  recorded = recording.new(size, circuit)
  read_back = unpacked_run(packed_run(recorded), proof_only(recorded))
  expect read_back.size == size and read_back.cost == recorded.cost
  expect read_back.circuit.value == circuit
}
