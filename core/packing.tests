import ../tests/helpers/actions { Action, Pick, perform }
import ./context { Context }

test "a run is read back as it was" (actions: List<Action>, outputs: List<Pick>) {
  size = each(0, 1, 300)
  circuit = context.run(size, (edit operation, inputs) => {
    leaves = inputs + [operation.identity()]
    made = perform(actions, leaves, edit operation, Context.combine, Context.name_stage)
    outputs.map(pick => made[pick.place(made.size)])
  })

  recorded = recording.new(size, circuit)
  read_back = unpacked_run(packed_run(recorded), proof_only(recorded))
  expect read_back.size == size and read_back.cost == recorded.cost
  expect read_back.circuit.value == circuit
}
