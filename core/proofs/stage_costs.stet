part of stage_costs

// If nothing was named, then every step counts toward no stage.
pub proof fn with_no_names(circuit: Circuit, end: Int) {
  require circuit.stages.items.is_empty(), 0 <= end <= circuit.terms.items.size
  decreases end

  spec work = circuit.terms.items[..end].count(term => term is :combined(_, _))

  claim if work == 0 {
    stages_before(circuit, end) == []
  } else {
    stages_before(circuit, end) == [none]
  }

  claim work_before(circuit, none, end) == work
  claim unused_before(circuit, none, end) == range_list(0, end).count(id => is_unused(circuit, id))

  if end > 0 { with_no_names(circuit, end - 1) }
}
