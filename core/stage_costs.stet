// How a run's work is divided among its stages.
part proofs/stage_costs

import ./context { Circuit }
import ./recording { Recording, is_unused }

// That's room for every round of an up sweep and a down sweep of a million inputs.
const max_listed_in_failure = 40

// The work of the steps that have one stage's name, or of those that have no stage.
pub data StageCost {
  stage: Text?,  // The whole name.
  work: Size,
  unused_work: Size,
}

// Whether these are the costs of just the stages that have a step, by their first steps.
pub spec fn are_costs_of(costs: [StageCost], circuit: Circuit) -> Bool {
  end = circuit.terms.items.size
  costs.map(cost => cost.stage) == stages_before(circuit, end)
    and every cost in costs { counts_its_steps(cost, circuit, end) }
}

// The stages of the steps among the first `end` terms. Each is listed at its first step.
pub spec fn stages_before(circuit: Circuit, end: Int) -> [Text?] {
  decreases end
  claim every stage: Text? {
    if not result.has(stage) {
      work_before(circuit, stage, end) == 0 and unused_before(circuit, stage, end) == 0
    }
  }

  if end <= 0 { return [] }
  earlier = stages_before(circuit, end - 1)
  latest = circuit.stages.name_of(end - 1)
  if is_step(circuit, end - 1) and not earlier.has(latest) { earlier + [latest] } else { earlier }
}

pub spec fn counts_its_steps(cost: StageCost, circuit: Circuit, end: Int) -> Bool {
  cost.work == work_before(circuit, cost.stage, end)
    and cost.unused_work == unused_before(circuit, cost.stage, end)
}

spec fn work_before(circuit: Circuit, stage: Text?, end: Int) -> Int {
  range_list(0, end).count(id => is_step(circuit, id) and circuit.stages.name_of(id) == stage)
}

spec fn unused_before(circuit: Circuit, stage: Text?, end: Int) -> Int {
  range_list(0, end).count(id => is_unused(circuit, id) and circuit.stages.name_of(id) == stage)
}

spec fn is_step(circuit: Circuit, id: Int) -> Bool {
  circuit.terms.items.get(id) is some(:combined(_, _))
}

// Returns an entry for each stage that has a step, in the order of their first steps.
pub fn of(circuit: Circuit) -> List<StageCost> {
  claim are_costs_of(result, circuit)
  claim result.sum(cost => cost.work) == circuit.terms.items.count(term => term is :combined(_, _))
  claim result.sum(cost => cost.unused_work)
    == range_list(0, circuit.terms.items.size).count(id => is_unused(circuit, id))

  is_used = circuit.terms.reached_from(circuit.outputs)
  var costs = List<StageCost>(), places = Map<Text?, Size>()

  // A name may be long, so it's only looked up at the first step after it's given.
  var place = 0, renamed_at = 0
  for id, term in circuit.terms.items {
    invariant costs.map(cost => cost.stage) == stages_before(circuit, id)
    invariant every cost in costs { counts_its_steps(cost, circuit, id) }
    invariant indexes(places, costs)
    invariant costs.sum(cost => cost.work)
      == circuit.terms.items[..id].count(each => each is :combined(_, _))
    invariant costs.sum(cost => cost.unused_work)
      == range_list(0, id).count(each => is_unused(circuit, each))
    invariant every later in id..renamed_at {
      0 <= place < costs.size and costs[place].stage == circuit.stages.name_of(later)
    }

    if term is not :combined(_, _) { continue }
    if id >= renamed_at {
      place = place_of(edit costs, edit places, circuit.stages.name_at(id))
      renamed_at = circuit.stages.next_start(id) else circuit.terms.items.size
    }

    costs[place].work += 1
    if not is_used[id] { costs[place].unused_work += 1 }
  }

  costs
}

spec fn indexes(places: Map<Text?, Size>, costs: [StageCost]) -> Bool {
  (every at, cost in costs { places.get(cost.stage) == at })
    and every stage, at in places { at < costs.size and costs[at].stage == stage }
}

// Finds a stage's entry, and adds an empty one if it has none.
fn place_of(edit costs: List<StageCost>, edit places: Map<Text?, Size>, stage: Text?) -> Size {
  proved require indexes(places, costs)

  claim indexes(places, costs) and result < costs.size and costs[result].stage == stage
  claim costs
    == if (old costs).any(cost => cost.stage == stage) {
      old costs
    } else {
      old costs + [StageCost { stage, work: 0, unused_work: 0 }]
    }

  place = places.get_or_insert(stage, costs.size)
  if place == costs.size { costs.push(StageCost { stage, work: 0, unused_work: 0 }) }
  place
}

// The stages that a report has lines for, and the totals of any others.
pub data Listing {
  listed: List<StageCost> = [],
  other_count: Size = 0,
  other_work: Size = 0,
  other_unused_work: Size = 0,
}

// Whether this lists a run's first stages, and accounts for all of its work.
pub spec fn Listing.is_of(self, circuit: Circuit, has_failed: Bool) -> Bool {
  end = circuit.terms.items.size
  stages = stages_before(circuit, end)
  shown = if has_failed { min(stages.size, max_listed_in_failure) } else { stages.size }
  @listed.map(cost => cost.stage) == stages[..shown]
    and (every cost in @listed { counts_its_steps(cost, circuit, end) })
    and @other_count == stages.size - shown
    and @listed.sum(cost => cost.work) + @other_work
      == circuit.terms.items.count(term => term is :combined(_, _))
    and @listed.sum(cost => cost.unused_work) + @other_unused_work
      == range_list(0, end).count(id => is_unused(circuit, id))
}

// A failure's report has to stay short, and a routine may name a stage for each block or each step.
pub fn listing(recorded: Recording, has_failed: Bool) -> Listing {
  claim result.is_of(recorded.circuit, has_failed)

  costs = recorded.stage_costs()
  if not has_failed or costs.size <= max_listed_in_failure { return Listing { listed: costs } }
  others = costs[max_listed_in_failure..]
  Listing {
    listed: copy costs[..max_listed_in_failure],
    other_count: others.size,
    other_work: others.sum(cost => cost.work),
    other_unused_work: others.sum(cost => cost.unused_work),
  }
}
