// How a run's work is divided among its stages.
import ./context { Circuit }

// That's room for every round of an up sweep and a down sweep of a million inputs.
const max_listed_in_failure = 40

// The work of the steps that have one stage's name, or of those that have no stage.
pub data StageCost {
  stage: Text?,  // The whole name.
  work: Size,
  unused_work: Size,
}

// Returns an entry for each stage that has a step, in the order of their first steps.
pub fn of(circuit: Circuit) -> List<StageCost> {
  is_used = circuit.terms.reached_from(circuit.outputs)
  var costs = List<StageCost>(), places = Map<Text?, Size>()

  // A name may be long, so it's only looked up at the first step after it's given.
  var begun = 0, current: Size? = none
  for id, term in circuit.terms.items {
    if term is not :combined(_, _) { continue }
    while circuit.stages.items.get(begun) is some(next) and next.start <= id {
      begun += 1
      current = none
    }

    place =
      current else place_of(edit costs, edit places, circuit.stages.items[..begun].last()?.name)
    current = place
    costs[place].work += 1
    if not is_used[id] { costs[place].unused_work += 1 }
  }

  costs
}

// Finds a stage's entry, and adds an empty one if it has none.
fn place_of(edit costs: List<StageCost>, edit places: Map<Text?, Size>, stage: Text?) -> Size {
  place = places.get_or_insert(stage, costs.size)
  if place == costs.size { costs.push(StageCost { stage, work: 0, unused_work: 0 }) }
  place
}

// The stages that a report has lines for, and the totals of any others.
pub data Listing {
  listed: List<StageCost> = [],
  other_count: Size = 0,
  other_work: Size = 0,
  other_unused_work: Size = 0,
}

// A failure's report has to stay short, and a routine may name a stage for each block or each step.
pub fn listing(take costs: List<StageCost>, has_failed: Bool) -> Listing {
  if not has_failed or costs.size <= max_listed_in_failure { return Listing { listed: costs } }
  others = costs[max_listed_in_failure..]
  Listing {
    listed: copy costs[..max_listed_in_failure],
    other_count: others.size,
    other_work: others.sum(cost => cost.work),
    other_unused_work: others.sum(cost => cost.unused_work),
  }
}
