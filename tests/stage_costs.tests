// How much work each stage does, as data.
import symcheck { Context, StageCost }
import ./helpers/actions { Action, perform }
import ./helpers/staged

fn entry(stage: Text?, work: Size, unused_work: Size = 0) -> StageCost {
  StageCost { stage, work, unused_work }
}

expect symcheck.record(4, staged.fold_with_spare).stage_costs()
  == [entry(none, 1), entry("spare", 1, unused_work: 1), entry("rest", 2)]

expect symcheck.record(5, staged.fold_that_renames).stage_costs()
  == [entry("a", 2), entry("b", 1), entry("", 1)]

expect symcheck.record(4, staged.fold_with_long_names).stage_costs()
  == [entry("a".repeat(40) + "1", 1), entry("a".repeat(40) + "2", 2)]

test "steps with no stage have an entry even if nothing was named" {
  expect symcheck.record(64, symcheck.fold).stage_costs() == [entry(none, 63)]
  expect symcheck.record(1, symcheck.fold).stage_costs().is_empty()
}

// A slow, plain version, which never looks at a recording.
fn plain_costs(actions: [Action]) -> List<StageCost> {
  // Each result has the set of steps that it's made from.
  var made = List.filled(3, Set<Int>()), stages = List<Text?>(), latest: Text? = none
  for action in actions {
    match action {
      :name(name) => latest = name.text()
      :combine(a, b) => {
        var parts = made[a.place(made.size)].union(made[b.place(made.size)])
        parts.add(stages.size)
        made.push(parts)
        stages.push(latest)
      }
    }
  }

  var seen = List<Text?>()
  for stage in stages { seen.push_unique(stage) }
  seen.map(stage => {
    steps = List.filled_by(stages.size, step => step).filter(step => stages[step] == stage)
    entry(stage, steps.size, steps.count(step => not made[made.size - 1].has(step)))
  })
}

test "each step counts once, toward its own stage" (actions: List<Action>) {
  recording = symcheck.record(3, (edit context, xs) => {
    made = perform(actions, xs, edit context, Context.combine, Context.name_stage)
    copy made.last_items(1)
  })

  costs = recording.stage_costs()
  expect costs == plain_costs(actions)
  expect costs.sum(cost => cost.work) == recording.cost.work
  expect costs.sum(cost => cost.unused_work) == recording.cost.unused_work
}
