// The steps and stages in a recording.
import sim
import symcheck { Context, Element, Laws }
import tasks
import ../demo/law_sets { monoid }
import ../demo/routines
import ../demo/wrapped { block_scan }
import ./helpers/actions { Action, perform }

fn unnamed_block_scan(edit context: Context, xs: [Element]) -> List<Element> {
  routines.block_scan(xs, context.identity(), edit context, Context.combine, (edit _, _) => {})
}

test "a generic routine names its stages" {
  recording = symcheck.record(65, block_scan)
  expect [1, 31, 64, 94].all(step => recording.stage(step) == "local")
  expect [32, 63, 95, 126, 127].all(step => recording.stage(step) == "carry")
  expect recording.operands(32) == ("e", "x0")
  expect recording.operands(65) == ("x32 * x33", "x34")
}

test "naming isn't work, and changes no verdict" (declared: Laws) {
  named = symcheck.compare(65, declared, symcheck.scan, block_scan)
  unnamed = symcheck.compare(65, declared, symcheck.scan, unnamed_block_scan)
  expect named.outcome == unnamed.outcome and named.wrong_outputs == unnamed.wrong_outputs
  expect named.outcome.cost.work == 127 and named.outcome.passed() == declared.includes(monoid)
}

test "an operand is shortened as an output is" {
  recording = symcheck.record(40, symcheck.scan)
  expect recording.operands(39) == (recording.expression(38), "x39")
  expect recording.operands(39).0.ends_with(" * x15) * ...")
}

// What a routine did, by the numbers of its leaves and results.
data Diary { latest: Text? = none, steps: List<(Text?, Size, Size)> = [] }

test "each step has the stage and operands that the routine used" (actions: List<Action>) {
  var diary = Diary {}
  leaves: List<Size> = [0, 1, 2]
  _ = perform(
    actions,
    leaves,
    edit diary,
    (edit notes, a, b) => {
      notes.steps.push((notes.latest, a, b))
      2 + notes.steps.size
    },
    (edit notes, name) => { notes.latest = name },
  )

  recording = symcheck.record(2, (edit context, xs) => {
    perform(actions, xs + [context.identity()], edit context, Context.combine, Context.name_stage)
  })

  expect recording.cost.work == diary.steps.size
  for at, (stage, left, right) in diary.steps {
    expect recording.stage(at + 1) == stage
    expect recording.operands(at + 1) == (recording.expression(left), recording.expression(right))
  }
}

test "a name doesn't reach another run" {
  report = symcheck.examine([2, 3], Laws {}, symcheck.fold, (edit context, xs) => {
    if xs.size == 2 { context.name_stage("first run") }
    _ = symcheck.record(65, block_scan)
    symcheck.fold(edit context, xs[..2])
  })

  expect (try report.first_failure).found.stage(1) is none
}

test "a step that doesn't exist is refused" {
  step = each(0, 3)
  sim.allow_panics(2)
  recording = symcheck.record(3, symcheck.fold)
  expect tasks.isolated(() => recording.stage(step)) fails tasks.StopReport { .. }
  expect tasks.isolated(() => recording.operands(step)) fails tasks.StopReport { .. }
}
