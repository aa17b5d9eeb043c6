// The lines under the cost line, which show how much work each stage does.
import symcheck { Context, Element }
import ../demo/law_sets { monoid }
import ../demo/wrapped { block_scan }
import ./helpers/faults
import ./helpers/staged

fn from_cost_line(words: Str) -> Text {
  words[(words.find_bytes("Cost at") else panic("{words}"))..]
}

// A report and a comparison have the same lines.
fn fold_lines(size: Size, routine: readonly fn(edit Context, [Element]) -> List<Element>) -> Text {
  lines = from_cost_line("{symcheck.examine([size], monoid, symcheck.fold, routine)}")
  expect from_cost_line("{symcheck.compare(size, monoid, symcheck.fold, routine)}") == lines
  lines
}

fn swapped_scan(edit context: Context, xs: [Element]) -> List<Element> {
  faults.faulty_block_scan(edit context, xs, :carries_on_the_right)
}

test "a pass lists the stages of its largest size" {
  expect "{symcheck.verify(symcheck.sizes_from(1, 64), monoid, symcheck.scan, block_scan)}" == """
    Passed at sizes 1-64. No other size is covered.
    Declared: associative + identity
    Required: associative + identity
    Cost at size 64: work 126, depth 33
      "local": work 62
      "carry": work 64
    """

  expect from_cost_line("{symcheck.verify([1], monoid, symcheck.scan, block_scan)}") == """
    Cost at size 1: work 1, depth 1
      "carry": work 1
    """
}

test "a failure lists the stages of its largest size, and not of the one that it explains" {
  sizes = each([33, 40], [40, 33])
  words = "{symcheck.examine(sizes, monoid, symcheck.scan, swapped_scan)}"
  expect from_cost_line(words).starts_with("""
    Cost at size 40: work 78, depth 33
      "local": work 38
      "carry": work 40
    At size 33, output 32 is wrong:
      reordered   x32 before x0
    """)

  compared = symcheck.compare(33, monoid, symcheck.scan, swapped_scan)
  expect from_cost_line("{compared}").starts_with("""
    Cost at size 33: work 64, depth 33
      "local": work 31
      "carry": work 33
    At size 33, output 32 is wrong:
    """)
}

test "a failed test's words start with what's wrong, and end with the stages" {
  _ = symcheck.verify([33, 40], monoid, symcheck.scan, swapped_scan) catch failure {
    expect failure.words.starts_with("At size 33, output 32 is wrong:\n")
    expect from_cost_line(failure.words) == """
      Cost at size 40: work 78, depth 33
        "local": work 38
        "carry": work 40
      """
    expect "{failure}" == "{symcheck.examine([33, 40], monoid, symcheck.scan, swapped_scan)}"
    return
  }

  expect false
}

fn fold_in_rounds(edit context: Context, xs: [Element]) -> List<Element> {
  var level = copy xs, round = 1
  while level.size > 1 {
    context.name_stage("round {round}")
    level = List.filled_by(level.size / 2, at => context.combine(level[2 * at], level[2 * at + 1]))
    round += 1
  }

  level
}

expect fold_lines(8, fold_in_rounds) == """
  Cost at size 8: work 7, depth 3
    "round 1": work 4
    "round 2": work 2
    "round 3": work 1
  """

expect fold_lines(4, staged.fold_with_spare) == """
  Cost at size 4: work 4 (1 unused), depth 3
    no stage: work 1
    "spare": work 1 (1 unused)
    "rest": work 2
  """

expect fold_lines(5, staged.fold_that_renames) == """
  Cost at size 5: work 4, depth 4
    "a": work 2
    "b": work 1
    "": work 1
  """

expect fold_lines(4, staged.fold_with_long_names) == """
  Cost at size 4: work 3, depth 3
    "{"a".repeat(40)}...": work 1
    "{"a".repeat(40)}...": work 2
  """

expect fold_lines(3, (edit context, xs) => {
  staged.fold_in_stages(edit context, xs, ["up\nsweep", "up sweep"])
}) == """
  Cost at size 3: work 2, depth 2
    "up sweep": work 1
    "up sweep": work 1
  """

fn named_fold(edit context: Context, xs: [Element]) -> List<Element> {
  context.name_stage("all")
  symcheck.fold(edit context, xs)
}

test "the intended routine's stages aren't listed" {
  expect "{symcheck.examine([64], monoid, named_fold, symcheck.fold)}" == """
    Passed at size 64. No other size is covered.
    Declared: associative + identity
    Required: no laws
    Cost at size 64: work 63, depth 63
    """
  expect "{symcheck.compare(64, monoid, named_fold, symcheck.fold)}".ends_with("depth 63")
}

test "there are no lines if no step of the largest size has a stage" {
  report = symcheck.examine([2, 3], monoid, symcheck.fold, (edit context, xs) => {
    if xs.size == 2 { context.name_stage("small") }
    outputs = symcheck.fold(edit context, xs)
    context.name_stage("too late")
    outputs
  })

  expect from_cost_line("{report}") == "Cost at size 3: work 2, depth 2"
}

// Names a stage for each input after the first. Each makes a step, and another that's thrown away.
fn stage_for_each_input(edit context: Context, xs: [Element], is_right: Bool) -> List<Element> {
  var sum = xs[0]
  for at in 1..xs.size {
    context.name_stage("add {at}")
    (right, swapped) = (context.combine(sum, xs[at]), context.combine(xs[at], sum))
    sum = if is_right { right } else { swapped }
  }

  [sum]
}

fn first_stages(count: Size) -> Text {
  List.filled_by(count, at => "\n  \"add {at + 1}\": work 2 (1 unused)").join("")
}

test "a pass lists every stage, however many there are" {
  expect fold_lines(1001, (edit context, xs) => stage_for_each_input(edit context, xs, true))
    == "Cost at size 1001: work 2000 (1000 unused), depth 1000{first_stages(1000)}"
}

test "a failure lists 40 stages, and adds up the rest" {
  (size, rest) = each(
    (41, ""),
    (42, "\n  and 1 more stage: work 2 (1 unused)"),
    (1001, "\n  and 960 more stages: work 1920 (960 unused)"),
  )

  lines = fold_lines(size, (edit context, xs) => stage_for_each_input(edit context, xs, false))
  expect lines.contains("depth {size - 1}{first_stages(40)}{rest}\nAt size {size}, output 0 is ")
}

test "a failure's list is short even if its largest size passed" {
  report = symcheck.examine([2, 101], monoid, symcheck.fold, (edit context, xs) => {
    stage_for_each_input(edit context, xs, is_right: xs.size > 2)
  })

  expect report.covers(101)
  expect "{report}".contains("{first_stages(40)}\n  and 60 more stages: work 120 (60 unused)\nAt ")
}

test "a failure's data has every stage" {
  report = symcheck.examine([101], monoid, symcheck.fold, (edit context, xs) => {
    stage_for_each_input(edit context, xs, false)
  })

  expect (try report.first_failure).found.stage_costs().size == 100
}
