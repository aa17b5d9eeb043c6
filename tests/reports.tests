import sim
import symcheck { Context, Element, Laws }
import tasks
import ../demo/law_sets { associative, monoid }
import ../demo/routines
import ../demo/wrapped { blelloch }

expect symcheck.sizes_from(2, 4) == [2, 3, 4] and symcheck.sizes_from(4, 2).is_empty()
expect symcheck.powers_of_two(8) == [1, 2, 4, 8] and symcheck.powers_of_two(7) == [1, 2, 4]
expect symcheck.powers_of_two(0).is_empty()

test "a pass covers only the sizes that were run" {
  report = symcheck.examine(symcheck.powers_of_two(64), monoid, symcheck.exclusive_scan, blelloch)
  expect report.passed() and report.first_failure is none
  expect report.covers(32) and not report.covers(33) and not report.covers(128)
  expect report.required_laws() == [monoid]
}

test "running no sizes isn't a pass" {
  report = symcheck.examine([], associative, symcheck.scan, symcheck.scan)
  expect not report.passed() and report.required_laws().is_empty()
}

// It forgets the odd one out.
fn pairwise(edit context: Context, xs: [Element]) -> List<Element> {
  var level = copy xs
  while level.size > 1 {
    level = List.filled_by(level.size / 2, at => context.combine(level[2 * at], level[2 * at + 1]))
  }

  level
}

test "each size is run once, in order, and the smallest failure is kept" {
  report = symcheck.examine([8, 6, 1, 3, 4, 6], associative, symcheck.fold, pairwise)
  expect not report.passed() and report.required_laws().is_empty()
  expect report.outcomes.map(outcome => (outcome.size, outcome.passed()))
    == [(1, true), (3, false), (4, true), (6, false), (8, true)]
  expect report.covers(4) and not report.covers(3)
  expect (try report.first_failure).difference(0).missing.map(count => count.input) == [2]
}

test "the required laws are enough for all of the sizes together" {
  report = symcheck.examine([1, 2, 3], Laws {}, symcheck.fold, (edit context, xs) => match xs {
    [a, b] => [context.combine(b, a)]
    else => [routines.tree_fold(xs, (a, b) => context.combine(a, b))]
  })

  expect report.outcomes.map(outcome => "{outcome.required_laws[0]}")
    == ["no laws", "commutative", "associative"]
  expect report.required_laws() == [Laws { associative: true, commutative: true }]
}

test "a law that's enough at one size isn't required if another size needs a different one" {
  report = symcheck.examine(
    [1, 2],
    Laws { identity: true },
    (edit context, xs) => [context.combine(xs[0], xs.get(1) else context.identity())],
    (edit context, xs) => [context.combine(xs.get(1) else context.identity(), xs[0])],
  )

  words = "{report}"
  expect words.lines().has("FAILED at size 2.")
  expect words.lines().has("Passed at size 1. No other size is covered.")
  expect words.lines().has("Required: commutative")
  expect report.outcomes[0].required_laws == [Laws { commutative: true }, Laws { identity: true }]
}

test "verify fails with an empty report if it's given no sizes" {
  _ = symcheck.verify([], associative, symcheck.fold, symcheck.fold) catch failure {
    report = failure.report()
    expect failure.words == "FAILED: no sizes were run."
    expect not report.passed() and report.outcomes.is_empty()
    expect report.first_failure is none and report.required_laws().is_empty()
    return
  }

  expect false
}

data TooLarge { size: Size }

fn fold_of_up_to_two(edit context: Context, xs: [Element]) -> List<Element> {
  if xs.size > 2 { fail TooLarge { size: xs.size } }
  symcheck.fold(edit context, xs)
}

test "the intended routine's own failure reaches the caller, even after a size was wrong" {
  expect symcheck.verify([1, 2, 3], Laws {}, fold_of_up_to_two, (edit _, xs) => [
    xs[0],
  ]) fails TooLarge { size: 3 }
}

test "a negative size is refused" {
  sim.allow_panics(1)
  expect tasks.isolated(
    () => symcheck.examine([2, -1], Laws {}, symcheck.fold, symcheck.fold)
  ) fails tasks.StopReport { reason: :panic, .. }
}
