import big { Nat }
import symcheck { Context, Element, Laws, NotVerified }
import ../demo/law_sets { associative, like_max }
import ../demo/routines
import ../demo/wrapped { kogge_stone, strided_fold }
import ./helpers/words { compare_words }

fn backward(edit context: Context, xs: [Element]) -> List<Element> {
  routines.kogge_stone(xs, (a, b) => context.combine(b, a))
}

test "a pass names its sizes" {
  report = symcheck.verify([0, 1, 2, 3, 8, 16], associative, symcheck.scan, kogge_stone)
  expect "{report}" == """
    Passed at sizes 0-3, 8, 16. No other size is covered.
    Declared: associative
    Required: associative
    Cost at size 16: work 49, depth 4
    """
}

test "verify fails with the report, which explains the smallest failure" {
  expect symcheck.verify([], associative, symcheck.scan, kogge_stone) fails NotVerified { .. }
  _ = symcheck.verify([1, 5, 6], associative, symcheck.scan, backward) catch failure {
    expect failure.report().covers(1)
    expect "{failure}" == """
      FAILED at sizes 5-6.
      Passed at size 1. No other size is covered.
      Declared: associative
      Required: associative + commutative
      Cost at size 6: work 11, depth 3
      At size 5, output 1 is wrong:
        reordered   x1 before x0
        requires    commutative
        wrong step  4: [x1] * [x0]
        found       x1 * x0
        intended    x0 * x1
      At size 5, output 2 is wrong:
        reordered   x2 before x1, x1 before x0
        requires    associative + commutative
        wrong step  3: [x2] * [x1]
        found       (x2 * x1) * x0
        intended    (x0 * x1) * x2
      At size 5, output 3 is wrong:
        reordered   x3 before x2, x2 before x1, x1 before x0
        requires    associative + commutative
        wrong step  2: [x3] * [x2]
        found       (x3 * x2) * (x1 * x0)
        intended    ((x0 * x1) * x2) * x3
      Also wrong at size 5: output 4.
      """
    return
  }

  expect false
}

test "the README's strided fold is explained before its expressions are shown" {
  sizes = symcheck.sizes_from(1, 64)
  report = symcheck.examine(sizes, associative, symcheck.fold, strided_fold)

  expect "{report}" == """
    FAILED at sizes 3-64.
    Passed at sizes 1-2. No other size is covered.
    Declared: associative
    Required: associative + commutative
    Cost at size 64: work 63, depth 6
    At size 3, output 0 is wrong:
      reordered   x2 before x1
      requires    associative + commutative
      wrong step  1: [x0] * [x2]
      found       (x0 * x2) * x1
      intended    (x0 * x1) * x2
    """
}

fn report_on(declared: Laws, found: [Int], intended: [Int]) -> Text {
  "{compare_words(12, declared, found, intended)}"
}

test "what the laws excuse is left out" {
  expect report_on(associative, [2, 0, 0, 3], [0, 1, 2]) == """
    FAILED at size 12.
    Declared: associative
    Required: no set of laws is enough
    Cost at size 12: work 3, depth 3
    At size 12, output 0 is wrong:
      missing     x1
      repeated    x0 (count 2, not 1)
      unexpected  x3
      reordered   x2 before x0
      wrong step  1: [x2] * [x0]
      found       ((x2 * x0) * x0) * x3
      intended    (x0 * x1) * x2
    """

  expect report_on(like_max, [2, 0, 0], [0, 1, 2, 2]).contains(
    "wrong:\n  missing     x1\n  step        not looked for, as the intended output repeats a symbol\n  found "
  )
}

expect report_on(associative, [0], symcheck.sizes_from(0, 11))
  .contains("missing     x1-x11\n  found ")

expect report_on(associative, symcheck.sizes_from(0, 11).reversed(), symcheck.sizes_from(0, 11))
  .contains(", x4 before x3 and 3 more\n")

expect report_on(associative, [0, 1, 1, 0], [0, 1, 0, 1]).contains("repeats of the same inputs")
expect report_on(associative, [0], [0]).starts_with("Passed at size 12.\n")

expect "{symcheck.examine([], associative, symcheck.scan, backward)}"
  == "FAILED: no sizes were run."

test "a wrong number of outputs is reported, and a long list of sizes is cut short" {
  text = "{symcheck.examine(List.filled_by(30, n => 2 * n + 2), associative, symcheck.scan, (edit _, xs) => [xs[0]])}"
  expect text.starts_with("FAILED at sizes 2, 4, ") and text.contains(" 46, 48 and 6 more.\n")
  expect text.ends_with("At size 2, it returns 1 output instead of 2.")
}

test "a report stays short when the counts grow with the size" {
  report = symcheck.examine([2000], associative, symcheck.fold, (edit context, xs) => {
    var sum = xs[0]
    for x in xs[1..] { sum = context.combine(sum, context.combine(sum, x)) }
    [sum]
  })

  expect "{report}".size < 1500
  expect "{report}".contains("\n  repeated    x0 (count 5740653476... of 602 digits, not 1), x1 (")

  repeated = (try report.first_failure).difference(0).repeated
  expect repeated[0].found == Nat.from_u64(1).shl(1999)
}

fn doubled(edit context: Context, xs: [Element], times: Size) -> List<Element> {
  var sum = xs[0]
  for _ in 0..times { sum = context.combine(sum, sum) }
  [sum]
}

test "a count is written in full up to 80 digits" {
  times = each(200, 265)
  compared = symcheck.compare(
    1,
    associative,
    (edit context, xs) => doubled(edit context, xs, 266),
    (edit context, xs) => doubled(edit context, xs, times),
  )

  whole = Nat.from_u64(1).shl(times)
  expect "{compared}".contains("missing     x0 (count {whole}, not 1185710993... of 81 digits)\n")
}

test "too many outputs are reported first, and those that both routines have are still compared" {
  words = "{symcheck.examine([3], associative, symcheck.fold, symcheck.scan)}"
  expect words.lines().has("Required: no set of laws is enough")
  expect words.ends_with("""

    At size 3, it returns 3 outputs instead of 1.
    At size 3, output 0 is wrong:
      missing     x1, x2
      found       x0
      intended    (x0 * x1) * x2
    """)
}

fn identity_twice(edit context: Context, _xs: [Element]) -> List<Element> {
  [context.combine(context.identity(), context.identity())]
}

test "a routine with no inputs can have a wrong step, which either of two laws excuses" {
  report = symcheck.examine([0], Laws {}, symcheck.fold, identity_twice)
  words = "{report}"
  expect not report.passed()
  expect words.lines().has("Required: idempotent, or identity")
  expect words.lines().has("Cost at size 0: work 1, depth 1")
  expect words.lines().has("  wrong step  1: [e] * [e]")
  for declared in [Laws { idempotent: true }, Laws { identity: true }] {
    expect symcheck.examine([0], declared, symcheck.fold, identity_twice).passed()
  }
}

test "folding each suffix afresh groups the longest one the wrong way" {
  report = symcheck.examine([3], Laws {}, symcheck.suffix_scan, (edit context, xs) => {
    List.filled_by(xs.size, at => symcheck.fold(edit context, xs[at..])[0])
  })

  words = "{report}"
  expect (try report.first_failure).wrong_outputs == [0]
  expect words.lines().has("Required: associative")
  expect words.lines().has("Cost at size 3: work 3, depth 2")
  expect words.lines().has("  wrong step  1: [x0] * [x1]")
  expect words.lines().has("  intended    x0 * (x1 * x2)")
}
