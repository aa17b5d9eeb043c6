import symcheck { Context, Cost, Element, Laws }
import ../demo/law_sets { associative, like_sum }
import ../demo/routines
import ../demo/wrapped { blelloch, kogge_stone, strided_fold }

fn expressions(recording: symcheck.Recording) -> List<Text> {
  List.filled_by(recording.output_count(), output => recording.expression(output))
}

expect expressions(symcheck.record(3, symcheck.fold)) == ["(x0 * x1) * x2"]
expect expressions(symcheck.record(0, symcheck.fold)) == ["e"]
expect expressions(symcheck.record(3, symcheck.scan)) == ["x0", "x0 * x1", "(x0 * x1) * x2"]
expect expressions(symcheck.record(3, symcheck.exclusive_scan)) == ["e", "x0", "x0 * x1"]
expect expressions(symcheck.record(3, symcheck.suffix_scan)) == ["x0 * (x1 * x2)", "x1 * x2", "x2"]
expect expressions(symcheck.record(0, symcheck.scan)).is_empty()
expect expressions(symcheck.record(0, symcheck.exclusive_scan)).is_empty()
expect expressions(symcheck.record(0, symcheck.suffix_scan)).is_empty()

test "the intended routines group just as plain text does, at each small size" {
  size = each(3..=16)
  var from_left: List<Text> = ["x0", "x0 * x1"]
  var from_right: List<Text> = ["x{size - 2} * x{size - 1}", "x{size - 1}"]
  for at in 2..size {
    from_left.push("({from_left[at - 1]}) * x{at}")
    from_right.insert(0, "x{size - 1 - at} * ({from_right[0]})")
  }

  expect expressions(symcheck.record(size, symcheck.fold)) == from_left[size - 1..]
  expect expressions(symcheck.record(size, symcheck.scan)) == from_left
  expect expressions(symcheck.record(size, symcheck.suffix_scan)) == from_right
  exclusive = expressions(symcheck.record(size, symcheck.exclusive_scan))
  expect exclusive[0] == "e" and exclusive[1..] == from_left[..size - 1]
}

test "a route may repeat inputs and leave them out" {
  routed = symcheck.record(5, (edit _, xs) => symcheck.route(xs, 3, at => [4, 0, 4][at]))
  expect expressions(routed) == ["x4", "x0", "x4"]
}

test "a tree of sums needs regrouping, and passes only if that's declared" (declared: Laws) {
  outcome = symcheck.compare(100, declared, symcheck.fold, (edit context, xs) => [
    routines.tree_fold(xs, (a, b) => context.combine(a, b)),
  ]).outcome

  expect outcome.passed() == declared.associative
  expect outcome.required_laws == [associative]
  expect outcome.cost == Cost { work: 99, unused_work: 0, depth: 7 }
}

fn fold_in<C, T: Copy + Owned>(edit context: C, items: [T], combine: fn(edit C, T, T) -> T) -> T {
  var total = items[0]
  for item in items[1..] { total = combine(edit context, total, item) }
  total
}

test "a routine may be generic in its context too" {
  symcheck.verify([3], Laws {}, symcheck.fold, (edit context, xs) => [
    fold_in(edit context, xs, (edit given, a, b) => given.combine(a, b)),
  ])
}

test "a strided sum needs reordering too" (declared: Laws) {
  outcome = symcheck.compare(100, declared, symcheck.fold, strided_fold).outcome

  expect outcome.passed() == (declared.associative and declared.commutative)
  expect outcome.required_laws == [Laws { associative: true, commutative: true }]
}

test "Kogge and Stone's scan has the textbook's work and depth" {
  outcome = symcheck.compare(1024, associative, symcheck.scan, kogge_stone).outcome

  expect outcome.passed() and outcome.required_laws == [associative]
  expect outcome.cost == Cost { work: 1024 * 10 - 1023, unused_work: 0, depth: 10 }
}

test "Blelloch's scan needs an identity, and throws away the totals on its right edge" {
  compared = symcheck.compare(8, associative, symcheck.exclusive_scan, blelloch)

  expect compared.wrong_outputs == [1, 2, 3, 4, 5, 6, 7]
  expect compared.outcome.required_laws == [Laws { associative: true, identity: true }]
  expect compared.outcome.cost == Cost { work: 14, unused_work: 3, depth: 5 }
}

fn windows(edit context: Context, xs: [Element], width: Size) -> List<Element> {
  List.filled_by(xs.size - width + 1, at => symcheck.fold(edit context, xs[at..at + width])[0])
}

test "overlapping windows need idempotence, but not reordering" {
  outcome = symcheck.compare(
    40,
    associative,
    (edit context, xs) => windows(edit context, xs, 11),
    (edit context, xs) => {
      routines.overlapping_windows(xs, 11, (a, b) => context.combine(a, b))
    },
  ).outcome

  expect outcome.wrong_count == 30
  expect outcome.required_laws == [Laws { associative: true, idempotent: true }]
}

test "a rotation needs no laws, and no laws mend one that goes the wrong way" {
  (distance, required) = each((3, List.filled(1, Laws {})), (7, List<Laws>()))
  outcome = symcheck.compare(
    10,
    Laws {},
    (edit _, xs) => symcheck.route(xs, 10, at => (at + 3) % 10),
    (edit _, xs) => { routines.rotate_by_reversals(xs, distance) },
  ).outcome

  expect outcome.passed() == (distance == 3) and outcome.required_laws == required
  expect outcome.cost.work == 0
}

test "either of two laws can be enough" {
  outcome = symcheck.compare(
    1,
    Laws {},
    (edit context, xs) => [context.combine(xs[0], context.identity())],
    (edit context, xs) => [context.combine(context.identity(), xs[0])],
  ).outcome

  expect outcome.required_laws == [Laws { commutative: true }, Laws { identity: true }]
}

test "too few outputs or too many fail, whatever the laws" (declared: Laws) {
  count = each(0, 2, 4)
  outcome = symcheck.compare(
    3,
    declared,
    (edit _, xs) => copy xs,
    (edit _, xs) => { symcheck.route(xs, count, at => at % 3) },
  ).outcome

  expect not outcome.passed() and outcome.required_laws.is_empty()
  expect outcome.output_count == count and outcome.intended_output_count == 3
}

fn double_scan(edit context: Context, xs: [Element]) -> List<Element> {
  symcheck.scan(edit context, symcheck.scan(edit context, xs))
}

test "a scan of a scan is judged, though no two of its outputs have the same counts" {
  outcome = symcheck.compare(600, like_sum, double_scan, (edit context, xs) => {
    sums = routines.kogge_stone(xs, (a, b) => context.combine(b, a))
    symcheck.scan(edit context, sums)
  }).outcome

  expect outcome.passed() and outcome.required_laws == [like_sum]
}

// These agree in their checksums, and in everything else that's kept in 64 bits.
test "2^64 extra copies of an input aren't overlooked" {
  declared = Laws { associative: true, commutative: each(false, true) }
  size = each(1, 9)
  compared = symcheck.compare(
    size,
    declared,
    (edit _, xs) => copy xs,
    (edit context, xs) => xs.map(x => {
      var copies = x
      for _ in 0..64 { copies = context.combine(copies, copies) }
      context.combine(copies, x)
    }),
  )

  expect compared.wrong_outputs.size == size
  expect compared.outcome.required_laws == [Laws { idempotent: true }]
  expect "{compared}".contains("repeated    x0 (count 18446744073709551617, not 1)")
}

test "a fault that hides from the checksum is found in a scan of a scan" {
  compared = symcheck.compare(600, like_sum, double_scan, (edit context, xs) => {
    var sums =
      symcheck.scan(edit context, routines.kogge_stone(xs, (a, b) => context.combine(b, a)))
    var copies = xs[0]
    for _ in 0..64 { copies = context.combine(copies, copies) }
    sums[500] = context.combine(sums[500], copies)
    sums
  })

  expect compared.wrong_outputs == [500]
}
