// Right and wrong routines at any large size. Between them they reach each method of comparing
// terms but the cubic one for bands.
import symcheck { Context, Element, Laws }
import ../../demo/law_sets { band, like_max, like_sum, monoid }
import ../../demo/routines
import ../../demo/wrapped { blelloch, kogge_stone, strided_fold }
import ./timing { expect_wrong_count }

const like_sum_with_zero = Laws { ..like_sum, identity: true }

// The size is a power of two, so an odd multiplier makes this a permutation.
fn scattered(xs: [Element]) -> List<Element> {
  symcheck.route(xs, xs.size, at => at * 40_503 % xs.size)
}

// A common mistake: Kogge and Stone's scan, run in place from the left, reads what it just wrote.
fn racing_scan(edit context: Context, xs: [Element]) -> List<Element> {
  var sums = copy xs, stride = 1
  while stride < sums.size {
    for at in stride..sums.size { sums[at] = context.combine(sums[at - stride], sums[at]) }
    stride *= 2
  }

  sums
}

// Combines each three items that are `step` apart, plainly or from two pairs that overlap.
fn threes(edit context: Context, xs: [Element], step: Size, overlaps: Bool) -> List<Element> {
  pairs = List.filled_by(xs.size - step, at => context.combine(xs[at], xs[at + step]))
  List.filled_by(
    xs.size - 2 * step,
    at => context.combine(pairs[at], if overlaps { pairs[at + step] } else { xs[at + 2 * step] }),
  )
}

// Combines each 3 by 3 block of a square picture.
fn filter(edit context: Context, pixels: [Element], overlaps: Bool) -> List<Element> {
  rows = threes(edit context, pixels, 1, overlaps)
  threes(edit context, rows, pixels.size.isqrt(), overlaps)
}

pub fn check(n: Size) {
  expect_wrong_count("Blelloch", n, monoid, 0, symcheck.exclusive_scan, blelloch)
  expect_wrong_count("Kogge-Stone", n, monoid, 0, symcheck.scan, kogge_stone)
  expect_wrong_count("racing scan", n, like_sum_with_zero, n - 2, symcheck.scan, racing_scan)
  expect_wrong_count("strided sum", n, like_sum_with_zero, 0, symcheck.fold, strided_fold)
  expect_wrong_count("strided concatenation", n, monoid, 1, symcheck.fold, strided_fold)
  expect_wrong_count(
    "swapped operands",
    n,
    monoid,
    n - 2,
    symcheck.exclusive_scan,
    (edit context, xs) => {
      routines.blelloch(xs, context.identity(), (a, b) => context.combine(b, a))
    },
  )

  for declared in [monoid, like_sum_with_zero, band] {
    expect_wrong_count(
      "scattered scan",
      n,
      Laws { ..declared, identity: true },
      0,
      (edit context, xs) => symcheck.exclusive_scan(edit context, scattered(xs)),
      (edit context, xs) => blelloch(edit context, scattered(xs)),
    )
    expect_wrong_count(
      "scan that loses x5",
      n,
      declared,
      n - 5,
      symcheck.scan,
      (edit context, xs) => {
        symcheck.scan(edit context, symcheck.route(xs, n, at => if at == 5 { 4 } else { at }))
      },
    )

    // Each output is small, and isn't a range.
    expect_wrong_count(
      "windows with gaps",
      n,
      declared,
      if declared.idempotent { 0 } else { n - 4 },
      (edit context, xs) => threes(edit context, xs, 2, overlaps: false),
      (edit context, xs) => threes(edit context, xs, 2, overlaps: true),
    )
  }

  // These two can't be matched a step at a time, so they take recompression and tries.
  expect_wrong_count(
    "scattered Kogge-Stone",
    n,
    monoid,
    0,
    (edit context, xs) => symcheck.scan(edit context, scattered(xs)),
    (edit context, xs) => routines.kogge_stone(scattered(xs), (a, b) => context.combine(a, b)),
  )
  expect_wrong_count(
    "scattered scan with swapped operands",
    n,
    like_sum_with_zero,
    0,
    (edit context, xs) => symcheck.exclusive_scan(edit context, scattered(xs)),
    (edit context, xs) => {
      routines.blelloch(scattered(xs), context.identity(), (a, b) => context.combine(b, a))
    },
  )

  // A sum's wrong step is hardest to find when the steps before it share their parts, or take the
  // same inputs in another order.
  expect_wrong_count(
    "sum of a scattered scan",
    n,
    like_sum_with_zero,
    1,
    symcheck.fold,
    (edit context, xs) => {
      sums = routines.kogge_stone(scattered(xs), (a, b) => context.combine(a, b))
      symcheck.fold(edit context, sums)
    },
  )

  expect_wrong_count(
    "sum in three orders",
    n,
    like_sum_with_zero,
    1,
    symcheck.fold,
    (edit context, xs) => {
      plain = symcheck.fold(edit context, xs)
      shuffled = symcheck.fold(edit context, scattered(xs))
      halved = strided_fold(edit context, xs)
      symcheck.fold(edit context, plain + shuffled + halved)
    },
  )

  expect_wrong_count(
    "chunks that overlap by two",
    n,
    band,
    0,
    symcheck.fold,
    (edit context, xs) => { symcheck.fold(edit context, xs[..n / 2 + 2] + xs[n / 2..]) },
  )

  expect_wrong_count(
    "max filter",
    n,
    like_max,
    0,
    (edit context, xs) => filter(edit context, xs, overlaps: false),
    (edit context, xs) => filter(edit context, xs, overlaps: true),
  )
  expect_wrong_count(
    "rotation",
    n,
    Laws {},
    0,
    (edit _, xs) => symcheck.route(xs, n, at => (at + 3) % n),
    (edit _, xs) => routines.rotate_by_reversals(xs, 3),
  )
}
