// Checks the routines in routines.stet. The strided fold adds numbers correctly but reorders them,
// and Blelloch's scan is only right at powers of two.
import symcheck { Context, Element, Laws, Report }
import ./law_sets { like_max, monoid }
import ./routines
import ./wrapped { blelloch, kogge_stone, strided_fold }

// What's intended can be any plain routine. This one folds each five neighbors.
fn plain_windows(edit context: Context, xs: [Element]) -> List<Element> {
  List.filled_by(xs.size - 4, at => symcheck.fold(edit context, xs[at..at + 5])[0])
}

fn overlapping_windows(edit context: Context, xs: [Element]) -> List<Element> {
  routines.overlapping_windows(xs, 5, (a, b) => context.combine(a, b))
}

fn show(title: Str, report: Report) { Console.print("== {title}\n{report}\n") }

fn main() {
  show(
    "Kogge-Stone scan",
    symcheck.examine(symcheck.sizes_from(0, 64), monoid, symcheck.scan, kogge_stone),
  )
  show(
    "Strided fold",
    symcheck.examine(symcheck.sizes_from(1, 64), monoid, symcheck.fold, strided_fold),
  )
  show(
    "Blelloch scan",
    symcheck.examine([1, 2, 4, 6, 8], monoid, symcheck.exclusive_scan, blelloch),
  )

  show(
    "Overlapping windows",
    symcheck.examine(symcheck.sizes_from(5, 64), like_max, plain_windows, overlapping_windows),
  )

  // A rotation only moves its elements, so it's declared to need no laws.
  rotation = symcheck.examine(
    symcheck.sizes_from(3, 64),
    Laws {},
    (edit _, xs) => symcheck.route(xs, xs.size, output => (output + 3) % xs.size),
    (edit _, xs) => routines.rotate_by_reversals(xs, 3),
  )

  show("Rotation by reversals", rotation)
}
