// What the words for any failure have to be like, whatever the routine.
import symcheck { Comparison, Context, Element, Laws }
import ./helpers/shapes { Growth, Shape }

fn grown(edit context: Context, xs: [Element], shape: [Growth]) -> List<Element> {
  [shapes.grow(xs + [context.identity()], shape, (a, b) => context.combine(a, b))]
}

fn compare_shapes(found: [Growth], intended: [Growth], declared: Laws) -> Comparison {
  symcheck.compare(
    3,
    declared,
    (edit context, xs) => grown(edit context, xs, intended),
    (edit context, xs) => grown(edit context, xs, found),
  )
}

const fault_labels = ["missing", "repeated", "unexpected", "reordered", "requires"]

test "what's wrong comes before the expressions" (found: Shape, intended: Shape, declared: Laws) {
  compared = compare_shapes(found, intended, declared)
  if compared.outcome.passed() { return }

  words = "{compared}"
  labels = words.lines().filter(line => line.starts_with("  ")).map(line => line.trim().cut(' ').0)
  fault_count = labels.count(label => fault_labels.has(label))
  expect fault_count > 0
  expect labels[..fault_count] == fault_labels.filter(label => labels.has(label))
  step_labels: List<Str> = match compared.finding(0) {
    some(:wrong_step(_)) => ["wrong"]
    some(:last_step(_)) => ["last"]
    some(:not_looked_for) => ["step"]
    none => []
  }

  if compared.found.expression(0) == compared.intended.expression(0) {
    expect labels[fault_count..] == step_labels + ["found", "intended", "note"]
    expect compared.found.expression(0).contains("...")
  } else {
    expect labels[fault_count..] == step_labels + ["found", "intended"]
  }
}

// That's room for two expressions, the counts of three inputs, and the other lines.
test "a report is short, however much the routine does" (found: Shape, intended: Shape) {
  words = "{compare_shapes(found, intended, Laws {})}"
  expect words.size < 2000
  expect words.words().all(word => word.size <= 100)
}

type Fault = loses_one | repeats_one | returns_nothing

fn faulty_fold(edit context: Context, xs: [Element], fault: Fault?) -> List<Element> {
  match fault {
    none => symcheck.fold(edit context, xs)
    some(:loses_one) => symcheck.fold(edit context, xs[1..])
    some(:repeats_one) => symcheck.fold(edit context, xs + [xs[0]])
    some(:returns_nothing) => []
  }
}

// A test that fails prints about 400 characters of `words`. The sizes here are 1, 2, 3 and so on.
test "a failed test says what's wrong first, whichever sizes fail" (faults: List<Fault?>) {
  sizes = symcheck.sizes_from(1, min(faults.size, 64))
  at = faults[..sizes.size].find_where(fault => fault is not none) else return
  _ = symcheck.verify(sizes, Laws {}, symcheck.fold, (edit context, xs) => {
    faulty_fold(edit context, xs, faults[xs.size - 1])
  }) catch failure {
    what_is_wrong = match try faults[at] {
      :loses_one => "output 0 is wrong:\n  missing     x0\n"
      :repeats_one => "output 0 is wrong:\n  repeated    x0 (count 2, not 1)\n"
      :returns_nothing => "it returns 0 outputs instead of 1.\n"
    }

    expect failure.words.starts_with("At size {at + 1}, {what_is_wrong}")
    expect failure.words.lines().sorted() == "{failure.report()}".lines().sorted()
    return
  }

  expect false
}
