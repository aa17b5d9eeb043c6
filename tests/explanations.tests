// What the words for any failure have to be like, whatever the routine.
import symcheck { Comparison, Context, Element, Laws }
import ./shapes { Growth, Shape }

fn grown(edit context: Context, xs: [Element], shape: [Growth]) -> List<Element> {
  [shapes.grow(xs + [context.identity()], shape, (a, b) => context.combine(a, b))]
}

fn compare_shapes(found: [Growth], intended: [Growth], declared: Laws) -> Comparison {
  symcheck.compare(
    3,
    declared,
    (edit context, xs) => grown(edit context, xs, intended),
    (edit context, xs) => grown(edit context, xs, found),
  )
}

const fault_labels = ["missing", "repeated", "unexpected", "reordered", "requires"]

test "what's wrong comes before the expressions" (found: Shape, intended: Shape, declared: Laws) {
  compared = compare_shapes(found, intended, declared)
  if compared.outcome.passed() { return }

  words = "{compared}"
  labels = words.lines().filter(line => line.starts_with("  ")).map(line => line.trim().cut(' ').0)
  fault_count = labels.count(label => fault_labels.has(label))
  expect fault_count > 0
  expect labels[..fault_count] == fault_labels.filter(label => labels.has(label))
  if compared.found.expression(0) == compared.intended.expression(0) {
    expect labels[fault_count..] == ["found", "intended", "note"]
    expect compared.found.expression(0).contains("...")
  } else {
    expect labels[fault_count..] == ["found", "intended"]
  }
}

// That's room for two expressions, the counts of three inputs, and the other lines.
test "a report is short, however much the routine does" (found: Shape, intended: Shape) {
  words = "{compare_shapes(found, intended, Laws {})}"
  expect words.size < 2000
  expect words.words().all(word => word.size <= 100)
}
