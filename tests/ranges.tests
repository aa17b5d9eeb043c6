// Ranges in the missing, repeated and unexpected lines.
import symcheck { Context, Element, Laws }

fn with_counts(edit context: Context, xs: [Element], counts: [Int]) -> List<Element> {
  var operands = List<Element>()
  for input, count in counts { operands.grow_by(count, xs[input]) }
  symcheck.fold(edit context, operands)
}

// What follows a label in the report on two folds, which have each input so many times.
fn line(label: Str, found: [Int], intended: [Int]) -> Text? {
  compared = symcheck.compare(
    max(found.size, intended.size),
    Laws { associative: true, commutative: true },
    (edit context, xs) => with_counts(edit context, xs, intended),
    (edit context, xs) => with_counts(edit context, xs, found),
  )

  words = "{compared}"
  start = "  {label.pad_end(12)}"
  (try words.lines().first_where(each => each.starts_with(start))).trim_prefix(start)
}

expect line("missing", [1, 0, 0, 1, 0, 0, 0, 1], [1; 8]) == "x1, x2, x4-x6"
expect line("unexpected", [1, 1, 1, 1, 2], [1]) == "x1-x3, x4 (count 2, not 0)"

expect line("repeated", [3; 7], [1, 1, 1, 2, 2, 2, 1])
  == "x0-x2 (count 3, not 1), x3-x5 (count 3, not 2), x6 (count 3, not 1)"

expect line("missing", List.filled_by(40, input => 1 - input % 2), [1; 40])
  == "x1, x3, x5, x7, x9, x11, x13, x15 and 12 more"

// Eight ranges are shown, and the two that are left out have six inputs.
expect line("missing", List.filled_by(40, input => if input % 4 == 0 { 1 } else { 0 }), [1; 40])
  == "x1-x3, x5-x7, x9-x11, x13-x15, x17-x19, x21-x23, x25-x27, x29-x31 and 6 more"

type Count = Int where 0 <= it < 3
type Length = Int where 1 <= it <= 5

// Some neighboring inputs that all have the same counts.
data Block { length: Length, found: Count, intended: Count }

fn is_of_kind(label: Str, found: Int, intended: Int) -> Bool {
  match label {
    "missing" => found < intended
    "repeated" => found > intended > 0
    else => found > intended == 0
  }
}

test "a line reads back as exactly the inputs and counts at fault" (blocks: List<Block>) {
  var found = List<Int>(), intended = List<Int>()
  for block in blocks.first_items(40) {
    found.grow_by(block.length, block.found)
    intended.grow_by(block.length, block.intended)
  }

  label = each("missing", "repeated", "unexpected")
  at_fault = List
    .filled_by(found.size, input => input)
    .filter(input => is_of_kind(label, found[input], intended[input]))
  text = line(label, found, intended) else {
    expect at_fault.is_empty()
    return
  }

  (shown, more) = text.cut_text(" and ")
  items = shown.trim_prefix("x").split_text(", x").list()
  var named = List<Int>()
  for item in items {
    (range, counts) = item.cut(' ')
    (start, end) = range.cut_text("-x")
    first = try start.to_int()
    last = try (end else start).to_int()
    expect end is none or last >= first + 2
    for input in first..=last {
      named.push(input)
      is_plain = found[input] + intended[input] == 1
      expect (counts else "")
        == if is_plain { "" } else { "(count {found[input]}, not {intended[input]})" }
    }

    // No item stops short.
    joins = last + if end is none { 2 } else { 1 }
    expect joins >= found.size
      or Set.of(found[first..=joins]).size > 1
      or Set.of(intended[first..=joins]).size > 1
  }

  expect named == at_fault[..named.size]
  if named.size == at_fault.size {
    expect more is none and items.size <= 8
  } else {
    expect more == "{at_fault.size - named.size} more" and items.size == 8
  }
}
