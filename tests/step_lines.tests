// The line of a report that shows where an output went wrong.
import symcheck { Comparison, Context, Element, Laws }
import ../demo/law_sets { associative, band, like_sum, monoid }
import ./helpers/faults { ScanFault }
import ./helpers/words { compare_words }

// The line just before the first found expression.
fn step_line(compared: Comparison) -> Text {
  words = "{compared}"
  lines = words.lines()
  lines[(lines.find_where(line => line.starts_with("  found ")) else panic("it passed")) - 1]
}

fn compare_faulty_scan(
  size: Size,
  declared: Laws,
  fault: ScanFault,
  stage: Str = "carry",
) -> Comparison {
  symcheck.compare(size, declared, symcheck.scan, (edit context, xs) => {
    faults.faulty_block_scan(edit context, xs, fault, stage)
  })
}

test "a scan that forgets a block has no step beyond repair" {
  compared = compare_faulty_scan(65, monoid, :forgets_earlier_blocks)
  expect "{compared}".contains("output 64 is wrong:\n  missing     x0-x31\n")
  expect step_line(compared) == `  last step   127 in "carry": [x32-x63] * [x64]`
  expect compared.outcome.cost.work == 127
}

test "a scan that carries on the wrong side is caught at its first carry that matters" {
  compared = compare_faulty_scan(40, monoid, :carries_on_the_right)
  expect compared.wrong_outputs[0] == 32
  expect step_line(compared) == `  wrong step  71 in "carry": [x32] * [x0-x31]`
  expect step_line(compare_faulty_scan(40, associative, :carries_on_the_right))
    == `  wrong step  32 in "carry": [x0] * [e]`
}

fn shown_name(name: Str) -> Text {
  line = step_line(compare_faulty_scan(1, associative, :carries_on_the_right, name))
  line.trim_prefix(`  wrong step  1 in "`).trim_suffix(`": [x0] * [e]`)
}

expect shown_name("a".repeat(100)) == "a".repeat(40) + "..."
expect shown_name("é".repeat(40)) == "é".repeat(40)
expect shown_name("é".repeat(41)) == "é".repeat(40) + "..."
expect shown_name("up\r\nsweep\u{2028}2") == "up  sweep 2"
expect shown_name("") == ""

expect step_line(symcheck.compare(4, associative, symcheck.fold, faults.swapped_pairs))
  == "  wrong step  2: [x3] * [x2]"

expect step_line(symcheck.compare(4, band, symcheck.fold, faults.swapped_pairs))
  == "  last step   4: [x1, x0] * [x3, x2]"

test "a step that's grouped wrongly is found past the symbols that are shown" {
  compared = symcheck.compare(64, Laws {}, symcheck.fold, (edit context, xs) => {
    start = symcheck.fold(edit context, xs[..40])
    pair = context.combine(xs[40], xs[41])
    symcheck.fold(edit context, start + [pair] + xs[42..])
  })

  expect step_line(compared) == "  wrong step  40: [x40] * [x41]"
  expect "{compared}".ends_with("\n  note        they differ only in the part left out")
}

fn ring(edit context: Context, xs: [Element]) -> List<Element> {
  var values = copy xs
  for round in 0..10 {
    values = List.filled_by(
      xs.size,
      at => context.combine(values[at], values[(at + (1 << round)) % xs.size]),
    )
  }

  values
}

test "a ring goes wrong in the round that overlaps" {
  compared = symcheck.compare(
    1000,
    like_sum,
    (edit context, xs) => List.filled(xs.size, symcheck.fold(edit context, xs)[0]),
    ring,
  )

  expect "{compared}".contains("output 0 is wrong:\n  repeated    x0-x23 (count 2, not 1)\n")
  expect step_line(compared) == "  wrong step  9001: [x0-x511] * [x512-x999, x0-x23]"
}

test "a fold of the even inputs lists eight of each kind" {
  compared =
    compare_words(40, like_sum, List.filled_by(20, at => 2 * at), symcheck.sizes_from(0, 39))
  expect "{compared}".contains("\n  missing     x1, x3, x5, x7, x9, x11, x13, x15 and 12 more\n")
  expect step_line(compared) == "  last step   19: [x0, x2, x4, x6, x8, x10, x12, x14, ...] * [x38]"
}

expect step_line(compare_words(2, Laws {}, [0, 1], [0, 0]))
  == "  step        not looked for, as the intended output repeats a symbol"

expect not "{compare_words(2, Laws {}, [1], [0, 0])}".contains("step")

// How a fold of these inputs is written, as the left operand of a last step. x99 is always missing.
fn operand(word: [Int], has_identity: Bool = false) -> Text {
  declared = Laws { ..band, identity: has_identity }
  line = step_line(compare_words(100, declared, word + [0], symcheck.sizes_from(0, 99) + [-1]))
  line.trim_prefix("  last step   {word.size}: ").trim_suffix(" * [x0]")
}

expect operand([-1, 0, 1, -1, 2, 3, 4, 4, 3, 2]) == "[e, x0, x1, e, x2-x4, x4, x3, x2]"
expect operand([-1, 0, 1, -1, 2, 3, 4, 4, 3, 2], has_identity: true) == "[x0-x4, x4, x3, x2]"
expect operand([-1, -1], has_identity: true) == "[e, e]"
expect operand([9, 9, 9, 9, 9, 9, 9, 0, 1]) == "[x9, x9, x9, x9, x9, x9, x9, x0, ...]"
expect operand([9, 9, 9, 9, 9, 9, 9, 0, 1, 2]) == "[x9, x9, x9, x9, x9, x9, x9, x0-x2]"

// A slow, plain version, which has the whole word to look at.
fn plain_operand(word: [Int], has_identity: Bool) -> Text {
  var rest = copy word, items = List<Text>()
  if has_identity and word.any(input => input != -1) { rest.retain(input => input != -1) }
  while rest.first() is some(first) {
    var size = 1
    while rest.get(size) == first + size { size += 1 }
    is_range = first != -1 and size >= 3
    items.push(
      if first == -1 { "e" } else if is_range { "x{first}-x{rest[size - 1]}" } else { "x{first}" }
    )
    rest.remove_range(0, if is_range { size } else { 1 })
  }

  "[{(if items.size > 8 { items[..8] + ["..."] } else { items }).join(", ")}]"
}

test "an operand names exactly its first symbols" (pieces: List<(u8, u8)>, has_identity: Bool) {
  word = pieces.first_items(12).flat_map(((start, size)) => {
    List.filled_by(Int(size) % 4 + 1, offset => Int(start) % 6 + offset - 1)
  })

  if word.is_empty() { return }
  expect operand(word, has_identity) == plain_operand(word, has_identity)
}

test "an operand may have more symbols than memory holds" {
  compared = symcheck.compare(
    5,
    Laws { ..band, identity: true },
    symcheck.fold,
    (edit context, xs) => {
      var doubled = symcheck.fold(edit context, xs[..3])[0], blank = context.identity()
      for _ in 0..200 {
        blank = context.combine(blank, blank)
        doubled = context.combine(context.combine(doubled, blank), doubled)
      }

      [context.combine(doubled, blank)]
    },
  )

  expect step_line(compared)
    == "  last step   603: [{"x0-x2, ".repeat(8)}...] * [{"e, ".repeat(8)}...]"
}
