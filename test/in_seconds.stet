// Everyday checks whose outputs aren't plain ranges of the inputs. Each report has to have the
// right lines, and to take under 10 s.
import symcheck { Context, Element, Laws }
import tasks

const monoid = Laws { associative: true, identity: true }
const band = Laws { associative: true, idempotent: true }

data LacksLine { title: Text, line: Text, report: Text }

fn expect_lines(
  title: Str,
  sizes: [Int],
  declared: Laws,
  lines: [Str],
  intended: readonly fn(edit Context, [Element]) -> List<Element>,
  routine: readonly fn(edit Context, [Element]) -> List<Element>,
) {
  Console.print("{title}, at up to size {sizes.max() else 0}, with {declared}")
  start = Clock.monotonic()
  report = tasks.isolated(limits: tasks.Limits { cpu: :total(10s) }, () => {
    "{symcheck.examine(sizes, declared, intended, routine)}"
  })

  Console.print("  took {Clock.monotonic() - start}")
  for line in lines {
    if not report.lines().any(found => found.trim() == line) {
      fail LacksLine { title, line, report }
    }
  }
}

fn passed_at(sizes: Str) -> Text { "Passed at {sizes}. No other size is covered." }

fn from_identity(edit context: Context, xs: [Element]) -> Element {
  var sum = context.identity()
  for x in xs { sum = context.combine(sum, x) }
  sum
}

fn block_fold(edit context: Context, xs: [Element], block_size: Size) -> List<Element> {
  var totals = List<Element>()
  for block in xs.chunks(block_size) { totals.push(from_identity(edit context, block)) }
  [from_identity(edit context, totals)]
}

fn retuned(sizes: [Int], declared: Laws, verdict: Str, cost: Str) {
  required = "Required: associative + commutative + idempotent, or associative + identity"
  expect_lines(
    "blocks of 64 for blocks of 32",
    sizes,
    declared,
    [verdict, required, cost],
    (edit context, xs) => block_fold(edit context, xs, 32),
    (edit context, xs) => block_fold(edit context, xs, 64),
  )
}

fn check_block_sizes() {
  cost = "Cost at size 1025: work 1042, depth 81"
  retuned([1025], monoid, passed_at("size 1025"), cost)
  retuned([1025], band, "FAILED at size 1025.", cost)
  retuned([65_537], monoid, passed_at("size 65537"), "Cost at size 65537: work 66562, depth 1089")
  retuned(
    symcheck.sizes_from(1, 1024),
    monoid,
    passed_at("sizes 1-1024"),
    "Cost at size 1024: work 1040, depth 80",
  )
}

fn main() { check_block_sizes() }
