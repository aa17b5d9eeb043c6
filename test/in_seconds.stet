// Everyday checks whose outputs aren't plain ranges of the inputs. Each report has to have the
// right lines, and to take under 10 s.
import random
import symcheck { Context, Element, Laws }
import tasks
import ../demo/law_sets { associative, band, like_sum, monoid }
import ../demo/routines

data LacksLine { title: Text, line: Text, report: Text }

fn expect_lines(
  title: Str,
  sizes: [Int],
  declared: Laws,
  lines: [Str],
  intended: readonly fn(edit Context, [Element]) -> List<Element>,
  routine: readonly fn(edit Context, [Element]) -> List<Element>,
) {
  Console.print("{title}, at up to size {sizes.max() else 0}, with {declared}")
  start = Clock.monotonic()
  report = tasks.isolated(limits: tasks.Limits { cpu: :total(10s) }, () => {
    "{symcheck.examine(sizes, declared, intended, routine)}"
  })

  Console.print("  took {Clock.monotonic() - start}")
  for line in lines {
    if not report.lines().any(found => found.trim() == line) {
      fail LacksLine { title, line, report }
    }
  }
}

fn passed_at(sizes: Str) -> Text { "Passed at {sizes}. No other size is covered." }

fn from_identity(edit context: Context, xs: [Element]) -> Element {
  var sum = context.identity()
  for x in xs { sum = context.combine(sum, x) }
  sum
}

data Blocks { size: Size, is_padded: Bool = false }

fn block_fold(edit context: Context, xs: [Element], blocks: Blocks) -> List<Element> {
  var items = copy xs, totals = List<Element>()
  if blocks.is_padded {
    items.grow_to(xs.size.round_up(blocks.size), context.identity())
  }

  for block in items.chunks(blocks.size) { totals.push(from_identity(edit context, block)) }
  [from_identity(edit context, totals)]
}

fn retuned(sizes: [Int], declared: Laws, verdict: Str, cost: Str) {
  required = "Required: associative + commutative + idempotent, or associative + identity"
  expect_lines(
    "blocks of 64 for blocks of 32",
    sizes,
    declared,
    [verdict, required, cost],
    (edit context, xs) => block_fold(edit context, xs, Blocks { size: 32 }),
    (edit context, xs) => block_fold(edit context, xs, Blocks { size: 64 }),
  )
}

fn check_block_sizes() {
  cost = "Cost at size 1025: work 1042, depth 81"
  retuned([1025], monoid, passed_at("size 1025"), cost)
  retuned([1025], band, "FAILED at size 1025.", cost)
  retuned([65_537], monoid, passed_at("size 65537"), "Cost at size 65537: work 66562, depth 1089")
  retuned(
    symcheck.sizes_from(1, 1024),
    monoid,
    passed_at("sizes 1-1024"),
    "Cost at size 1024: work 1040, depth 80",
  )
}

// How many inputs come before each place where a block fold has the identity.
fn identity_places(size: Size, blocks: Blocks) -> List<Int> {
  starts = List.filled_by(size.ceil_div(blocks.size), block => block * blocks.size)
  if blocks.is_padded and size % blocks.size != 0 { starts + [size] } else { starts }
}

fn drawn_blocks(edit rng: random.Rng) -> Blocks {
  Blocks { size: 1 + rng.below(1 << rng.below(18)), is_padded: rng.below(2) == 0 }
}

// Any two block folds are equal under the identity law. Idempotence only excuses how many
// identities there are in a row, so with that law they have to be in the same places.
fn check_drawn_block_sizes(edit rng: random.Rng) {
  for _ in 0..40 {
    (size, before, after) = (4000 + rng.below(4000), drawn_blocks(edit rng), drawn_blocks(edit rng))
    are_alike = identity_places(size, before) == identity_places(size, after)
    for (declared, is_right) in [(monoid, true), (band, are_alike)] {
      expect_lines(
        "{after} for {before}",
        [size],
        declared,
        [if is_right { passed_at("size {size}") } else { "FAILED at size {size}." }],
        (edit context, xs) => block_fold(edit context, xs, before),
        (edit context, xs) => block_fold(edit context, xs, after),
      )
    }
  }
}

fn horner(edit context: Context, xs: [Element]) -> List<Element> {
  var sum = xs[0]
  for x in xs[1..] { sum = context.combine(context.combine(sum, sum), x) }
  [sum]
}

// It makes sum * (sum * item), but sum * (item * sum) at the input `swapped`.
fn regrouped(edit context: Context, xs: [Element], swapped: Int? = none) -> List<Element> {
  var sum = xs[0]
  for at in 1..xs.size {
    (first, second) = if at == swapped { (xs[at], sum) } else { (sum, xs[at]) }
    sum = context.combine(sum, context.combine(first, second))
  }

  [sum]
}

fn check_doubling() {
  for declared in [associative, like_sum] {
    for (sizes, verdict, cost) in [
      (List.filled(1, 16_384), "size 16384", "Cost at size 16384: work 32766, depth 32766"),
      (symcheck.sizes_from(1, 1024), "sizes 1-1024", "Cost at size 1024: work 2046, depth 2046"),
    ] {
      lines = [passed_at(verdict), "Required: associative", cost]
      expect_lines(
        "Horner's rule, regrouped",
        sizes,
        declared,
        lines,
        horner,
        (edit context, xs) => { regrouped(edit context, xs) },
      )
    }
  }

  required = "Required: associative + commutative"
  for size in [64, 16_384] {
    for (declared, line) in [
      (associative, "reordered   repeats of the same inputs"),
      (like_sum, passed_at("size {size}")),
    ] {
      expect_lines("one swap", [size], declared, [required, line], horner, (edit context, xs) => {
        regrouped(edit context, xs, swapped: 32)
      })
    }
  }
}

type Operand = total | item

// An update lists its operands, and then combines the two neighbors at each of `joins` in turn.
data Update { operands: List<Operand>, joins: List<Size> }

// Returns the total after each update. It starts from the identity, and reads from the last input.
fn totals(edit context: Context, xs: [Element], update: Update) -> List<Element> {
  var sums = List<Element>(), sum = context.identity(), unread = copy xs
  while not unread.is_empty() {
    var parts = update.operands.map(operand => match operand {
      :total => sum
      :item => unread.pop() else context.identity()
    })

    for at in update.joins { parts[at] = context.combine(parts[at], parts.remove(at + 1)) }
    sum = parts[0]
    sums.push(sum)
  }

  sums
}

fn drawn_grouping(edit rng: random.Rng, operands: [Operand]) -> Update {
  joins = List.filled_by(operands.size - 1, done => Size(rng.below(operands.size - 1 - done)))
  Update { operands, joins }
}

// However two updates group the same operands, they're equal under any laws that allow regrouping.
fn check_drawn_updates(edit rng: random.Rng) {
  for _ in 0..24 {
    var operands = List.filled(2 + rng.below(1 << rng.below(5)), Operand.total)
    operands.grow_by(1 + rng.below(1 << rng.below(7)), :item)
    rng.shuffle(edit operands)
    (before, after) = (drawn_grouping(edit rng, operands), drawn_grouping(edit rng, operands))
    (commutative, idempotent) = (rng.below(2) == 0, rng.below(2) == 0)
    kept = if rng.below(2) == 0 { 1 } else { 16_384 }
    expect_lines(
      "the last {kept} totals of {after} for {before}",
      [16_384],
      Laws { associative: true, commutative, idempotent },
      [passed_at("size 16384")],
      (edit context, xs) => copy totals(edit context, xs, before).last_items(kept),
      (edit context, xs) => copy totals(edit context, xs, after).last_items(kept),
    )
  }
}

// Makes `copies` copies of x, by doubling either before or after it halves that number.
// allow(may-not-terminate): each call halves the copies.
fn multiple(edit context: Context, x: Element, copies: Size, doubles_first: Bool) -> Element {
  if copies == 1 { return x }
  base = if doubles_first { context.combine(x, x) } else { x }
  half = multiple(edit context, base, copies / 2, doubles_first)
  even = if doubles_first { half } else { context.combine(half, half) }
  if copies % 2 == 1 { context.combine(even, x) } else { even }
}

fn digits(edit context: Context, xs: [Element], radix: Size, doubles_first: Bool) -> List<Element> {
  var sum = xs[0]
  for x in xs[1..] {
    sum = context.combine(multiple(edit context, sum, radix, doubles_first), x)
  }

  [sum]
}

fn check_radixes() {
  for radix in [10, 1000, 1_000_000_007] {
    expect_lines(
      "Horner's rule in base {radix}",
      [16_384],
      associative,
      [passed_at("size 16384")],
      (edit context, xs) => digits(edit context, xs, radix, doubles_first: false),
      (edit context, xs) => digits(edit context, xs, radix, doubles_first: true),
    )
  }
}

fn check_swapped_scan() {
  lines: List<Str> = [
    "Required: no set of laws is enough",
    "At size 32768, output 31 is wrong:",
    "missing     x31",
    "unexpected  x32",
    "wrong step  31: [x0-x30] * [x32]",
    "At size 32768, output 32 is wrong:",
    "reordered   x32 before x31",
    "last step   32: [x0-x30, x32] * [x31]",
    "Also wrong at size 32768: outputs 34-32767.",
  ]
  expect_lines("x32 before x31", [32_768], band, lines, symcheck.scan, (edit context, xs) => {
    var items = copy xs
    items.swap(31, 32)
    symcheck.scan(edit context, items)
  })
}

type Scan = plain | kogge_stone | blocks_from_identity

fn scan_in(edit context: Context, xs: [Element], order: [Int], scan: Scan) -> List<Element> {
  items = order.map(input => xs[input])
  match scan {
    :plain => symcheck.scan(edit context, items)
    :kogge_stone => routines.kogge_stone(items, (a, b) => context.combine(a, b))
    :blocks_from_identity => {
      var sums = List<Element>()
      for block in items.chunks(32) {
        var carry = sums.last() else context.identity(), local = context.identity()
        for item in block {
          local = context.combine(local, item)
          sums.push(context.combine(carry, local))
        }
      }

      sums
    }
  }
}

// Idempotence excuses no wrong order, so each output is wrong from the first misplaced input on.
fn check_drawn_orders(edit rng: random.Rng) {
  size = 16_384
  for scan in Scan.all {
    for is_shuffled in [false, true] {
      var order = List.filled_by(size, input => Int(input))
      if is_shuffled { rng.shuffle(edit order) }
      var wrong_order = copy order
      start = 1 + rng.below(size / 4)
      rng.shuffle(edit wrong_order[start..start + 8 + rng.below(1 << rng.below(13))])
      first = List.filled_by(size, at => order[at] == wrong_order[at]).find(false) else size
      expect_lines(
        "{scan} scan, out of order from {first}",
        [size],
        band,
        [
          "At size {size}, output {first} is wrong:",
          "Also wrong at size {size}: outputs {first + 3}-{size - 1}.",
        ],
        (edit context, xs) => {
          scan_in(edit context, xs, order, if scan is :kogge_stone { :plain } else { scan })
        },
        (edit context, xs) => scan_in(edit context, xs, wrong_order, scan),
      )
    }
  }
}

fn main() {
  var rng = random.new(1)
  check_drawn_block_sizes(edit rng)
  check_block_sizes()
  check_drawn_updates(edit rng)
  check_doubling()
  check_radixes()
  check_drawn_orders(edit rng)
  check_swapped_scan()
}
