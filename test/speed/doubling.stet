// Rules that double or multiply their total at each input, against the same rules regrouped.
import random
import symcheck { Context, Element, Laws }
import ../../demo/law_sets { associative, like_sum }
import ./timing { expect_lines, passed_at }

pub fn check(edit rng: random.Rng) {
  check_drawn_updates(edit rng)
  check_doubling()
  check_radixes()
}

fn horner(edit context: Context, xs: [Element]) -> List<Element> {
  var sum = xs[0]
  for x in xs[1..] { sum = context.combine(context.combine(sum, sum), x) }
  [sum]
}

// It makes sum * (sum * item), but sum * (item * sum) at the input `swapped`.
fn regrouped(edit context: Context, xs: [Element], swapped: Int? = none) -> List<Element> {
  var sum = xs[0]
  for at in 1..xs.size {
    (first, second) = if at == swapped { (xs[at], sum) } else { (sum, xs[at]) }
    sum = context.combine(sum, context.combine(first, second))
  }

  [sum]
}

fn check_doubling() {
  for declared in [associative, like_sum] {
    for (sizes, verdict, cost) in [
      (List.filled(1, 16_384), "size 16384", "Cost at size 16384: work 32766, depth 32766"),
      (symcheck.sizes_from(1, 1024), "sizes 1-1024", "Cost at size 1024: work 2046, depth 2046"),
    ] {
      lines = [passed_at(verdict), "Required: associative", cost]
      expect_lines(
        "Horner's rule, regrouped",
        sizes,
        declared,
        lines,
        horner,
        (edit context, xs) => { regrouped(edit context, xs) },
      )
    }
  }

  required = "Required: associative + commutative"
  for size in [64, 16_384] {
    for (declared, line) in [
      (associative, "reordered   repeats of the same inputs"),
      (like_sum, passed_at("size {size}")),
    ] {
      expect_lines("one swap", [size], declared, [required, line], horner, (edit context, xs) => {
        regrouped(edit context, xs, swapped: 32)
      })
    }
  }
}

type Operand = total | item

// An update lists its operands, and then combines the two neighbors at each of `joins` in turn.
data Update { operands: List<Operand>, joins: List<Size> }

// Returns the total after each update. It starts from the identity, and reads from the last input.
fn totals(edit context: Context, xs: [Element], update: Update) -> List<Element> {
  var sums = List<Element>(), sum = context.identity(), unread = copy xs
  while not unread.is_empty() {
    var parts = update.operands.map(operand => match operand {
      :total => sum
      :item => unread.pop() else context.identity()
    })

    for at in update.joins { parts[at] = context.combine(parts[at], parts.remove(at + 1)) }
    sum = parts[0]
    sums.push(sum)
  }

  sums
}

fn drawn_grouping(edit rng: random.Rng, operands: [Operand]) -> Update {
  joins = List.filled_by(operands.size - 1, done => Size(rng.below(operands.size - 1 - done)))
  Update { operands, joins }
}

// However two updates group the same operands, they're equal under any laws that allow regrouping.
fn check_drawn_updates(edit rng: random.Rng) {
  for _ in 0..24 {
    var operands = List.filled(2 + rng.below(1 << rng.below(5)), Operand.total)
    operands.grow_by(1 + rng.below(1 << rng.below(7)), :item)
    rng.shuffle(edit operands)
    (before, after) = (drawn_grouping(edit rng, operands), drawn_grouping(edit rng, operands))
    (commutative, idempotent) = (rng.below(2) == 0, rng.below(2) == 0)
    kept = if rng.below(2) == 0 { 1 } else { 16_384 }
    expect_lines(
      "the last {kept} totals of {after} for {before}",
      [16_384],
      Laws { associative: true, commutative, idempotent },
      [passed_at("size 16384")],
      (edit context, xs) => copy totals(edit context, xs, before).last_items(kept),
      (edit context, xs) => copy totals(edit context, xs, after).last_items(kept),
    )
  }
}

// Makes `copies` copies of x, by doubling either before or after it halves that number.
// allow(may-not-terminate): each call halves the copies.
fn multiple(edit context: Context, x: Element, copies: Size, doubles_first: Bool) -> Element {
  if copies == 1 { return x }
  base = if doubles_first { context.combine(x, x) } else { x }
  half = multiple(edit context, base, copies / 2, doubles_first)
  even = if doubles_first { half } else { context.combine(half, half) }
  if copies % 2 == 1 { context.combine(even, x) } else { even }
}

fn digits(edit context: Context, xs: [Element], radix: Size, doubles_first: Bool) -> List<Element> {
  var sum = xs[0]
  for x in xs[1..] {
    sum = context.combine(multiple(edit context, sum, radix, doubles_first), x)
  }

  [sum]
}

fn check_radixes() {
  for radix in [10, 1000, 1_000_000_007] {
    expect_lines(
      "Horner's rule in base {radix}",
      [16_384],
      associative,
      [passed_at("size 16384")],
      (edit context, xs) => digits(edit context, xs, radix, doubles_first: false),
      (edit context, xs) => digits(edit context, xs, radix, doubles_first: true),
    )
  }
}
