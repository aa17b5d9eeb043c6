// Folds in blocks, against the same folds with blocks of another size.
import random
import symcheck { Context, Element, Laws }
import ../../demo/law_sets { band, monoid }
import ./timing { expect_lines, passed_at }

pub fn check(edit rng: random.Rng) {
  check_drawn_block_sizes(edit rng)
  check_block_sizes()
}

fn from_identity(edit context: Context, xs: [Element]) -> Element {
  var sum = context.identity()
  for x in xs { sum = context.combine(sum, x) }
  sum
}

data Blocks { size: Size, is_padded: Bool = false }

fn block_fold(edit context: Context, xs: [Element], blocks: Blocks) -> List<Element> {
  var items = copy xs, totals = List<Element>()
  if blocks.is_padded {
    items.grow_to(xs.size.round_up(blocks.size), context.identity())
  }

  for block in items.chunks(blocks.size) { totals.push(from_identity(edit context, block)) }
  [from_identity(edit context, totals)]
}

fn retuned(sizes: [Int], declared: Laws, verdict: Str, cost: Str) {
  required = "Required: associative + commutative + idempotent, or associative + identity"
  expect_lines(
    "blocks of 64 for blocks of 32",
    sizes,
    declared,
    [verdict, required, cost],
    (edit context, xs) => block_fold(edit context, xs, Blocks { size: 32 }),
    (edit context, xs) => block_fold(edit context, xs, Blocks { size: 64 }),
  )
}

fn check_block_sizes() {
  cost = "Cost at size 1025: work 1042, depth 81"
  retuned([1025], monoid, passed_at("size 1025"), cost)
  retuned([1025], band, "FAILED at size 1025.", cost)
  retuned([65_537], monoid, passed_at("size 65537"), "Cost at size 65537: work 66562, depth 1089")
  retuned(
    symcheck.sizes_from(1, 1024),
    monoid,
    passed_at("sizes 1-1024"),
    "Cost at size 1024: work 1040, depth 80",
  )
}

// How many inputs come before each place where a block fold has the identity.
fn identity_places(size: Size, blocks: Blocks) -> List<Int> {
  starts = List.filled_by(size.ceil_div(blocks.size), block => block * blocks.size)
  if blocks.is_padded and size % blocks.size != 0 { starts + [size] } else { starts }
}

fn drawn_blocks(edit rng: random.Rng) -> Blocks {
  Blocks { size: 1 + rng.below(1 << rng.below(18)), is_padded: rng.below(2) == 0 }
}

// Any two block folds are equal under the identity law. Idempotence only excuses how many
// identities there are in a row, so with that law they have to be in the same places.
fn check_drawn_block_sizes(edit rng: random.Rng) {
  for _ in 0..40 {
    (size, before, after) = (4000 + rng.below(4000), drawn_blocks(edit rng), drawn_blocks(edit rng))
    are_alike = identity_places(size, before) == identity_places(size, after)
    for (declared, is_right) in [(monoid, true), (band, are_alike)] {
      expect_lines(
        "{after} for {before}",
        [size],
        declared,
        [if is_right { passed_at("size {size}") } else { "FAILED at size {size}." }],
        (edit context, xs) => block_fold(edit context, xs, before),
        (edit context, xs) => block_fold(edit context, xs, after),
      )
    }
  }
}
