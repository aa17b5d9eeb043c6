// Scans that take each input once, but in a wrong order.
import random
import symcheck { Context, Element }
import ../../demo/law_sets { band }
import ../../demo/routines
import ./timing { expect_lines }

pub fn check(edit rng: random.Rng) {
  check_drawn_orders(edit rng)
  check_swapped_scan()
}

fn check_swapped_scan() {
  lines: List<Str> = [
    "Required: no set of laws is enough",
    "At size 32768, output 31 is wrong:",
    "missing     x31",
    "unexpected  x32",
    "wrong step  31: [x0-x30] * [x32]",
    "At size 32768, output 32 is wrong:",
    "reordered   x32 before x31",
    "last step   32: [x0-x30, x32] * [x31]",
    "Also wrong at size 32768: outputs 34-32767.",
  ]
  expect_lines("x32 before x31", [32_768], band, lines, symcheck.scan, (edit context, xs) => {
    var items = copy xs
    items.swap(31, 32)
    symcheck.scan(edit context, items)
  })
}

type Scan = plain | kogge_stone | blocks_from_identity

fn scan_in(edit context: Context, xs: [Element], order: [Int], scan: Scan) -> List<Element> {
  items = order.map(input => xs[input])
  match scan {
    :plain => symcheck.scan(edit context, items)
    :kogge_stone => routines.kogge_stone(items, (a, b) => context.combine(a, b))
    :blocks_from_identity => {
      var sums = List<Element>()
      for block in items.chunks(32) {
        var carry = sums.last() else context.identity(), local = context.identity()
        for item in block {
          local = context.combine(local, item)
          sums.push(context.combine(carry, local))
        }
      }

      sums
    }
  }
}

// Idempotence excuses no wrong order, so each output is wrong from the first misplaced input on.
fn check_drawn_orders(edit rng: random.Rng) {
  size = 16_384
  for scan in Scan.all {
    for is_shuffled in [false, true] {
      var order = List.filled_by(size, input => Int(input))
      if is_shuffled { rng.shuffle(edit order) }
      var wrong_order = copy order
      start = 1 + rng.below(size / 4)
      rng.shuffle(edit wrong_order[start..start + 8 + rng.below(1 << rng.below(13))])
      first = List.filled_by(size, at => order[at] == wrong_order[at]).find(false) else size
      expect_lines(
        "{scan} scan, out of order from {first}",
        [size],
        band,
        [
          "At size {size}, output {first} is wrong:",
          "Also wrong at size {size}: outputs {first + 3}-{size - 1}.",
        ],
        (edit context, xs) => {
          scan_in(edit context, xs, order, if scan is :kogge_stone { :plain } else { scan })
        },
        (edit context, xs) => scan_in(edit context, xs, wrong_order, scan),
      )
    }
  }
}
