// The step where an output went wrong, as data.
import sim
import symcheck { Comparison, Finding, Laws, Step }
import tasks
import ../demo/law_sets { associative, band, monoid }
import ../demo/wrapped { strided_fold }
import ./helpers/faults
import ./helpers/words { compare_words }

fn wrong_step(number: Size) -> Finding { :wrong_step(Step { number, stage: none }) }
fn last_step(number: Size) -> Finding { :last_step(Step { number, stage: none }) }

fn strided(declared: Laws) -> Comparison {
  symcheck.compare(3, declared, symcheck.fold, strided_fold)
}

expect strided(associative).finding(0) == wrong_step(1)
expect strided(Laws { associative: true, commutative: true }).finding(0) is none

test "every output has its own finding, with its stage's whole name" {
  name = "a".repeat(100) + "\n"
  compared = symcheck.compare(40, monoid, symcheck.scan, (edit context, xs) => {
    faults.faulty_block_scan(edit context, xs, :carries_on_the_right, name)
  })

  for output in 0..32 { expect compared.finding(output) is none }
  for output in 32..40 {
    expect compared.finding(output) == :wrong_step(Step { number: output + 39, stage: name })
  }
}

test "a step that's thrown away has a number, but isn't blamed" {
  compared = symcheck.compare(4, associative, symcheck.fold, faults.swapped_pairs)
  expect compared.finding(0) == wrong_step(2)
  expect compared.found.operands(4) == ("x1 * x0", "x3 * x2")
  expect symcheck.compare(4, band, symcheck.fold, faults.swapped_pairs).finding(0) == last_step(4)
}

fn finding(declared: Laws, found: [Int], intended: [Int]) -> Finding? {
  compare_words(3, declared, found, intended).finding(0)
}

test "no step is looked for if the intended output has a symbol twice" {
  declared = each(Laws {}, associative, band, monoid)
  expect finding(declared, [0, 1], [0, 0]) == :not_looked_for
  expect finding(declared, [1], [0, 0]) is none
  expect finding(declared, [0, 0], [0, 0]) is none
}

test "the identity is a symbol only if its law isn't declared" {
  expect finding(associative, [1, 0], [-1, 0, -1, 1]) == :not_looked_for
  expect finding(monoid, [1, 0], [-1, 0, -1, 1]) == wrong_step(1)
  expect finding(associative, [0, -1], [0, -1, 1]) == last_step(1)
  expect finding(associative, [0, -1], [0, 1]) == wrong_step(1)
  expect finding(monoid, [0, -1], [0, 1]) == last_step(1)
  expect finding(Laws { identity: true }, [-1, -1, 0], []) == wrong_step(2)
}

test "the intended output may have more identities than memory holds" {
  compared = symcheck.compare(
    2,
    monoid,
    (edit context, xs) => {
      var blank = context.identity()
      for _ in 0..200 { blank = context.combine(blank, blank) }
      symcheck.fold(edit context, [xs[0], blank, xs[1]])
    },
    (edit context, xs) => [context.combine(xs[1], xs[0])],
  )

  expect compared.finding(0) == wrong_step(1)
}

test "only an output that both routines have can be asked about" {
  sim.allow_panics(1)
  compared = symcheck.compare(3, associative, symcheck.fold, symcheck.scan)
  expect compared.finding(0) is none
  expect tasks.isolated(() => compared.finding(1)) fails tasks.StopReport { .. }
}
