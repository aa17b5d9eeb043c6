#!/bin/sh
# A failed test's message starts with what's wrong, however much the failure holds.
. test/starts_with.inc

starts_with 'At size 1500, output 1 is wrong:' 'missing     x1\n' <<END
  n = 1500
  symcheck.verify(
    [n],
    Laws {},
    (edit _, xs) => symcheck.route(xs, n * n, at => at % n),
    (edit _, xs) => symcheck.route(xs, n * n, at => at / n),
  )
END

starts_with 'At size 2097152, output 0 is wrong:' 'missing     x1\n' <<END
  n = 2_097_152
  symcheck.verify(
    [n],
    Laws {},
    (edit _, xs) => symcheck.route(xs, n, at => (at + 1) % n),
    (edit _, xs) => symcheck.route(xs, n, at => (at + n - 1) % n),
  )
END

# Both routines take $2 steps on $1 inputs, and return $3 outputs. One in every $4 of those is wrong.
with_shape() {
  starts_with "At size $1, output 0 is wrong:" 'missing     x0\n' <<END
  symcheck.verify(
    [$1],
    Laws {},
    (edit context, xs) => {
      for _ in 0..$2 { _ = context.combine(xs[0], xs[1]) }
      symcheck.route(xs, $3, _ => 0)
    },
    (edit context, xs) => {
      for _ in 0..$2 { _ = context.combine(xs[0], xs[1]) }
      symcheck.route(xs, $3, at => if at % $4 == 0 { 1 } else { 0 })
    },
  )
END
}

# Each list in a report has over two million items in turn, with the wrong outputs in a row or apart.
with_shape 2200000 0 1 1
with_shape 2 2200000 1 1
with_shape 2 0 2200000 2200000
with_shape 2 0 2200000 1
with_shape 2 0 4400000 2

# The routine takes $1 steps, and names its stage $2 before each. `long` has $3 bytes.
with_names() {
  starts_with 'At size 70000, output 0 is wrong:' 'missing     x0\n' <<END
  symcheck.verify([70_000], Laws {}, (edit _, xs) => [xs[0]], (edit context, xs) => {
    long = "x".repeat($3)
    for step in 0..$1 {
      context.name_stage("$2")
      _ = context.combine(xs[69_998], xs[69_999])
    }

    [xs[1]]
  })
END
}

# By the README's count, each of these is within a few percent of the limit. The widest numbers are
# needed from 65,536 inputs on.
with_names 4080000 '{long}{step % 70_000}' 0
with_names 2400000 '{long}{step}' 0
with_names 1000 '{long}{step}' 63000
with_names 1 '{long}{step}' 32900000

# A name only counts once, whether or not it's given twice in a row.
with_names 500000 '{long}{step % 3}' 300

# Inputs don't count at all.
with_shape 12000000 0 1 1
