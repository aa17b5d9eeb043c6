#!/bin/sh
# A test that fails prints only the start of its failure. That has to be what's wrong, however much
# the failure holds.
. test/helpers/project.inc

sed 's|^import symcheck|import local/symcheck|' "$package/test/helpers/named_steps.stet" \
  > src/named_steps.stet
count=0

# Adds a test whose body is the standard input. It has to fail with a message whose first lines are
# the arguments.
starts_with() {
  count=$((count + 1))
  printf '\ntest "case %s" {\n  set_time_limit(300s)\n%s\n}\n' $count "$(cat)" >> cases
  { printf 'NotVerified { words: "'; printf '%s\\n  ' "$@"; } > expected.$count
}

# Runs the tests that were added, side by side, with any flags for stet. Given a folder, stet goes
# on past the first that fails. For each, it prints the title, the line and then the message.
run_cases() {
  cat - cases > src/main.tests <<END
import local/symcheck { Laws }
import ./named_steps { fold_naming_each_step }
END
  stet test src "$@" > log 2>&1 || true
  for number in $(seq $count); do
    if ! grep -A 2 -F "failed: \"case $number\"" log | grep -qFf expected.$number; then
      printf 'expected case %s to fail with: %s\n' $number "$(cat expected.$number)"
      cat src/main.tests log
      exit 1
    fi
  done

  count=0
  rm cases
}

# At the sizes $1, a fold takes only the inputs $2. The other arguments are the first lines.
with_inputs() {
  sizes=$1 inputs=$2
  shift 2
  starts_with "$@" <<END
  symcheck.verify($sizes, Laws { associative: true }, symcheck.fold, (edit context, xs) => {
    symcheck.fold(edit context, $inputs)
  })
END
}

with_inputs '[33]' 'xs[..32]' 'At size 33, output 0 is wrong:' 'missing     x32'
with_inputs '[1000]' 'xs[..999]' 'At size 1000, output 0 is wrong:' 'missing     x999'

# This one only forgets the odd one out, so the sizes that pass and fail alternate.
with_inputs 'symcheck.sizes_from(2, 64)' 'xs[..xs.size - xs.size % 2]' \
  'At size 3, output 0 is wrong:' 'missing     x2'

run_cases

# The rest are large, so they're optimized. That doesn't change how much stet takes from a test.
with_inputs '[1_000_000]' 'xs[..500_000] + xs[500_001..]' 'At size 1000000, output 0 is wrong:' \
  'missing     x500000' 'wrong step  500000: [x0-x499999] * [x500001]'

# Only the small size fails here, but the large one has a stage for each step.
starts_with 'At size 3, output 0 is wrong:' 'missing     x2' <<END
  symcheck.verify([3, 600_000], Laws { associative: true }, symcheck.fold, (edit context, xs) => {
    if xs.size == 3 { return symcheck.fold(edit context, xs[..2]) }
    fold_naming_each_step(edit context, xs, at => "add {at}")
  })
END

for name in '_ => "add the item to the running total"' \
  'at => "adding in the item at position {at}"'; do
  starts_with 'At size 1000000, output 0 is wrong:' 'missing     x999999' <<END
  symcheck.verify([1_000_000], Laws { associative: true }, symcheck.fold, (edit context, xs) => {
    fold_naming_each_step(edit context, xs[..xs.size - 1], $name)
  })
END
done

# Millions of outputs are wrong in these two.
starts_with 'At size 1500, output 1 is wrong:' 'missing     x1' <<END
  n = 1500
  symcheck.verify(
    [n],
    Laws {},
    (edit _, xs) => symcheck.route(xs, n * n, at => at % n),
    (edit _, xs) => symcheck.route(xs, n * n, at => at / n),
  )
END

starts_with 'At size 2097152, output 0 is wrong:' 'missing     x1' <<END
  n = 2_097_152
  symcheck.verify(
    [n],
    Laws {},
    (edit _, xs) => symcheck.route(xs, n, at => (at + 1) % n),
    (edit _, xs) => symcheck.route(xs, n, at => (at + n - 1) % n),
  )
END

# Both routines take $2 steps on $1 inputs, and return $3 outputs. One in every $4 of those is wrong.
with_shape() {
  starts_with "At size $1, output 0 is wrong:" 'missing     x0' <<END
  symcheck.verify(
    [$1],
    Laws {},
    (edit context, xs) => {
      for _ in 0..$2 { _ = context.combine(xs[0], xs[1]) }
      symcheck.route(xs, $3, _ => 0)
    },
    (edit context, xs) => {
      for _ in 0..$2 { _ = context.combine(xs[0], xs[1]) }
      symcheck.route(xs, $3, at => if at % $4 == 0 { 1 } else { 0 })
    },
  )
END
}

# Each list in a report has over two million items in turn, with the wrong outputs in a row or apart.
with_shape 2200000 0 1 1
with_shape 2 2200000 1 1
with_shape 2 0 2200000 2200000
with_shape 2 0 2200000 1
with_shape 2 0 4400000 2

# The routine takes $1 steps, and names its stage $2 before each. `long` has $3 bytes.
with_names() {
  starts_with 'At size 70000, output 0 is wrong:' 'missing     x0' <<END
  symcheck.verify([70_000], Laws {}, (edit _, xs) => [xs[0]], (edit context, xs) => {
    long = "x".repeat($3)
    for step in 0..$1 {
      context.name_stage("$2")
      _ = context.combine(xs[69_998], xs[69_999])
    }

    [xs[1]]
  })
END
}

# By the README's count, each of these is within a few percent of the limit. The widest numbers are
# needed from 65,536 inputs on.
with_names 4080000 '{long}{step % 70_000}' 0
with_names 2400000 '{long}{step}' 0
with_names 1000 '{long}{step}' 63000
with_names 1 '{long}{step}' 32900000

# A name only counts once, whether or not it's given twice in a row.
with_names 500000 '{long}{step % 3}' 300

# Inputs don't count at all.
with_shape 12000000 0 1 1

run_cases --optimized
