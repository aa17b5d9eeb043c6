#!/bin/sh
# A failed test's message starts with what's wrong, even if a stage is named before every step.
. test/starts_with.inc

for name in 'add the item to the running total' 'adding in the item at position {at}'; do
  starts_with 'At size 1000000, output 0 is wrong:' 'missing     x999999\n' <<END
  symcheck.verify([1_000_000], Laws { associative: true }, symcheck.fold, (edit context, xs) => {
    var sum = xs[0]
    for at in 1..xs.size - 1 {
      context.name_stage("$name")
      sum = context.combine(sum, xs[at])
    }

    [sum]
  })
END
done
