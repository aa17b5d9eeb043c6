# Reviews

## 2027-01-09, at 87a6cff

One small bug. No wrong verdict, required law, count, step or stage line was found.

### What was tried
All of it was from a project that imports the package.
- 12,000 generated pairs of routines, at sizes 0 to 45 under all 16 sets of laws, with unused steps
  and with empty, repeated, long and non-ASCII stage names. Each report and comparison matched,
  character for character, one from a separate model that was written for this review.
- Some 25 realistic routines at about size 65,536: rings, butterflies, summed-area tables, block
  scans, and scans of shuffled inputs. Each took under 30 s. Changing only a size or a law found the
  slow cases below.
- Failed tests on both sides of the size where a run is packed, and up to a million inputs. Also no
  sizes, sizes that are unsorted or repeated, and the wrong number of outputs.
- Comparing, printing, encoding and generating elements, bare and inside a record or a list, and
  storing one in a shared value. Each was refused.

### Bugs
**1. Naming a stage at every step can lose a failed test's whole message.** This fold forgets its
last input:

```stet
test "a fold that forgets its last input" {
  set_time_limit(300s)
  symcheck.verify([1_000_000], Laws { associative: true }, symcheck.fold, (edit context, xs) => {
    var sum = xs[0]
    for at in 1..xs.size - 1 {
      context.name_stage("add the item to the running total")
      sum = context.combine(sum, xs[at])
    }

    [sum]
  })
}
```

- **Right answer:** the test fails, and its message starts with `At size 1000000, output 0 is
  wrong:` and `missing     x999999`. README.md says that a failed test starts from what's wrong, up
  to some six million inputs and steps in the two runs together. These have four million.
- **What it did:** `stet test` prints nothing of the report. It says `not-tested`, and that the test
  "wasn't checked: it didn't finish within the limit of 64 MiB, 2 million values or 1,000 levels of
  nesting in one message to stet". The test doesn't pass, but nothing says that the fold is wrong.
- It does the same with `"adding in the item at position {at}"`. It prints the right message if the
  name is given once before the loop, or is shortened to `"add to the running total"`.

### For the owner to decide
README.md or NOTES.md names each of these gaps. The first is the likeliest to hurt.

1. **Checking a change of block size can seem to hang.** Take a fold that sums each block from the
   identity, and then sums those totals from the identity. Check blocks of 64 against blocks of 32
   as the intended routine, with associative and identity declared. It's right, and passes in under
   0.1 s at size 1,024. But it takes about 40 s at 1,025 and 6 minutes at 2,049, and
   `sizes_from(1, 1024)` was stopped after 9 minutes. Against the plain `fold`, those sizes take
   1.4 s. This fits the README's cubic case, but its example there is an unusual one. These are
   everyday routines, and their user never declared the idempotent law. Is that still acceptable?
2. **Declaring one more true law can make a pass quadratic.** At size 8,192, a scan of a scan by
   Sklansky's method passes against the plain one in 3 s, with associative and identity declared.
   With commutative too it takes 68 s, though the report says that it only requires associative.
3. **A fold that doubles its total can use up the memory.** One that makes `sum * (sum * item)` at
   each item takes 0.5 GB to report at size 65,536, and 8 GB at 262,144, for just a few lines.
4. **A carried element can make a wrong routine pass.** At size 2, a routine makes x0 * x1 and drops
   it. It returns x1 * x0, which it carried out of an inner `record` in a failure. It passes against
   `fold` with no laws. That's the exception in NOTES.md, and is hard to do by accident.
5. **A failure can hide its costliest stage,** which is the open question in NOTES.md. At size 128,
   a fold names a stage for each pair, and then "merge". Its failed report lists 40 stages of work 1
   and `and 25 more stages: work 87`. "merge" has half of all the work, and isn't shown.
