# Reviews

## 2027-01-09, at 87a6cff

One small bug. No wrong verdict, required law, count, step or stage line was found.

### What was tried
All of it was from a project that imports the package.
- 12,000 generated pairs of routines, at sizes 0 to 45 under all 16 sets of laws, with unused steps
  and with empty, repeated, long and non-ASCII stage names. Each report and comparison matched,
  character for character, one from a separate model that was written for this review.
- Some 25 realistic routines at about size 65,536: rings, butterflies, summed-area tables, block
  scans, and scans of shuffled inputs. Each took under 30 s. Changing only a size or a law found the
  slow cases below.
- Failed tests on both sides of the size where a run is packed, and up to a million inputs. Also no
  sizes, sizes that are unsorted or repeated, and the wrong number of outputs.
- Comparing, printing, encoding and generating elements, bare and inside a record or a list, and
  storing one in a shared value. Each was refused.

### Bugs
**1. Naming a stage at every step can lose a failed test's whole message.** This fold forgets its
last input:

```stet
test "a fold that forgets its last input" {
  set_time_limit(300s)
  symcheck.verify([1_000_000], Laws { associative: true }, symcheck.fold, (edit context, xs) => {
    var sum = xs[0]
    for at in 1..xs.size - 1 {
      context.name_stage("add the item to the running total")
      sum = context.combine(sum, xs[at])
    }

    [sum]
  })
}
```

- **Right answer:** the test fails, and its message starts with `At size 1000000, output 0 is
  wrong:` and `missing     x999999`. README.md says that a failed test starts from what's wrong, up
  to some six million inputs and steps in the two runs together. These have four million.
- **What it did:** `stet test` prints nothing of the report. It says `not-tested`, and that the test
  "wasn't checked: it didn't finish within the limit of 64 MiB, 2 million values or 1,000 levels of
  nesting in one message to stet". The test doesn't pass, but nothing says that the fold is wrong.
- It does the same with `"adding in the item at position {at}"`. It prints the right message if the
  name is given once before the loop, or is shortened to `"add to the running total"`.

### For the owner to decide
README.md or NOTES.md names each of these gaps. The first is the likeliest to hurt.

1. **Checking a change of block size can seem to hang.** Take a fold that sums each block from the
   identity, and then sums those totals from the identity. Check blocks of 64 against blocks of 32
   as the intended routine, with associative and identity declared. It's right, and passes in under
   0.1 s at size 1,024. But it takes about 40 s at 1,025 and 6 minutes at 2,049, and
   `sizes_from(1, 1024)` was stopped after 9 minutes. Against the plain `fold`, those sizes take
   1.4 s. This fits the README's cubic case, but its example there is an unusual one. These are
   everyday routines, and their user never declared the idempotent law. Is that still acceptable?
2. **Declaring one more true law can make a pass quadratic.** At size 8,192, a scan of a scan by
   Sklansky's method passes against the plain one in 3 s, with associative and identity declared.
   With commutative too it takes 68 s, though the report says that it only requires associative.
3. **A fold that doubles its total can use up the memory.** One that makes `sum * (sum * item)` at
   each item takes 0.5 GB to report at size 65,536, and 8 GB at 262,144, for just a few lines.
4. **A carried element can make a wrong routine pass.** At size 2, a routine makes x0 * x1 and drops
   it. It returns x1 * x0, which it carried out of an inner `record` in a failure. It passes against
   `fold` with no laws. That's the exception in NOTES.md, and is hard to do by accident.
5. **A failure can hide its costliest stage,** which is the open question in NOTES.md. At size 128,
   a fold names a stage for each pair, and then "merge". Its failed report lists 40 stages of work 1
   and `and 25 more stages: work 87`. "merge" has half of all the work, and isn't shown.

## 2027-01-09, second review, at 3797966

Two bugs: a right routine that takes minutes to pass, and another way to lose a failed test's
message. No wrong answer was found. The code hasn't changed since the review above, so its bug and
its gaps still stand.

### What was tried
It was from projects that import the package, and kept to what the review above left out.
- Some 20 more pairs of routines, most at up to size 65,536: pointer jumping on lists and trees,
  subset sums, products of all but one input, windows with wrapped, clamped and mirrored borders,
  and Horner's rule. The slow ones are below. test/large.stet is no slower than before the ticket.
- Failed tests of routing routines, and of ones with far more outputs than inputs.
- `expression` at each limit from 0 to 40, and `operands` of each step, in 5,000 generated runs. A
  separate reader found all 298,902 texts true to the run, rightly marked and within their bound.
- Both of the README's programs, and `stet release` of the first. Running and proving programs whose
  routines fail, print, read the clock or draw random numbers, or are checked in several tasks.
- 17 more ways to inspect an element or keep the context, such as `find`, `dedup`, a pattern and
  `expect`. Each was refused.

### Bugs
**1. A right routine that doubles its total takes minutes to pass.** This is Horner's rule, as in
reading binary digits, against the same rule with each step regrouped:

```stet
fn horner(edit context: Context, xs: [Element]) -> List<Element> {
  var sum = xs[0]
  for x in xs[1..] { sum = context.combine(context.combine(sum, sum), x) }
  [sum]
}

fn regrouped(edit context: Context, xs: [Element]) -> List<Element> {
  var sum = xs[0]
  for x in xs[1..] { sum = context.combine(sum, context.combine(sum, x)) }
  [sum]
}

fn main() {
  laws = Laws { associative: true, commutative: true }
  Console.print("{symcheck.examine([16_384], laws, horner, regrouped)}")
}
```

- **Right answer:** a pass, in seconds. There's one output, and the work is only 32,766. README.md
  says that time is usually close to linear in the work, even if an input appears 2^200 times, and
  lists what takes more. Of counts that double it names only memory, in `appearances`, `difference`
  and a report's words, and it gives 65,536 as a size that can be run.
- **What it did:** it passes, after 153 s. It takes 10 s at size 4,096, and 204 s for
  `sizes_from(1, 1024)`. With only associative declared, size 8,192 takes 90 s.
- A parallel version, which splits the inputs in halves and doubles the first half's total once for
  each input of the second, takes 83 s at size 16,384 and 107 s at sizes 1-1024. Made to forget x0,
  it's reported in 0.3 s and 1.6 s, so the wait begins when the routine is mended.
- The times here and below are from `stet build`, with up to four trials running on four cores.

**2. A failed test says nothing of what's wrong if some two million outputs are wrong.** Each of
1,500 places should get every input, and this routine gives each place its own input every time:

```stet
test "every place gets every input" {
  n = 1500
  symcheck.verify(
    [n],
    Laws {},
    (edit _, xs) => symcheck.route(xs, n * n, at => at % n),
    (edit _, xs) => symcheck.route(xs, n * n, at => at / n),
  )
}
```

- **Right answer:** the test's message starts with `At size 1500, output 1 is wrong:` and
  `missing     x1`, as `examine` reports. README.md promises that up to some six million inputs and
  steps in the two runs together. These have 3,000 inputs and no steps.
- **What it did:** the test fails, and its whole message is `a call failed here`, even with `-v`.
- A rotation the wrong way at size 2^21 does the same. The message is right with n = 1400, for that
  rotation at size 1,900,000, and with n = 1500 if just one output is wrong. Unlike the first
  review's bug, this one needs no stage.

### For the owner to decide
README.md names the first two gaps, and a comment in the code names the third.

1. **A max filter with mirrored borders takes minutes at a few hundred inputs.** It makes each
   window from two halves that overlap, and is checked against a fold of each window, with
   associative, commutative and idempotent declared. Windows of 201 on 400 inputs pass in 7 s, and
   windows of 401 on 800 in 163 s. With clamped borders, the latter takes 0.1 s. This fits the
   README's cubic case, as the first review's block fold does, but this one uses no identity.
2. **Declaring idempotent makes a simple fault slow to report.** At size 32,768, a scan that swaps
   x31 and x32 is reported in 0.03 s with associative declared, and in 120 s with idempotent too.
   Those are the laws of filling gaps with the last value seen.
3. **`order` can use up the memory.** After 40 doublings of x0, `order(0)` ran until the 2 GB limit
   that the trial set. `order(0, 5)` works, but README.md doesn't mention that limit, and says that
   expressions are never written out.
