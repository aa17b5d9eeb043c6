# Notes

## Open questions
- **Should an element be refused in every run but its own?** Rules 1 and 6 have one hole. An element
  can be carried to another run of the same size: inside a failure, by a check within a check, or by
  a test's fake that keeps it, such as a cache. It's then taken for whatever has its place in that
  run. So a routine that returns a stale x1 * x0 can pass for x0 * x1, and one that sets out to can
  learn which input it holds. Telling such runs apart takes a random number or a counter, and so a
  grant from every user. It's left open, since a routine that only moves and combines can't do this.
- **May the search for the required laws give up?** It never does, so that rule 3 always holds. But
  it tries associative + idempotent whatever was declared, and that can take cubic time (README.md,
  Speed). So a check of a right routine can seem to hang at size 1,000. The alternative is a limit
  on that search, after which the required laws would be marked as incomplete.
- **May a report's words shorten a huge count?** A report has to stay short at any size, but a count
  can gain a digit with every few inputs. Here the words shorten one of more than 80 digits, and say
  so. The counting is still exact, and `appearances` and `difference` give every digit. The words
  are made from those, so such a report takes quadratic memory to write.
- **Which laws can be declared?** The spec says "such as regrouping or reordering". There are four:
  associative, commutative, idempotent and a two-sided identity. The last two are there because
  exclusive scans and overlapping windows can't be judged without them. There's one operation, so
  there are no inverses and no distributive law.
- **Does work that reaches no output count?** Here it does, in both the work and the depth, since a
  machine still has to do it.

## Rules that must always hold
1. A routine passes only if it gives the intended outputs for every operation that obeys the laws
   I declared, and then it does pass.
2. Each input's appearances in each output are counted exactly, however many there are, and are
   listed in the order that they were combined.
3. The laws that I'm told my routine needs are enough, and none of them could be dropped.
4. The work counts every combination that my routine made, and the depth is their longest chain.
5. A pass speaks only for the sizes that were run. Running no sizes isn't a pass.
6. A routine can't look inside an element, compare two, or make one up.
7. A failure's report stays short at any size, and says what's wrong with an output before it shows
   that output's expressions.
8. A shortened expression never looks complete, and never misstates the order or grouping of the
   symbols that it shows. Its length is bounded by the symbol limit.

## Other rules
- Sizes are run once each, smallest first, and a size that fails doesn't stop the rest.
- Returning too many outputs or too few fails under any laws. The outputs that both routines have
  are still compared.
- Without the identity law, the identity is one more symbol. It never counts as an input, but
  combining it counts as work.
- An input is missing if it appears fewer times than intended, unexpected if it shouldn't appear,
  and repeated if it appears more times than intended otherwise.
- Reordering is reported by first appearances, among the inputs that both expressions have.
- A report's words explain the first three wrong outputs of the smallest size that failed, and leave
  out what the declared laws always excuse. `Comparison.difference` leaves nothing out.
