# Notes

## Open questions
None.

## Rules that must always hold
1. A routine passes only if it gives the intended outputs for every operation that obeys the laws
   I declared, and then it does pass. Nothing is guessed to save time: a shortcut settles only what
   it shows exactly, and leaves the rest to a slower method.
2. A pass speaks only for the sizes that were run. Running no sizes isn't a pass.
3. The laws that I'm told my routine needs are enough, and none of them could be dropped. The search
   for them never gives up.
4. Each input's appearances in each output are counted exactly, however many there are, and are
   listed in the order that they were combined.
5. The work counts every combination that my routine made, used or not, and the depth is their
   longest chain. Each counts once, toward its stage or toward no stage, so the stages' work adds up
   to the run's work, and their unused work to its unused work.
6. A routine can't look inside an element, compare two, or make one up.
7. A step is called wrong only if no further steps could turn its result into the intended output
   under my laws, and every earlier step of that output could still be so repaired. When I'm shown
   the last step, none is beyond repair.
8. What I'm shown is what my routine really did. A step has its true number, stage and operands, a
   range names exactly the inputs that it stands for, and an expression never misstates the order or
   grouping of the symbols that it shows.
9. A failure's report stays short at any size, and an expression's length is bounded by the symbol
   limit. A shortened expression, count or list of stages never looks complete.
10. A report says what's wrong with an output before it shows that output's expressions. Within the
    limit that README.md gives, a failed test's message starts with what's wrong, however many
    outputs are wrong and however the stages are named. A program that catches the failure gets the
    whole report, at any size.

**The one exception, to rules 1 and 6, is for a carried element.** An element can be carried from
another run of the same size: inside a failure, by a check within a check, or by a test's fake that
keeps it, such as a cache. It's then taken for whatever has its place in this run, and every rule
goes by that. So a routine that returns a stale x1 * x0 can pass for x0 * x1, one that sets out to
can learn which input it holds, and a step can be shown with the operand that the stale one was
taken for. Telling such runs apart would take a grant, and users need none.

## Other rules
- The identity never counts as an input, but combining it counts as work.
- An input is missing if it appears fewer times than intended, unexpected if it shouldn't appear,
  and repeated if it appears more times than intended otherwise. In those lines of a report, "and 12
  more" counts inputs.
- A report's words explain the first three wrong outputs of the smallest size that failed, and leave
  out what the declared laws always excuse. `Comparison.difference` leaves nothing out.
- An empty name counts as a stage's name. A name's characters are counted as code points, and a
  report writes a space for each one that's unsafe to print.
- A report lists its stages as a failure's if any size failed, even if the size of its cost line
  passed.
