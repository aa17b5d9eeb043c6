# Notes

## Open questions
None.

## Rules that must always hold
1. A routine passes only if it gives the intended outputs for every operation that obeys the laws
   I declared, and then it does pass. The one exception is for a carried element (below).
2. Each input's appearances in each output are counted exactly, however many there are, and are
   listed in the order that they were combined.
3. The laws that I'm told my routine needs are enough, and none of them could be dropped. The search
   for them never gives up.
4. The work counts every combination that my routine made, used or not, and the depth is their
   longest chain.
5. A pass speaks only for the sizes that were run. Running no sizes isn't a pass.
6. A routine can't look inside an element, compare two, or make one up. The one exception is for a
   carried element.
7. A failure's report stays short at any size, and says what's wrong with an output before it shows
   that output's expressions. To stay short, it may shorten a huge count or a long list of stages,
   and then says so.
8. A shortened expression never looks complete, and never misstates the order or grouping of the
   symbols that it shows. Its length is bounded by the symbol limit.
9. A step is called wrong only if no further steps could turn its result into the intended output
   under my laws, and every earlier step of that output could still be so repaired. When I'm shown
   the last step, none is beyond repair.
10. A step's number, stage and operands are those that my routine really used, and a range names
    exactly the inputs that it stands for.
11. Each step counts once, toward the stage that it belongs to or toward no stage. So the entries'
    work adds up to the run's work, and their unused work to its unused work.
12. Within the limit that README.md gives, a failed test's message starts with what's wrong, however
    many outputs are wrong and however the stages are named. A program that catches the failure gets
    the whole report, at any size.
13. Nothing is guessed to save time. A shortcut settles only what it shows exactly, and leaves the
    rest to a slower method.

**The exception for a carried element.** An element can be carried from another run of the same
size: inside a failure, by a check within a check, or by a test's fake that keeps it, such as a
cache. It's then taken for whatever has its place in this run, and every rule goes by that. So a
routine that returns a stale x1 * x0 can pass for x0 * x1, one that sets out to can learn which
input it holds, and a step can be shown with the operand that the stale one was taken for. Telling
such runs apart would take a grant, and users need none.

## Other rules
- There's one operation, and four laws: associative, commutative, idempotent and identity.
- Sizes are run once each, smallest first, and a size that fails doesn't stop the rest.
- Returning too many outputs or too few fails under any laws. The outputs that both routines have
  are still compared.
- Without the identity law, the identity is one more symbol. It never counts as an input, but
  combining it counts as work.
- An input is missing if it appears fewer times than intended, unexpected if it shouldn't appear,
  and repeated if it appears more times than intended otherwise.
- Reordering is reported by first appearances, among the inputs that both expressions have.
- A report's words explain the first three wrong outputs of the smallest size that failed, and leave
  out what the declared laws always excuse. `Comparison.difference` leaves nothing out.
- Each combination is a step, numbered from 1 in each run, used or not. It belongs to the latest
  stage named in its run, if any. Naming isn't work, and changes no verdict. An empty name counts.
- A wrong output's finding is its earliest step that's beyond repair, or else its last step. Neither
  is looked for if the intended output, as written, has a symbol twice, even under the idempotent
  law. An output that passed, or that no step made, has no finding.
- A report cuts a stage's name after 40 characters, which are code points. It writes a space for
  each line break or other character that's unsafe to print. The data has the name as it was given.
- An operand lists eight items at most. With the identity law it leaves out `e`, unless it has no
  input, and then it lists each `e`.
- Three or more inputs in a row that rise by one are one item. In the missing, repeated and
  unexpected lines they must also share both counts, and "and 12 more" counts inputs.
- Wherever the cost line is shown, the checked routine's stages in that run are listed under it, in
  the order of their first steps. Names share a line only if their whole texts are the same, and a
  name with no step has none.
- Steps made before any name are listed as `no stage`. If no step has a stage, a report lists
  nothing, but a recording's data still has that entry.
- A report is a failure's if any size failed, even if the size of its cost line passed.
