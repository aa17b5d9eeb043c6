// Puts comparisons and reports into words. Long lists are cut short, and say by how much.
import big { Nat }
import ./comparison { Comparison }
import ./difference { Difference, Miscount }
import ./finding { Step }
import ./laws { Laws }
import ./reader { Run, Runs }
import ./recording { Cost, Recording }
import ./report { Report }
import ./stage_costs { Listing }
import ./symbols
import ./terms { Id }

const max_outputs_shown = 3
const max_items_shown = 8
const min_range_size = 3
const max_stretches_shown = 24  // That's room for the powers of two up to 16 million.
const max_count_digits = 80     // That's room for 2^256.
const leading_digits_shown = 10
const max_name_chars = 40

pub fn of_report(results: Report) -> Text {
  (of_all_sizes(results) + of_first_failure(results)).join("\n")
}

// A test that fails prints only the start of its words, which the lists of sizes alone could fill.
pub fn for_failed_test(results: Report) -> Text {
  (of_first_failure(results) + of_all_sizes(results)).join("\n")
}

fn of_first_failure(results: Report) -> List<Text> {
  if results.first_failure is some(failure) { of_faults(failure) } else { [] }
}

fn of_all_sizes(results: Report) -> List<Text> {
  largest = results.outcomes.last() else return ["FAILED: no sizes were run."]
  passed = results.outcomes.filter(outcome => outcome.passed()).map(outcome => Int(outcome.size))
  failed =
    results.outcomes.filter(outcome => not outcome.passed()).map(outcome => Int(outcome.size))

  var lines = List<Text>()
  if not failed.is_empty() { lines.push("FAILED at {numbered("size", failed)}.") }
  if not passed.is_empty() {
    lines.push("Passed at {numbered("size", passed)}. No other size is covered.")
  }

  lines.append(of_laws(results.declared, results.required_laws()))
  lines.push(of_cost(largest.size, largest.cost))
  lines.append(of_stages(results.stages))
  lines
}

pub fn of_comparison(compared: Comparison) -> Text {
  outcome = compared.outcome
  var lines: List<Text> = [
    "{if outcome.passed() { "Passed" } else { "FAILED" }} at size {outcome.size}.",
  ]
  lines.append(of_laws(compared.declared, outcome.required_laws))
  lines.push(of_cost(outcome.size, outcome.cost))
  lines.append(of_stages(stage_costs.listing(compared.found, not outcome.passed())))
  lines.append(of_faults(compared))
  lines.join("\n")
}

fn of_laws(declared: Laws, required: [Laws]) -> List<Text> {
  ["Declared: {declared}", "Required: {alternatives(required)}"]
}

fn alternatives(required: [Laws]) -> Text {
  if required.is_empty() { return "no set of laws is enough" }
  required.map(needed => "{needed}").join(", or ")
}

fn of_cost(size: Size, cost: Cost) -> Text {
  "Cost at size {size}: {of_work(cost.work, cost.unused_work)}, depth {cost.depth}"
}

fn of_stages(stages: Listing) -> List<Text> {
  if stages.listed.all(cost => cost.stage is none) { return [] }
  var lines = stages.listed.map(cost => {
    stage = if cost.stage is some(name) { "\"{of_name(name)}\"" } else { "no stage" }
    "  {stage}: {of_work(cost.work, cost.unused_work)}"
  })

  if stages.other_count > 0 {
    others = "{stages.other_count} more {if stages.other_count == 1 { "stage" } else { "stages" }}"
    lines.push("  and {others}: {of_work(stages.other_work, stages.other_unused_work)}")
  }

  lines
}

fn of_work(work: Size, unused: Size) -> Text {
  if unused > 0 { "work {work} ({unused} unused)" } else { "work {work}" }
}

fn of_faults(compared: Comparison) -> List<Text> {
  outcome = compared.outcome
  var lines = List<Text>()
  if outcome.output_count != outcome.intended_output_count {
    returned = outcome.output_count.with_noun("output", "outputs")
    lines.push(
      "At size {outcome.size}, it returns {returned} instead of {outcome.intended_output_count}."
    )
  }

  for output in compared.wrong_outputs.first_items(max_outputs_shown) {
    lines.push("At size {outcome.size}, output {output} is wrong:")

    // A test that fails prints only the start of these words, so what's wrong comes first.
    lines.append(of_difference(compared.difference(output), compared.declared))
    if of_finding(compared, output) is some(line) { lines.push(line) }
    found = compared.found.expression(output)
    intended = compared.intended.expression(output)
    lines.push("  found       {found}")
    lines.push("  intended    {intended}")
    if found == intended {
      lines.push("  note        they differ only in the part left out")
    }
  }

  if outcome.wrong_count > max_outputs_shown {
    others = compared.wrong_outputs[max_outputs_shown..].map(output => Int(output))
    lines.push("Also wrong at size {outcome.size}: {numbered("output", others)}.")
  }

  lines
}

// Leaves out what the declared laws always excuse, since it would hide the real fault.
fn of_difference(found: Difference, declared: Laws) -> List<Text> {
  ignores_order = declared.associative and declared.commutative
  ignores_repeats = ignores_order and declared.idempotent
  missing = found.missing.filter(count => count.found.is_zero() or not ignores_repeats)

  var lines = List<Text>()
  if not missing.is_empty() { lines.push("  missing     {of_miscounts(missing)}") }
  if not found.repeated.is_empty() and not ignores_repeats {
    lines.push("  repeated    {of_miscounts(found.repeated)}")
  }

  if not found.unexpected.is_empty() {
    lines.push("  unexpected  {of_miscounts(found.unexpected)}")
  }

  if not found.reordered.is_empty() and not ignores_order {
    shown = found.reordered.first_items(max_items_shown)
    swaps = shown.map(swap => "x{swap.early} before x{swap.late}")
    lines.push("  reordered   {listed(swaps, found.reordered.size - shown.size)}")
  }

  if found.has_moved_repeats and not ignores_order {
    lines.push("  reordered   repeats of the same inputs")
  }

  if not found.required_laws.is_empty() {
    lines.push("  requires    {alternatives(found.required_laws)}")
  }

  lines
}

fn of_finding(compared: Comparison, output: Size) -> Text? {
  match try compared.finding(output) {
    :wrong_step(step) => "  wrong step  {of_step(step, compared.found, compared.declared)}"
    :last_step(step) => "  last step   {of_step(step, compared.found, compared.declared)}"
    :not_looked_for => "  step        not looked for, as the intended output repeats a symbol"
  }
}

fn of_step(step: Step, found: Recording, declared: Laws) -> Text {
  stage = if step.stage is some(name) { " in \"{of_name(name)}\"" } else { "" }
  (left, right) = found.operand_ids(step.number)
  "{step.number}{stage}: {of_operand(found, left, declared)} * {of_operand(found, right, declared)}"
}

fn of_name(name: Str) -> Text {
  var shown = "", count = 0
  for char in name.chars {
    if count == max_name_chars { return "{shown}..." }
    shown.push_char(if char.is_unsafe_to_print() { ' ' } else { char })
    count += 1
  }

  shown
}

fn of_operand(found: Recording, id: Id, declared: Laws) -> Text {
  // An operand that has no input shows its identities, whatever the laws.
  shown_under = if found.is_blank[id] { Laws {} } else { declared }
  Runs { leading, has_more } = reader.runs(found, id, shown_under, max_items_shown)
  items = leading.flat_map(of_run)
  rest = if has_more or items.size > max_items_shown { ", ..." } else { "" }
  "[{items.first_items(max_items_shown).join(", ")}{rest}]"
}

fn of_run(run: Run) -> List<Text> {
  first = symbols.input_of(run.first) else return ["e"]
  if run.size >= min_range_size { return [of_inputs(first, run.size)] }
  List.filled_by(run.size, offset => of_inputs(first + offset, 1))
}

fn of_miscounts(counts: [Miscount]) -> Text {
  var items = List<Text>(), done = 0
  while done < counts.size and items.size < max_items_shown {
    size = item_size(counts[done..])
    items.push(of_inputs(counts[done].input, size) + of_both_counts(counts[done]))
    done += size
  }

  listed(items, counts.size - done)
}

// How many of the inputs at the start of a list are written as one item.
fn item_size(counts: [Miscount]) -> Size {
  require not counts.is_empty()

  first = counts[0]
  var size = 1
  while counts.get(size) is some(next) and next == Miscount { ..first, input: first.input + size } {
    size += 1
  }

  if size < min_range_size { 1 } else { size }
}

fn of_inputs(first: Int, size: Size) -> Text {
  if size == 1 { "x{first}" } else { "x{first}-x{first + size - 1}" }
}

fn of_both_counts(count: Miscount) -> Text {
  if count.found.add(count.intended) == Nat.from_u64(1) { return "" }
  " (count {of_count(count.found)}, not {of_count(count.intended)})"
}

// A routine that doubles a value at each step has counts whose length grows with the size.
fn of_count(count: Nat) -> Text {
  digits = count.decimal()
  if digits.size <= max_count_digits { return digits }
  "{digits.first_bytes(leading_digits_shown)}... of {digits.size} digits"
}

fn listed(shown: [Text], others: Size) -> Text {
  if others > 0 { "{shown.join(", ")} and {others} more" } else { shown.join(", ") }
}

data Stretch { first: Int, last: Int }

// Writes rising numbers as in "sizes 1-4, 8".
fn numbered(noun: Str, numbers: [Int]) -> Text {
  var stretches = List<Stretch>()
  for number in numbers {
    if edit stretches.last() is some(stretch) and stretch.last + 1 == number {
      stretch.last = number
    } else {
      stretches.push(Stretch { first: number, last: number })
    }
  }

  shown = stretches.first_items(max_stretches_shown)
  others = numbers.size - shown.sum(stretch => stretch.last - stretch.first + 1)
  items =
    shown.map(Stretch { first, last } => if first == last { "{first}" } else { "{first}-{last}" })
  "{noun}{if numbers.size == 1 { "" } else { "s" }} {listed(items, others)}"
}
