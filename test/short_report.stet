// A failure's report is still short at a million inputs, and shows the step that went wrong.
import symcheck { Context, Element, Laws }
import ../demo/law_sets { associative, like_sum }
import ./helpers/named_steps { fold_naming_each_step }

data BuriedFault { report_size: Size }

fn expect_line(
  line: Str,
  laws: Laws,
  routine: readonly fn(edit Context, [Element]) -> List<Element>,
) {
  words = "{symcheck.examine([1_000_000], laws, symcheck.fold, routine)}"
  Console.print(words)
  if words.size >= 1500 or not words.contains("\n  {line}\n") {
    fail BuriedFault { report_size: words.size }
  }
}

fn main() {
  expect_line("missing     x999999", associative, (edit context, xs) => {
    symcheck.fold(edit context, xs[..xs.size - 1])
  })

  expect_line("wrong step  500001: [x0-x500000] * [x500000]", like_sum, (edit context, xs) => {
    symcheck.fold(edit context, xs[..=500_000] + xs[500_000..])
  })

  // It names a stage for each step, and forgets the last input.
  expect_line("and 999958 more stages: work 999958", like_sum, (edit context, xs) => {
    fold_naming_each_step(edit context, xs[..xs.size - 1], at => "add {at}")
  })
}
