// A failure's report is still short at a million inputs.
import symcheck { Laws }

data BuriedFault { report_size: Size }

fn main() {
  laws = Laws { associative: true }
  report = symcheck.examine([1_000_000], laws, symcheck.fold, (edit context, xs) => {
    symcheck.fold(edit context, xs[..xs.size - 1])
  })

  words = "{report}"
  if words.size >= 1500 or not words.contains("\n  missing     x999999\n") {
    fail BuriedFault { report_size: words.size }
  }

  Console.print(words)
}
