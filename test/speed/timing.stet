// Runs a check under a limit on CPU time, and holds its answer to the right one.
import symcheck { Context, Element, Laws }
import tasks

data WrongVerdict { title: Text, declared: Laws }
data LacksLine { title: Text, line: Text, report: Text }

fn timed<T: Copy + Owned>(title: Str, limit: Duration, check: readonly fn() -> T) -> T {
  Console.print(title)
  start = Clock.monotonic()
  answer = tasks.isolated(limits: tasks.Limits { cpu: :total(limit) }, () => check())
  Console.print("  took {Clock.monotonic() - start}")
  answer
}

// For a check that can be run at any size. Its limit grows only as the size does.
pub fn expect_wrong_count(
  title: Str,
  size: Size,
  declared: Laws,
  wrong_count: Size,
  intended: readonly fn(edit Context, [Element]) -> List<Element>,
  routine: readonly fn(edit Context, [Element]) -> List<Element>,
) {
  (outcome, words) = timed("{title}, at size {size}, with {declared}", 1s + 1ms * size, () => {
    compared = symcheck.compare(size, declared, intended, routine)
    (compared.outcome, "{compared}")
  })

  Console.print("  {words.lines()[0]} Work {outcome.cost.work}")
  if outcome.wrong_count != wrong_count { fail WrongVerdict { title, declared } }
}

// For an everyday check at sizes of its own, whose report has to take under 10 s.
pub fn expect_lines(
  title: Str,
  sizes: [Int],
  declared: Laws,
  lines: [Str],
  intended: readonly fn(edit Context, [Element]) -> List<Element>,
  routine: readonly fn(edit Context, [Element]) -> List<Element>,
) {
  report = timed("{title}, at up to size {sizes.max() else 0}, with {declared}", 10s, () => {
    "{symcheck.examine(sizes, declared, intended, routine)}"
  })

  for line in lines {
    if not report.lines().any(found => found.trim() == line) {
      fail LacksLine { title, line, report }
    }
  }
}

pub fn passed_at(sizes: Str) -> Text { "Passed at {sizes}. No other size is covered." }
