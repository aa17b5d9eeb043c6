// A report is packed when `verify` fails, and has to give the same answers afterward.
import symcheck { Context, Element, Laws, Report }
import ../demo/law_sets { associative }
import ./helpers/named_steps { fold_naming_each_step }

data Changed { before: Text, after: Text }
data Passed {}

const size = 200_000

fn lossy_scan(edit context: Context, xs: [Element]) -> List<Element> {
  context.name_stage("sweep")
  symcheck.scan(edit context, symcheck.route(xs, size, at => if at == 5 { 4 } else { at }))
}

fn answers(report: Report) -> Text {
  compared = report.first_failure else fail Passed {}
  last = size - 1
  var lines: List<Text> = ["{report}", "{compared}", "{compared.difference(last).missing}"]
  lines.push("{[compared.finding(4), compared.finding(last)]}")
  for recording in [compared.found, compared.intended] {
    lines.push("{recording.output_count()} {recording.cost} {recording.depth(last)}")
    lines.push("{recording.expression(last)} {recording.order(last, limit: 9)}")
    lines.push("{recording.appearances(last)[..9]}")
    lines.push("{recording.stage(last) else "no stage"} {recording.operands(last)}")
    lines.push("{recording.stage_costs()}")
  }

  lines.join("\n")
}

// Runs a routine that's wrong at one size, and returns what `verify` failed with.
fn caught(
  input_count: Size,
  laws: Laws,
  intended: readonly fn(edit Context, [Element]) -> List<Element>,
  routine: readonly fn(edit Context, [Element]) -> List<Element>,
) -> Report {
  _ = symcheck.verify([input_count], laws, intended, routine) catch failure {
    return failure.report()
  }

  fail Passed {}
}

fn expect_same(before: Str, after: Str) {
  if after != before { fail Changed { before, after } }
}

fn check_many_wrong_outputs() {
  n = 1500
  report = caught(
    n,
    Laws {},
    (edit _, xs) => symcheck.route(xs, n * n, at => at % n),
    (edit _, xs) => symcheck.route(xs, n * n, at => at / n),
  )

  wrong = (report.first_failure else fail Passed {}).wrong_outputs
  expect_same("2248500, 1 to 2249998", "{wrong.size}, {wrong[0]} to {wrong[wrong.size - 1]}")
}

fn check_many_names() {
  report = caught(1_000_000, associative, symcheck.fold, (edit context, xs) => {
    fold_naming_each_step(
      edit context,
      xs[..xs.size - 1],
      at => "adding in the item at position {at}",
    )
  })

  found = (report.first_failure else fail Passed {}).found
  expect_same("adding in the item at position 500000", found.stage(500_000) else "no stage")
}

fn main() {
  expect_same(
    answers(symcheck.examine([size], associative, symcheck.scan, lossy_scan)),
    answers(caught(size, associative, symcheck.scan, lossy_scan)),
  )
  check_many_wrong_outputs()
  check_many_names()
}
