// A report is packed when `verify` fails, and has to give the same answers afterward.
import symcheck { Context, Element, Laws, Report }

data Changed { before: Text, after: Text }
data Passed {}

const size = 200_000

fn lossy_scan(edit context: Context, xs: [Element]) -> List<Element> {
  context.name_stage("sweep")
  symcheck.scan(edit context, symcheck.route(xs, size, at => if at == 5 { 4 } else { at }))
}

fn answers(report: Report) -> Text {
  compared = report.first_failure else fail Passed {}
  last = size - 1
  var lines: List<Text> = ["{report}", "{compared}", "{compared.difference(last).missing}"]
  lines.push("{[compared.finding(4), compared.finding(last)]}")
  for recording in [compared.found, compared.intended] {
    lines.push("{recording.output_count()} {recording.cost} {recording.depth(last)}")
    lines.push("{recording.expression(last)} {recording.order(last, limit: 9)}")
    lines.push("{recording.appearances(last)[..9]}")
    lines.push("{recording.stage(last) else "no stage"} {recording.operands(last)}")
    lines.push("{recording.stage_costs()}")
  }

  lines.join("\n")
}

fn main() {
  laws = Laws { associative: true }
  before = answers(symcheck.examine([size], laws, symcheck.scan, lossy_scan))
  _ = symcheck.verify([size], laws, symcheck.scan, lossy_scan) catch failure {
    after = answers(failure.report())
    if after != before { fail Changed { before, after } }
    return
  }

  fail Passed {}
}
