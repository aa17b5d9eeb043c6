// Holds the verdicts to what they mean, with no normal forms. What the laws can rewrite has to
// pass, and what passes has to give the right answer with a real operation that obeys those laws.
import symcheck { Context, Element, Laws }

type Small = Int where 0 <= it < 3
type Expression = identity | input(Small) | times(Expression, Expression)

fn built(edit context: Context, xs: [Element], expression: Expression) -> Element {
  match expression {
    :identity => context.identity()
    :input(input) => xs[input]
    :times(left, right) => {
      (a, b) = (built(edit context, xs, left), built(edit context, xs, right))
      context.combine(a, b)
    }
  }
}

fn compared(found: Expression, intended: Expression, declared: Laws) -> symcheck.Outcome {
  symcheck.compare(
    3,
    declared,
    (edit context, xs) => [built(edit context, xs, intended)],
    (edit context, xs) => [built(edit context, xs, found)],
  ).outcome
}

type Move = regroup | reorder | double | pad

// A move, and the turns to take from the root before making it. True is to the left.
data Step { move: Move, turns: List<Bool> }

fn moved(expression: Expression, move: Move, turns: [Bool], laws: Laws) -> Expression {
  if expression is :times(left, right) and turns.first() is some(goes_left) {
    if goes_left { return :times(moved(left, move, turns[1..], laws), right) }
    return :times(left, moved(right, move, turns[1..], laws))
  }

  match (move, expression) {
    (:regroup, :times(:times(a, b), c)) if laws.associative => :times(a, :times(b, c))
    (:regroup, :times(a, :times(b, c))) if laws.associative => :times(:times(a, b), c)
    (:reorder, :times(a, b)) if laws.commutative => :times(b, a)
    (:double, _) if laws.idempotent => :times(expression, expression)
    (:pad, _) if laws.identity and turns.is_empty() => :times(expression, :identity)
    (:pad, _) if laws.identity => :times(:identity, expression)
    else => expression
  }
}

fn rewritten(start: Expression, steps: [Step], laws: Laws) -> Expression {
  var expression = start
  for step in steps.first_items(10) {
    expression = moved(expression, step.move, step.turns.first_items(3), laws)
  }

  expression
}

fn chain(inputs: [Small]) -> Expression {
  var expression: Expression = :input(0)
  for input in inputs.first_items(6) { expression = :times(expression, :input(input)) }
  expression
}

test "what the declared laws rewrite passes" (
  inputs: List<Small>,
  a: List<Step>,
  b: List<Step>,
  declared: Laws,
) {
  start = chain(inputs)
  outcome = compared(rewritten(start, a, declared), rewritten(start, b, declared), declared)
  expect outcome.passed()
  expect outcome.required_laws.any(needed => declared.includes(needed))
}

// An operation on 0, 1 and 2, where 0 stands for the identity, whether or not it is one.
data Table { cells: List<Int> }

fn Table.times(self, a: Int, b: Int) -> Int { @cells[3 * a + b] }

fn Table.laws(self) -> Laws {
  all = [0, 1, 2]
  Laws {
    associative: all.all(
      a => all.all(b => all.all(c => @times(@times(a, b), c) == @times(a, @times(b, c))))
    ),
    commutative: all.all(a => all.all(b => @times(a, b) == @times(b, a))),
    idempotent: all.all(a => @times(a, a) == a),
    identity: all.all(a => @times(0, a) == a and @times(a, 0) == a),
  }
}

fn Table.value(self, expression: Expression, inputs: [Int]) -> Int {
  match expression {
    :identity => 0
    :input(input) => inputs[input]
    :times(left, right) => @times(@value(left, inputs), @value(right, inputs))
  }
}

fn digits(number: Int, count: Size) -> List<Int> {
  List.filled_by(count, at => number / 3.pow(at) % 3)
}

fn tables_by_laws() -> Map<Laws, List<Table>> {
  var tables = Map<Laws, List<Table>>()
  for number in 0..3.pow(9) {
    operation = Table { cells: digits(number, 9) }
    tables.get_or_insert(operation.laws(), []).push(operation)
  }

  tables
}

const operations = tables_by_laws()

// One set of laws has no table: an associative one with an identity is also commutative or
// idempotent.
expect operations.size == 15 and not operations.has(Laws { associative: true, identity: true })

test "what passes is right for real operations" (
  inputs: List<Small>,
  others: List<Small>,
  steps: List<Step>,
  used: Laws,
  pick: u16,
) {
  intended = chain(inputs)
  found = rewritten(chain(each(inputs, others)), steps, used)
  for obeyed, tables in operations {
    outcome = compared(found, intended, obeyed)
    expect outcome.passed() == outcome.required_laws.any(needed => obeyed.includes(needed))
    if not outcome.passed() { continue }

    operation = tables[Int(pick) % tables.size]
    for number in 0..27 {
      values = digits(number, 3)
      expect operation.value(found, values) == operation.value(intended, values)
    }
  }
}
