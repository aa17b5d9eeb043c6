// Reads written expressions back, and holds them against plain trees that were built the same way.
import symcheck
import ./helpers/shapes { Shape }

type Tree = symbol(Text) | mark | product(Frozen<Tree>, Frozen<Tree>)

fn product(left: Frozen<Tree>, right: Frozen<Tree>) -> Frozen<Tree> {
  Frozen.of(Tree.product(left, right))
}

fn symbols(input_count: Size) -> List<Frozen<Tree>> {
  List.filled_by(input_count, input => Frozen.of(Tree.symbol("x{input}")))
}

fn tokens_of(text: Str) -> List<Text> {
  text.replace("(", "( ").replace(")", " )").words().map(word => "{word}")
}

// Reads an operand from the end of `unread`, which holds the tokens in reverse.
fn read_operand(edit unread: List<Text>) -> Frozen<Tree> {
  token = unread.pop() else panic("the expression stops early")
  if token == "..." { return Frozen.of(Tree.mark) }
  if token != "(" { return Frozen.of(Tree.symbol(token)) }

  left = read_operand(edit unread)
  expect unread.pop() == "*"
  right = read_operand(edit unread)
  expect unread.pop() == ")"
  product(left, right)
}

fn read_back(text: Str) -> Frozen<Tree> {
  var unread = tokens_of(if text.has('*') { "({text})" } else { "{text}" }).reversed()
  tree = read_operand(edit unread)
  expect unread.is_empty()
  tree
}

// Whether `written` is true of `real`, where "a * ..." stands for a * b, (a * b) * c and so on.
fn describes(written: Frozen<Tree>, real: Frozen<Tree>) -> Bool {
  match written {
    :mark => true
    :symbol(name) => real is :symbol(real_name) and real_name == name
    :product(left, right) => {
      :product(real_left, real_right) = real else return false
      (describes(left, real_left) and describes(right, real_right))
        or (right is :mark and describes(written, real_left))
    }
  }
}

fn expect_short_and_true(text: Str, real: Frozen<Tree>, limit: Size) {
  // Each symbol is measured as if it were as wide as the last of a million.
  expect text.replace("x", "x99999").size <= max(25 * limit, 3)
  expect describes(read_back(text), real)

  leaves = tokens_of(text).filter(token => token is not "(" | ")" | "*")
  expect leaves.first_items(limit).all(leaf => leaf != "...")
  expect leaves[min(limit, leaves.size)..].all(leaf => leaf == "...")
}

fn all_groupings<T: Copy + Owned>(items: [T], combine: fn(T, T) -> T) -> List<T> {
  if items.size == 1 { return copy items }
  var groupings = List<T>()
  for cut in 1..items.size {
    for left in all_groupings(items[..cut], combine) {
      for right in all_groupings(items[cut..], combine) { groupings.push(combine(left, right)) }
    }
  }

  groupings
}

test "every small expression is short and true, at every limit" {
  size = each(1..9)
  recording =
    symcheck.record(size, (edit context, xs) => all_groupings(xs, (a, b) => context.combine(a, b)))
  for output, real in all_groupings(symbols(size), product) {
    for limit in 0..=size {
      expect_short_and_true(recording.expression(output, limit), real, limit)
    }
  }
}

test "an expression of any shape is short and true" (shape: Shape, limit: u8) {
  recording = symcheck.record(3, (edit context, xs) => {
    [shapes.grow(xs + [context.identity()], shape, (a, b) => context.combine(a, b))]
  })

  real = shapes.grow(symbols(3) + [Frozen.of(Tree.symbol("e"))], shape, product)
  expect_short_and_true(recording.expression(0), real, 16)
  expect_short_and_true(recording.expression(0, Int(limit)), real, Int(limit))
}
