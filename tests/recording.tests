import big { Nat }
import sim
import symcheck { Cost }
import tasks

test "a recording shows how each output was grouped" {
  recording = symcheck.record(3, (edit context, xs) => {
    pair = context.combine(xs[2], xs[0])
    [xs[1], context.combine(pair, context.identity()), context.combine(pair, pair)]
  })

  expect recording.size == 3 and recording.output_count() == 3
  expect recording.expression(0) == "x1"
  expect recording.expression(1) == "(x2 * x0) * e"
  expect recording.expression(2) == "(x2 * x0) * (x2 * x0)"
  expect recording.expression(2, max_leaves: 1) == "x2 * ..."
  expect recording.cost == Cost { work: 3, unused_work: 0, depth: 2 }
  expect recording.depth(0) == 0 and recording.depth(1) == 2
}

test "combinations count even if they're repeated or thrown away" {
  recording = symcheck.record(2, (edit context, xs) => {
    wasted = context.combine(xs[0], xs[1])
    _ = context.combine(wasted, wasted)
    [context.combine(xs[0], xs[1])]
  })

  expect recording.cost == Cost { work: 3, unused_work: 2, depth: 2 }
  expect recording.depth(0) == 1
}

test "a routine may have no inputs and no outputs" {
  recording = symcheck.record(0, (edit _, xs) => copy xs)
  expect recording.output_count() == 0
  expect recording.cost == Cost { work: 0, unused_work: 0, depth: 0 }
}

test "an output's inputs are counted and listed in order" {
  recording = symcheck.record(4, (edit context, xs) => {
    pair = context.combine(xs[2], xs[0])
    [context.combine(context.combine(pair, context.identity()), context.combine(xs[3], pair))]
  })

  expect recording.order(0) == [2, 0, 3, 2, 0]
  expect recording.order(0, limit: 3) == [2, 0, 3]
  expect "{recording.appearances(0)}" == "[2, 0, 2, 1]"
}

test "appearances are exact far past 64 bits" {
  recording = symcheck.record(2, (edit context, xs) => {
    var doubled = xs[1], blank = context.identity()
    for _ in 0..200 {
      doubled = context.combine(doubled, doubled)
      blank = context.combine(blank, blank)
    }

    [context.combine(context.combine(blank, xs[0]), context.combine(doubled, xs[1]))]
  })

  one = Nat.from_u64(1)
  expect recording.appearances(0) == [one, one.shl(200).add(one)]
  expect recording.order(0, limit: 3) == [0, 1, 1]
}

data OddSize { size: Int }

test "a routine's failure reaches the caller" {
  expect symcheck.record(3, (edit _, xs) => {
    if xs.size % 2 == 1 { fail OddSize { size: xs.size } }
    copy xs
  }) fails OddSize { size: 3 }
}

test "an element from a run of another size is refused" {
  sim.allow_panics(1)
  expect tasks.isolated(() => {
    _ = symcheck.record(2, (edit _, outer) => {
      _ = symcheck.record(3, (edit _, _) => [outer[0]])
      copy outer
    })
  }) fails tasks.StopReport { .. }
}
