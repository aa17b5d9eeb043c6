import big { Nat }
import symcheck { Laws }

const fold_of_16 = "(".repeat(14)
  + "x0 * x1) * x2) * x3) * x4) * x5) * x6) * x7) * x8) * x9) * x10) * x11) * x12) * x13) * x14)"
  + " * x15"

expect symcheck.record(16, symcheck.fold).expression(0) == fold_of_16
expect symcheck.record(17, symcheck.fold).expression(0) == "({fold_of_16}) * ..."
expect symcheck.record(256, symcheck.fold).expression(0) == "({fold_of_16}) * ..."
expect symcheck.record(1000, symcheck.fold).expression(0, max_leaves: 1) == "x0 * ..."
expect symcheck.record(1000, symcheck.fold).expression(0, max_leaves: 0) == "..."

expect symcheck.record(1000, symcheck.suffix_scan).expression(0, max_leaves: 3)
  == "x0 * (x1 * (x2 * ...))"

test "an input that's doubled 200 times is shown 16 times, and counted exactly" {
  recording = symcheck.record(1, (edit context, xs) => {
    var doubled = xs[0]
    for _ in 0..200 { doubled = context.combine(doubled, doubled) }
    [doubled]
  })

  four = "((x0 * x0) * (x0 * x0))"
  expect recording.expression(0) == "(({four} * {four}) * ({four} * {four})) * ..."
  expect recording.appearances(0) == [Nat.from_u64(1).shl(200)]
}

// Each symbol opens two groups that end past the limit, which takes the most room.
test "a zigzag marks each group that goes on" {
  recording = symcheck.record(100, (edit context, xs) => {
    var zigzag = xs[99]
    for at in reverse 0..99 {
      zigzag = context.combine(xs[at], zigzag)
      for _ in 0..5 { zigzag = context.combine(zigzag, xs[99]) }
    }

    [zigzag]
  })

  expect recording.expression(0, max_leaves: 3) == "(x0 * ((x1 * (x2 * ...)) * ...)) * ..."
  expect recording.expression(0).replace("x", "x99999").size <= 400
}

test "a report says so if the expressions differ only in the part left out" {
  report = symcheck.examine([64], Laws {}, symcheck.fold, (edit context, xs) => {
    pair = context.combine(xs[40], xs[41])
    symcheck.fold(edit context, xs[..40] + [pair] + xs[42..])
  })

  expect "{report}" == """
    FAILED at size 64.
    Declared: no laws
    Required: associative
    Cost at size 64: work 63, depth 62
    At size 64, output 0 is wrong:
      requires    associative
      wrong step  1: [x40] * [x41]
      found       ({fold_of_16}) * ...
      intended    ({fold_of_16}) * ...
      note        they differ only in the part left out
    """
}
