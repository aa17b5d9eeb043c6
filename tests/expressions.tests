import big { Nat }
import symcheck

const fold_of_16 = "(".repeat(14)
  + "x0 * x1) * x2) * x3) * x4) * x5) * x6) * x7) * x8) * x9) * x10) * x11) * x12) * x13) * x14)"
  + " * x15"

expect symcheck.record(16, symcheck.fold).expression(0) == fold_of_16
expect symcheck.record(17, symcheck.fold).expression(0) == "({fold_of_16}) * ..."
expect symcheck.record(256, symcheck.fold).expression(0) == "({fold_of_16}) * ..."
expect symcheck.record(1000, symcheck.fold).expression(0, max_leaves: 1) == "x0 * ..."
expect symcheck.record(1000, symcheck.fold).expression(0, max_leaves: 0) == "..."

expect symcheck.record(1000, symcheck.suffix_scan).expression(0, max_leaves: 3)
  == "x0 * (x1 * (x2 * ...))"

test "an input that's doubled 200 times is shown 16 times, and counted exactly" {
  recording = symcheck.record(1, (edit context, xs) => {
    var doubled = xs[0]
    for _ in 0..200 { doubled = context.combine(doubled, doubled) }
    [doubled]
  })

  four = "((x0 * x0) * (x0 * x0))"
  expect recording.expression(0) == "(({four} * {four}) * ({four} * {four})) * ..."
  expect recording.appearances(0) == [Nat.from_u64(1).shl(200)]
}

// Each symbol opens two groups that end past the limit, which takes the most room.
test "a zigzag marks each group that goes on" {
  recording = symcheck.record(100, (edit context, xs) => {
    var zigzag = xs[99]
    for at in reverse 0..99 {
      zigzag = context.combine(xs[at], zigzag)
      for _ in 0..5 { zigzag = context.combine(zigzag, xs[99]) }
    }

    [zigzag]
  })

  expect recording.expression(0, max_leaves: 3) == "(x0 * ((x1 * (x2 * ...)) * ...)) * ..."
  expect recording.expression(0).replace("x", "x99999").size <= 400
}
