// Routines that go wrong at a known step.
import symcheck { Context, Element }

pub type ScanFault = forgets_earlier_blocks | carries_on_the_right

// Scans in blocks of 32. It names the first stage of each "local".
pub fn faulty_block_scan(
  edit context: Context,
  xs: [Element],
  fault: ScanFault,
  second_stage: Str = "carry",
) -> List<Element> {
  var outputs = List<Element>(), carry = context.identity()
  for block in xs.chunks(32) {
    context.name_stage("local")
    local = symcheck.scan(edit context, block)
    context.name_stage(second_stage)
    for item in local {
      outputs.push(match fault {
        :forgets_earlier_blocks => context.combine(carry, item)
        :carries_on_the_right => context.combine(item, carry)
      })
    }

    carry = match fault {
      :forgets_earlier_blocks => local[local.size - 1]
      :carries_on_the_right => outputs[outputs.size - 1]
    }
  }

  outputs
}

// Makes (x1 * x0) * (x3 * x2), after a step that it throws away.
pub fn swapped_pairs(edit context: Context, xs: [Element]) -> List<Element> {
  _ = context.combine(xs[1], xs[0])
  second = context.combine(xs[3], xs[2])
  third = context.combine(xs[1], xs[0])
  [context.combine(third, second)]
}
