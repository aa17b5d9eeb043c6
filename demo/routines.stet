// Well-known parallel routines, written as a user would write them, with no mention of the package.

pub fn tree_fold<T: Copy + Owned>(items: [T], combine: fn(T, T) -> T) -> T {
  if items.size == 1 { return items[0] }
  half = items.size / 2
  combine(tree_fold(items[..half], combine), tree_fold(items[half..], combine))
}

// Folds the upper half onto the lower, as GPU code does to keep its reads together.
pub fn strided_fold<T: Copy + Owned>(items: [T], combine: fn(T, T) -> T) -> T {
  var partial = copy items
  while partial.size > 1 {
    half = partial.size.ceil_div(2)
    for at in half..partial.size {
      partial[at - half] = combine(partial[at - half], partial[at])
    }

    partial.truncate(half)
  }

  partial[0]
}

pub fn kogge_stone<T: Copy + Owned>(items: [T], combine: fn(T, T) -> T) -> List<T> {
  var sums = copy items, stride = 1
  while stride < sums.size {
    for at in reverse stride..sums.size { sums[at] = combine(sums[at - stride], sums[at]) }
    stride *= 2
  }

  sums
}

// An exclusive scan, for sizes that are powers of two.
pub fn blelloch<T: Copy + Owned>(items: [T], identity: T, combine: fn(T, T) -> T) -> List<T> {
  var sums = copy items, stride = 1
  while stride < sums.size {
    for at in 2 * stride - 1..sums.size by 2 * stride {
      sums[at] = combine(sums[at - stride], sums[at])
    }

    stride *= 2
  }

  sums[sums.size - 1] = identity
  while stride > 1 {
    stride /= 2
    for at in 2 * stride - 1..sums.size by 2 * stride {
      sums.swap(at - stride, at)
      sums[at] = combine(sums[at - stride], sums[at])
    }
  }

  sums
}

// Folds each window of `width` items from two halves that overlap, as a sparse table does.
pub fn overlapping_windows<T: Copy + Owned>(
  items: [T],
  width: Size,
  combine: fn(T, T) -> T,
) -> List<T> {
  var blocks = copy items, covered = 1
  while covered < width {
    step = min(covered, width - covered)
    blocks =
      List.filled_by(max(blocks.size - step, 0), at => combine(blocks[at], blocks[at + step]))
    covered += step
  }

  blocks
}

pub fn rotate_by_reversals<T: Copy>(items: [T], distance: Size) -> List<T> {
  var moved = copy items
  moved[..distance].reverse()
  moved[distance..].reverse()
  moved.reverse()
  moved
}

// Scans each block, and then carries the total so far into it. Two closures can't both change what
// they capture, so it takes the state that `combine` and `name_stage` share.
pub fn block_scan<T: Copy + Owned, State: Any>(
  items: [T],
  identity: T,
  edit state: State,
  combine: fn(edit State, T, T) -> T,
  name_stage: fn(edit State, Str),
) -> List<T> {
  var sums = copy items, carry = identity
  for start in 0..sums.size by 32 {
    end = min(start + 32, sums.size)
    name_stage(edit state, "local")
    for at in start + 1..end { sums[at] = combine(edit state, sums[at - 1], sums[at]) }
    name_stage(edit state, "carry")
    for at in start..end { sums[at] = combine(edit state, carry, sums[at]) }
    carry = sums[end - 1]
  }

  sums
}
