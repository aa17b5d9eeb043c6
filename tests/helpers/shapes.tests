// Draws expressions of any shape: deep on either side, zigzag, or far too large to write out.

// Where the expression so far goes, when it's combined.
pub type Side = left | right | both

// Combines the expression so far with a leaf or an earlier expression, over and over.
pub data Growth { side: Side, other: u8, times: u8 }

pub type Shape = List<Growth> where it.size <= 16

pub fn grow<T: Copy + Owned>(leaves: [T], shape: [Growth], combine: fn(T, T) -> T) -> T {
  var made = copy leaves, grown = leaves[0]
  for growth in shape {
    other = made[Int(growth.other) % made.size]
    for _ in 0..Int(growth.times) {
      grown = match growth.side {
        :left => combine(grown, other)
        :right => combine(other, grown)
        :both => combine(grown, grown)
      }
    }

    made.push(grown)
  }

  grown
}
