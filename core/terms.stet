// A store of expressions that share their parts. Doubling a term 100 times takes 100 entries,
// though the expression has 2^100 leaves, so code that reads the store mustn't write expressions
// out.

// A position in a Terms.
pub type Id = Size

pub type Term = identity | input(Size) | combined(Id, Id)

pub type Terms { pub readonly items: List<Term> }
  // A term's operands come before it, so one pass from the front can evaluate them all.
  claim every id, term in @items {
    if term is :combined(left, right) { left < id and right < id }
  }

pub fn Terms.new() -> Terms { Terms { items: [] } }

pub fn Terms.add(edit self, term: Term) -> Id {
  require if term is :combined(left, right) { left < @items.size and right < @items.size }

  claim @items == old @items + [term] and result == old @items.size

  @items.push(term)
  @items.size - 1
}

// The length of the longest chain of combinations that ends in a term.
pub spec fn Terms.depth_of(self, id: Int) -> Int {
  decreases id
  claim result >= 0

  match @items.get(id) {
    some(:combined(left, right)) => 1 + max(@depth_of(left), @depth_of(right))
    else => 0
  }
}

pub fn Terms.depths(self) -> List<Size> {
  claim result.size == @items.size
  claim every id, depth in result { depth == @depth_of(id) }

  var depths = List<Size>()
  for term in @items {
    depths.push(match term {
      :combined(left, right) => 1 + max(depths[left], depths[right])
      :identity | :input(_) => 0
    })
  }

  depths
}

// Says of each term whether it's one of the roots or a part of one.
pub fn Terms.reached_from(self, roots: [Id]) -> List<Bool> {
  var is_reached = List.filled(@items.size, false)
  for root in roots { is_reached[root] = true }
  for id, term in reverse @items {
    if is_reached[id] and term is :combined(left, right) {
      is_reached[left] = true
      is_reached[right] = true
    }
  }

  is_reached
}

// `join` combines what's been written, from the leaf at `first` on, with a right operand.
type Piece = operand(Id) | join(Join) | literal(Text)
data Join { first: Size, right: Id }

// A leaf and the text up to the next one. The brackets that open before it are only counted, since
// how many it needs isn't known until the leaves after it have been written or left out.
data WrittenLeaf { brackets: Size = 0, text: Text }

// Writes a term as "(x0 * x1) * e". After `max_leaves` leaves, each operand that's left is "...",
// and "(a * ...) * ..." is just "a * ...", so that the length doesn't grow with the term's depth.
pub fn Terms.write(self, root: Id, max_leaves: Size) -> Text {
  if max_leaves == 0 { return "..." }

  var leaves = List<WrittenLeaf>(), pending: List<Piece> = [:operand(root)]
  while pending.pop() is some(piece) {
    match piece {
      :literal(literal) => leaves[leaves.size - 1].text.add(literal)
      :operand(id) => match @items[id] {
        :identity => leaves.push(WrittenLeaf { text: "e" })
        :input(input) => leaves.push(WrittenLeaf { text: "x{input}" })
        :combined(left, right) => {
          pending.extend([:join(Join { first: leaves.size, right }), :operand(left)])
        }
      }
      :join(Join { first, right }) => {
        is_left_out = leaves.size == max_leaves
        while is_left_out and pending.last() is some(:join(_)) { _ = pending.pop() }

        is_outermost = first == 0 and pending.is_empty()
        if not is_outermost {
          leaves[first].brackets += 1
          pending.push(:literal(")"))
        }

        pending.push(if is_left_out { :literal("...") } else { :operand(right) })
        pending.push(:literal(" * "))
      }
    }
  }

  leaves.map(leaf => "(".repeat(leaf.brackets) + leaf.text).join("")
}
