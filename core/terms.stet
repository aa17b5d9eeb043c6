// A store of expressions that share their parts. Doubling a term 100 times takes 100 entries,
// though the expression has 2^100 leaves, so code that reads the store mustn't write expressions
// out.
import ./expressions { Expression }

// A position in a Terms.
pub type Id = Size

pub type Term = identity | input(Size) | combined(Id, Id)

pub type Terms { pub readonly items: List<Term> }
  // A term's operands come before it, so one pass from the front can evaluate them all.
  claim every id, term in @items {
    if term is :combined(left, right) { left < id and right < id }
  }

pub fn Terms.new() -> Terms { Terms { items: [] } }

pub fn Terms.add(edit self, term: Term) -> Id {
  require if term is :combined(left, right) { left < @items.size and right < @items.size }

  claim @items == old @items + [term] and result == old @items.size
  claim every id in 0..result { @expression_of(id) == (old self).expression_of(id) }

  @items.push(term)
  @items.size - 1
}

pub fn Terms.operands(self, step: Id) -> (Id, Id) {
  :combined(left, right) = @items[step] else panic("a step is a combination")
  (left, right)
}

// What a term stands for.
pub spec fn Terms.expression_of(self, id: Int) -> Expression {
  decreases id

  match @items.get(id) {
    some(:combined(left, right)) => :times(@expression_of(left), @expression_of(right))
    some(:input(input)) => :input(input)
    some(:identity) | none => :identity
  }
}

// The length of the longest chain of combinations that ends in a term.
pub spec fn Terms.depth_of(self, id: Int) -> Int {
  decreases id
  claim result >= 0

  match @items.get(id) {
    some(:combined(left, right)) => 1 + max(@depth_of(left), @depth_of(right))
    else => 0
  }
}

pub fn Terms.depths(self) -> List<Size> {
  claim result.size == @items.size
  claim every id, depth in result { depth == @depth_of(id) }

  var depths = List<Size>()
  for term in @items {
    depths.push(match term {
      :combined(left, right) => 1 + max(depths[left], depths[right])
      :identity | :input(_) => 0
    })
  }

  depths
}

pub spec fn Terms.is_part_of(self, part: Int, whole: Int) -> Bool {
  decreases whole

  part == whole
    or (@items.get(whole) is some(:combined(left, right))
      and (@is_part_of(part, left) or @is_part_of(part, right)))
}

// Says of each term whether it's one of the roots or a part of one.
pub fn Terms.reached_from(self, roots: [Id]) -> List<Bool> {
  claim @has_operands_of(result) and every root in roots { result.get(root) == true }
  claim every id, flag in result { flag == roots.any(root => @is_part_of(id, root)) }

  var is_reached = List.filled(@items.size, false)
  for root in roots { is_reached[root] = true }
  for id, term in reverse @items {
    invariant is_reached.size == @items.size
      and every root in roots { is_reached.get(root) == true }
    invariant every part, flag in is_reached {
      if flag { roots.any(root => @is_part_of(part, root)) }
    }

    if is_reached[id] and term is :combined(left, right) {
      prove every root in roots {
        if @is_part_of(id, root) { @is_part_of(left, root) and @is_part_of(right, root) }
      } by {
        operands_are_parts(self, id, root)
      }

      is_reached[left] = true
      is_reached[right] = true
    }
  }

  prove every id, flag in is_reached {
    every root in roots {
      if @is_part_of(id, root) { flag }
    }
  } by {
    has_all_parts(self, is_reached, id, root)
  }

  is_reached
}

proof fn operands_are_parts(terms: Terms, part: Int, whole: Int) {
  claim if terms.is_part_of(part, whole) and terms.items.get(part) is some(:combined(left, right)) {
    terms.is_part_of(left, whole) and terms.is_part_of(right, whole)
  }
}

proof fn has_all_parts(terms: Terms, is_member: [Bool], part: Int, whole: Int) {
  require terms.has_operands_of(is_member), is_member.get(whole) == true

  claim if terms.is_part_of(part, whole) { is_member.get(part) == true }
}

// Whether a set of terms has the operands of each of its members.
pub spec fn Terms.has_operands_of(self, is_member: [Bool]) -> Bool {
  is_member.size == @items.size and every id, term in @items {
    if is_member[id] and term is :combined(left, right) { is_member[left] and is_member[right] }
  }
}

// Copies some terms and their parts to a store of their own, and returns their ids there. This
// takes no time for the other terms, so it suits work on a few small terms of a large store.
pub fn Terms.extract(self, roots: [Id]) -> (Terms, List<Id>) {
  claim result.1.size == roots.size
  claim every at, root in roots { result.0.expression_of(result.1[at]) == @expression_of(root) }

  var copies = Terms(), places = Map<Id, Id>(), pending = copy roots
  while pending.pop() is some(id) {
    invariant every original, place in places {
      place < copies.items.size and copies.expression_of(place) == @expression_of(original)
    }

    if places.has(id) { continue }
    match @items[id] {
      :combined(left, right) => match (places.get(left), places.get(right)) {
        (some(a), some(b)) => places[id] = copies.add(:combined(a, b))
        else => pending.extend([id, right, left])
      }
      leaf => places[id] = copies.add(leaf)
    }
  }

  (copies, roots.map(root => places.get(root) else panic("each root was copied")))
}

// `join` combines the text from `start` on with a right operand.
type Piece = operand(Id) | join(Join) | close
data Join { start: Size, right: Id }

// Writes a term as "(x0 * x1) * e". After `max_leaves` leaves, each operand that's left is "...",
// and "(a * ...) * ..." is just "a * ...", so that the length doesn't grow with the term's depth.
pub fn Terms.write(self, root: Id, max_leaves: Size) -> Text {
  // Opening brackets go in last, since how many a leaf needs depends on what's left out after it.
  var text = "", openings = List<Size>(), leaves = 0, pending: List<Piece> = [:operand(root)]
  while pending.pop() is some(piece) {
    match piece {
      :close => text.add(")")
      :operand(_) if leaves == max_leaves => text.add("...")
      :operand(id) => match @items[id] {
        :identity => {
          text.add("e")
          leaves += 1
        }
        :input(input) => {
          text.add("x{input}")
          leaves += 1
        }
        :combined(left, right) => {
          pending.extend([:join(Join { start: text.size, right }), :operand(left)])
        }
      }
      :join(Join { start, right }) => {
        while leaves == max_leaves and pending.last() is some(:join(_)) { _ = pending.pop() }

        is_outermost = start == 0 and pending.is_empty()
        if not is_outermost {
          openings.push(start)
          pending.push(:close)
        }

        text.add(" * ")
        pending.push(:operand(right))
      }
    }
  }

  with_openings(text, openings)
}

// Puts a "(" at each of the positions.
fn with_openings(text: Str, positions: [Size]) -> Text {
  var opened = "", done = 0
  for position in positions.sorted() {
    opened.add(text[done..position])
    opened.add("(")
    done = position
  }

  opened.add(text[done..])
  opened
}
