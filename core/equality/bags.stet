// Equality for an operation that's associative and commutative, where all that matters is how many
// times each symbol appears. If it's idempotent too, all that matters is whether it appears.
//
// A bag is a binary trie on the symbols' bits. Its shape depends only on its contents, and equal
// tries are stored once, so two bags are equal exactly when their ids are. A scan's outputs share
// nearly all of their tries, and so take log n space each.
import big { Nat }
import ../expressions { Expression }
import ../leaves
import ../terms { Id, Terms }
import ./algebra { Algebra, Symbol, first_seen }
import ./pool { Pool }

type BagId = Size

// It has symbols from start up to start + 2^level, and some in each half of that range.
data Bag { start: Symbol, level: Size, contents: Contents }
type Contents = count(Nat) | halves(BagId, BagId)

type Bags {
  is_idempotent: Bool,
  room: Size,
  pool: Pool<Bag> = Pool(),
  unions: Map<(BagId, BagId), BagId> = Map(),
}

// Tries that share well take about log n entries for each term.
const max_entries_per_term = 64

// Returns a number for each root, which is the same exactly for those that are equal. It returns
// none if the tries share so little that they'd take quadratic space, as in a scan of a scan.
pub fn classes(terms: Terms, roots: [Id], is_idempotent: Bool) -> List<Size>? {
  var bags = Bags { is_idempotent, room: max_entries_per_term * terms.items.size }
  found = algebra.evaluate(edit bags, terms, roots)
  if bags.is_full() { none } else { found }
}

fn Bags.is_full(self) -> Bool { @pool.size() + @unions.size > @room }

Bags is Algebra {
  // Nothing is claimed of these values yet.
  spec fn describes(self, _value: BagId, _expression: Expression) -> Bool { true }

  fn leaf(edit self, symbol: Symbol) -> BagId { @single(symbol, Nat.from_u64(1)) }

  // Once it's full, its answers are thrown away.
  fn combine(edit self, left: BagId, right: BagId) -> BagId {
    if @is_full() { left } else { @union(left, right) }
  }
}

fn Bags.single(edit self, symbol: Symbol, take count: Nat) -> BagId {
  @pool.id_of(Bag { start: symbol, level: 0, contents: :count(count) })
}

fn Bags.branch(edit self, low: BagId, high: BagId) -> BagId {
  start = @pool.at(low).start
  level = 64 - u64(start ^ @pool.at(high).start).leading_zeros()
  @pool.id_of(Bag { start: (start >> level) << level, level, contents: :halves(low, high) })
}

// allow(may-not-terminate): apart from swapping its operands, each call goes down a level.
fn Bags.union(edit self, a: BagId, b: BagId) -> BagId {
  if a == b and @is_idempotent { return a }
  (wide, narrow) = (@pool.at(a), @pool.at(b))
  if wide.level < narrow.level { return @union(b, a) }
  if (wide.start >> wide.level) != (narrow.start >> wide.level) {
    return if wide.start < narrow.start { @branch(a, b) } else { @branch(b, a) }
  }

  match (wide.contents, narrow.contents) {
    (:count(first), :count(second)) => @single(wide.start, first.add(second))
    (:halves(low, high), :halves(other_low, other_high)) if wide.level == narrow.level => {
      // Only this case goes down both sides. Strided routines meet the same pair many times.
      if @unions.get((a, b)) is some(known) { return known }
      union = @branch(@union(low, other_low), @union(high, other_high))
      @unions[(a, b)] = union
      union
    }
    (:halves(low, high), _) => if narrow.start < wide.start + (1 << (wide.level - 1)) {
      @branch(@union(low, b), high)
    } else {
      @branch(low, @union(high, b))
    }
    (:count(_), :halves(_, _)) => panic("a single symbol is never the wider bag")
  }
}

// Compares one pair by counting its symbols, which is much quicker than building its tries.
pub fn are_equal(terms: Terms, a: Id, b: Id, is_idempotent: Bool) -> Bool {
  symbols = first_seen(terms, a, :front).sorted()
  if symbols != first_seen(terms, b, :front).sorted() { return false }
  if is_idempotent { return true }

  var counter = IdentityCounter {}
  identities = algebra.evaluate(edit counter, terms, [a, b])
  input_count = symbols[symbols.size - 1]
  identities[0] == identities[1]
    and leaves.appearances(terms, a, input_count) == leaves.appearances(terms, b, input_count)
}

type IdentityCounter {}

IdentityCounter is Algebra {
  // Nothing is claimed of these values yet.
  spec fn describes(self, _value: Nat, _expression: Expression) -> Bool { true }

  fn leaf(edit self, symbol: Symbol) -> Nat {
    Nat.from_u64(if symbol == algebra.identity { 1 } else { 0 })
  }

  fn combine(edit self, left: Nat, right: Nat) -> Nat { left.add(right) }
}
