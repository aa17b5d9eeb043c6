// Equality for an operation that's associative and commutative, where all that matters is how many
// times each symbol appears. If it's idempotent too, all that matters is whether it appears.
//
// A bag is a binary trie on the symbols' bits. Its shape depends only on its contents, and equal
// tries are stored once, so two bags are equal exactly when their ids are. A scan's outputs share
// nearly all of their tries, and so take log n space each.
part proofs/bags

import big { Nat }
import ../expressions { Expression }
import ../laws { Laws }
import ../leaves
import ../symbols { Symbol, spelling, word_of }
import ../terms { Id, Terms }
import ./algebra { Algebra }
import ./pairing { Pair, are_verdicts, map_pairs, roots_of }
import ./pool { Pool }
import ./proofs/spellings
import ./rewriting { equal }
import ./sides { different_inputs, first_seen, noted, reading }

type BagId = Size

// It has symbols from start up to start + 2^level, and some in each half of that range.
data Bag { start: Symbol, level: Size, contents: Contents }
type Contents = count(Nat) | halves(BagId, BagId)

type Bags {
  is_idempotent: Bool,
  room: Size,
  pool: Pool<Bag> = Pool(),
  unions: Map<(BagId, BagId), BagId> = Map(),
}
  claim are_tries(@pool.items(), @is_idempotent)
  claim every pair, union in @unions {
    is_union(@pool.items(), @is_idempotent, pair.0, pair.1, union)
  }

pub spec fn laws_of(is_idempotent: Bool) -> Laws {
  Laws { associative: true, commutative: true, idempotent: is_idempotent }
}

// Whether two words have the same symbols, and unless they're idempotent, as many of each.
pub spec fn agree(is_idempotent: Bool, u: [Int], v: [Int]) -> Bool {
  if is_idempotent { spellings.have_same_symbols(u, v) } else { is_permutation(u, v) }
}

// Whether two roots have the same number exactly when their words agree.
pub spec fn are_classes(terms: Terms, roots: [Id], is_idempotent: Bool, numbers: [Size]) -> Bool {
  numbers.size == roots.size and every i, a in roots {
    every j, b in roots {
      (numbers[i] == numbers[j]) == agree(is_idempotent, word_of(terms, a), word_of(terms, b))
    }
  }
}

// Tries that share well take about log n entries for each term.
const max_entries_per_term = 64

// Returns a number for each root, which is the same exactly for those that are equal. It returns
// none if the tries share so little that they'd take quadratic space, as in a scan of a scan.
pub fn classes(terms: Terms, roots: [Id], is_idempotent: Bool) -> List<Size>? {
  claim if result is some(numbers) {
    algebra.are_classes(laws_of(is_idempotent), terms, roots, numbers)
  }

  (_, found) = try filled(terms, roots, is_idempotent)
  proof classes_decide(terms, roots, is_idempotent, found)
  found
}

fn filled(terms: Terms, roots: [Id], is_idempotent: Bool) -> (Bags, List<BagId>)? {
  claim if result is some((bags, found)) {
    are_classes(terms, roots, is_idempotent, found)
      and bags.is_idempotent == is_idempotent
      and every at, root in roots {
        holds(bags.pool.items(), is_idempotent, found[at], word_of(terms, root))
      }
  }

  var bags = Bags { is_idempotent, room: max_entries_per_term * terms.items.size }
  found = algebra.evaluate(edit bags, terms, roots)
  if bags.is_full() { return none }
  proof tell_apart(bags, terms, roots, found)
  (bags, found)
}

// The symbols that a term has. Terms have the same class exactly when they have the same ones.
pub data SymbolSet {
  class: Size,
  input_count: Size,  // How many different inputs are among them.
}

// Like `classes` under the idempotent law, but also counts each root's different inputs.
pub fn symbol_sets(terms: Terms, roots: [Id]) -> List<SymbolSet>? {
  claim if result is some(sets) {
    are_classes(terms, roots, true, sets.map(set => set.class)) and every at, root in roots {
      sets[at].input_count <= different_inputs(word_of(terms, root))
    }
  }

  (bags, ids) = try filled(terms, roots, is_idempotent: true)
  counts = bags.distinct_input_counts()
  prove every at, root in roots { counts[ids[at]] <= different_inputs(word_of(terms, root)) } by {
    lists_its_inputs(bags.pool.items(), ids[at])
    sides.has_at_least(inputs_of(bags.pool.items(), ids[at]), word_of(terms, root))
  }

  ids.map(id => SymbolSet { class: id, input_count: counts[id] })
}

// How many different inputs each bag has.
fn Bags.distinct_input_counts(self) -> List<Size> {
  spec bags = @pool.items()
  claim result.size == bags.size and every id, count in result { count == inputs_of(bags, id).size }

  var counts = List<Size>()
  for id in 0..@pool.size() {
    invariant counts.size == id
      and every done, count in counts { count == inputs_of(bags, done).size }

    bag = @pool.at(id)
    counts.push(match bag.contents {
      :count(_) => if bag.start == symbols.identity { 0 } else { 1 }
      :halves(low, high) => counts[low] + counts[high]
    })
  }

  counts
}

// Has a verdict for every pair, unless `classes` returns none.
pub fn compare(terms: Terms, pairs: [Pair], is_idempotent: Bool) -> List<Bool?>? {
  claim if result is some(verdicts) { are_verdicts(laws_of(is_idempotent), terms, pairs, verdicts) }

  numbers = try classes(terms, roots_of(pairs), is_idempotent)
  map_pairs(numbers, (a, b) => some(a == b))
}

fn Bags.is_full(self) -> Bool { @pool.size() + @unions.size > @room }

Bags is Algebra {
  spec fn describes(self, id: BagId, expression: Expression) -> Bool {
    @pool.items().size + @unions.size > @room
      or holds(@pool.items(), @is_idempotent, id, spelling(expression))
  }

  fn leaf(edit self, symbol: Symbol) -> BagId { @single(symbol, Nat.from_u64(1)) }

  // Once it's full, its answers are thrown away.
  fn combine(edit self, left: BagId, right: BagId) -> BagId {
    if @is_full() { left } else { @union(left, right) }
  }
}

fn Bags.single(edit self, symbol: Symbol, take count: Nat) -> BagId {
  proved require count.value() >= 1 and (count.value() == 1 or not @is_idempotent)

  claim @follows(old self)
  claim @pool.items().get(result) == Bag { start: symbol, level: 0, contents: :count(old count) }

  @id_of(Bag { start: symbol, level: 0, contents: :count(count) })
}

fn Bags.id_of(edit self, bag: Bag) -> BagId {
  proved require is_trie(@pool.items(), @is_idempotent, bag)

  claim @follows(old self) and @pool.items().get(result) == bag

  spec before = @pool.items()
  id = @pool.id_of(bag)
  proof stay_as_they_were(before, @pool.items(), @is_idempotent)
  id
}

fn Bags.branch(edit self, low: BagId, high: BagId) -> BagId {
  proved require are_apart(@pool.items(), low, high)

  claim @follows(old self) and is_union(@pool.items(), @is_idempotent, low, high, result)

  start = @pool.at(low).start
  level = 64 - u64(start ^ @pool.at(high).start).leading_zeros()
  bag = Bag { start: (start >> level) << level, level, contents: :halves(low, high) }
  proof branches(@pool.items()[low], @pool.items()[high], bag)
  @id_of(bag)
}

// Branches to what has taken the place of a bag's two halves.
fn Bags.rejoin(edit self, whole: ProofOnly<Bag>, low: BagId, high: BagId) -> BagId {
  proved require low < @pool.items().size and high < @pool.items().size
  proved require has_halves(whole, @pool.items()[low], @pool.items()[high])

  claim @follows(old self) and is_union(@pool.items(), @is_idempotent, low, high, result)
  claim is_inside(@pool.items()[result], whole)

  proof halves_are_inside(whole, @pool.items()[low], @pool.items()[high])
  @branch(low, high)
}

// allow(may-not-terminate): apart from swapping its operands, each call goes down a level.
fn Bags.union(edit self, a: BagId, b: BagId) -> BagId {
  claim @follows(old self)
  claim if a < (old self).pool.items().size and b < (old self).pool.items().size {
    is_union(@pool.items(), @is_idempotent, a, b, result)
  }

  if a == b and @is_idempotent { return a }
  (wide, narrow) = (@pool.at(a), @pool.at(b))
  if wide.level < narrow.level { return @union(b, a) }
  if (wide.start >> wide.level) != (narrow.start >> wide.level) {
    return if wide.start < narrow.start { @branch(a, b) } else { @branch(b, a) }
  }

  proof is_in_one_half(wide, narrow)
  prove is_trie(@pool.items()[..a], @is_idempotent, wide)
    and is_trie(@pool.items()[..b], @is_idempotent, narrow)
  proof if wide.contents is :count(first) and narrow.contents is :count(second) {
    first.equals_by_value(second)
  }

  match (wide.contents, narrow.contents) {
    (:count(first), :count(second)) => @single(wide.start, first.add(second))
    (:halves(low, high), :halves(other_low, other_high)) if wide.level == narrow.level => {
      // Only this case goes down both sides. Strided routines meet the same pair many times.
      if @unions.get((a, b)) is some(known) { return known }
      union = @rejoin(proof_only(wide), @union(low, other_low), @union(high, other_high))
      @unions[(a, b)] = union
      union
    }
    (:halves(low, high), _) => if narrow.start < wide.start + (1 << (wide.level - 1)) {
      @rejoin(proof_only(wide), @union(low, b), high)
    } else {
      @rejoin(proof_only(wide), low, @union(high, b))
    }
    (:count(_), :halves(_, _)) => panic("a single symbol is never the wider bag")
  }
}

// Compares one pair by counting its symbols, which is much quicker than building its tries.
pub fn are_equal(terms: Terms, a: Id, b: Id, is_idempotent: Bool) -> Bool {
  claim result == equal(laws_of(is_idempotent), terms.expression_of(a), terms.expression_of(b))

  spec (u, v) = (word_of(terms, a), word_of(terms, b))
  proof spellings.decide_equality(
    laws_of(is_idempotent),
    terms.expression_of(a),
    terms.expression_of(b),
  )
  proof spellings.order_is_free(laws_of(is_idempotent), u, v)
  distinct = first_seen(terms, a, :front).sorted()
  others = first_seen(terms, b, :front).sorted()
  proof are_the_symbols(terms.expression_of(a), distinct)
  proof are_the_symbols(terms.expression_of(b), others)
  proof if spellings.have_same_symbols(u, v) {
    same_members_sorted(distinct, others, (x, y) => x < y)
  }

  prove (distinct == others) == spellings.have_same_symbols(u, v)
  if distinct != others { return false }
  if is_idempotent { return true }

  var counter = IdentityCounter {}
  identities = algebra.evaluate(edit counter, terms, [a, b])
  proof identities[0].equals_by_value(identities[1])
  if identities[0] != identities[1] { return false }

  // Neither term has an input past that of its largest symbol, so the counts can stop there.
  input_count = symbols.input_count_up_to(distinct[distinct.size - 1])
  counts = leaves.appearances(terms, a, input_count)
  other_counts = leaves.appearances(terms, b, input_count)
  proof counts_decide(terms, a, b, counts, other_counts)
  counts == other_counts
}

type IdentityCounter {}

IdentityCounter is Algebra {
  spec fn describes(self, count: Nat, expression: Expression) -> Bool {
    count.value() == spelling(expression).count_of(symbols.identity)
  }

  fn leaf(edit self, symbol: Symbol) -> Nat {
    Nat.from_u64(if symbol == symbols.identity { 1 } else { 0 })
  }

  fn combine(edit self, left: Nat, right: Nat) -> Nat { left.add(right) }
}
