// Numbers terms by the symbols that they have, in any order. Under the idempotent law, all that
// matters is whether a symbol appears, and otherwise how many times it does.
//
// A term's symbols are kept in a binary trie on their bits. Its shape depends only on its contents,
// and equal tries are stored once, so two are equal exactly when their ids are. A scan's outputs
// share nearly all of their tries, and so take log n space each.
part proofs/tries

import big { Nat }
import ../expressions { Expression }
import ../symbols { Symbol, spelling, word_of }
import ../terms { Id, Terms }
import ./algebra { Algebra }
import ./pool { Pool }
import ./proofs/spellings
import ./sides { different_inputs }

type TrieId = Size

// It has symbols from start up to start + 2^level, and some in each half of that range.
data Trie { start: Symbol, level: Size, node: Node }
type Node = count(Nat) | halves(TrieId, TrieId)

type Tries {
  is_idempotent: Bool,
  room: Size,
  pool: Pool<Trie> = Pool(),
  unions: Map<(TrieId, TrieId), TrieId> = Map(),
}
  claim are_tries(@pool.items(), @is_idempotent)
  claim every pair, union in @unions {
    is_union(@pool.items(), @is_idempotent, pair.0, pair.1, union)
  }

// Whether two words have the same symbols, and without the idempotent law, as many of each.
pub spec fn agree(is_idempotent: Bool, u: [Int], v: [Int]) -> Bool {
  if is_idempotent { spellings.have_same_symbols(u, v) } else { is_permutation(u, v) }
}

// Whether two roots have the same number exactly when their words agree.
pub spec fn are_classes(terms: Terms, roots: [Id], is_idempotent: Bool, numbers: [Size]) -> Bool {
  numbers.size == roots.size and every i, a in roots {
    every j, b in roots {
      (numbers[i] == numbers[j]) == agree(is_idempotent, word_of(terms, a), word_of(terms, b))
    }
  }
}

// Tries that share well take about log n entries for each term.
const max_entries_per_term = 64

// Returns a number for each root, which is the same exactly for those that agree. It returns none
// if the tries share so little that they'd take quadratic space, as in a scan of a scan.
pub fn classes(terms: Terms, roots: [Id], is_idempotent: Bool) -> List<Size>? {
  claim if result is some(numbers) { are_classes(terms, roots, is_idempotent, numbers) }

  (_, found) = try filled(terms, roots, is_idempotent)
  found
}

fn filled(terms: Terms, roots: [Id], is_idempotent: Bool) -> (Tries, List<TrieId>)? {
  claim if result is some((tries, found)) {
    are_classes(terms, roots, is_idempotent, found)
      and tries.is_idempotent == is_idempotent
      and every at, root in roots {
        holds(tries.pool.items(), is_idempotent, found[at], word_of(terms, root))
      }
  }

  var tries = Tries { is_idempotent, room: max_entries_per_term * terms.items.size }
  found = algebra.evaluate(edit tries, terms, roots)
  if tries.is_full() { return none }
  proof tell_apart(tries, terms, roots, found)
  (tries, found)
}

// The symbols that a term has. Terms have the same class exactly when they have the same ones.
pub data SymbolSet {
  class: Size,
  input_count: Size,  // How many different inputs are among them.
}

// Like `classes` under the idempotent law, but also counts each root's different inputs.
pub fn symbol_sets(terms: Terms, roots: [Id]) -> List<SymbolSet>? {
  claim if result is some(sets) {
    are_classes(terms, roots, true, sets.map(set => set.class)) and every at, root in roots {
      sets[at].input_count <= different_inputs(word_of(terms, root))
    }
  }

  (tries, ids) = try filled(terms, roots, is_idempotent: true)
  counts = tries.distinct_input_counts()
  prove every at, root in roots { counts[ids[at]] <= different_inputs(word_of(terms, root)) } by {
    lists_its_inputs(tries.pool.items(), ids[at])
    sides.has_at_least(input_symbols(tries.pool.items(), ids[at]), word_of(terms, root))
  }

  ids.map(id => SymbolSet { class: id, input_count: counts[id] })
}

// How many different inputs each trie has.
fn Tries.distinct_input_counts(self) -> List<Size> {
  spec tries = @pool.items()
  claim result.size == tries.size
    and every id, count in result { count == input_symbols(tries, id).size }

  var counts = List<Size>()
  for id in 0..@pool.size() {
    invariant counts.size == id
      and every done, count in counts { count == input_symbols(tries, done).size }

    trie = @pool.at(id)
    counts.push(match trie.node {
      :count(_) => if trie.start == symbols.identity { 0 } else { 1 }
      :halves(low, high) => counts[low] + counts[high]
    })
  }

  counts
}

fn Tries.is_full(self) -> Bool { @pool.size() + @unions.size > @room }

Tries is Algebra {
  spec fn describes(self, id: TrieId, expression: Expression) -> Bool {
    @pool.items().size + @unions.size > @room
      or holds(@pool.items(), @is_idempotent, id, spelling(expression))
  }

  fn leaf(edit self, symbol: Symbol) -> TrieId { @single(symbol, Nat.from_u64(1)) }

  // Once it's full, its answers are thrown away.
  fn combine(edit self, left: TrieId, right: TrieId) -> TrieId {
    if @is_full() { left } else { @union(left, right) }
  }
}

fn Tries.single(edit self, symbol: Symbol, take count: Nat) -> TrieId {
  proved require count.value() >= 1 and (count.value() == 1 or not @is_idempotent)

  claim @follows(old self)
  claim @pool.items().get(result) == Trie { start: symbol, level: 0, node: :count(old count) }

  @id_of(Trie { start: symbol, level: 0, node: :count(count) })
}

fn Tries.id_of(edit self, trie: Trie) -> TrieId {
  proved require is_trie(@pool.items(), @is_idempotent, trie)

  claim @follows(old self) and @pool.items().get(result) == trie

  spec before = @pool.items()
  id = @pool.id_of(trie)
  proof stay_as_they_were(before, @pool.items(), @is_idempotent)
  id
}

fn Tries.branch(edit self, low: TrieId, high: TrieId) -> TrieId {
  proved require are_apart(@pool.items(), low, high)

  claim @follows(old self) and is_union(@pool.items(), @is_idempotent, low, high, result)

  start = @pool.at(low).start
  level = 64 - u64(start ^ @pool.at(high).start).leading_zeros()
  trie = Trie { start: (start >> level) << level, level, node: :halves(low, high) }
  proof branches(@pool.items()[low], @pool.items()[high], trie)
  @id_of(trie)
}

// Branches to what has taken the place of a trie's two halves.
fn Tries.rejoin(edit self, whole: ProofOnly<Trie>, low: TrieId, high: TrieId) -> TrieId {
  proved require low < @pool.items().size and high < @pool.items().size
  proved require has_halves(whole, @pool.items()[low], @pool.items()[high])

  claim @follows(old self) and is_union(@pool.items(), @is_idempotent, low, high, result)
  claim is_inside(@pool.items()[result], whole)

  proof halves_are_inside(whole, @pool.items()[low], @pool.items()[high])
  @branch(low, high)
}

// allow(may-not-terminate): apart from swapping its operands, each call goes down a level.
fn Tries.union(edit self, a: TrieId, b: TrieId) -> TrieId {
  claim @follows(old self)
  claim if a < (old self).pool.items().size and b < (old self).pool.items().size {
    is_union(@pool.items(), @is_idempotent, a, b, result)
  }

  if a == b and @is_idempotent { return a }
  (wide, narrow) = (@pool.at(a), @pool.at(b))
  if wide.level < narrow.level { return @union(b, a) }
  if (wide.start >> wide.level) != (narrow.start >> wide.level) {
    return if wide.start < narrow.start { @branch(a, b) } else { @branch(b, a) }
  }

  proof is_in_one_half(wide, narrow)
  prove is_trie(@pool.items()[..a], @is_idempotent, wide)
    and is_trie(@pool.items()[..b], @is_idempotent, narrow)
  proof if wide.node is :count(first) and narrow.node is :count(second) {
    first.equals_by_value(second)
  }

  match (wide.node, narrow.node) {
    (:count(first), :count(second)) => @single(wide.start, first.add(second))
    (:halves(low, high), :halves(other_low, other_high)) if wide.level == narrow.level => {
      // Only this case goes down both sides. Strided routines meet the same pair many times.
      if @unions.get((a, b)) is some(known) { return known }
      union = @rejoin(proof_only(wide), @union(low, other_low), @union(high, other_high))
      @unions[(a, b)] = union
      union
    }
    (:halves(low, high), _) => if narrow.start < wide.start + (1 << (wide.level - 1)) {
      @rejoin(proof_only(wide), @union(low, b), high)
    } else {
      @rejoin(proof_only(wide), low, @union(high, b))
    }
    (:count(_), :halves(_, _)) => panic("a single symbol is never the wider trie")
  }
}
