// Finds the earliest step that's beyond repair, which is one whose result is part of no expression
// that equals the intended output. What can be repaired depends on the laws:
//
// - Without associativity, a part of the intended output, once both are simplified.
// - With it alone, a stretch of the intended output's symbols.
// - With commutativity too, any of those symbols, once each.
// - With associativity and idempotence, any of those symbols, since a * b * a = a if a has all of
//   b's.
part proofs/repair

import ./equality/algebra
import ./equality/proofs/repairs { fits }
import ./equality/proofs/spellings { have_same_symbols }
import ./equality/rewriting { is_repairable }
import ./equality/sides { first_seen }
import ./equality/trees { Trees }
import ./expressions { Expression }
import ./laws { Laws }
import ./places { Places }
import ./reader { word_under }
import ./symbols { Symbol, listed }
import ./terms { Id, Terms }

// Whether a term is one of the combinations that `root` is made of, and is beyond repair.
pub spec fn is_beyond(terms: Terms, id: Int, root: Id, goal: Expression, laws: Laws) -> Bool {
  is_step_of(terms, id, root) and not is_repairable(laws, terms.expression_of(id), goal)
}

spec fn is_step_of(terms: Terms, id: Int, root: Id) -> Bool {
  terms.items.get(id) is some(:combined(_, _)) and terms.is_part_of(id, root)
}

// Searches the combinations that `root` is made of. `goal` is the intended output, and `order` has
// its symbols, none of which it repeats. Under the identity law, the identity isn't one of them.
pub fn first_beyond(
  found: Terms,
  root: Id,
  intended: Terms,
  goal: Id,
  order: Set<Symbol>,
  laws: Laws,
) -> Id? {
  spec wanted = intended.expression_of(goal)
  proved require listed(order) == word_under(intended, goal, laws)

  claim if result is some(id) { is_beyond(found, id, root, wanted, laws) }
  claim every id in 0..(result else found.items.size) {
    not is_beyond(found, id, root, wanted, laws)
  }

  steps = steps_of(found, root)
  if not laws.associative { return first_stray_tree(found, steps, intended, goal, laws) }

  prove every step in steps {
    is_repairable(laws, found.expression_of(step), wanted)
      == fits(laws, word_under(found, step, laws), listed(order))
  } by {
    repairs.are_those_that_fit(laws, found.expression_of(step), wanted)
  }

  if laws.commutative and not laws.idempotent {
    return first_stray_word(found, steps, as_met(found, root, order), laws)
  }

  first_stray_word(found, steps, order, laws)
}

// The combinations that a term is made of, earliest first. They include the term itself.
fn steps_of(terms: Terms, root: Id) -> List<Id> {
  claim are_rising(result) and every id in result { is_step_of(terms, id, root) }
  claim every id in 0..terms.items.size {
    if is_step_of(terms, id, root) { result.has(id) }
  }

  proof parts_come_first(terms, root)
  is_reached = terms.reached_from([root])
  var steps = List<Id>()
  for id in 0..root + 1 {
    if is_reached[id] and terms.items[id] is :combined(_, _) { steps.push(id) }
  }

  steps
}

fn first_stray_tree(found: Terms, steps: [Id], intended: Terms, goal: Id, laws: Laws) -> Id? {
  proved require are_rising(steps) and not laws.associative

  spec wanted = intended.expression_of(goal)
  claim is_first_not(result, steps, step => is_repairable(laws, found.expression_of(step), wanted))

  var trees = Trees(laws)
  simplified_goal = algebra.evaluate(edit trees, intended, [goal])
  results = algebra.evaluate(edit trees, found, steps)
  is_in_goal = trees.terms.reached_from(simplified_goal)
  prove every at, id in results {
    is_repairable(laws, found.expression_of(steps[at]), wanted)
      == (is_in_goal[id] or (laws.identity and trees.terms.items[id] is :identity))
  } by {
    trees_decide(trees, id, simplified_goal[0], found.expression_of(steps[at]), wanted)
  }

  for at, id in results {
    can_be_dropped = laws.identity and trees.terms.items[id] is :identity
    if not is_in_goal[id] and not can_be_dropped { return steps[at] }
  }

  none
}

// Under commutativity any order of the symbols will do. In this one, a step that shares nothing
// with another has an unbroken run of places, however the routine picks its inputs.
fn as_met(found: Terms, root: Id, wanted: Set<Symbol>) -> Set<Symbol> {
  claim have_same_symbols(listed(result), listed(wanted))

  var order = Set.of(first_seen(found, root, :front).filter(symbol => wanted.has(symbol)))
  order.add_all(wanted)
  order
}

// Works out which places in `order` each step has, until one can't be given any.
fn first_stray_word(terms: Terms, steps: [Id], order: Set<Symbol>, laws: Laws) -> Id? {
  proved require are_rising(steps)

  claim is_first_not(
    result,
    steps,
    step => fits(laws, word_under(terms, step, laws), listed(order)),
  )

  // A broken set takes memory, so a step's is only kept until its last use.
  var last_uses = List<Id>.filled(steps.last() else 0, 0)
  for step in steps {
    (left, right) = terms.operands(step)
    last_uses[left] = step
    last_uses[right] = step
  }

  var kept = Map<Id, Places>()
  for step in steps {
    invariant are_kept(kept, terms, listed(order), laws)

    (left, right) = terms.operands(step)
    spec (u, v) = (word_under(terms, left, laws), word_under(terms, right, laws))
    prove word_under(terms, step, laws) == u + v
    proof repairs.halves_fit(laws, u, v, listed(order))
    a = places_of(terms, left, kept, order, laws) else return step
    b = places_of(terms, right, kept, order, laws) else return step
    both = joined(a, b, order, laws, proof_only(u), proof_only(v)) else return step
    if last_uses[left] == step { _ = kept.swap_remove(left) }
    if last_uses[right] == step { _ = kept.swap_remove(right) }
    kept[step] = both
  }

  none
}

// Returns none for a symbol that the intended output doesn't have.
fn places_of(
  terms: Terms,
  id: Id,
  kept: Map<Id, Places>,
  order: Set<Symbol>,
  laws: Laws,
) -> Places? {
  proved require are_kept(kept, terms, listed(order), laws)

  claim stands_for(result, word_under(terms, id, laws), listed(order), laws)

  proof has_its_places(order)
  match terms.items[id] {
    :identity if laws.identity => places.empty()
    :identity => places.single(try order.position(symbols.identity))
    :input(input) => places.single(try order.position(symbols.symbol_of(input)))
    :combined(_, _) => kept.get(id) else panic("a step's places are kept until its last use")
  }
}

fn joined(
  left: Places,
  right: Places,
  order: Set<Symbol>,
  laws: Laws,
  u: ProofOnly<List<Int>>,
  v: ProofOnly<List<Int>>,
) -> Places? {
  proved require stands_for(left, u, listed(order), laws)
    and stands_for(right, v, listed(order), laws)

  claim stands_for(result, u + v, listed(order), laws)

  // Any of the intended symbols will do, so there's no need to know which.
  if laws.idempotent { return places.empty() }
  if laws.commutative { return places.disjoint_union(left, right, 0, order.size) }
  places.in_turn(left, right)
}
