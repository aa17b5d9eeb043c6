// Finds the earliest step that's beyond repair, which is one whose result is part of no expression
// that equals the intended output. What can be repaired depends on the laws:
//
// - Without associativity, a part of the intended output, once both are simplified.
// - With it alone, a stretch of the intended output's symbols.
// - With commutativity too, any of those symbols, once each.
// - With associativity and idempotence, any of those symbols, since a * b * a = a if a has all of
//   b's.
import ./equality/algebra { Symbol }
import ./equality/trees { Trees }
import ./laws { Laws }
import ./places { Places }
import ./terms { Id, Terms }

// Searches the combinations that `root` is made of. `goal` is the intended output, and `order` has
// its symbols, none of which it repeats. Under the identity law, the identity isn't one of them.
pub fn first_beyond(
  found: Terms,
  root: Id,
  intended: Terms,
  goal: Id,
  order: Set<Symbol>,
  laws: Laws,
) -> Id? {
  steps = steps_of(found, root)
  if not laws.associative { return first_stray_tree(found, steps, intended, goal, laws) }
  if laws.commutative and not laws.idempotent {
    return first_stray_word(found, steps, as_met(found, root, order), laws)
  }

  first_stray_word(found, steps, order, laws)
}

// The combinations that a term is made of, earliest first. They include the term itself.
fn steps_of(terms: Terms, root: Id) -> List<Id> {
  is_reached = terms.reached_from([root])
  var steps = List<Id>()
  for id in 0..root + 1 {
    if is_reached[id] and terms.items[id] is :combined(_, _) { steps.push(id) }
  }

  steps
}

fn first_stray_tree(found: Terms, steps: [Id], intended: Terms, goal: Id, laws: Laws) -> Id? {
  var trees = Trees(laws)
  simplified_goal = algebra.evaluate(edit trees, intended, [goal])
  results = algebra.evaluate(edit trees, found, steps)
  is_in_goal = trees.terms.reached_from(simplified_goal)
  for at, id in results {
    can_be_dropped = laws.identity and trees.terms.items[id] is :identity
    if not is_in_goal[id] and not can_be_dropped { return steps[at] }
  }

  none
}

// Under commutativity any order of the symbols will do. In this one, a step that shares nothing
// with another has an unbroken run of places, however the routine picks its inputs.
fn as_met(found: Terms, root: Id, symbols: Set<Symbol>) -> Set<Symbol> {
  var order = Set.of(algebra.first_seen(found, root, :front).filter(symbol => symbols.has(symbol)))
  order.add_all(symbols)
  order
}

// Works out which places in `order` each step has, until one can't be given any.
fn first_stray_word(terms: Terms, steps: [Id], order: Set<Symbol>, laws: Laws) -> Id? {
  // A broken set takes memory, so a step's is only kept until its last use.
  var last_uses = List<Id>.filled(steps.last() else 0, 0)
  for step in steps {
    (left, right) = terms.operands(step)
    last_uses[left] = step
    last_uses[right] = step
  }

  var kept = Map<Id, Places>()
  for step in steps {
    (left, right) = terms.operands(step)
    a = places_of(terms, left, kept, order, laws) else return step
    b = places_of(terms, right, kept, order, laws) else return step
    both = joined(a, b, order.size, laws) else return step
    if last_uses[left] == step { _ = kept.swap_remove(left) }
    if last_uses[right] == step { _ = kept.swap_remove(right) }
    kept[step] = both
  }

  none
}

// Returns none for a symbol that the intended output doesn't have.
fn places_of(
  terms: Terms,
  id: Id,
  kept: Map<Id, Places>,
  order: Set<Symbol>,
  laws: Laws,
) -> Places? {
  match terms.items[id] {
    :identity if laws.identity => places.empty()
    :identity => places.single(try order.position(algebra.identity))
    :input(input) => places.single(try order.position(input + 1))
    :combined(_, _) => kept.get(id) else panic("a step's places are kept until its last use")
  }
}

fn joined(left: Places, right: Places, place_count: Size, laws: Laws) -> Places? {
  // Any of the intended symbols will do, so there's no need to know which.
  if laws.idempotent { return places.empty() }
  if laws.commutative { return places.disjoint_union(left, right, 0, place_count) }
  places.in_turn(left, right)
}
