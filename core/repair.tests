import ./equality/model

fn parts_of(terms: Terms, id: Id) -> Set<Id> {
  :combined(left, right) = terms.items[id] else return Set.of([id])
  Set.of([id]).union(parts_of(terms, left)).union(parts_of(terms, right))
}

// A slow, plain version, which tries to repair a result. It multiplies it on either side by parts
// of the goal, in up to three further steps. That's enough for a goal of up to four symbols.
fn can_be_repaired(terms: Terms, id: Id, goal: Id, declared: Laws) -> Bool {
  var store = copy terms, latest: List<Id> = [id]
  var seen = Set.of([model.normal_form(terms, id, declared)])
  wanted = model.normal_form(terms, goal, declared)
  for _ in 0..3 {
    for made in replace(edit latest, []) {
      for other in parts_of(terms, goal) {
        for product in [store.add(:combined(made, other)), store.add(:combined(other, made))] {
          if seen.add(model.normal_form(store, product, declared)) { latest.push(product) }
          if seen.has(wanted) { return true }
        }
      }
    }
  }

  false
}

fn order_of(terms: Terms, goal: Id, declared: Laws) -> Set<Symbol> {
  firsts = first_seen(terms, goal, :front)
  Set.of(firsts.filter(symbol => symbol != symbols.identity or not declared.identity))
}

// Makes a goal from some of the terms so far, each once, in any order and grouping.
fn add_goal(edit terms: Terms, chosen: [u8], joins: [u8], most: Size) -> Id {
  var operands = List<Id>()
  for pick in chosen {
    if operands.size < most { operands.push_unique(Int(pick) % terms.items.size) }
  }

  if operands.is_empty() { return 0 }
  while operands.size > 1 {
    at = Int(joins.get(operands.size - 2) else 0) % (operands.size - 1)
    right = operands.remove(at + 1)
    operands[at] = terms.add(:combined(operands[at], right))
  }

  operands[0]
}

// Expects the earliest part of each term that's beyond repair to be found.
fn expect_first(terms: Terms, goal: Id, declared: Laws, is_beyond: [Bool]) {
  order = order_of(terms, goal, declared)
  for root in model.all_ids(terms) {
    steps = parts_of(terms, root).keys().filter(id => terms.items[id] is :combined(_, _)).sorted()
    expect first_beyond(terms, root, terms, goal, order, declared)
      == steps.first_where(id => is_beyond[id])
  }
}

test "a step is beyond repair exactly when no further steps repair it" (
  chosen: List<u8>,
  joins: List<u8>,
  picks: List<(u8, u8)>,
  declared: Laws,
) {
  var terms = model.picked_terms(3, [])
  goal = add_goal(edit terms, chosen, joins, most: 4)
  for (a, b) in picks.first_items(6) {
    _ = terms.add(:combined(Int(a) % terms.items.size, Int(b) % terms.items.size))
  }

  is_beyond = model.all_ids(terms).map(id => not can_be_repaired(terms, id, goal, declared))
  expect_first(terms, goal, declared, is_beyond)
}

test "so it is for every small term, under all 16 sets of laws" {
  declared = each(laws.all_sets())
  var terms = model.all_terms(2, 3)
  goal = each(0, 2, terms.add(:combined(1, 0)), terms.add(:combined(terms.add(:combined(0, 2)), 1)))
  is_beyond = model.all_ids(terms).map(id => not can_be_repaired(terms, id, goal, declared))
  expect_first(terms, goal, declared, is_beyond)
}

// Only steps that can be repaired are built on, so that they grow large and share their parts.
test "a repeated symbol is found among steps that share their parts" (
  chosen: List<u8>,
  picks: List<(u8, u8)>,
  has_identity: Bool,
) {
  declared = Laws { associative: true, commutative: true, identity: has_identity }
  var terms = model.picked_terms(24, [])
  var sound = model.all_ids(terms), is_beyond = List<Bool>()
  goal = add_goal(edit terms, chosen + List.filled_by(24, at => u8(at)), [], most: 24)
  for (a, b) in picks.first_items(80) {
    left = sound[sound.size - 1 - Int(a) % 4]
    step = terms.add(:combined(left, sound[Int(b) % sound.size]))
    if is_within_goal(terms, step, goal, declared) { sound.push(step) }
  }

  for _ in 0..4 {
    _ = terms.add(:combined(terms.items.size - 1, terms.items.size - 5))
  }

  for id in model.all_ids(terms) {
    is_beyond.push(not is_within_goal(terms, id, goal, declared))
  }

  expect_first(terms, goal, declared, is_beyond)
}

fn is_within_goal(terms: Terms, id: Id, goal: Id, declared: Laws) -> Bool {
  (word, wanted) = (model.written_out(terms, id), model.written_out(terms, goal))
  word.all(
    letter => (letter == "e" and declared.identity)
      or word.count(each => each == letter) <= wanted.count(each => each == letter)
  )
}
