// Which inputs a term is made of: how many times each, and in what order.
import big { Nat }
import ./expressions { inputs_in }
import ./terms { Id, Terms }

// The inputs in a term, from left to right, as if it were written out in full.
pub spec fn inputs_of(terms: Terms, id: Int) -> [Int] {
  decreases id

  match terms.items.get(id) {
    some(:combined(left, right)) => inputs_of(terms, left) + inputs_of(terms, right)
    some(:input(input)) => [input]
    some(:identity) | none => []
  }
}

pub proof fn are_the_expressions(terms: Terms, id: Id) {
  claim inputs_of(terms, id) == inputs_in(terms.expression_of(id))
}

pub spec fn times_in(terms: Terms, id: Int, input: Int) -> Int {
  inputs_of(terms, id).count(each => each == input)
}

// Counts each input's appearances in a term. A term's weight is how many times it appears in the
// root, and it hands that on to its operands, so no term is visited twice.
pub fn appearances(terms: Terms, root: Id, input_count: Size) -> List<Nat> {
  require root < terms.items.size

  claim result.size == input_count
  claim every input, count in result { count.value() == times_in(terms, root, input) }

  var counts = List.filled(input_count, Nat.zero()), weights = List.filled(root + 1, Nat.zero())
  add_weight(terms, edit weights, root, Nat.from_u64(1))
  while weights.pop() is some(weight) {
    invariant weights.size <= terms.items.size and counts.size == input_count
    invariant every input, count in counts {
      count.value() + weighed(terms, weights, input) == times_in(terms, root, input)
    }

    if weight.is_zero() { continue }
    id = weights.size
    spec held = weight.value()
    prove every input, count in counts {
      count.value() + weighed(terms, weights, input) + held * times_in(terms, id, input)
        == times_in(terms, root, input)
    }

    match terms.items[id] {
      :combined(left, right) => {
        prove every input: Int {
          held * times_in(terms, id, input)
            == held * times_in(terms, left, input) + held * times_in(terms, right, input)
        } by {
          prove times_in(terms, id, input)
            == times_in(terms, left, input) + times_in(terms, right, input)
        }

        add_weight(terms, edit weights, left, weight)
        add_weight(terms, edit weights, right, weight)
      }
      :input(input) => counts[input] = counts[input].add(weight)
      :identity => {}
    }
  }

  counts
}

fn add_weight(terms: Terms, edit weights: List<Nat>, id: Id, weight: Nat) {
  require id < weights.size

  claim weights.size == old weights.size
  claim every input: Int {
    weighed(terms, weights, input)
      == weighed(terms, old weights, input) + weight.value() * times_in(terms, id, input)
  }

  weights[id] = weights[id].add(weight)
  prove every input: Int {
    weighed(terms, weights, input)
      == weighed(terms, old weights, input) + weight.value() * times_in(terms, id, input)
  } by {
    one_weight_changes(terms, old weights, weights, id, input)
  }
}

// An input's appearances in all of the weighted terms together.
spec fn weighed(terms: Terms, weights: [Nat], input: Int) -> Int {
  claim if weights.all(weight => weight.value() == 0) { result == 0 }

  last = weights.last() else return 0
  id = weights.size - 1
  weighed(terms, weights[..id], input) + last.value() * times_in(terms, id, input)
}

proof fn one_weight_changes(terms: Terms, before: [Nat], after: [Nat], id: Int, input: Int) {
  require 0 <= id < before.size and after.size == before.size
  require every other in 0..before.size { other == id or after[other] == before[other] }

  claim weighed(terms, after, input)
    == weighed(terms, before, input)
      + (after[id].value() - before[id].value()) * times_in(terms, id, input)

  last = before.size - 1
  if id < last {
    one_weight_changes(terms, before[..last], after[..last], id, input)
  }
}

// Says of each term whether it's made of identities alone.
pub fn blanks(terms: Terms) -> List<Bool> {
  claim marks_blanks(terms, result)

  var is_blank = List<Bool>()
  for term in terms.items {
    is_blank.push(match term {
      :combined(left, right) => is_blank[left] and is_blank[right]
      :input(_) => false
      :identity => true
    })
  }

  is_blank
}

pub spec fn marks_blanks(terms: Terms, is_blank: [Bool]) -> Bool {
  is_blank.size == terms.items.size
    and every id, blank in is_blank { blank == inputs_of(terms, id).is_empty() }
}

// Lists a term's first `limit` inputs. It skips blank terms, which could take forever to walk.
pub fn in_order(terms: Terms, is_blank: [Bool], root: Id, limit: Size) -> List<Int> {
  proved require marks_blanks(terms, is_blank)

  spec all = inputs_of(terms, root)
  claim result == all[..min(limit, all.size)]

  var found = List<Int>(), pending: List<Id> = [root]
  while found.size < limit and pending.pop() is some(id) {
    invariant found.size <= limit and found + inputs_of_stack(terms, pending) == all

    if is_blank[id] { continue }
    match terms.items[id] {
      :combined(left, right) => {
        pending.push(right)
        pending.push(left)
      }
      :input(input) => found.push(input)
      :identity => {}
    }
  }

  found
}

spec fn inputs_of_stack(terms: Terms, stack: [Id]) -> [Int] {
  top = stack.last() else return []
  inputs_of(terms, top) + inputs_of_stack(terms, stack[..stack.size - 1])
}
