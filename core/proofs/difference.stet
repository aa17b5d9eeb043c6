part of difference

proof fn spells_its_inputs(terms: Terms, id: Id) {
  decreases id

  claim as_inputs(word_of(terms, id)) == inputs_in(terms.expression_of(id))

  if terms.items.get(id) is some(:combined(left, right)) {
    spells_its_inputs(terms, left)
    spells_its_inputs(terms, right)
  }
}

proof fn are_noted_alike(word: [Int]) {
  decreases word.size

  claim as_inputs(noted([], word)) == noted([], as_inputs(word))

  if word.last() is some(last) {
    rest = word[..word.size - 1]
    are_noted_alike(rest)
    takes_one_more(noted([], rest), last)
  }
}

proof fn takes_one_more(word: [Int], last: Int) {
  claim as_inputs(word + [last])
    == if last == symbols.identity { as_inputs(word) } else { as_inputs(word) + [last - 1] }
  claim last == symbols.identity or as_inputs(word).has(last - 1) == word.has(last)
}

proof fn are_kept(word: [symbols.Symbol]) {
  claim word.filter_map(symbols.input_of) == as_inputs(word)
}

proof fn are_placed(found: [Int], intended: [Int], wanted: Set<Int>) {
  require every input in found { wanted.position(input) == intended.find(input) }
  decreases found.size

  spec places = found.filter_map(input => wanted.position(input))
  spec shared = found.filter(input => intended.has(input))
  claim places.size == shared.size
    and every at, input in shared { intended.get(places[at]) == input }

  if found.last() is some(last) { are_placed(found[..found.size - 1], intended, wanted) }
}

// The list has the neighbors, among the first `count` shared inputs, whose intended places fall.
spec fn are_the_falls(reordered: [Reordering], shared: [Int], places: [Int], count: Int) -> Bool {
  count <= shared.size == places.size
    and (every swap in reordered {
      any at in 1..count {
        places[at - 1] > places[at] and swap.early == shared[at - 1] and swap.late == shared[at]
      }
    })
    and every at in 1..count {
      if places[at - 1] > places[at] {
        any swap in reordered { swap.early == shared[at - 1] and swap.late == shared[at] }
      }
    }
}

proof fn falls_are_swaps(reordered: [Reordering], found: [Int], intended: [Int], places: [Int]) {
  spec shared = found.filter(input => intended.has(input))

  require found.all_distinct(input => input), intended.all_distinct(input => input)
  require are_the_falls(reordered, shared, places, shared.size)
  require every at, input in shared { intended.get(places[at]) == input }

  claim are_the_reorderings(reordered, found, intended)

  keeps_its_order(found, intended)

  prove every early in found {
    every late in found {
      if are_swapped(found, intended, early, late) {
        not reordered.is_empty()
          and if are_neighbors(found, intended, early, late) {
            any swap in reordered { swap.early == early and swap.late == late }
          }
      }
    }
  } by {
    if shared.find(early) is some(i) and shared.find(late) is some(j) {
      falls_somewhere(places, i, j)
      prove if i + 1 < j { not are_neighbors(found, intended, early, late) } by {
        prove intended.has(shared[i + 1])
          and comes_first(found, early, shared[i + 1])
          and comes_first(found, shared[i + 1], late)
      }
    }
  }
}

proof fn falls_somewhere(places: [Int], first: Int, last: Int) {
  require 0 <= first < last < places.size, places[first] > places[last]
  decreases last

  claim any at in 1..places.size { places[at - 1] > places[at] }

  if places[last - 1] <= places[last] { falls_somewhere(places, first, last - 1) }
}

proof fn keeps_its_order(found: [Int], intended: [Int]) {
  require found.all_distinct(input => input)
  decreases found.size

  spec shared = found.filter(input => intended.has(input))
  claim every i, a in shared {
    every j, b in shared { comes_first(found, a, b) == (i < j) }
  }

  if found.last() is some(last) {
    rest = found[..found.size - 1]
    keeps_its_order(rest, intended)
    prove every i, a in shared {
      every j, b in shared { comes_first(found, a, b) == (i < j) }
    } by {
      comes_last(rest, last, a, b)
    }
  }
}

proof fn comes_last(inputs: [Int], last: Int, a: Int, b: Int) {
  claim comes_first(inputs + [last], a, b)
    == (comes_first(inputs, a, b) or (b == last and inputs.has(a) and not inputs.has(b)))
}

proof fn notes_in_order(inputs: [Int], a: Int, b: Int) {
  decreases inputs.size

  claim comes_first(noted([], inputs), a, b) == comes_first(inputs, a, b)

  if inputs.last() is some(last) {
    rest = inputs[..inputs.size - 1]
    notes_in_order(rest, a, b)
    sides.notes_all([], rest)
    comes_last(noted([], rest), last, a, b)
  }
}

proof fn repeats_are_passed_over(reordered: [Reordering], found: [Int], intended: [Int]) {
  spec (firsts, wanted) = (noted([], found), noted([], intended))

  require are_the_reorderings(reordered, firsts, wanted)

  claim are_the_reorderings(reordered, found, intended)

  sides.notes_all([], found)
  sides.notes_all([], intended)
  prove every swap in reordered {
    are_swapped(found, intended, swap.early, swap.late)
      and are_neighbors(found, intended, swap.early, swap.late)
  }

  prove every early in found {
    every late in found {
      firsts.has(early)
        and firsts.has(late)
        and are_swapped(found, intended, early, late) == are_swapped(firsts, wanted, early, late)
        and are_neighbors(found, intended, early, late)
          == are_neighbors(firsts, wanted, early, late)
    }
  } by {
    are_judged_alike(found, intended, early, late)
  }
}

proof fn are_judged_alike(found: [Int], intended: [Int], early: Int, late: Int) {
  spec (firsts, wanted) = (noted([], found), noted([], intended))
  claim are_swapped(found, intended, early, late) == are_swapped(firsts, wanted, early, late)
  claim are_neighbors(found, intended, early, late) == are_neighbors(firsts, wanted, early, late)

  notes_in_order(found, early, late)
}
