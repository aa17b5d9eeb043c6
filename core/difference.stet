// How one output differs from the intended one, whether or not the declared laws excuse it.
part proofs/difference

import big { Nat }
import ./equality/outputs
import ./equality/proofs/identities
import ./equality/rewriting { are_required }
import ./equality/sides { first_seen, noted }
import ./expressions { inputs_in }
import ./laws { Laws }
import ./recording { Recording }
import ./symbols { as_inputs, word_of }
import ./terms { Id, Terms }

// An input that doesn't appear as many times as it should.
pub data Miscount { input: Int, found: Nat, intended: Nat }

// `early` comes just before `late`, but should come after it.
pub data Reordering { early: Int, late: Int }

pub data Difference {
  missing: List<Miscount>,     // These appear too few times, or not at all.
  repeated: List<Miscount>,    // These belong in the output, but appear too many times.
  unexpected: List<Miscount>,  // These don't belong in it.

  // This goes by first appearances, and passes over inputs that only one of the outputs has.
  reordered: List<Reordering>,

  // The lists above are empty and yet the order differs, as with x0 x1 x1 x0 for x0 x1 x0 x1.
  has_moved_repeats: Bool,

  // The smallest sets of laws that would make this output right. See Outcome.required_laws.
  required_laws: List<Laws>,
}

// Whether this is how an output differs from the intended one.
pub spec fn Difference.explains(self, found: Recording, intended: Recording, output: Size) -> Bool {
  (has, wants, size) = (found.inputs_of(output), intended.inputs_of(output), found.size)
  is_otherwise_clean = @missing.is_empty()
    and @repeated.is_empty()
    and @unexpected.is_empty()
    and @reordered.is_empty()
  lists(@missing, size, has, wants, (count, wanted) => count < wanted)
    and lists(@repeated, size, has, wants, (count, wanted) => count > wanted > 0)
    and lists(@unexpected, size, has, wants, (count, wanted) => count > wanted == 0)
    and are_the_reorderings(@reordered, has, wants)
    and @has_moved_repeats == (is_otherwise_clean and has != wants)
    and found.expressions().get(output) is some(a)
    and intended.expressions().get(output) is some(b)
    and are_required(@required_laws, [a], [b])
}

// Whether a list has just the inputs whose counts are of one kind, in order, with those counts.
spec fn lists(
  miscounts: [Miscount],
  size: Size,
  found: [Int],
  intended: [Int],
  is_of_kind: fn(Int, Int) -> Bool,
) -> Bool {
  are_in_order(miscounts)
    and (every count in miscounts {
      count.found.value() == found.count_of(count.input)
        and count.intended.value() == intended.count_of(count.input)
        and is_of_kind(count.found.value(), count.intended.value())
    })
    and every input in 0..size {
      if is_of_kind(found.count_of(input), intended.count_of(input)) {
        any count in miscounts { count.input == input }
      }
    }
}

spec fn are_in_order(miscounts: [Miscount]) -> Bool {
  every at, count in miscounts {
    every earlier in 0..at { miscounts[earlier].input < count.input }
  }
}

// Whether a list has just the inputs that are swapped and have no intended input between them. It's
// empty only if no two inputs are swapped, however far apart they are.
spec fn are_the_reorderings(reordered: [Reordering], found: [Int], intended: [Int]) -> Bool {
  (every swap in reordered {
    are_swapped(found, intended, swap.early, swap.late)
      and are_neighbors(found, intended, swap.early, swap.late)
  })
    and every early in found {
      every late in found {
        if are_swapped(found, intended, early, late) {
          not reordered.is_empty()
            and if are_neighbors(found, intended, early, late) {
              any swap in reordered { swap.early == early and swap.late == late }
            }
        }
      }
    }
}

spec fn are_swapped(found: [Int], intended: [Int], early: Int, late: Int) -> Bool {
  comes_first(found, early, late) and comes_first(intended, late, early)
}

spec fn are_neighbors(found: [Int], intended: [Int], early: Int, late: Int) -> Bool {
  every other in intended {
    not (comes_first(found, early, other) and comes_first(found, other, late))
  }
}

// Whether both appear, and a does first.
spec fn comes_first(inputs: [Int], a: Int, b: Int) -> Bool {
  inputs.find(a) is some(first) and inputs.find(b) is some(second) and first < second
}

pub fn of(found: Recording, intended: Recording, output: Size) -> Difference {
  claim result.explains(found, intended, output)

  miscounts = miscounts_of(found.appearances(output), intended.appearances(output))
  reordered = reorderings(first_appearances(found, output), first_appearances(intended, output))
  sufficient = outputs.sufficient_laws(found.circuit, intended.circuit, [output])
  has_same_order = sufficient.has(Laws { associative: true, identity: true })
  spec (has, wants) = (found.inputs_of(output), intended.inputs_of(output))
  spec (a, b) = (found.expressions()[output], intended.expressions()[output])
  prove every candidate: Laws {
    sufficient.has(candidate) == rewriting.all_equal(candidate, [a], [b])
  }

  proof rewriting.more_laws_keep_all_equal([a], [b])
  proof identities.leave_only_the_inputs(a, b)
  proof repeats_are_passed_over(reordered, has, wants)
  prove has_same_order == (has == wants)
  prove lists(miscounts, found.size, has, wants, (count, wanted) => count != wanted)
  Difference {
    missing: miscounts.filter(count => count.found.compare(count.intended) < 0),
    repeated: miscounts.filter(
      count => count.found.compare(count.intended) > 0 and not count.intended.is_zero()
    ),
    unexpected: miscounts.filter(count => count.intended.is_zero()),
    has_moved_repeats: miscounts.is_empty() and reordered.is_empty() and not has_same_order,
    reordered,
    required_laws: laws.minimal(sufficient),
  }
}

fn miscounts_of(found: [Nat], intended: [Nat]) -> List<Miscount> {
  require found.size == intended.size

  claim are_in_order(result)
  claim every count in result {
    found.get(count.input) == count.found
      and intended.get(count.input) == count.intended
      and count.found.value() != count.intended.value()
  }

  claim every input in 0..found.size {
    found[input].value() == intended[input].value() or any count in result { count.input == input }
  }

  var miscounts = List<Miscount>()
  for input, count in found {
    if count.compare(intended[input]) != 0 {
      miscounts.push(Miscount { input, found: count, intended: intended[input] })
    }
  }

  miscounts
}

fn first_appearances(recorded: Recording, output: Size) -> List<Int> {
  claim result == noted([], recorded.inputs_of(output)) and result.all_distinct(input => input)

  circuit = recorded.circuit
  firsts = first_seen(circuit.terms, circuit.outputs[output], :front)
  spec expression = recorded.expressions()[output]
  proof {
    sides.reads_all(:front, expression)
    sides.notes_all([], inputs_in(expression))
    spells_its_inputs(recorded.circuit.terms, recorded.circuit.outputs[output])
    are_noted_alike(symbols.spelling(expression))
    are_kept(firsts)
  }

  firsts.filter_map(symbols.input_of)
}

fn reorderings(found: [Int], intended: [Int]) -> List<Reordering> {
  proved require found.all_distinct(input => input) and intended.all_distinct(input => input)

  claim are_the_reorderings(result, found, intended)

  wanted = Set.of(intended)
  prove every at, input in intended { wanted.position(input) == at }
  places = found.filter_map(input => wanted.position(input))
  spec shared = found.filter(input => intended.has(input))
  prove places.size == shared.size
      and every at, input in shared { intended.get(places[at]) == input } by {
    are_placed(found, intended, wanted)
  }

  var reordered = List<Reordering>()
  for at in 1..places.size {
    invariant are_the_falls(reordered, shared, places, min(at, places.size))

    if places[at - 1] > places[at] {
      reordered.push(Reordering {
        early: wanted.key_at(places[at - 1]),
        late: wanted.key_at(places[at]),
      })
    }
  }

  proof falls_are_swaps(reordered, found, intended, places)
  reordered
}
