// How one output differs from the intended one, whether or not the declared laws excuse it.
import big { Nat }
import ./equality/algebra
import ./equality/outputs
import ./laws { Laws }
import ./recording { Recording }

// An input that doesn't appear as many times as it should.
pub data Miscount { input: Int, found: Nat, intended: Nat }

// `early` comes just before `late`, but should come after it.
pub data Reordering { early: Int, late: Int }

pub data Difference {
  missing: List<Miscount>,     // These appear too few times, or not at all.
  repeated: List<Miscount>,    // These belong in the output, but appear too many times.
  unexpected: List<Miscount>,  // These don't belong in it.

  // This goes by first appearances, and passes over inputs that only one of the outputs has.
  reordered: List<Reordering>,

  // The lists above are empty and yet the order differs, as with x0 x1 x1 x0 for x0 x1 x0 x1.
  has_moved_repeats: Bool,

  // The smallest sets of laws that would make this output right. See Outcome.required_laws.
  required_laws: List<Laws>,
}

pub fn of(found: Recording, intended: Recording, output: Size) -> Difference {
  miscounts = miscounts_of(found.appearances(output), intended.appearances(output))
  reordered = reorderings(first_appearances(found, output), first_appearances(intended, output))
  sufficient = outputs.sufficient_laws(found.circuit, intended.circuit, [output])
  has_same_order = sufficient.has(Laws { associative: true, identity: true })
  Difference {
    missing: miscounts.filter(count => count.found.compare(count.intended) < 0),
    repeated: miscounts.filter(
      count => count.found.compare(count.intended) > 0 and not count.intended.is_zero()
    ),
    unexpected: miscounts.filter(count => count.intended.is_zero()),
    has_moved_repeats: miscounts.is_empty() and reordered.is_empty() and not has_same_order,
    reordered,
    required_laws: laws.minimal(sufficient),
  }
}

fn miscounts_of(found: [Nat], intended: [Nat]) -> List<Miscount> {
  require found.size == intended.size

  var miscounts = List<Miscount>()
  for input, count in found {
    if count.compare(intended[input]) != 0 {
      miscounts.push(Miscount { input, found: count, intended: intended[input] })
    }
  }

  miscounts
}

fn first_appearances(recorded: Recording, output: Size) -> List<Int> {
  symbols = algebra.first_seen(recorded.circuit.terms, recorded.circuit.outputs[output], :front)
  symbols.filter_map(algebra.input_of)
}

fn reorderings(found: [Int], intended: [Int]) -> List<Reordering> {
  wanted = Set.of(intended)
  places = found.filter_map(input => wanted.position(input))
  var reordered = List<Reordering>()
  for at in 1..places.size {
    if places[at - 1] > places[at] {
      reordered.push(Reordering {
        early: wanted.key_at(places[at - 1]),
        late: wanted.key_at(places[at]),
      })
    }
  }

  reordered
}
