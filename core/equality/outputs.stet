// Decides which outputs of two circuits are equal under any set of laws, and which sets are enough.
import ../context { Circuit }
import ../laws { Laws }
import ../terms { Id, Terms }
import ./algebra
import ./bags
import ./bands
import ./spans { Spans }
import ./trees { Trees }
import ./words

// Up to this many pairs are quicker to compare one at a time.
const few_pairs = 4

// An output that's still in doubt, and its two terms.
data Pair { output: Size, found: Id, intended: Id }

// Returns those of `outputs` that differ under the laws, in rising order.
pub fn unequal(found: Circuit, intended: Circuit, outputs: [Size], laws: Laws) -> List<Size> {
  search(found, intended, outputs, laws, enough: outputs.size).sorted()
}

// Returns every set of laws under which all of `outputs` are equal.
pub fn sufficient_laws(found: Circuit, intended: Circuit, outputs: [Size]) -> List<Laws> {
  has_identity = reaches_identity(found, outputs) or reaches_identity(intended, outputs)
  var sufficient = List<Laws>(), suspects = List<Size>()
  for candidate in laws.all_sets() {
    // Adding a law never makes equal terms unequal.
    if not sufficient.any(fewer => candidate.includes(fewer)) {
      // The same set without the identity law came earlier, and wasn't enough.
      if candidate.identity and not has_identity { continue }

      // An output that ruled out one set often rules out the next, at a fraction of the cost.
      if not search(found, intended, suspects, candidate, enough: 1).is_empty() { continue }
      if search(found, intended, outputs, candidate, enough: 1).first() is some(output) {
        if outputs.size > 1 { suspects = [output] }
        continue
      }
    }

    sufficient.push(candidate)
  }

  sufficient
}

fn reaches_identity(circuit: Circuit, outputs: [Size]) -> Bool {
  is_reached = circuit.terms.reached_from(outputs.map(at => circuit.outputs[at]))
  for id, term in circuit.terms.items {
    if term is :identity and is_reached[id] { return true }
  }

  false
}

// Finds outputs that differ, by cheaper methods first. It may stop once it has found `enough`.
fn search(
  found: Circuit,
  intended: Circuit,
  outputs: [Size],
  laws: Laws,
  enough: Size,
) -> List<Size> {
  var trees = Trees(laws)
  found_ids = algebra.evaluate(edit trees, found.terms, outputs.map(at => found.outputs[at]))
  intended_ids =
    algebra.evaluate(edit trees, intended.terms, outputs.map(at => intended.outputs[at]))
  var pairs = List.filled_by(outputs.size, at => Pair {
    output: outputs[at],
    found: found_ids[at],
    intended: intended_ids[at],
  })

  pairs.retain(pair => pair.found != pair.intended)
  if not laws.associative { return pairs.map(pair => pair.output) }

  terms = trees.terms
  var different = List<Size>()
  pairs = settle_by_spans(terms, pairs, laws, edit different)
  if different.size >= enough or pairs.is_empty() { return different }

  if pairs.size > few_pairs { pairs = settle_together(terms, pairs, laws, edit different) }
  for pair in pairs {
    if different.size >= enough { break }
    if not are_equal(terms, pair, laws) { different.push(pair.output) }
  }

  different
}

fn are_equal(terms: Terms, pair: Pair, laws: Laws) -> Bool {
  if laws.commutative {
    return bags.are_equal(terms, pair.found, pair.intended, laws.idempotent)
  }

  if laws.idempotent { return bands.are_equal(terms, pair.found, pair.intended) }
  words.are_equal(terms, pair.found, pair.intended)
}

// Each `settle` function adds the outputs that it finds different, and returns the pairs that are
// still in doubt. This one shares its work among the pairs, so that a scan isn't quadratic.
fn settle_together(
  terms: Terms,
  pairs: [Pair],
  laws: Laws,
  edit different: List<Size>,
) -> List<Pair> {
  classes = if laws.commutative or laws.idempotent {
    bags.classes(terms, roots_of(pairs), laws.idempotent) else return pairs
  } else {
    words.classes(terms, roots_of(pairs))
  }

  Split { alike, unlike } = split(pairs, classes)
  different.append(unlike.map(pair => pair.output))
  if laws.commutative or not laws.idempotent { return [] }

  // In a band, having the same symbols isn't enough to be equal, but spelling the same word is.
  split(alike, words.classes(terms, roots_of(alike))).unlike
}

fn settle_by_spans(
  terms: Terms,
  pairs: [Pair],
  laws: Laws,
  edit different: List<Size>,
) -> List<Pair> {
  var summarizer = Spans { laws }, undecided = List<Pair>()
  found = algebra.evaluate(edit summarizer, terms, roots_of(pairs))
  for at, pair in pairs {
    match spans.are_equal(found[at], found[pairs.size + at], laws) {
      some(true) => {}
      some(false) => different.push(pair.output)
      none => undecided.push(pair)
    }
  }

  undecided
}

fn roots_of(pairs: [Pair]) -> List<Id> {
  pairs.map(pair => pair.found) + pairs.map(pair => pair.intended)
}

data Split { alike: List<Pair> = [], unlike: List<Pair> = [] }

// `classes` has a number for each of `roots_of(pairs)`.
fn split(pairs: [Pair], classes: [Size]) -> Split {
  var sides = Split {}
  for at, pair in pairs {
    if classes[at] == classes[pairs.size + at] {
      sides.alike.push(pair)
    } else {
      sides.unlike.push(pair)
    }
  }

  sides
}
