// Decides which outputs of two circuits are equal under any set of laws, and which sets are enough.
import ../context { Circuit }
import ../laws { Laws }
import ../terms { Id, Terms }
import ./algebra
import ./bags
import ./bands
import ./spans { Spans }
import ./trees { Trees }
import ./words

// An output that's still in doubt, and its two terms.
data Pair { output: Size, found: Id, intended: Id }

// Returns those of `outputs` that differ under the laws, in rising order.
pub fn unequal(found: Circuit, intended: Circuit, outputs: [Size], laws: Laws) -> List<Size> {
  search(found, intended, outputs, laws, enough: outputs.size).sorted()
}

// Returns every set of laws under which all of `outputs` are equal.
pub fn sufficient_laws(found: Circuit, intended: Circuit, outputs: [Size]) -> List<Laws> {
  var sufficient = List<Laws>(), suspects = List<Size>()
  for candidate in laws.all_sets() {
    // Adding a law never makes equal terms unequal.
    if not sufficient.any(fewer => candidate.includes(fewer)) {
      // An output that ruled out one set often rules out the next, at a fraction of the cost.
      if not search(found, intended, suspects, candidate, enough: 1).is_empty() { continue }
      if search(found, intended, outputs, candidate, enough: 1).first() is some(output) {
        suspects = [output]
        continue
      }
    }

    sufficient.push(candidate)
  }

  sufficient
}

// Finds outputs that differ, by cheaper methods first. It may stop once it has found `enough`.
fn search(
  found: Circuit,
  intended: Circuit,
  outputs: [Size],
  laws: Laws,
  enough: Size,
) -> List<Size> {
  var trees = Trees(laws)
  found_ids = algebra.evaluate(edit trees, found.terms, outputs.map(at => found.outputs[at]))
  intended_ids =
    algebra.evaluate(edit trees, intended.terms, outputs.map(at => intended.outputs[at]))
  var pairs = List.filled_by(outputs.size, at => Pair {
    output: outputs[at],
    found: found_ids[at],
    intended: intended_ids[at],
  })

  pairs.retain(pair => pair.found != pair.intended)
  if not laws.associative { return pairs.map(pair => pair.output) }

  var different = List<Size>()
  pairs = settle_by_spans(trees.terms, pairs, laws, edit different)
  if different.size >= enough or pairs.is_empty() { return different }

  pairs = settle_by_classes(trees.terms, pairs, laws, edit different)
  for pair in pairs {
    if different.size >= enough { break }
    if not bands.are_equal(trees.terms, pair.found, pair.intended) { different.push(pair.output) }
  }

  different
}

// Each `settle` function adds the outputs that it finds different, and returns the pairs that it
// can't decide.
fn settle_by_spans(
  terms: Terms,
  pairs: [Pair],
  laws: Laws,
  edit different: List<Size>,
) -> List<Pair> {
  var summarizer = Spans { laws }, undecided = List<Pair>()
  found = algebra.evaluate(edit summarizer, terms, roots_of(pairs))
  for at, pair in pairs {
    match spans.are_equal(found[at], found[pairs.size + at], laws) {
      some(true) => {}
      some(false) => different.push(pair.output)
      none => undecided.push(pair)
    }
  }

  undecided
}

fn settle_by_classes(
  terms: Terms,
  pairs: [Pair],
  laws: Laws,
  edit different: List<Size>,
) -> List<Pair> {
  classes = if laws.commutative or laws.idempotent {
    bags.classes(terms, roots_of(pairs), laws.idempotent)
  } else {
    words.classes(terms, roots_of(pairs))
  }

  // In a band, equal terms have the same set of symbols, but that isn't enough to make them equal.
  is_band = laws.idempotent and not laws.commutative
  var undecided = List<Pair>()
  for at, pair in pairs {
    if classes[at] != classes[pairs.size + at] {
      different.push(pair.output)
    } else if is_band {
      undecided.push(pair)
    }
  }

  undecided
}

fn roots_of(pairs: [Pair]) -> List<Id> {
  pairs.map(pair => pair.found) + pairs.map(pair => pair.intended)
}
