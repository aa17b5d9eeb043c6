// Decides which outputs of two circuits are equal under any set of laws, and which sets are enough.
import ../context { Circuit }
import ../laws { Laws }
import ../terms { Id, Terms }
import ./algebra
import ./bags
import ./bands
import ./spans { Spans }
import ./trees { Trees }
import ./words

// An output that's still in doubt, and its two terms.
data Pair { output: Size, found: Id, intended: Id }

// Returns those of `outputs` that differ under the laws, in rising order.
pub fn unequal(found: Circuit, intended: Circuit, outputs: [Size], laws: Laws) -> List<Size> {
  search(found, intended, outputs, laws, enough: outputs.size).sorted()
}

// Returns every set of laws under which all of `outputs` are equal.
pub fn sufficient_laws(found: Circuit, intended: Circuit, outputs: [Size]) -> List<Laws> {
  var sufficient = List<Laws>(), suspects = List<Size>()
  for candidate in laws.all_sets() {
    // Adding a law never makes equal terms unequal.
    if not sufficient.any(fewer => candidate.includes(fewer)) {
      // An output that ruled out one set often rules out the next, at a fraction of the cost.
      if not search(found, intended, suspects, candidate, enough: 1).is_empty() { continue }
      if search(found, intended, outputs, candidate, enough: 1).first() is some(output) {
        suspects = [output]
        continue
      }
    }

    sufficient.push(candidate)
  }

  sufficient
}

// Finds outputs that differ, by cheaper methods first. It may stop once it has found `enough`.
fn search(
  found: Circuit,
  intended: Circuit,
  outputs: [Size],
  laws: Laws,
  enough: Size,
) -> List<Size> {
  var trees = Trees(laws)
  found_ids = algebra.evaluate(edit trees, found.terms, outputs.map(at => found.outputs[at]))
  intended_ids =
    algebra.evaluate(edit trees, intended.terms, outputs.map(at => intended.outputs[at]))
  var pairs = List.filled_by(outputs.size, at => Pair {
    output: outputs[at],
    found: found_ids[at],
    intended: intended_ids[at],
  })

  pairs.retain(pair => pair.found != pair.intended)
  if not laws.associative { return pairs.map(pair => pair.output) }

  terms = trees.terms
  var different = List<Size>()
  pairs = settle_by_spans(terms, pairs, laws, edit different)
  if different.size >= enough or pairs.is_empty() { return different }

  // Bags decide the rest if the operation commutes, and words do if it only regroups.
  if laws.commutative or not laws.idempotent {
    classes = if laws.commutative {
      bags.classes(terms, roots_of(pairs), laws.idempotent)
    } else {
      words.classes(terms, roots_of(pairs))
    }

    return different + split(pairs, classes).unlike.map(pair => pair.output)
  }

  // A band's pairs are compared one at a time, so first settle together all that can be. Terms with
  // different sets of symbols are unequal, and those that spell the same word are equal.
  by_set = split(pairs, bags.classes(terms, roots_of(pairs), is_idempotent: true))
  different.append(by_set.unlike.map(pair => pair.output))
  for pair in split(by_set.alike, words.classes(terms, roots_of(by_set.alike))).unlike {
    if different.size >= enough { break }
    if not bands.are_equal(terms, pair.found, pair.intended) { different.push(pair.output) }
  }

  different
}

// Adds the outputs that their spans show to be different, and returns the pairs that are in doubt.
fn settle_by_spans(
  terms: Terms,
  pairs: [Pair],
  laws: Laws,
  edit different: List<Size>,
) -> List<Pair> {
  var summarizer = Spans { laws }, undecided = List<Pair>()
  found = algebra.evaluate(edit summarizer, terms, roots_of(pairs))
  for at, pair in pairs {
    match spans.are_equal(found[at], found[pairs.size + at], laws) {
      some(true) => {}
      some(false) => different.push(pair.output)
      none => undecided.push(pair)
    }
  }

  undecided
}

fn roots_of(pairs: [Pair]) -> List<Id> {
  pairs.map(pair => pair.found) + pairs.map(pair => pair.intended)
}

data Split { alike: List<Pair> = [], unlike: List<Pair> = [] }

// `classes` has a number for each of `roots_of(pairs)`.
fn split(pairs: [Pair], classes: [Size]) -> Split {
  var sides = Split {}
  for at, pair in pairs {
    if classes[at] == classes[pairs.size + at] {
      sides.alike.push(pair)
    } else {
      sides.unlike.push(pair)
    }
  }

  sides
}
