// Pairs of terms to compare. A method works on all of their terms in one call, so that shared parts
// are only visited once. `roots_of` lists the terms for that call, and `map_pairs` takes its values
// back two at a time.
import ../laws { Laws }
import ../terms { Id, Terms }
import ./rewriting { equal }

pub type Pair = (Id, Id)

// The first term of each pair, and then the second of each.
pub fn roots_of(pairs: [Pair]) -> List<Id> {
  claim result.size == 2 * pairs.size
  claim every at, pair in pairs { result[at] == pair.0 and result[pairs.size + at] == pair.1 }

  pairs.map(pair => pair.0) + pairs.map(pair => pair.1)
}

// Given a value for each of the terms that `roots_of` listed, calls `join` with each pair's two.
pub fn map_pairs<T, R: Owned>(values: [T], join: fn(T, T) -> R) -> List<R> {
  count = values.size / 2
  List.filled_by(count, at => join(values[at], values[count + at]))
}

// Whether each verdict says truly if its two terms are equal. A verdict of none says nothing.
pub spec fn are_verdicts(laws: Laws, terms: Terms, pairs: [Pair], verdicts: [Bool?]) -> Bool {
  verdicts.size == pairs.size and every at, pair in pairs {
    if verdicts[at] is some(verdict) {
      verdict == equal(laws, terms.expression_of(pair.0), terms.expression_of(pair.1))
    }
  }
}
