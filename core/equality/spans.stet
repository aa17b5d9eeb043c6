// A shortcut for associative operations. Most outputs are meant to be a range of the inputs, such
// as x3 to x17, and that can be recognized in constant time for each combination.
part proofs/spans

import splitmix
import ../expressions { Expression }
import ../laws { Laws, band_laws }
import ../symbols { Symbol, spelling }
import ../terms { Terms }
import ./algebra { Algebra }
import ./pairing { Pair, are_verdicts, map_pairs, roots_of }
import ./proofs/absorption { same }
import ./proofs/spellings { alike, word_laws }
import ./rewriting { equal }

// A term's outermost symbols, and its smallest and largest.
pub data Span {
  first: Symbol,
  last: Symbol,
  low: Symbol,
  high: Symbol,
  is_unbroken: Bool,

  // Terms whose checksums differ have different counts. Equal checksums prove nothing. Unlike a
  // Fingerprint, it ignores order.
  checksum: u64,
}

pub spec fn Span.sums_up(self, laws: Laws, word: [Int]) -> Bool {
  word.first() == @first
    and word.last() == @last
    and word.has(@low)
    and word.has(@high)
    and word.all(symbol => @low <= symbol <= @high)
    and @checksum == word.sum(scrambled) % (1 << 64)
    and match (laws.commutative, laws.idempotent) {
      (false, false) => @is_unbroken == every at in 1..word.size { word[at] == word[at - 1] + 1 }
      (false, true) => if @is_unbroken { never_skips(word) }
      (true, false) => if @is_unbroken { is_permutation(word, range_list(@low, @high + 1)) }
      (true, true) => if @is_unbroken {
        every symbol in @low..@high + 1 { word.has(symbol) }
      }
    }
}

pub data Spans { laws: Laws }

pub Spans is Algebra {
  spec fn describes(self, span: Span, expression: Expression) -> Bool {
    span.sums_up(@laws, spelling(expression))
  }

  fn leaf(edit self, symbol: Symbol) -> Span { single(symbol) }
  fn combine(edit self, left: Span, right: Span) -> Span { joined(left, right, @laws) }
}

pub fn single(symbol: Symbol) -> Span {
  claim every laws: Laws { result.sums_up(laws, [symbol]) }

  checksum = splitmix.mix(u64(symbol) + 1)
  Span { first: symbol, last: symbol, low: symbol, high: symbol, is_unbroken: true, checksum }
}

pub fn joined(left: Span, right: Span, laws: Laws) -> Span {
  claim every a: Expression {
    every b: Expression {
      if left.sums_up(laws, spelling(a)) and right.sums_up(laws, spelling(b)) {
        result.sums_up(laws, spelling(:times(a, b)))
      }
    }
  } by {
    sums_up_both(laws, left, right, result, spelling(a), spelling(b))
  }

  Span {
    first: left.first,
    last: right.last,
    low: min(left.low, right.low),
    high: max(left.high, right.high),
    is_unbroken: left.is_unbroken and right.is_unbroken and follows(left, right, laws),
    checksum: left.checksum +% right.checksum,
  }
}

fn follows(left: Span, right: Span, laws: Laws) -> Bool {
  match (laws.commutative, laws.idempotent) {
    (false, false) => right.first == left.last + 1
    (true, false) => right.low == left.high + 1 or left.low == right.high + 1
    (true, true) => right.low <= left.high + 1 and left.low <= right.high + 1

    // A word may step back any distance, so long as it only goes forward a step at a time. If it
    // goes from low to high, then what comes before its first high is such a word, and so is what
    // follows its last low. By Green and Rees's theorem and induction, it equals the range.
    (false, true) => right.first <= left.last + 1
  }
}

// Whether the term is known to equal the symbols from low to high, each once and in order.
fn Span.is_range(self, laws: Laws) -> Bool {
  @is_unbroken and (laws.commutative or (@first == @low and @last == @high))
}

// Has a verdict for each pair whose spans can tell.
pub fn compare(terms: Terms, pairs: [Pair], laws: Laws) -> List<Bool?> {
  claim are_verdicts(word_laws(laws), terms, pairs, result)

  var summarizer = Spans { laws }
  found = algebra.evaluate(edit summarizer, terms, roots_of(pairs))
  map_pairs(found, (a, b) => are_equal(a, b, laws))
}

// Says whether two terms are equal, or returns none if their spans can't tell.
pub fn are_equal(a: Span, b: Span, laws: Laws) -> Bool? {
  claim every x: Expression {
    every y: Expression {
      if result is some(answer) and a.sums_up(laws, spelling(x)) and b.sums_up(laws, spelling(y)) {
        answer == equal(word_laws(laws), x, y)
      }
    }
  } by {
    spellings.decide_equality(word_laws(laws), x, y)
    alike_words_share(laws, a, b, spelling(x), spelling(y))
    if a.is_range(laws) and b.is_range(laws) and a.low == b.low and a.high == b.high {
      is_its_range(laws, a, spelling(x))
      range = range_list(a.low, a.high + 1)
      spellings.stand_in(word_laws(laws), range, range, spelling(x), spelling(y))
    }
  }

  if a.low != b.low or a.high != b.high { return false }
  if not laws.commutative and (a.first != b.first or a.last != b.last) { return false }
  if not laws.idempotent and a.checksum != b.checksum { return false }
  if a.is_range(laws) and b.is_range(laws) { return true }

  // With regrouping alone, every term that equals a range is recognized as one.
  if not laws.commutative and not laws.idempotent and a.is_unbroken != b.is_unbroken {
    return false
  }

  none
}
