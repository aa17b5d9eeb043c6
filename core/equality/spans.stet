// A shortcut for associative operations. Most outputs are meant to be a range of the inputs, such
// as x3 to x17, and that can be recognized in constant time for each combination.
import splitmix
import ../expressions { Expression }
import ../laws { Laws }
import ./algebra { Algebra, Symbol }

// A term's outermost symbols, and its smallest and largest.
pub data Span {
  first: Symbol,
  last: Symbol,
  low: Symbol,
  high: Symbol,
  is_unbroken: Bool,

  // Terms whose checksums differ have different counts. Equal checksums prove nothing.
  checksum: u64,
}

pub data Spans { laws: Laws }

pub Spans is Algebra {
  // Nothing is claimed of these values yet.
  spec fn describes(self, _value: Span, _expression: Expression) -> Bool { true }

  fn leaf(edit self, symbol: Symbol) -> Span { single(symbol) }
  fn combine(edit self, left: Span, right: Span) -> Span { joined(left, right, @laws) }
}

pub fn single(symbol: Symbol) -> Span {
  checksum = splitmix.mix(u64(symbol) + 1)
  Span { first: symbol, last: symbol, low: symbol, high: symbol, is_unbroken: true, checksum }
}

pub fn joined(left: Span, right: Span, laws: Laws) -> Span {
  Span {
    first: left.first,
    last: right.last,
    low: min(left.low, right.low),
    high: max(left.high, right.high),
    is_unbroken: left.is_unbroken and right.is_unbroken and follows(left, right, laws),
    checksum: left.checksum +% right.checksum,
  }
}

fn follows(left: Span, right: Span, laws: Laws) -> Bool {
  match (laws.commutative, laws.idempotent) {
    (false, false) => right.first == left.last + 1
    (true, false) => right.low == left.high + 1 or left.low == right.high + 1
    (true, true) => right.low <= left.high + 1 and left.low <= right.high + 1

    // A word may step back any distance, so long as it only goes forward a step at a time. If it
    // goes from low to high, then what comes before its first high is such a word, and so is what
    // follows its last low. By Green and Rees's theorem and induction, it equals the range.
    (false, true) => right.first <= left.last + 1
  }
}

// Whether the term is known to equal the symbols from low to high, each once and in order.
fn Span.is_range(self, laws: Laws) -> Bool {
  @is_unbroken and (laws.commutative or (@first == @low and @last == @high))
}

// Says whether two terms are equal, or returns none if their spans can't tell.
pub fn are_equal(a: Span, b: Span, laws: Laws) -> Bool? {
  if a.low != b.low or a.high != b.high { return false }
  if not laws.commutative and (a.first != b.first or a.last != b.last) { return false }
  if not laws.idempotent and a.checksum != b.checksum { return false }
  if a.is_range(laws) and b.is_range(laws) { return true }

  // With regrouping alone, every term that equals a range is recognized as one.
  if not laws.commutative and not laws.idempotent and a.is_unbroken != b.is_unbroken {
    return false
  }

  none
}
