part of spans

spec fn scrambled(symbol: Int) -> Int {
  opaque

  if 0 <= symbol <= Size.largest() { splitmix.mix(u64(symbol) + 1) } else { 0 }
}

spec fn never_skips(word: [Int]) -> Bool {
  every at in 1..word.size { word[at] <= word[at - 1] + 1 }
}

proof fn sums_up_both(laws: Laws, left: Span, right: Span, both: Span, u: [Int], v: [Int]) {
  require left.sums_up(laws, u), right.sums_up(laws, v)
  require both.first == left.first, both.last == right.last
  require both.low == min(left.low, right.low), both.high == max(left.high, right.high)
  require both.is_unbroken
    == (left.is_unbroken and right.is_unbroken and follows(left, right, laws))
  require both.checksum == left.checksum +% right.checksum

  claim both.sums_up(laws, u + v)

  word = u + v
  prove both.checksum == word.sum(scrambled) % (1 << 64)

  if laws.commutative and not laws.idempotent and both.is_unbroken {
    (first, second) = (range_list(left.low, left.high + 1), range_list(right.low, right.high + 1))
    prove range_list(both.low, both.high + 1)
      == if left.low < right.low { first + second } else { second + first }
  }
}

proof fn alike_words_share(laws: Laws, a: Span, b: Span, u: [Int], v: [Int]) {
  require a.sums_up(laws, u), b.sums_up(laws, v)

  claim if alike(word_laws(laws), u, v) {
    a.low == b.low
      and a.high == b.high
      and (laws.commutative or (a.first == b.first and a.last == b.last))
      and (laws.idempotent or a.checksum == b.checksum)
      and (laws.commutative or laws.idempotent or a.is_unbroken == b.is_unbroken)
  }

  spellings.alike_words_agree(word_laws(laws), u, v)
}

proof fn is_its_range(laws: Laws, span: Span, word: [Int]) {
  require span.sums_up(laws, word), span.is_range(laws)

  spec range = range_list(span.low, span.high + 1)
  claim alike(word_laws(laws), word, range)

  if laws.commutative {
    prove if laws.idempotent { spellings.have_same_symbols(word, range) } by {
      range_has_all(word, span.low, span.high)
    }

    spellings.order_is_free(word_laws(laws), word, range)
  } else if laws.idempotent {
    climbs(word, span.low, span.high)
  } else {
    prove every at in 0..word.size { word[at] == span.low + at }
  }
}

// The induction that `follows` describes.
proof fn climbs(word: [Int], low: Int, high: Int) {
  require never_skips(word), word.first() == low, word.last() == high
  require word.all(symbol => low <= symbol <= high)
  decreases word.size

  spec range = range_list(low, high + 1)
  claim same(word, range)

  if word.size == 1 { return }
  if low == high {
    (rest, last) = (word[..word.size - 1], [high])
    climbs(rest, low, high)
    spellings.inside(band_laws, [], rest, last, last)
    spellings.merge_parts(band_laws, last)
    spellings.transitive(band_laws, word, last + last, last)
  } else {
    top = word.find(high) else 0
    bottom = word.find_last_where(symbol => symbol == low) else 0
    (start, middle, end) = (word[..top], word[top + 1..], word[bottom + 1..])
    climbs(start, low, high - 1)
    climbs(end, low + 1, high)
    prove range == range_list(low, high) + [high] and range == [low] + range_list(low + 1, high + 1)
    spellings.inside(band_laws, [], start, range_list(low, high), [high] + middle)
    absorption.start_leads(:front, range, middle, word)
    spellings.inside(band_laws, word[..bottom] + [low], end, range_list(low + 1, high + 1), [])
    absorption.start_leads(:back, range, word[..bottom], word)
    spellings.alike_words_agree(band_laws, word, range + middle)
    range_has_all(word, low, high)
    absorption.is_its_ends(word, range, range)
    spellings.merge_parts(band_laws, range)
    spellings.symmetric(band_laws, range + range, word)
    spellings.transitive(band_laws, word, range + range, range)
  }
}

proof fn range_has_all(word: [Int], low: Int, high: Int) {
  require word.all(symbol => low <= symbol <= high)

  spec range = range_list(low, high + 1)
  claim spellings.has_all(range, word)

  prove every symbol in word { range.has(symbol) } by { prove range[symbol - low] == symbol }
}
