// A round turns each word into the only settled one that expands to it. So it keeps equal words
// equal, and unequal ones unequal.
part of words

spec fn is_within(items: [Item], rule_count: Int, letter_count: Int) -> Bool {
  every item in items {
    match item {
      :letter(letter) => letter < letter_count
      :rule(rule) => rule < rule_count
    }
  }
}

spec fn Grammar.has(self, items: [Item]) -> Bool { is_within(items, @words.size, @first_unused) }

spec fn item_word(words: Words, item: Item) -> List<Int> {
  match item {
    :letter(letter) => [letter]
    :rule(rule) => if rule < words.size { words[rule] } else { [] }
  }
}

spec fn fits(word: [Int]) -> Bool {
  word.all(letter => Int.min_value() <= letter <= Int.max_value())
}

spec fn spelled(words: Words, items: [Item]) -> List<Int> {
  claim if words.all(fits) { fits(result) }

  items.flat_map(item => item_word(words, item))
}

spec fn Grammar.spell(self, lists: [List<Item>]) -> Words {
  lists.map(items => spelled(@words, items))
}

// Whether two lists of words are equal in the same places.
spec fn match_alike(words: Words, others: Words) -> Bool {
  words.size == others.size and every i in 0..words.size {
    every j in 0..words.size { (words[i] == words[j]) == (others[i] == others[j]) }
  }
}

proof fn spells_the_same(earlier: Words, later: Words, items: [Item]) {
  require earlier.is_prefix_of(later),
    every item in items {
      if item is :rule(rule) { rule < earlier.size }
    }

  claim spelled(earlier, items) == spelled(later, items)
}

proof fn spell_the_same(a: Expression, b: Expression) {
  claim equal(regrouping, a, b) == (spelling(a) == spelling(b))

  spellings.decide_equality(regrouping, a, b)
  spellings.alike_words_agree(regrouping, spelling(a), spelling(b))
}

proof fn tell_apart(
  grammar: Grammar,
  lists: [List<Item>],
  terms: Terms,
  roots: [Id],
  numbers: [Size],
) {
  require grammar.words.is_empty(),
    lists.all(items => grammar.has(items)),
    numbers.size == lists.size
  require match_alike(grammar.spell(lists), roots.map(root => word_of(terms, root)))
  require every i, a in lists {
    every j, b in lists { (numbers[i] == numbers[j]) == (a == b) }
  }

  claim algebra.are_classes(regrouping, terms, roots, numbers)

  prove every i, a in roots {
    every j, b in roots {
      (numbers[i] == numbers[j])
        == equal(regrouping, terms.expression_of(a), terms.expression_of(b))
    }
  } by {
    spell_the_same(terms.expression_of(a), terms.expression_of(b))
  }
}

// The letters that a round has so far: the old ones, and then one for each meaning.
spec data Alphabet { number: Size, first_new: Letter, made: List<Meaning> }
  where are_meanings(number, first_new, made)

spec fn Round.alphabet(self) -> Alphabet {
  Alphabet { number: @number, first_new: @first_new, made: @made.items() }
}

spec fn are_meanings(number: Size, first_new: Letter, made: [Meaning]) -> Bool {
  every id, meaning in made {
    is_meaning(number, first_new, meaning) and every earlier in 0..id { made[earlier] != meaning }
  }
}

spec fn is_meaning(number: Size, first_new: Letter, meaning: Meaning) -> Bool {
  match meaning {
    :run(letter, length) => number % 2 == 0 and letter < first_new and length.value() >= 2
    :pair(left, right) => number % 2 == 1
      and left < first_new
      and right < first_new
      and goes_left(number, left)
      and not goes_left(number, right)
  }
}

spec fn goes_left(number: Size, letter: Int) -> Bool {
  opaque

  0 <= letter <= Size.largest() and splitmix.mix(splitmix.mix(u64(number)) ^ u64(letter)) % 2 == 0
}

spec fn letters_of(meaning: Meaning) -> List<Int> {
  match meaning {
    :run(letter, length) => range_list(0, length.value()).map(_ => Int(letter))
    :pair(left, right) => [left, right]
  }
}

spec fn Alphabet.size(self) -> Int { @first_new + @made.size }

spec fn Alphabet.extends(self, earlier: Alphabet) -> Bool {
  @number == earlier.number and @first_new == earlier.first_new and earlier.made.is_prefix_of(@made)
}

// The old letters that a letter stands for.
spec fn Alphabet.piece(self, letter: Int) -> List<Int> {
  claim result.size > 0

  if @made.get(letter - @first_new) is some(meaning) { letters_of(meaning) } else { [letter] }
}

spec fn Alphabet.expanded(self, word: [Int]) -> List<Int> {
  word.flat_map(letter => @piece(letter))
}

spec fn Alphabet.base(self, letter: Int) -> Int {
  if @made.get(letter - @first_new) is some(:run(repeated, _)) { repeated } else { letter }
}

spec fn Alphabet.can_join(self, left: Int, right: Int) -> Bool {
  if @number % 2 == 0 { return @base(left) == @base(right) }
  left < @first_new
    and right < @first_new
    and goes_left(@number, left)
    and not goes_left(@number, right)
}

// Nothing can join the end of `letter` that couldn't join the end of `other`.
spec fn Alphabet.ends_like(self, letter: Int, other: Int) -> Bool {
  letter == other
    or if @number % 2 == 0 { @base(letter) == @base(other) } else { letter >= @first_new }
}

spec fn Alphabet.is_settled(self, word: [Int]) -> Bool {
  word.all(letter => 0 <= letter < @size())
    and every at in 1..word.size { not @can_join(word[at - 1], word[at]) }
}

spec fn Alphabet.turns(self, before: [Int], after: [Int]) -> Bool {
  @is_settled(after) and @expanded(after) == before
}

spec fn middle_of(words: Words, middle: RuleId?) -> List<Int> {
  if middle is some(rule) { item_word(words, :rule(rule)) } else { [] }
}

spec fn last_of(last: Letter?) -> List<Int> {
  if last is some(letter) { [letter] } else { [] }
}

spec fn Replacement.spelled(self, words: Words) -> List<Int> {
  [Int(@first)] + middle_of(words, @middle) + last_of(@last)
}

spec fn are_replaced(
  alphabet: Alphabet,
  before: Words,
  after: Words,
  replacements: [Replacement],
) -> Bool {
  replacements.size <= before.size and every rule, replacement in replacements {
    (if replacement.middle is some(middle) { middle < after.size and replacement.last is not none })
      and alphabet.turns(before[rule], replacement.spelled(after))
  }
}

proof fn replaces(earlier: Words, later: Words, body: [Item], replacement: Replacement) {
  require body.first() == :letter(replacement.first)
  require if body.size > 1 {
    replacement.last is some(last) and body.last() == :letter(last)
  } else {
    replacement.last is none
  }

  require if body.size > 2 {
    middle_of(later, replacement.middle) == spelled(earlier, body[1..body.size - 1])
  } else {
    replacement.middle is none
  }

  claim replacement.spelled(later) == spelled(earlier, body)
}

proof fn keeps_turning(earlier: Alphabet, later: Alphabet, before: [Int], after: [Int]) {
  about earlier.turns(before, after), later.extends(earlier)

  claim if later.extends(earlier) and earlier.turns(before, after) { later.turns(before, after) }

  if later.extends(earlier) and earlier.turns(before, after) {
    flat_map_same(after, letter => earlier.piece(letter), after, letter => later.piece(letter))
  }
}

proof fn follows(alphabet: Alphabet, word: [Int], letter: Int) {
  require alphabet.is_settled(word), 0 <= letter < alphabet.size()
  require if word.last() is some(last) { not alphabet.can_join(last, letter) }

  claim alphabet.turns(alphabet.expanded(word) + alphabet.piece(letter), word + [letter])
}

proof fn joins(earlier: Alphabet, later: Alphabet, rest: [Int], left: Int, right: Int, both: Int) {
  require later.extends(earlier), earlier.is_settled(rest + [left]), 0 <= right < earlier.size()
  require earlier.can_join(left, right), later.first_new <= both < later.size()
  require later.piece(both) == earlier.piece(left) + earlier.piece(right)
  require if later.number % 2 == 0 { later.base(both) == earlier.base(left) }

  claim later.turns(earlier.expanded(rest + [left]) + earlier.piece(right), rest + [both])
  claim later.ends_like(both, right)

  keeps_turning(earlier, later, earlier.expanded(rest), rest)
  follows(later, rest, both)
}

// Once a replacement's first letter is in a body, the rest of it can follow as it is.
proof fn carries_on(
  alphabet: Alphabet,
  done: [Int],
  begun: [Int],
  first: Int,
  middle: [Int],
  last: [Int],
) {
  require alphabet.turns(done + alphabet.piece(first), begun),
    alphabet.is_settled([first] + middle + last)
  require begun.last() is some(end) and alphabet.ends_like(end, first)

  claim alphabet.is_settled(begun + middle) and alphabet.is_settled(begun + middle + last)
  claim alphabet.expanded(begun + middle) + alphabet.expanded(last)
    == done + alphabet.expanded([first] + middle + last)
}

proof fn still_match(alphabet: Alphabet, before: Words, after: Words) {
  require before.size == after.size,
    every at in 0..before.size { alphabet.turns(before[at], after[at]) }

  claim match_alike(after, before)

  prove every i in 0..after.size {
    every j in 0..after.size { (after[i] == after[j]) == (before[i] == before[j]) }
  } by {
    if before[i] == before[j] { has_one_result(alphabet, after[i], after[j]) }
  }
}

proof fn has_one_result(alphabet: Alphabet, u: [Int], v: [Int]) {
  require alphabet.is_settled(u),
    alphabet.is_settled(v),
    alphabet.expanded(u) == alphabet.expanded(v)
  decreases u.size

  claim u == v

  if u.size > 0 { loses_last(alphabet, u) }
  if v.size > 0 { loses_last(alphabet, v) }
  if u.last() is some(x) and v.last() is some(y) {
    takes_all_it_can(alphabet, u, v)
    takes_all_it_can(alphabet, v, u)
    pieces_differ(alphabet, x, y)
    has_one_result(alphabet, u[..u.size - 1], v[..v.size - 1])
  }
}

proof fn loses_last(alphabet: Alphabet, word: [Int]) {
  require word.size > 0, alphabet.is_settled(word)

  spec rest = word[..word.size - 1]
  claim alphabet.is_settled(rest) and word == rest + [word[word.size - 1]]
  claim alphabet.expanded(word) == alphabet.expanded(rest) + alphabet.piece(word[word.size - 1])
}

// If u's last letter stood for fewer than v's, it could join the letter before it.
proof fn takes_all_it_can(alphabet: Alphabet, u: [Int], v: [Int]) {
  require u.size > 0, v.size > 0, alphabet.is_settled(u), alphabet.is_settled(v)
  require alphabet.expanded(u) == alphabet.expanded(v)

  spec (short, long) = (alphabet.piece(u[u.size - 1]), alphabet.piece(v[v.size - 1]))
  claim short.size >= long.size

  loses_last(alphabet, u)
  loses_last(alphabet, v)
  if short.size < long.size {
    whole = alphabet.expanded(u)
    before = alphabet.piece(u[u.size - 2])
    prove whole[whole.size - 1] == short[short.size - 1]
      and whole[whole.size - 1] == long[long.size - 1]
    prove whole[whole.size - short.size - 1] == before[before.size - 1]
    prove alphabet.can_join(u[u.size - 2], u[u.size - 1])
  }
}

proof fn pieces_differ(alphabet: Alphabet, x: Int, y: Int) {
  require alphabet.piece(x) == alphabet.piece(y)

  claim x == y

  if alphabet.made.get(x - alphabet.first_new) is some(a)
      and alphabet.made.get(y - alphabet.first_new) is some(b) {
    if a is :run(_, length) and b is :run(_, other) { length.equals_by_value(other) }
  }
}
