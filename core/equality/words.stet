// Equality for an operation that's only associative, where a term is the word that its leaves
// spell.
//
// A word can be exponentially longer than its term, so this uses recompression (Jeż, "Faster fully
// compressed pattern matching by recompression"). The terms are read as a grammar. Each round
// replaces some neighboring letters with new ones, in the same way in every word, which keeps equal
// words equal and unequal ones unequal. The words shrink by about a quarter every two rounds, until
// they can be compared directly.
part proofs/words

import big { Nat }
import splitmix
import ../expressions { Expression }
import ../laws { Laws }
import ../symbols { Symbol, spelling, word_of }
import ../terms { Id, Terms }
import ./algebra { Algebra }
import ./fingerprints
import ./pairing { Pair, map_pairs, roots_of }
import ./pool { Pool }
import ./proofs/spellings
import ./rewriting { equal }
import ./stand_ins

const regrouping = Laws { associative: true }

type Letter = Size
type RuleId = Size
type Item = letter(Letter) | rule(RuleId)

// The bodies of the rules, one after another. None is empty, and each uses only earlier rules.
type Grammar {
  items: List<Item> = [],
  starts: List<Size> = [0],
  first_unused: Letter = 0,
  words: ProofOnly<Words> = proof_only([]),
}
  claim @starts.size == @words.size + 1 and @starts[@words.size] == @items.size
  claim every rule in 0..@words.size {
    @starts[rule] <= @starts[rule + 1] <= @items.size
      and is_within(@items[@starts[rule]..@starts[rule + 1]], rule, @first_unused)
      and spelled(@words[..rule], @items[@starts[rule]..@starts[rule + 1]]) == @words[rule]
  }

// The word that each rule spells.
type Words = List<List<Int>>

fn Grammar.rule_count(self) -> Size { @starts.size - 1 }

fn Grammar.body(self, rule: RuleId) -> [Item] {
  claim rule < @words.size and is_within(result, rule, @first_unused)
  claim spelled(@words, result) == @words[rule] by {
    spells_the_same(@words[..rule], @words, result)
  }

  @items[@starts[rule]..@starts[rule + 1]]
}

fn Grammar.add(edit self, body: [Item]) -> RuleId {
  proved require @has(body)

  claim result == old @words.size and @first_unused == old @first_unused
  claim @words == old @words + [spelled(old @words, body)]

  @words = proof_only(@words + [spelled(@words, body)])
  @items.extend(body)
  @starts.push(@items.size)
  @rule_count() - 1
}

Grammar is Algebra {
  spec fn describes(self, item: Item, expression: Expression) -> Bool {
    @has([item]) and item_word(@words, item) == spelling(expression)
  }

  fn leaf(edit self, symbol: Symbol) -> Item {
    @first_unused = max(@first_unused, symbol + 1)
    :letter(symbol)
  }

  fn combine(edit self, left: Item, right: Item) -> Item { :rule(@add([left, right])) }
}

// Says of each pair whether its terms spell the same word.
pub fn compare(terms: Terms, pairs: [Pair]) -> List<Bool> {
  claim result.size == pairs.size
  claim every at, pair in pairs { result[at] == are_one_word(terms, pair) }

  // A word that doubles at each input takes as many rounds as inputs, so two shortcuts go first.
  prints = fingerprints.of_each(terms)
  likely = pairs.filter(pair => prints[pair.0] == prints[pair.1])
  if likely.is_empty() { return List.filled(pairs.size, false) }
  stand_in = stand_ins.find(terms, roots_of(likely), prints)
  in_doubt = likely.filter(pair => stand_in[pair.0] != stand_in[pair.1])
  prove every pair in pairs {
    are_one_word(terms, pair) == (word_of(terms, pair.0) == word_of(terms, pair.1))
  } by {
    spell_the_same(terms.expression_of(pair.0), terms.expression_of(pair.1))
  }

  unequal = unequal_among(terms, in_doubt)
  pairs.map(pair => prints[pair.0] == prints[pair.1] and not unequal.has(pair))
}

pub spec fn are_one_word(terms: Terms, pair: Pair) -> Bool {
  equal(regrouping, terms.expression_of(pair.0), terms.expression_of(pair.1))
}

pub fn are_equal(terms: Terms, a: Id, b: Id) -> Bool {
  claim result == equal(regrouping, terms.expression_of(a), terms.expression_of(b))

  compare(terms, [(a, b)])[0]
}

fn unequal_among(terms: Terms, pairs: [Pair]) -> Set<Pair> {
  claim every pair: Pair {
    result.has(pair) == (pairs.has(pair) and not are_one_word(terms, pair))
  }

  differ = map_pairs(classes(terms, roots_of(pairs)), (a, b) => a != b)
  var unequal = Set<Pair>()
  for at, pair in pairs {
    if differ[at] { unequal.add(pair) }
  }

  unequal
}

// Returns a number for each root, which is the same exactly for those that spell the same word.
fn classes(terms: Terms, roots: [Id]) -> List<Size> {
  claim algebra.are_classes(regrouping, terms, roots, result)

  spec wanted = roots.map(root => word_of(terms, root))
  var grammar = Grammar {}
  var words = algebra.evaluate(edit grammar, terms, roots).map(item => List.filled(1, item))
  var number = 0
  while grammar.rule_count() > 0 {
    invariant words.all(word => grammar.has(word)) and match_alike(grammar.spell(words), wanted)

    var round = Round { number, first_new: grammar.first_unused }
    grammar = round.compress(grammar, edit words)
    number += 1
  }

  numbers = numbered(words)
  proof tell_apart(grammar, words, terms, roots, numbers)
  numbers
}

fn numbered(words: [List<Item>]) -> List<Size> {
  claim result.size == words.size
  claim every i, a in words {
    every j, b in words { (result[i] == result[j]) == (a == b) }
  }

  var distinct = Pool<List<Item>>.new(), numbers = List<Size>()
  for at, word in words {
    invariant numbers.size == at
    invariant every done, number in numbers { distinct.items().get(number) == words[done] }

    numbers.push(distinct.id_of(word))
  }

  numbers
}

// What a new letter stands for.
type Meaning = run(Letter, Nat) | pair(Letter, Letter)

// What takes a rule's place after a round. Its first and last letters are moved out to the rules
// that use it, since those are the only ones that can join a neighbor there.
data Replacement { first: Letter, middle: RuleId?, last: Letter? }

type Round {
  number: Size,
  first_new: Letter,
  made: Pool<Meaning> = Pool(),
  replacements: List<Replacement> = [],
}
  claim are_meanings(@number, @first_new, @made.items())

fn Round.compress(edit self, grammar: Grammar, edit words: [List<Item>]) -> Grammar {
  proved require @replacements.is_empty() and @first_new == grammar.first_unused
  proved require words.all(word => grammar.has(word))

  claim words.all(word => result.has(word))
  claim match_alike(result.spell(words), grammar.spell(old words))

  var smaller = Grammar {}, body = List<Item>()
  for rule in 0..grammar.rule_count() {
    invariant @first_new == grammar.first_unused and smaller.first_unused <= @alphabet().size()
    invariant @replacements.size == rule
    invariant are_replaced(@alphabet(), grammar.words, smaller.words, @replacements)

    @rewrite(grammar.body(rule), edit body, grammar.words, smaller.words)
    smaller.first_unused = @first_new + @made.size()
    spec earlier = smaller.words
    replacement = Replacement {
      first: letter_of(body[0]),
      middle: if body.size > 2 { smaller.add(body[1..body.size - 1]) } else { none },
      last: if body.size > 1 { letter_of(body[body.size - 1]) } else { none },
    }

    proof replaces(earlier, smaller.words, body, replacement)
    @replacements.push(replacement)
  }

  for at in 0..words.size {
    invariant @first_new == grammar.first_unused and smaller.first_unused <= @alphabet().size()
    invariant @replacements.size == grammar.words.size and words.size == old words.size
    invariant every done in 0..at {
      is_within(words[done], smaller.words.size, @alphabet().size())
        and @alphabet()
          .turns(spelled(grammar.words, (old words)[done]), spelled(smaller.words, words[done]))
    }

    @rewrite(words[at], edit body, grammar.words, smaller.words)
    swap(edit words[at], edit body)
  }

  smaller.first_unused = @first_new + @made.size()
  proof still_match(@alphabet(), grammar.spell(old words), smaller.spell(words))
  smaller
}

fn letter_of(item: Item) -> Letter {
  :letter(letter) = item else panic("a rewritten body starts and ends with a letter")
  letter
}

// `before` is what the rules spelled before this round, and `after` is what the new ones spell.
fn Round.rewrite(
  edit self,
  items: [Item],
  edit body: List<Item>,
  before: ProofOnly<Words>,
  after: ProofOnly<Words>,
) {
  spec start = (old self).alphabet()
  proved require is_within(items, @replacements.size, @first_new)
  proved require are_replaced(start, before, after, @replacements)

  claim @replacements == old @replacements and @alphabet().extends(start)
  claim is_within(body, after.size, @alphabet().size())
  claim @alphabet().turns(spelled(before, items), spelled(after, body))

  body.clear()
  for at, item in items {
    invariant @replacements == old @replacements and @alphabet().extends(start)
    invariant is_within(body, after.size, @alphabet().size()) and body.last() is not some(:rule(_))
    invariant @alphabet().turns(spelled(before, items[..at]), spelled(after, body))

    prove spelled(before, items[..at + 1]) == spelled(before, items[..at]) + item_word(before, item)
    match item {
      :letter(letter) => @append(letter, edit body, after)
      :rule(rule) => {
        Replacement { first, middle, last } = @replacements[rule]
        spec done = spelled(before, items[..at])
        spec inner = middle_of(after, middle)
        spec outer = last_of(last)
        prove start.turns(before[rule], [first] + inner + outer)
        proof keeps_turning(start, @alphabet(), before[rule], [first] + inner + outer)
        spec earlier = @alphabet()
        @append(first, edit body, after)
        proof keeps_turning(earlier, @alphabet(), before[rule], [first] + inner + outer)
        spec begun = spelled(after, body)
        proof carries_on(@alphabet(), done, begun, first, inner, outer)
        if middle is some(rest) { body.push(:rule(rest)) }
        prove spelled(after, body) == begun + inner
        if last is some(letter) { @append(letter, edit body, after) }
      }
    }
  }
}

fn Round.append(edit self, letter: Letter, edit body: List<Item>, words: ProofOnly<Words>) {
  spec start = (old self).alphabet()
  spec word = spelled(words, old body)
  proved require letter < start.size() and is_within(body, words.size, start.size())
  proved require start.is_settled(word)
  proved require if body.last() is some(:rule(_)) { start.is_settled(word + [letter]) }

  claim @replacements == old @replacements and @alphabet().extends(start)
  claim is_within(body, words.size, @alphabet().size())
  claim @alphabet().turns(start.expanded(word) + start.piece(letter), spelled(words, body))
  claim body.last() is some(:letter(end))
    and spelled(words, body).last() == end
    and @alphabet().ends_like(end, letter)

  if body.last() is some(:letter(previous)) and @joined(previous, letter) is some(meaning) {
    spec rest = spelled(words, body[..body.size - 1])
    prove word == rest + [previous]
    both = @first_new + @made.id_of(meaning)
    body[body.size - 1] = :letter(both)
    prove spelled(words, body) == rest + [both]
    proof joins(start, @alphabet(), rest, previous, letter, both)
  } else {
    prove if body.last() is some(:letter(end)) {
      word == spelled(words, body[..body.size - 1]) + [end]
    }

    body.push(:letter(letter))
    prove spelled(words, body) == word + [letter]
    proof follows(start, word, letter)
  }
}

// Even rounds join each run of one letter. Odd rounds split the letters into two sides, and join a
// left one to a right one. Such pairs can't overlap, so a word is compressed in the same way
// however its rules divide it.
fn Round.joined(self, left: Letter, right: Letter) -> Meaning? {
  proved require left < @alphabet().size() and right < @alphabet().size()

  claim (result is not none) == @alphabet().can_join(left, right)
  claim if result is some(meaning) {
    is_meaning(@number, @first_new, meaning)
      and letters_of(meaning) == @alphabet().piece(left) + @alphabet().piece(right)
      and if meaning is :run(letter, _) { letter == @alphabet().base(left) }
  }

  if @number % 2 == 0 {
    letter = @letter_repeated_by(left)
    if letter != @letter_repeated_by(right) { return none }
    return :run(letter, @run_length(left).add(@run_length(right)))
  }

  are_old = left < @first_new and right < @first_new
  if are_old and @is_left(left) and not @is_left(right) { :pair(left, right) } else { none }
}

// Any split gives the right answer. One that looks random makes the words shrink quickly.
fn Round.is_left(self, letter: Letter) -> Bool {
  claim result == goes_left(@number, letter)

  splitmix.mix(splitmix.mix(u64(@number)) ^ u64(letter)) % 2 == 0
}

fn Round.letter_repeated_by(self, letter: Letter) -> Letter {
  if letter >= @first_new and @made.at(letter - @first_new) is :run(repeated, _) {
    repeated
  } else {
    letter
  }
}

fn Round.run_length(self, letter: Letter) -> Nat {
  if letter >= @first_new and @made.at(letter - @first_new) is :run(_, length) {
    length
  } else {
    Nat.from_u64(1)
  }
}
