// Equality for an operation that's only associative, where a term is the word that its leaves
// spell.
//
// A word can be exponentially longer than its term, so this uses recompression (Jeż, "Faster fully
// compressed pattern matching by recompression"). The terms are read as a grammar. Each round
// replaces some neighboring letters with new ones, in the same way in every word, which keeps equal
// words equal and unequal ones unequal. The words shrink by about a quarter every two rounds, until
// they can be compared directly.
import big { Nat }
import splitmix
import ../expressions { Expression }
import ../terms { Id, Terms }
import ./algebra { Algebra, Symbol, first_seen }
import ./pool { Pool }

type Letter = Size
type RuleId = Size
type Item = letter(Letter) | rule(RuleId)

// The bodies of the rules, one after another. None is empty, and each uses only earlier rules.
type Grammar { items: List<Item> = [], starts: List<Size> = [0], first_unused: Letter = 0 }

fn Grammar.rule_count(self) -> Size { @starts.size - 1 }
fn Grammar.body(self, rule: RuleId) -> [Item] { @items[@starts[rule]..@starts[rule + 1]] }

fn Grammar.add(edit self, body: [Item]) -> RuleId {
  @items.extend(body)
  @starts.push(@items.size)
  @rule_count() - 1
}

Grammar is Algebra {
  // Nothing is claimed of these values yet.
  spec fn describes(self, _value: Item, _expression: Expression) -> Bool { true }

  fn leaf(edit self, symbol: Symbol) -> Item {
    @first_unused = max(@first_unused, symbol + 1)
    :letter(symbol)
  }

  fn combine(edit self, left: Item, right: Item) -> Item { :rule(@add([left, right])) }
}

// Returns a number for each root, which is the same exactly for those that spell the same word.
pub fn classes(terms: Terms, roots: [Id]) -> List<Size> {
  var grammar = Grammar {}
  var words = algebra.evaluate(edit grammar, terms, roots).map(item => List.filled(1, item))
  var number = 0
  while grammar.rule_count() > 0 {
    var round = Round { number, first_new: grammar.first_unused }
    grammar = round.compress(grammar, edit words)
    number += 1
  }

  var distinct = Pool<List<Item>>.new()
  words.map(word => distinct.id_of(word))
}

pub fn are_equal(terms: Terms, a: Id, b: Id) -> Bool {
  // Most words that differ show it here, which takes one pass instead of one for each round.
  if first_seen(terms, a, :front) != first_seen(terms, b, :front) { return false }
  found = classes(terms, [a, b])
  found[0] == found[1]
}

// What a new letter stands for.
type Meaning = run(Letter, Nat) | pair(Letter, Letter)

// What takes a rule's place after a round. Its first and last letters are moved out to the rules
// that use it, since those are the only ones that can join a neighbor there.
data Replacement { first: Letter, middle: RuleId?, last: Letter? }

type Round {
  number: Size,
  first_new: Letter,
  made: Pool<Meaning> = Pool(),
  replacements: List<Replacement> = [],
}

fn Round.compress(edit self, grammar: Grammar, edit words: [List<Item>]) -> Grammar {
  var smaller = Grammar {}, body = List<Item>()
  for rule in 0..grammar.rule_count() {
    @rewrite(grammar.body(rule), edit body)
    @replacements.push(Replacement {
      first: letter_of(body[0]),
      middle: if body.size > 2 { smaller.add(body[1..body.size - 1]) } else { none },
      last: if body.size > 1 { letter_of(body[body.size - 1]) } else { none },
    })
  }

  for edit word in words {
    @rewrite(word, edit body)
    swap(edit word, edit body)
  }

  smaller.first_unused = @first_new + @made.size()
  smaller
}

fn letter_of(item: Item) -> Letter {
  :letter(letter) = item else panic("a rewritten body starts and ends with a letter")
  letter
}

fn Round.rewrite(edit self, items: [Item], edit body: List<Item>) {
  body.clear()
  for item in items {
    match item {
      :letter(letter) => @append(letter, edit body)
      :rule(rule) => {
        Replacement { first, middle, last } = @replacements[rule]
        @append(first, edit body)
        if middle is some(rest) { body.push(:rule(rest)) }
        if last is some(letter) { @append(letter, edit body) }
      }
    }
  }
}

fn Round.append(edit self, letter: Letter, edit body: List<Item>) {
  if body.last() is some(:letter(previous)) and @joined(previous, letter) is some(meaning) {
    body[body.size - 1] = :letter(@first_new + @made.id_of(meaning))
  } else {
    body.push(:letter(letter))
  }
}

// Even rounds join each run of one letter. Odd rounds split the letters into two sides, and join a
// left one to a right one. Such pairs can't overlap, so a word is compressed in the same way
// however its rules divide it.
fn Round.joined(self, left: Letter, right: Letter) -> Meaning? {
  if @number % 2 == 0 {
    letter = @letter_repeated_by(left)
    if letter != @letter_repeated_by(right) { return none }
    return :run(letter, @run_length(left).add(@run_length(right)))
  }

  are_old = left < @first_new and right < @first_new
  if are_old and @is_left(left) and not @is_left(right) { :pair(left, right) } else { none }
}

// Any split gives the right answer. One that looks random makes the words shrink quickly.
fn Round.is_left(self, letter: Letter) -> Bool {
  splitmix.mix(splitmix.mix(u64(@number)) ^ u64(letter)) % 2 == 0
}

fn Round.letter_repeated_by(self, letter: Letter) -> Letter {
  if letter >= @first_new and @made.at(letter - @first_new) is :run(repeated, _) {
    repeated
  } else {
    letter
  }
}

fn Round.run_length(self, letter: Letter) -> Nat {
  if letter >= @first_new and @made.at(letter - @first_new) is :run(_, length) {
    length
  } else {
    Nat.from_u64(1)
  }
}
