// Numbers the leaves of terms, so that the identity and the inputs can be handled alike. Only this
// module knows how a symbol's number differs from its input's.
import ./expressions { Expression }
import ./laws { Laws }
import ./terms { Id, Terms }

// A leaf of a term. The identity is 0, and the inputs follow it in order.
pub type Symbol = Size

pub const identity: Symbol = 0

pub fn symbol_of(input: Size) -> Symbol { input + 1 }

pub fn input_of(symbol: Symbol) -> Int? {
  if symbol == identity { none } else { symbol - 1 }
}

// How many inputs have this symbol or a smaller one.
pub fn input_count_up_to(symbol: Symbol) -> Size { symbol }

// No real input or symbol is negative. Those stand for themselves, so that proofs needn't rule them
// out.
pub spec fn leaf_of(symbol: Int) -> Expression {
  if symbol == identity {
    :identity
  } else {
    :input(if symbol < 0 { symbol } else { symbol - 1 })
  }
}

// An expression's symbols, from left to right.
pub spec fn spelling(expression: Expression) -> [Int] {
  claim result.size > 0

  match expression {
    :identity => [identity]
    :input(input) => [if input < 0 { input } else { input + 1 }]
    :times(left, right) => spelling(left) + spelling(right)
  }
}

// The word that a term spells.
pub spec fn word_of(terms: Terms, id: Int) -> [Int] { spelling(terms.expression_of(id)) }

// An expression's symbols, where the identity is one only if its law isn't declared.
pub spec fn symbols_in(laws: Laws, expression: Expression) -> [Int] {
  match expression {
    :identity if laws.identity => []
    :identity | :input(_) => spelling(expression)
    :times(left, right) => symbols_in(laws, left) + symbols_in(laws, right)
  }
}

pub spec fn without_identity(word: [Int]) -> [Int] { word.filter(symbol => symbol != identity) }

// The inputs that some symbols stand for.
pub spec fn as_inputs(symbols: [Int]) -> [Int] {
  symbols.filter(symbol => symbol != identity).map(symbol => symbol - 1)
}

pub spec fn listed(symbols: Set<Symbol>) -> [Int] { symbols.items().map(entry => Int(entry.key)) }

pub proof fn has_real_symbols(terms: Terms, id: Id) {
  decreases id

  claim every symbol in spelling(terms.expression_of(id)) { 0 <= symbol <= Size.largest() + 1 }

  if terms.items.get(id) is some(:combined(left, right)) {
    has_real_symbols(terms, left)
    has_real_symbols(terms, right)
  }
}
