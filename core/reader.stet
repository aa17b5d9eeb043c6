// Reads a term's symbols from left to right, and only as far as they're needed, since there may be
// far more of them than memory holds. Under the identity law, the identity isn't one of them.
import ./laws { Laws }
import ./leaves
import ./recording { Recording }
import ./symbols { Symbol, listed, symbols_in }
import ./terms { Id, Terms }

pub spec fn word_under(terms: Terms, id: Int, laws: Laws) -> [Int] {
  symbols_in(laws, terms.expression_of(id))
}

// Returns a term's symbols in order, or none if it has one twice.
pub fn if_distinct(recorded: Recording, root: Id, laws: Laws) -> Set<Symbol>? {
  spec word = word_under(recorded.circuit.terms, root, laws)
  claim (result is none) == not word.all_distinct(symbol => symbol)
  claim if result is some(distinct) { listed(distinct) == word }

  var seen = Set<Symbol>(), pending: List<Id> = [root]
  while next(recorded, laws, edit pending) is some(symbol) {
    invariant listed(seen) + unread(recorded.circuit.terms, pending, laws) == word

    if not seen.add(symbol) { return none }
  }

  seen
}

// The identity, or some inputs in a row that rise by one.
pub data Run { first: Symbol, size: Size }

pub data Runs { leading: List<Run>, has_more: Bool }

pub spec fn spelled(runs: [Run]) -> [Int] {
  last = runs.last() else return []
  spelled(runs[..runs.size - 1]) + range_list(last.first, last.first + last.size)
}

// Returns the first few runs in a term, each as long as it can be.
pub fn runs(recorded: Recording, root: Id, laws: Laws, limit: Size) -> Runs {
  spec word = word_under(recorded.circuit.terms, root, laws)
  claim spelled(result.leading).is_prefix_of(word)
  claim result.has_more == (spelled(result.leading).size < word.size)
  claim if result.has_more { result.leading.size == limit } else { result.leading.size <= limit }
  claim every run in result.leading {
    run.size == 1 or (run.size > 1 and run.first != symbols.identity)
  }

  var leading = List<Run>(), pending: List<Id> = [root]
  while next(recorded, laws, edit pending) is some(symbol) {
    invariant spelled(leading) + unread(recorded.circuit.terms, pending, laws) == word

    if edit leading.last() is some(run) and run.goes_on_with(symbol) {
      run.size += 1
    } else if leading.size < limit {
      leading.push(Run { first: symbol, size: 1 })
    } else {
      return Runs { leading, has_more: true }
    }
  }

  Runs { leading, has_more: false }
}

fn Run.goes_on_with(self, symbol: Symbol) -> Bool {
  @first != symbols.identity and symbol == @first + @size
}

// Takes the first symbol from a stack of terms.
fn next(recorded: Recording, laws: Laws, edit pending: List<Id>) -> Symbol? {
  spec all = unread(recorded.circuit.terms, old pending, laws)
  claim match result {
    some(symbol) => all == [Int(symbol)] + unread(recorded.circuit.terms, pending, laws)
    none => all.is_empty()
  }

  while pending.pop() is some(id) {
    invariant unread(recorded.circuit.terms, pending, laws) == all

    proof blanks_are_empty(recorded.circuit.terms, id, laws)
    if laws.identity and recorded.is_blank[id] { continue }
    match recorded.circuit.terms.items[id] {
      :identity => return symbols.identity
      :input(input) => return symbols.symbol_of(input)
      :combined(left, right) => {
        pending.push(right)
        pending.push(left)
      }
    }
  }

  none
}

spec fn unread(terms: Terms, stack: [Id], laws: Laws) -> [Int] {
  top = stack.last() else return []
  word_under(terms, top, laws) + unread(terms, stack[..stack.size - 1], laws)
}

proof fn blanks_are_empty(terms: Terms, id: Id, laws: Laws) {
  decreases id

  claim if laws.identity and leaves.inputs_of(terms, id).is_empty() {
    word_under(terms, id, laws).is_empty()
  }

  if terms.items.get(id) is some(:combined(left, right)) {
    blanks_are_empty(terms, left, laws)
    blanks_are_empty(terms, right, laws)
  }
}
