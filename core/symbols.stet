// Reads a term's symbols from left to right, and only as far as they're needed, since there may be
// far more of them than memory holds. Under the identity law, the identity isn't one of them.
import ./contents { Contents }
import ./equality/algebra { Symbol }
import ./laws { Laws }
import ./terms { Id }

// Returns a term's symbols in order, or none if it has one twice.
pub fn if_distinct(made: Contents, root: Id, laws: Laws) -> Set<Symbol>? {
  var symbols = Set<Symbol>(), pending: List<Id> = [root]
  while next(made, laws, edit pending) is some(symbol) {
    if not symbols.add(symbol) { return none }
  }

  symbols
}

// The identity, or some inputs in a row that rise by one.
pub data Run { first: Symbol, size: Size }

pub data Runs { leading: List<Run>, has_more: Bool }

// Returns the first few runs in a term, each as long as it can be.
pub fn runs(made: Contents, root: Id, laws: Laws, limit: Size) -> Runs {
  var leading = List<Run>(), pending: List<Id> = [root]
  while next(made, laws, edit pending) is some(symbol) {
    if edit leading.last() is some(run) and run.goes_on_with(symbol) {
      run.size += 1
    } else if leading.size < limit {
      leading.push(Run { first: symbol, size: 1 })
    } else {
      return Runs { leading, has_more: true }
    }
  }

  Runs { leading, has_more: false }
}

fn Run.goes_on_with(self, symbol: Symbol) -> Bool {
  @first != algebra.identity and symbol == @first + @size
}

// Takes the first symbol from a stack of terms.
fn next(made: Contents, laws: Laws, edit pending: List<Id>) -> Symbol? {
  while pending.pop() is some(id) {
    if laws.identity and made.is_blank[id] { continue }
    match made.circuit.terms.items[id] {
      :identity => return algebra.identity
      :input(input) => return input + 1
      :combined(left, right) => {
        pending.push(right)
        pending.push(left)
      }
    }
  }

  none
}
