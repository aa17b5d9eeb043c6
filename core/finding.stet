// Where in a routine one of its outputs went wrong.
import ./laws { Laws }
import ./recording { Recording }
import ./repair
import ./symbols
import ./terms { Id }

// A combination, numbered from 1 in its run, and the whole name of its stage, if it has one.
pub data Step { number: Size, stage: Text? }

pub type Finding =
  // The earliest of the output's steps that no further steps could turn into the intended output.
  | wrong_step(Step)
  // The step that made the output. It could still be repaired, and so could all of the others.
  | last_step(Step)
  // The intended output has a symbol twice.
  | not_looked_for

// Returns none if no step made the output.
pub fn of(found: Recording, intended: Recording, output: Size, laws: Laws) -> Finding? {
  (made, wanted) = (found.contents(), intended.contents())
  (terms, root) = (made.circuit.terms, made.circuit.outputs[output])
  if terms.items[root] is not :combined(_, _) { return none }

  goal = wanted.circuit.outputs[output]
  order = symbols.if_distinct(wanted, goal, laws) else return :not_looked_for
  match repair.first_beyond(terms, root, wanted.circuit.terms, goal, order, laws) {
    some(id) => :wrong_step(step_that_made(found, id))
    none => :last_step(step_that_made(found, root))
  }
}

fn step_that_made(recorded: Recording, id: Id) -> Step {
  number = id - recorded.size
  Step { number, stage: recorded.stage(number) }
}
