// Where in a routine one of its outputs went wrong.
import ./laws { Laws }
import ./reader
import ./recording { Recording }
import ./repair { is_beyond }
import ./symbols { symbols_in }
import ./terms { Id }

// A combination, numbered from 1 in its run, and the whole name of its stage, if it has one.
pub data Step { number: Size, stage: Text? }

pub type Finding =
  // The earliest of the output's steps that no further steps could turn into the intended output.
  | wrong_step(Step)
  // The step that made the output. It could still be repaired, and so could all of the others.
  | last_step(Step)
  // The intended output has a symbol twice.
  | not_looked_for

// Whether this is the true finding for an output that's wrong.
pub spec fn is_finding_of(
  given: Finding?,
  found: Recording,
  intended: Recording,
  output: Size,
  laws: Laws,
) -> Bool {
  root = found.circuit.outputs.get(output) else return false
  goal = intended.expressions().get(output) else return false
  terms = found.circuit.terms
  if terms.items.get(root) is not some(:combined(_, _)) { return given is none }
  if not symbols_in(laws, goal).all_distinct(symbol => symbol) {
    return given is some(:not_looked_for)
  }

  match given {
    some(:wrong_step(step)) => has_its_stage(step, found)
      and is_beyond(terms, found.size + step.number, root, goal, laws)
      and every earlier in 0..found.size + step.number {
        not is_beyond(terms, earlier, root, goal, laws)
      }
    some(:last_step(step)) => has_its_stage(step, found)
      and found.size + step.number == root
      and every id in 0..terms.items.size { not is_beyond(terms, id, root, goal, laws) }
    some(:not_looked_for) | none => false
  }
}

spec fn has_its_stage(step: Step, found: Recording) -> Bool {
  step.stage == found.circuit.stages.name_of(found.size + step.number)
}

// Returns none if no step made the output.
pub fn of(found: Recording, intended: Recording, output: Size, laws: Laws) -> Finding? {
  require output < found.output_count(), output < intended.output_count()

  claim is_finding_of(result, found, intended, output, laws)

  (terms, root) = (found.circuit.terms, found.circuit.outputs[output])
  if terms.items[root] is not :combined(_, _) { return none }

  goal = intended.circuit.outputs[output]
  order = reader.if_distinct(intended, goal, laws) else return :not_looked_for
  match repair.first_beyond(terms, root, intended.circuit.terms, goal, order, laws) {
    some(id) => :wrong_step(step_that_made(found, id))
    none => :last_step(step_that_made(found, root))
  }
}

fn step_that_made(recorded: Recording, id: Id) -> Step {
  claim recorded.size + result.number == id and has_its_stage(result, recorded)

  number = id - recorded.size
  Step { number, stage: recorded.stage(number) }
}
