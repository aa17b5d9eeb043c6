// The names that a routine gave to the stages of one run.
import ./terms { Id }

// A name, and the id of the next term to be made when it was given.
data Stage { start: Id, name: Text }

pub type Stages { named: List<Stage> }

pub fn Stages.new() -> Stages { Stages { named: [] } }

// Gives a name to the terms from `start` on. No earlier stage may start later.
pub fn Stages.begin(edit self, start: Id, name: Str) { @named.push(Stage { start, name }) }

// The latest name that was given before a term was made.
pub fn Stages.name_at(self, id: Id) -> Text? {
  begun = @named.partition_point(stage => stage.start <= id)
  @named[..begun].last()?.name
}
