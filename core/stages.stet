// The names that a routine gave to the stages of one run.
import ./terms { Id }

// A name, and the id of the next term to be made when it was given.
pub data Stage { start: Id, name: Text }

pub type Stages { pub readonly items: List<Stage> }

pub fn Stages.new() -> Stages { Stages { items: [] } }

// Gives a name to the terms from `start` on. No earlier stage may start later.
pub fn Stages.begin(edit self, start: Id, name: Str) { @items.push(Stage { start, name }) }

// The latest name that was given before a term was made.
pub fn Stages.name_at(self, id: Id) -> Text? {
  begun = @items.partition_point(stage => stage.start <= id)
  @items[..begun].last()?.name
}
