// The names that a routine gave to the stages of one run.
import ./terms { Id }

// A name, and the id of the next term to be made when it was given.
pub data Stage { start: Id, name: Text }

pub type Stages { pub readonly items: List<Stage> }
  claim every at, stage in @items {
    every earlier in 0..at { @items[earlier].start <= stage.start }
  }

pub fn Stages.new() -> Stages { Stages { items: [] } }

// The latest name that was given before a term was made.
pub spec fn Stages.name_of(self, id: Int) -> Text? {
  at = @items.find_last_where(stage => stage.start <= id) else return none
  @items[at].name
}

// Gives a name to the terms from `start` on.
pub fn Stages.begin(edit self, start: Id, name: Str) {
  require if @items.last() is some(latest) { latest.start <= start }

  claim @items == old @items + [Stage { start, name }]
  claim every id: Int {
    @name_of(id) == if id < start { (old self).name_of(id) } else { name }
  }

  @items.push(Stage { start, name })
}

pub fn Stages.name_at(self, id: Id) -> Text? {
  claim result == @name_of(id)

  begun = @items.partition_point(stage => stage.start <= id)
  @items[..begun].last()?.name
}

// Where the first name that was given after a term was made starts.
pub fn Stages.next_start(self, id: Id) -> Id? {
  claim every later: Int {
    if id <= later and (if result is some(start) { later < start }) {
      @name_of(later) == @name_of(id)
    }
  }

  @items.get(@items.partition_point(stage => stage.start <= id))?.start
}
