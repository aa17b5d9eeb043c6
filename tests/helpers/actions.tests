// Draws routines that combine their elements and name their stages in any way.

pub type Action = name(Name) | combine(Pick, Pick)

// A few names are common, so that they're given again, and are easily taken for each other.
pub type Name = common(u8) | other(Text)

const common_names: List<Text> = ["", "a", "A", "a ", "no stage", "é", "éé"]

pub fn Name.text(self) -> Text {
  match self {
    :common(at) => common_names[Int(at) % common_names.size]
    :other(text) => text
  }
}

// One of the leaves and the results so far. Recent ones make chains, so that a last result uses
// some of the steps and not others.
pub type Pick = anywhere(u8) | recent(u8)

pub fn Pick.place(self, count: Size) -> Size {
  match self {
    :anywhere(at) => Int(at) % count
    :recent(back) => count - 1 - Int(back) % min(count, 3)
  }
}

// Returns the leaves, and then the result of each step.
pub fn perform<T: Copy + Owned, State: Any>(
  actions: [Action],
  leaves: [T],
  edit state: State,
  combine: fn(edit State, T, T) -> T,
  name_stage: fn(edit State, Str),
) -> List<T> {
  var made = copy leaves
  for action in actions {
    match action {
      :name(name) => name_stage(edit state, name.text())
      :combine(a, b) =>
        made.push(combine(edit state, made[a.place(made.size)], made[b.place(made.size)]))
    }
  }

  made
}
