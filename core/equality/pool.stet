// Numbers values as it meets them, so that equal values get the same number.

pub type Pool<T: Key + Copy + Owned> { values: Set<T> }

// The values, by their numbers.
pub spec fn Pool.items(self) -> [T] {
  claim every id, value in result {
    every earlier in 0..id { result[earlier] != value }
  }

  @values.items().map(entry => entry.key)
}

pub fn Pool.new() -> Pool<T> {
  claim result.items().is_empty()

  Pool { values: Set() }
}

pub fn Pool.id_of(edit self, value: T) -> Size {
  spec before = (old self).items()

  claim @items().get(result) == value
  claim @items() == if before.has(value) { before } else { before + [value] }

  if @values.position(value) is some(id) { return id }
  @values.add(value)
  @values.size - 1
}

pub fn Pool.at(self, id: Size) -> read T { @values.key_at(id) }
pub fn Pool.size(self) -> Size { @values.size }
