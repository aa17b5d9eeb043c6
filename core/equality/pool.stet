// Numbers values as it meets them, so that equal values get the same number.

pub type Pool<T: Key + Copy + Owned> { values: Set<T> }

pub fn Pool.new() -> Pool<T> { Pool { values: Set() } }

pub fn Pool.id_of(edit self, value: T) -> Size {
  if @values.position(value) is some(id) { return id }
  @values.add(value)
  @values.size - 1
}

pub fn Pool.at(self, id: Size) -> read T { @values.key_at(id) }
pub fn Pool.size(self) -> Size { @values.size }
