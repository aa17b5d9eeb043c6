fn members(places: Places) -> List<Int> {
  match places {
    :run(start, end) => List.filled_by(max(end - start, 0), offset => start + offset)
    :halves(lower, upper) => members(lower.value) + members(upper.value)
  }
}

expect in_turn(single(3), single(4)) == :run(3, 5)
expect in_turn(single(4), single(3)) is none
expect in_turn(empty(), single(3)) == single(3) and in_turn(single(3), empty()) == single(3)

test "sets are joined exactly when they share no place" (picks: List<(u8, u8)>) {
  size = each(1, 7, 16, 50)
  var sets = List.filled_by(size, single) + [empty()]
  for (first, second) in picks {
    (a, b) = (sets[Int(first) % sets.size], sets[sets.size - 1 - Int(second) % sets.size])
    both = members(a) + members(b)
    union = disjoint_union(a, b, 0, size)
    expect (union is none) == (Set.of(both).size < both.size)
    if union is some(joined) {
      expect members(joined) == both.sorted()
      sets.push(joined)
    }
  }
}

test "a set becomes a run again once its gaps are filled" {
  var places = empty()
  for at in 0..100 {
    places = try disjoint_union(places, single(at * 37 % 100), 0, 100)
  }

  expect places == :run(0, 100)
}
