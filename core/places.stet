// Sets of places in a list, which share their parts. Joining two that are unbroken and side by side
// takes constant time, and adding one place to any set takes log n.

// The places from the first number up to the second, or those in each half of a part of the list.
pub type Places = run(Int, Int) | halves(Frozen<Places>, Frozen<Places>)

pub spec fn Places.has(self, place: Int) -> Bool {
  match self {
    :run(start, end) => start <= place < end
    :halves(lower, upper) => lower.has(place) or upper.has(place)
  }
}

// Whether it's a set of the places from `low` up to `high`, which is only ever split in the middle.
pub spec fn Places.is_within(self, low: Int, high: Int) -> Bool {
  0 <= low <= high and match self {
    :run(start, end) => start >= end or (low <= start and end <= high)
    :halves(lower, upper) =>
      lower.is_within(low, (low + high) / 2) and upper.is_within((low + high) / 2, high)
  }
}

proof fn stay_inside(places: Places, low: Int, high: Int) {
  require places.is_within(low, high)

  claim every place: Int {
    if places.has(place) { low <= place < high }
  }

  if places is :halves(lower, upper) {
    stay_inside(lower.value, low, (low + high) / 2)
    stay_inside(upper.value, (low + high) / 2, high)
  }
}

pub fn empty() -> Places { :run(0, 0) }
pub fn single(place: Int) -> Places { :run(place, place + 1) }

fn Places.is_empty(self) -> Bool { self is :run(start, end) and start >= end }

// Joins two runs, if either is empty or the second starts just where the first ends.
pub fn in_turn(first: Places, second: Places) -> Places? {
  if first.is_empty() { return second }
  if second.is_empty() { return first }
  (:run(start, middle), :run(next, end)) = (first, second) else return none
  if middle == next { :run(start, end) } else { none }
}

// Joins two sets of the places from `low` up to `high`, or returns none if they share one.
// allow(may-not-terminate): each call has half as many places, and two sets of one place share it.
pub fn disjoint_union(a: Places, b: Places, low: Int, high: Int) -> Places? {
  proved require a.is_within(low, high) and b.is_within(low, high)

  claim (result is none) == any place in low..high { a.has(place) and b.has(place) }
  claim if result is some(union) {
    union.is_within(low, high)
      and every place: Int { union.has(place) == (a.has(place) or b.has(place)) }
  }

  if (in_turn(a, b) else in_turn(b, a)) is some(joined) { return joined }
  if a is :run(start, end) and b is :run(other_start, other_end) {
    if max(start, other_start) < min(end, other_end) { return none }
  }

  middle = (low + high) / 2
  (a_lower, a_upper) = a.cut(low, high)
  (b_lower, b_upper) = b.cut(low, high)
  lower = try disjoint_union(a_lower, b_lower, low, middle)
  upper = try disjoint_union(a_upper, b_upper, middle, high)
  if lower is :run(_, _) and upper is :run(_, _) and in_turn(lower, upper) is some(joined) {
    return joined
  }

  :halves(Frozen.of(lower), Frozen.of(upper))
}

fn Places.cut(self, low: Int, high: Int) -> (Places, Places) {
  proved require @is_within(low, high)

  claim result.0.is_within(low, (low + high) / 2) and result.1.is_within((low + high) / 2, high)
  claim every place: Int {
    result.0.has(place) == (@has(place) and low <= place < (low + high) / 2)
      and result.1.has(place) == (@has(place) and (low + high) / 2 <= place < high)
      and @has(place) == (result.0.has(place) or result.1.has(place))
  }

  proof if self is :halves(lower, upper) {
    stay_inside(lower.value, low, (low + high) / 2)
    stay_inside(upper.value, (low + high) / 2, high)
  }

  middle = (low + high) / 2
  match self {
    :run(start, end) => (:run(start, min(end, middle)), :run(max(start, middle), end))
    :halves(lower, upper) => (lower.value, upper.value)
  }
}
