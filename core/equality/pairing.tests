test "each pair gets back the values of its own two terms" (pairs: List<Pair>) {
  names = roots_of(pairs).map(id => "term {id}")
  expect map_pairs(names, (a, b) => "{a}, {b}") == pairs.map(((a, b)) => "term {a}, term {b}")
}
