part of fingerprints

spec fn value_of(word: [Int]) -> Int {
  claim result >= 0

  last = word.last() else return 0
  value_of(word[..word.size - 1]) * base + max(last, 0)
}

spec fn scale_of(word: [Int]) -> Int {
  claim result > 0

  if word.is_empty() { 1 } else { scale_of(word[..word.size - 1]) * base }
}

proof fn digits_join(u: [Int], v: [Int]) {
  decreases v.size

  claim value_of(u + v) == value_of(u) * scale_of(v) + value_of(v)
  claim scale_of(u + v) == scale_of(u) * scale_of(v)

  if v.size > 0 { digits_join(u, v[..v.size - 1]) }
}

proof fn are_joined(left: Fingerprint, right: Fingerprint, both: Fingerprint, u: [Int], v: [Int]) {
  require left.is_of(u), right.is_of(v)
  require both.value == (left.value * right.scale + right.value) % modulus
  require both.scale == left.scale * right.scale % modulus

  claim both.is_of(u + v)

  digits_join(u, v)
}
