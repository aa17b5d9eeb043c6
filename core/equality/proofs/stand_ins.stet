part of stand_ins

spec fn repeated(word: [Int], copies: Int) -> [Int] {
  decreases copies

  if copies <= 0 { [] } else { word + repeated(word, copies - 1) }
}

proof fn copies_add_up(word: [Int], first: Int, second: Int) {
  require first >= 0, second >= 0
  decreases first

  claim repeated(word, first + second) == repeated(word, first) + repeated(word, second)

  if first > 0 { copies_add_up(word, first - 1, second) }
}

spec fn unread(terms: Terms, stack: [Power]) -> [Int] {
  top = stack.last() else return []
  top.word(terms) + unread(terms, stack[..stack.size - 1])
}
