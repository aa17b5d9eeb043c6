// Folds that are given by the word that they spell.
import symcheck { Comparison, Context, Element, Laws }

// Folds the inputs that `word` names. -1 stands for the identity.
pub fn spell(edit context: Context, xs: [Element], word: [Int]) -> List<Element> {
  operands = word.map(input => if input == -1 { context.identity() } else { xs[input] })
  symcheck.fold(edit context, operands)
}

pub fn compare_words(size: Size, declared: Laws, found: [Int], intended: [Int]) -> Comparison {
  symcheck.compare(
    size,
    declared,
    (edit context, xs) => spell(edit context, xs, intended),
    (edit context, xs) => spell(edit context, xs, found),
  )
}
