// Folds that name their stages in odd ways.
import symcheck { Context, Element }

// Of four inputs. It has a step before any name, one that it throws away, and a name with no step.
pub fn fold_with_spare(edit context: Context, xs: [Element]) -> List<Element> {
  pair = context.combine(xs[0], xs[1])
  context.name_stage("spare")
  _ = context.combine(xs[3], xs[2])
  context.name_stage("idle")
  context.name_stage("rest")
  symcheck.fold(edit context, [pair, xs[2], xs[3]])
}

// Of five inputs. It gives "b" first, but "a" has the first step.
pub fn fold_that_renames(edit context: Context, xs: [Element]) -> List<Element> {
  context.name_stage("b")
  fold_in_stages(edit context, xs, ["a", "b", "", "a"])
}

// Of four inputs. Its two names differ only in the part that a report leaves out.
pub fn fold_with_long_names(edit context: Context, xs: [Element]) -> List<Element> {
  start = "a".repeat(40)
  fold_in_stages(edit context, xs, ["{start}1", "{start}2", "{start}2"])
}

// Folds from the left, with a step for each of the names.
pub fn fold_in_stages(edit context: Context, xs: [Element], names: [Text]) -> List<Element> {
  var sum = xs[0]
  for at, name in names {
    context.name_stage(name)
    sum = context.combine(sum, xs[at + 1])
  }

  [sum]
}
