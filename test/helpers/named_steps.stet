import symcheck { Context, Element }

// Folds from the left, and names a stage before each step, by the place of the item that it adds.
pub fn fold_naming_each_step(
  edit context: Context,
  xs: [Element],
  name_for: fn(Int) -> Text,
) -> List<Element> {
  var sum = xs[0]
  for at in 1..xs.size {
    context.name_stage(name_for(at))
    sum = context.combine(sum, xs[at])
  }

  [sum]
}
