// The routines of routines.stet, in the form that symcheck calls.
import symcheck { Context, Element }
import ./routines

pub fn strided_fold(edit context: Context, xs: [Element]) -> List<Element> {
  [routines.strided_fold(xs, (a, b) => context.combine(a, b))]
}

pub fn kogge_stone(edit context: Context, xs: [Element]) -> List<Element> {
  routines.kogge_stone(xs, (a, b) => context.combine(a, b))
}

pub fn blelloch(edit context: Context, xs: [Element]) -> List<Element> {
  routines.blelloch(xs, context.identity(), (a, b) => context.combine(a, b))
}

pub fn block_scan(edit context: Context, xs: [Element]) -> List<Element> {
  routines.block_scan(xs, context.identity(), edit context, Context.combine, Context.name_stage)
}
