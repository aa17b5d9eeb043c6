// Runs a generic fold, scan or routing routine on symbols, and compares its outputs with the
// intended expressions under the laws that the caller declares.

pub module

import ./core/context
import ./core/laws
import ./core/recording

pub type Context = context.Context
pub type Element = context.Element
pub type Laws = laws.Laws
pub type Cost = recording.Cost
pub type Recording = recording.Recording

// Runs a routine once, on the symbols x0, x1 and so on, and returns what it did. If the routine
// fails, so does this.
pub fn record<E>(
  size: Size,
  routine: readonly fn(edit Context, [Element]) -> List<Element> fails E,
) -> Recording fails E {
  recording.new(size, context.run(size, routine))
}
