// Runs a generic fold, scan or routing routine on symbols, and compares its outputs with the
// intended expressions under the laws that the caller declares.

pub module

import ./core/laws

pub type Laws = laws.Laws
