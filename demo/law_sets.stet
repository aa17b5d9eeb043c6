// The sets of laws that the demo and the tests declare most often.
import symcheck { Laws }

pub const associative = Laws { associative: true }

// Joining strings and multiplying matrices obey these laws, as does adding integers.
pub const monoid = Laws { associative: true, identity: true }

// Filling each gap with the last value that was seen obeys these.
pub const band = Laws { associative: true, idempotent: true }

pub const like_sum = Laws { associative: true, commutative: true }
pub const like_max = Laws { associative: true, commutative: true, idempotent: true }
