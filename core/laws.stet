// The algebraic laws that an operation may obey, and the sets of them.

// What the user promises about their operation. No law is assumed unless it's set here.
pub data Laws {
  associative: Bool = false,  // (a * b) * c = a * (b * c)
  commutative: Bool = false,  // a * b = b * a
  idempotent: Bool = false,   // a * a = a
  identity: Bool = false,     // e * a = a * e = a
}

// Algebra calls an operation with just these two laws a band.
pub const band_laws = Laws { associative: true, idempotent: true }

pub fn Laws.includes(self, other: Laws) -> Bool {
  claim result
    == ((if other.associative { @associative })
      and (if other.commutative { @commutative })
      and (if other.idempotent { @idempotent })
      and (if other.identity { @identity }))

  (@associative or not other.associative)
    and (@commutative or not other.commutative)
    and (@idempotent or not other.idempotent)
    and (@identity or not other.identity)
}

pub Laws is Shown {
  fn text(self) -> Text {
    var names = List<Str>()
    if @associative { names.push("associative") }
    if @commutative { names.push("commutative") }
    if @idempotent { names.push("idempotent") }
    if @identity { names.push("identity") }
    if names.is_empty() { "no laws" } else { names.join(" + ") }
  }
}

// All 16 sets of laws. Each comes after all of its subsets.
pub fn all_sets() -> List<Laws> {
  claim every laws: Laws { result.has(laws) }
  claim every at, laws in result {
    every later in result[at + 1..] { not laws.includes(later) }
  }

  List.filled_by(16, bits => Laws {
    associative: bits % 2 == 1,
    commutative: bits / 2 % 2 == 1,
    idempotent: bits / 4 % 2 == 1,
    identity: bits / 8 == 1,
  })
}

// Returns those of the sets that include none of the others.
pub fn minimal(sets: [Laws]) -> List<Laws> {
  claim every laws in result { sets.has(laws) }
  claim every laws in result {
    every other in sets {
      if laws.includes(other) { other == laws }
    }
  }

  claim every laws in sets {
    any kept in result { laws.includes(kept) }
  }

  sets.filter(laws => not sets.any(other => other != laws and laws.includes(other)))
}
