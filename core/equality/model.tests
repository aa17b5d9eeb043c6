// A slow, plain version of equality, which writes every expression out, and terms to try it on.
import ../laws { Laws }
import ../terms { Id, Terms }

// Two terms are equal under the laws exactly when they have the same normal form.
pub fn normal_form(terms: Terms, id: Id, laws: Laws) -> Text {
  if not laws.associative { return tree_form(terms, id, laws) }

  var word = written_out(terms, id)
  if laws.identity { word.retain(letter => letter != "e") }
  if laws.commutative { word.sort() }
  if laws.commutative and laws.idempotent { word.dedup() }
  if laws.idempotent and not laws.commutative { band_form(word) } else { word.join(" ") }
}

fn tree_form(terms: Terms, id: Id, laws: Laws) -> Text {
  :combined(left, right) = terms.items[id] else return written_out(terms, id)[0]
  var operands: List<Text> = [tree_form(terms, left, laws), tree_form(terms, right, laws)]
  if laws.identity { operands.retain(operand => operand != "e") }
  if laws.commutative { operands.sort() }
  if laws.idempotent { operands.dedup() }
  match operands {
    [] => "e"
    [only] => only
    else => "({operands.join(" ")})"
  }
}

pub fn written_out(terms: Terms, id: Id) -> List<Text> {
  match terms.items[id] {
    :identity => ["e"]
    :input(input) => ["x{input}"]
    :combined(left, right) => written_out(terms, left) + written_out(terms, right)
  }
}

// The theorem of Green and Rees: a word is determined by its longest prefix that lacks a letter,
// the letter that follows, and the same two from the other end.
fn band_form(word: [Text]) -> Text {
  if word.is_empty() { return "" }
  letters = Set.of(word).size
  var end = 0, start = word.size - 1
  while Set.of(word[..end + 1]).size < letters { end += 1 }
  while Set.of(word[start..]).size < letters { start -= 1 }
  "[{band_form(word[..end])} {word[end]} {word[start]} {band_form(word[start + 1..])}]"
}

// The identity, some inputs, and a combination of two earlier terms for each pick. A pick is passed
// over if its term would be too long for the model to write out.
pub fn picked_terms(input_count: Size, picks: [(u8, u8)]) -> Terms {
  var terms = Terms()
  for input in 0..input_count { _ = terms.add(:input(input)) }
  _ = terms.add(:identity)
  for (a, b) in picks.first_items(24) {
    (left, right) = (Int(a) % terms.items.size, Int(b) % terms.items.size)
    if written_out(terms, left).size + written_out(terms, right).size <= 40 {
      _ = terms.add(:combined(left, right))
    }
  }

  terms
}

// Every term of up to `max_leaves` leaves, made of the identity and some inputs.
pub fn all_terms(input_count: Size, max_leaves: Size) -> Terms {
  var terms = picked_terms(input_count, [])
  var by_leaves: List<List<Id>> = [[], all_ids(terms)]
  for leaves in 2..=max_leaves {
    var made = List<Id>()
    for left_leaves in 1..leaves {
      for left in by_leaves[left_leaves] {
        for right in by_leaves[leaves - left_leaves] {
          made.push(terms.add(:combined(left, right)))
        }
      }
    }

    by_leaves.push(made)
  }

  terms
}

// Combines a term with itself, and so on, for 2^times copies of it.
pub fn doubled(edit terms: Terms, id: Id, times: Size) -> Id {
  var power = id
  for _ in 0..times { power = terms.add(:combined(power, power)) }
  power
}

pub fn all_ids(terms: Terms) -> List<Id> { List.filled_by(terms.items.size, id => id) }

// Expects two terms to have the same class exactly when the model finds them equal.
pub fn expect_classes(terms: Terms, laws: Laws, classes: [Size]) {
  expect classes.size == terms.items.size
  var form_of_class = Map<Size, Text>(), class_of_form = Map<Text, Size>()
  for id, class in classes {
    form = normal_form(terms, id, laws)
    expect form_of_class.get_or_insert(class, form) == form
    expect class_of_form.get_or_insert(form, class) == class
  }
}
