// The phrases that she has kept, and their names.
import json { Json }
import ./phrases { Phrase }

pub const most_kept = 12

// They're listed by `turn`, which is the order that they were recorded in. Only a name can be
// changed.
pub type Kept { pub name: Text, pub readonly turn: Int, pub readonly phrase: Phrase }

pub Kept is Json

pub fn new_kept(phrase: Phrase, others: [Kept]) -> Kept {
  last_turn = others.map(other => other.turn).max() else 0
  Kept { name: "Phrase {lowest_free_number(others)}", turn: last_turn + 1, phrase }
}

fn lowest_free_number(others: [Kept]) -> Int {
  claim result >= 1 and not is_taken(result, others)
  claim every lower in 1..result { is_taken(lower, others) }

  var number = 1
  while others.any(other => other.name == "Phrase {number}") { number += 1 }
  number
}

spec fn is_taken(number: Int, others: [Kept]) -> Bool {
  any other in others { other.name == "Phrase {number}" }
}
