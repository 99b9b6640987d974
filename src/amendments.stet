// Published amendments, and the order in which they apply.
import json { Json }
import time { Date }
import ./numbers { Label }

pub type Words = Text where not it.is_empty(), "can't be empty"

pub data Amendment is Json { id: Words, published: Date, effective: Date, changes: List<Change> }

// Each change names its bylaw by title, and its clause by the number that it has at that moment.
pub type Change = replace(Replacement) | insert(Insertion) | renumber(Renumbering)

pub Change is Json { tag = :member("type") }

pub data Replacement { bylaw: Words, clause: Label, words: Words, by: Text }
pub data Insertion { bylaw: Words, clause: Label, text: Text }
pub data Renumbering { bylaw: Words, clause: Label, to: Label }

pub fn Change.bylaw(self) -> Str {
  match self {
    :replace(change) => change.bylaw
    :insert(change) => change.bylaw
    :renumber(change) => change.bylaw
  }
}

pub fn Change.clause(self) -> read Label {
  match self {
    :replace(change) => change.clause
    :insert(change) => change.clause
    :renumber(change) => change.clause
  }
}

// Returns the amendments that have taken effect by `day`, in the order that they apply. Those that
// tie on both dates stay in the order given.
pub fn in_force(published: [Amendment], day: Date) -> List<Amendment> {
  claim is_permutation(result, published.filter(amendment => amendment.effective <= day))
  claim every amendment in result { not (day < amendment.effective) }
  claim every i in 1..result.size {
    (result[i - 1].effective, result[i - 1].published) <= (result[i].effective, result[i].published)
  }

  var due = published.filter(amendment => amendment.effective <= day)
  due.sort_by(amendment => (amendment.effective, amendment.published))
  due
}
