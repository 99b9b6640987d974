// One bylaw, and what a single change does to it.
import json { Json }
import time { Date }
import unicode
import ./amendments { Change, Words }
import ./numbers { Label, Number }

// Why a change wasn't made.
pub type Problem = words_missing | number_taken | no_such_clause | no_such_bylaw

// A change that was made, or else has a problem. `step` is its amendment's position among those in
// force.
pub data Event { step: Size, change: Change, problem: Problem? = none }

pub data Clause { label: Label, text: Text, history: List<Event> = [] }

pub Clause is Json {
  label as "number"
  skip history
}

pub fn Clause.is_flagged(self) -> Bool { @history.any(event => event.problem is not none) }

// The number that the clause had when `steps` amendments had applied, if it was there by then.
pub fn Clause.number_after(self, steps: Size) -> Number? {
  for event in @history {
    if event.step < steps or event.problem is not none { continue }
    match event.change {
      :insert(_) => return none
      :renumber(renumbering) => return renumbering.clause.number
      :replace(_) => {}
    }
  }

  @label.number
}

// An article's first line may say in parentheses what it's about, as in （使用の申請）.
pub fn Clause.caption(self) -> Str? {
  line = unicode.trim(@text.cut('\n').0)
  is_caption = (line.starts_with("（") and line.ends_with("）"))
    or (line.starts_with("(") and line.ends_with(")"))
  if is_caption { line } else { none }
}

// A new clause goes at the end of `clauses`, so a position identifies a clause through any
// renumbering.
pub type Bylaw {
  pub readonly title: Words,
  pub readonly effective: Date,
  pub readonly clauses: List<Clause>,
}
  claim has_distinct_numbers(@clauses), "has two clauses with the same number"

pub Bylaw is Json

fn has_distinct_numbers(clauses: [Clause]) -> Bool {
  every i, clause in clauses {
    every j in 0..i { clauses[j].label.number != clause.label.number }
  }
}

pub fn Bylaw.find(self, number: Number) -> Size? {
  @clauses.find_where(clause => clause.label.number == number)
}

// Makes the change, or else flags the clauses that it concerns. Returns false if there's no clause
// to change or to flag.
pub fn Bylaw.apply(edit self, change: Change, step: Size) -> Bool {
  claim @title == old @title and @effective == old @effective
  claim @clauses.size >= (old @clauses).size
  claim result == (change is :insert(_) or (old self).find(change.clause().number) is not none)

  // A clause's text only changes by a replacement that names it, and its number by a renumbering.
  claim every i, was in old @clauses {
    is_named = was.label.number == change.clause().number
    (@clauses[i].text == was.text or (is_named and change is :replace(_)))
      and (@clauses[i].label == was.label or (is_named and change is :renumber(_)))
  }

  // A replacement changes its words and nothing around them. Without them, it flags the clause.
  claim every i, was in old @clauses {
    if change is :replace(replacement) and was.label.number == replacement.clause.number {
      if was.text.contains(replacement.words) {
        @clauses[i].text == was.text.replace(replacement.words, replacement.by)
      } else {
        @clauses[i].text == was.text and @clauses[i].is_flagged()
      }
    }
  }

  // No later change clears a flag.
  claim every i, was in old @clauses {
    if was.is_flagged() { @clauses[i].is_flagged() }
  }

  made = Event { step, change }
  blocked = Event { step, change, problem: :number_taken }
  named = @find(change.clause().number)
  match change {
    :replace(replacement) => {
      edit clause = @clauses[named else return false]
      if clause.text.contains(replacement.words) {
        clause.text = clause.text.replace(replacement.words, replacement.by)
        clause.history.push(made)
      } else {
        clause.history.push(Event { step, change, problem: :words_missing })
      }
    }
    :insert(insertion) => if named is some(occupant) {
      @clauses[occupant].history.push(blocked)
    } else {
      @clauses.push(Clause { label: insertion.clause, text: insertion.text, history: [made] })
    }
    :renumber(renumbering) => {
      at = named else return false
      if @find(renumbering.to.number) is some(occupant) and occupant != at {
        // Later changes to the new number will land on the occupant, so it's in doubt too.
        @clauses[occupant].history.push(blocked)
        @clauses[at].history.push(blocked)
      } else {
        @clauses[at].label = renumbering.to
        @clauses[at].history.push(made)
      }
    }
  }

  true
}

// The title, and then each clause's number and text, in the order of the numbers.
pub fn Bylaw.full_text(self) -> Text {
  var text = "{@title}\n"
  for clause in @clauses.sorted_by(clause => clause.label.number.sort_key()) {
    text.add("\n{clause.label}\n{clause.text}\n")
  }

  text
}
