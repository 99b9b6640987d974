// All of a town's bylaws as they stand on one day.
import time { Date }
import ./amendments { Amendment, Change }
import ./bylaws { Bylaw, Clause, Event }

pub data Town {
  day: Date,
  bylaws: List<Bylaw>,
  applied: List<Amendment>,  // An event's step is a position in this list.
  strays: List<Event>,       // The changes that found no clause to change or to flag.
}

// A clause, by its position and its bylaw's.
pub data Place { bylaw: Size, clause: Size }

pub fn Town.clause(self, place: Place) -> read Clause { @bylaws[place.bylaw].clauses[place.clause] }

// Every clause, bylaw by bylaw and in the order of their numbers.
pub fn Town.places(self) -> List<Place> {
  var places = List<Place>()
  for at, bylaw in @bylaws {
    for clause in 0..bylaw.clauses.size { places.push(Place { bylaw: at, clause }) }
  }

  places.sort_by(place => (place.bylaw, @clause(place).label.number.sort_key()))
  places
}

pub fn rebuild(originals: [Bylaw], published: [Amendment], day: Date) -> Town {
  claim result.applied == amendments.in_force(published, day)
  claim every bylaw in result.bylaws { bylaw.effective <= day }

  applied = amendments.in_force(published, day)

  // A bylaw may be amended before it takes effect, so those are only left out afterward.
  (amended, strays) = amend(originals, applied)
  Town { day, bylaws: amended.filter(bylaw => bylaw.effective <= day), applied, strays }
}

spec fn names(changes: [Change], bylaw: Bylaw, clause: Clause) -> Bool {
  any change in changes {
    change.bylaw() == bylaw.title and change.clause().number == clause.label.number
  }
}

spec fn keeps_every_clause(amended: [Bylaw], originals: [Bylaw]) -> Bool {
  amended.size == originals.size and every b, original in originals {
    amended[b].title == original.title and amended[b].clauses.size >= original.clauses.size
  }
}

spec fn reads_the_same(a: Clause, b: Clause) -> Bool { a.label == b.label and a.text == b.text }

fn amend(originals: [Bylaw], applied: [Amendment]) -> (List<Bylaw>, List<Event>) {
  claim keeps_every_clause(result.0, originals)
  claim every b, original in originals {
    every c, clause in original.clauses {
      reads_the_same(result.0[b].clauses[c], clause)
        or any amendment in applied { names(amendment.changes, original, clause) }
    }
  }

  var amended = copy originals, strays = List<Event>()
  for step, amendment in applied {
    strays.append(apply_amendment(edit amended, amendment, step))
  }

  (amended, strays)
}

// Makes the amendment's changes one after another, and returns those that went astray.
fn apply_amendment(edit amended: List<Bylaw>, amendment: Amendment, step: Size) -> List<Event> {
  claim keeps_every_clause(amended, old amended)
  claim every b, original in old amended {
    every c, clause in original.clauses {
      reads_the_same(amended[b].clauses[c], clause) or names(amendment.changes, original, clause)
    }
  }

  var strays = List<Event>()
  for change in amendment.changes {
    if amended.find_where(bylaw => bylaw.title == change.bylaw()) is some(at) {
      if not amended[at].apply(change, step) {
        strays.push(Event { step, change, problem: :no_such_clause })
      }
    } else {
      strays.push(Event { step, change, problem: :no_such_bylaw })
    }
  }

  strays
}
