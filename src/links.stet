// Follows a clause's borrowings to the clauses that they name.
import ./borrowings
import ./bylaws { Bylaw }
import ./citations { Spot, Target }
import ./numbers { Number }
import ./titles { Titles }
import ./towns { Place, Town }

pub type Reason = unknown_bylaw | unknown_clause | reworded

// A sentence that a person has to read.
pub data Doubt { reason: Reason, sentence: Text }

pub data Links { lenders: List<Place> = [], doubts: List<Doubt> = [] }

pub fn follow(town: Town, titles: Titles, citing: Place) -> Links {
  var links = Links {}
  for borrowing in borrowings.find(town.clause(citing).text) {
    source = borrowing.citation.source
    named = if source is some(name) { titles.find(name, citing.bylaw) } else { citing.bylaw }
    bylaw = named else {
      links.doubts.push_unique(Doubt { reason: :unknown_bylaw, sentence: borrowing.sentence })
      continue
    }

    here = if bylaw == citing.bylaw { citing.clause } else { none }
    lenders = Contents(town.bylaws[bylaw]).select(borrowing.citation.target, here)
    for clause in lenders {
      if clause != here { links.lenders.push_unique(Place { bylaw, clause }) }
    }

    if lenders.is_empty() {
      links.doubts.push_unique(Doubt { reason: :unknown_clause, sentence: borrowing.sentence })
    }
  }

  links
}

// A bylaw's table of contents, in the order of the numbers.
type Contents { rows: List<Row> }
data Row { number: Number, clause: Size }

fn Contents.new(bylaw: Bylaw) -> Contents {
  var rows = List<Row>()
  for at, clause in bylaw.clauses { rows.push(Row { number: clause.label.number, clause: at }) }
  rows.sort_by(row => row.number.sort_key())
  Contents { rows }
}

// Returns the clauses that the target covers, or none of them if it can't be placed. `here` is the
// citing clause, if it's in this bylaw.
fn Contents.select(self, target: Target, here: Size?) -> List<Size> {
  match target {
    :whole_bylaw => @rows.map(row => row.clause)
    :unknown => []
    :span(first, last) => {
      (some(start), some(end)) = (@row_of(first, here), @row_of(last, here)) else return []
      if start <= end { @rows[start..end + 1].map(row => row.clause) } else { [] }
    }
  }
}

fn Contents.row_of(self, spot: Spot, here: Size?) -> Int? {
  match spot {
    :numbered(number) => @rows.find_where(row => row.number == number)
    :relative(offset) => {
      at = try (try @rows.find_where(row => row.clause == here)).checked_add(offset)
      if offset == 0 or (try @rows.get(at)).number is :article(_) { at } else { none }
    }
  }
}
