// Follows a clause's borrowings to the clauses that they name.
import ./amendments { Change }
import ./borrowings
import ./bylaws { Bylaw }
import ./citations { Citation, Spot, Target }
import ./numbers { Number }
import ./titles { Titles }
import ./towns { Place, Town }

pub type Reason = unknown_bylaw | unknown_clause | moved | reworded

// A sentence that a person has to read.
pub data Doubt { reason: Reason, sentence: Text }

pub data Links { lenders: List<Place> = [], doubts: List<Doubt> = [] }

// It keeps each table of contents that it works out, by bylaw and by count of amendments.
pub type Follower { town: read Town, titles: Titles, contents: Map<(Size, Size), Contents> }

pub fn Follower.new(town: Town) -> Follower {
  Follower { town, titles: Titles(town.bylaws), contents: Map() }
}

pub fn Follower.follow(edit self, citing: Place) -> Links {
  var links = Links {}
  for borrowing in borrowings.find(@town.clause(citing).text) {
    Citation { source, target } = borrowing.citation
    named = if source is some(name) { @titles.find(name, citing.bylaw) } else { citing.bylaw }
    bylaw = named else {
      links.doubts.push_unique(Doubt { reason: :unknown_bylaw, sentence: borrowing.sentence })
      continue
    }

    here = if bylaw == citing.bylaw { citing.clause } else { none }
    lenders = @select(bylaw, @town.applied.size, target, here)
    for clause in lenders {
      if clause != here { links.lenders.push_unique(Place { bylaw, clause }) }
    }

    if lenders.is_empty() {
      links.doubts.push_unique(Doubt { reason: :unknown_clause, sentence: borrowing.sentence })
    } else if target.ends().any(spot => @has_moved(citing, bylaw, spot, here)) {
      links.doubts.push_unique(Doubt { reason: :moved, sentence: borrowing.sentence })
    }
  }

  links
}

fn Follower.select(edit self, bylaw: Size, steps: Size, target: Target, here: Size?) -> List<Size> {
  @contents
    .get_or_insert_by((bylaw, steps), () => Contents(@town.bylaws[bylaw], steps))
    .select(target, here)
}

// An amendment that moves clauses should also mend the citations of them. If it didn't, a citation
// now names another clause than it did when it was written.
fn Follower.has_moved(edit self, citing: Place, bylaw: Size, spot: Spot, here: Size?) -> Bool {
  target = Target.span(spot, spot)
  meant = @select(bylaw, steps_when_written(@town, citing, bylaw, spot), target, here)
  not meant.is_empty() and meant != @select(bylaw, @town.applied.size, target, here)
}

fn steps_when_written(town: Town, citing: Place, bylaw: Size, spot: Spot) -> Size {
  history = town.clause(citing).history
  if history.last_where(event => event.problem is none and writes(event.change, spot))
      is some(event) {
    return event.step + 1
  }

  // An original text cites itself as it was enacted, and another bylaw as that stood at the time.
  enacted = town.bylaws[citing.bylaw].effective
  if bylaw == citing.bylaw {
    0
  } else {
    town.applied.partition_point(amendment => amendment.effective < enacted)
  }
}

fn writes(change: Change, spot: Spot) -> Bool {
  match change {
    :insert(_) => true
    :renumber(_) => false
    :replace(replacement) => {
      var reader = citations.Reader()
      reader.groups(replacement.by)
        .any(group => group.citations.any(citation => citation.target.ends().has(spot)))
    }
  }
}

// A bylaw's table of contents, in the order of the numbers.
type Contents { rows: List<Row> }
data Row { number: Number, clause: Size }

// As it stood when `steps` amendments had applied.
fn Contents.new(bylaw: Bylaw, steps: Size) -> Contents {
  var rows = List<Row>()
  for at, clause in bylaw.clauses {
    if clause.number_after(steps) is some(number) { rows.push(Row { number, clause: at }) }
  }

  rows.sort_by(row => row.number.sort_key())
  Contents { rows }
}

// Returns the clauses that the target covers, or none of them if it can't be placed. `here` is the
// citing clause, if it's in this bylaw.
fn Contents.select(self, target: Target, here: Size?) -> List<Size> {
  match target {
    :whole_bylaw => @rows.map(row => row.clause)
    :unknown => []
    :span(first, last) => {
      (some(start), some(end)) = (@row_of(first, here), @row_of(last, here)) else return []
      if start <= end { @rows[start..end + 1].map(row => row.clause) } else { [] }
    }
  }
}

fn Contents.row_of(self, spot: Spot, here: Size?) -> Int? {
  match spot {
    :numbered(number) => @rows.find_where(row => row.number == number)
    :relative(offset) => {
      at = try (try @rows.find_where(row => row.clause == here)).checked_add(offset)
      if offset == 0 or (try @rows.get(at)).number is :article(_) { at } else { none }
    }
  }
}
