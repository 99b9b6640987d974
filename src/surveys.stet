// Which of a town's clauses demand a seal, and which can't be relied on.
import ./phrases { Phrases }
import ./towns { Place, Town }

pub data Finding {
  place: Place,
  demands: List<Text>,  // The clause's own lines that have a seal phrase.
  needs_seal: Bool,
  is_in_doubt: Bool,
}

// Returns a finding for every clause, in the order that they're printed.
pub fn survey(town: Town, list: Phrases) -> List<Finding> {
  town.places().map(place => {
    clause = town.clause(place)
    demands = list.demanding_lines(clause.text)
    Finding { place, demands, needs_seal: not demands.is_empty(), is_in_doubt: clause.is_flagged() }
  })
}
