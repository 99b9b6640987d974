// Which of a town's clauses demand a seal, and which can't be relied on.
import ./chains
import ./links { Doubt }
import ./phrases { Phrases }
import ./towns { Place, Town }

pub data Finding {
  place: Place,
  demands: List<Text>,  // The clause's own lines that have a seal phrase.
  doubts: List<Doubt>,
  lenders: List<Size>,  // The clauses that it borrows from, as positions among the findings.
  needs_seal: Bool,
  is_in_doubt: Bool,
}

// Returns a finding for every clause, in the order that they're printed.
pub fn survey(town: Town, list: Phrases) -> List<Finding> { inherit(examine(town, list)) }

// Judges each clause by its own words and history.
fn examine(town: Town, list: Phrases) -> List<Finding> {
  var follower = links.Follower(town)
  places = town.places()
  var positions = Map<Place, Size>()
  for at, place in places { positions[place] = at }

  places.map(place => {
    clause = town.clause(place)
    demands = list.demanding_lines(clause.text)
    found = follower.follow(place)

    // 「押印」とあるのは「署名」と読み替える may take a seal away from a borrowed procedure, or add
    // one.
    rewordings = demands.filter(line => line.contains("読み替え"))
    doubts = found.doubts + rewordings.map(line => Doubt { reason: :reworded, sentence: line })
    Finding {
      place,
      demands,
      doubts,
      lenders: found.lenders.map(
        lender => positions.get(lender) else panic("every clause has a position")
      ),
      needs_seal: not demands.is_empty(),
      is_in_doubt: clause.is_flagged() or not doubts.is_empty(),
    }
  })
}

// Passes each seal and each doubt on to the clauses that borrow it, however indirectly.
fn inherit(own: [Finding]) -> List<Finding> {
  require every finding in own {
    every lender in finding.lenders { lender < own.size }
  }

  claim result.size == own.size
  claim every at, finding in own {
    result[at].needs_seal
      == (finding.needs_seal or any lender in finding.lenders { result[lender].needs_seal })
  }

  claim every at, finding in own {
    result[at].is_in_doubt
      == (finding.is_in_doubt or any lender in finding.lenders { result[lender].is_in_doubt })
  }

  lenders = own.map(finding => finding.lenders)
  to_seal = chains.lengths_to(own.map(finding => finding.needs_seal), lenders)
  to_doubt = chains.lengths_to(own.map(finding => finding.is_in_doubt), lenders)
  List.filled_by(own.size, at => Finding {
    ..own[at],
    needs_seal: to_seal[at] is not none,
    is_in_doubt: to_doubt[at] is not none,
  })
}
