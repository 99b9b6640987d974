// Chains of borrowing. Clauses are positions here, and lenders[i] lists those that i borrows from.

// Returns the length of a chain from each clause to a marked one, or none if there's no such chain.
pub fn lengths_to(is_marked: [Bool], lenders: [List<Size>]) -> List<Int?> {
  require is_marked.size == lenders.size
  require every own in lenders {
    every lender in own { lender < lenders.size }
  }

  claim result.size == lenders.size

  // No chain is missed.
  claim every at, own in lenders {
    if is_marked[at] or any lender in own { result[lender] is not none } { result[at] is not none }
  }

  // None is made up, even by clauses that borrow from each other in a circle.
  claim every at in 0..lenders.size { is_grounded(at, result, is_marked, lenders) }

  var lengths: List<Int?> = is_marked.map(marked => if marked { 0 } else { none })
  loop {
    invariant every at in 0..lenders.size { is_grounded(at, lengths, is_marked, lenders) }

    var is_settled = true
    for at, own in lenders {
      invariant if is_settled {
        every done in 0..at {
          if lengths[done] is none {
            every lender in lenders[done] { lengths[lender] is none }
          }
        }
      }

      if lengths[at] is not none { continue }
      lender = own.first_where(each => lengths[each] is not none) else continue
      lengths[at] = lengths[lender].map(length => length + 1)
      is_settled = false
    }

    if is_settled { return lengths }
  }
}

// A length counts down, lender by lender, to 0 at a marked clause.
spec fn is_grounded(at: Int, lengths: [Int?], is_marked: [Bool], lenders: [List<Size>]) -> Bool {
  length = lengths[at] else return not is_marked[at]
  if is_marked[at] {
    length == 0
  } else {
    length > 0 and any lender in lenders[at] { lengths[lender] == length - 1 }
  }
}

// Returns a shortest chain from `start` to each clause that it leads to, beginning with [start].
pub fn from(start: Size, lenders_of: fn(Size) -> List<Size>) -> List<List<Size>> {
  var chains: List<List<Size>> = [[start]], seen = Set.of([start]), next = 0
  while next < chains.size {
    chain = copy chains[next]
    for lender in lenders_of(chain[chain.size - 1]) {
      if seen.add(lender) { chains.push(chain + [lender]) }
    }

    next += 1
  }

  chains
}

expect lengths_to([false, false, true], [[1], [2], [0]]) == [2, 1, 0]
expect lengths_to([false, false, true], [[1], [0], [0]]) == [none, none, 0]
expect from(0, at => [(at + 1) % 4, (at + 2) % 4]) == [[0], [0, 1], [0, 2], [0, 1, 3]]
