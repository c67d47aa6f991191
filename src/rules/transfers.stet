// Which units move between branches.
part of rules

pub spec fn are_real_transfers(request: Request, moves: [Transfer]) -> Bool {
  every move in moves { is_real_transfer(request, move) }
}

// Whether a transfer moves some of a listed part from one listed branch to another.
pub spec fn is_real_transfer(request: Request, move: Transfer) -> Bool {
  move.units > 0
    and has_part(request, move.part)
    and has_branch(request, move.from)
    and has_branch(request, move.to)
    and move.from != move.to
}

// A branch sends only its surplus, and is sent only what it's short of. None is left short while
// another is left with a surplus.
pub spec fn matches_surplus(request: Request, part: Str, moves: [Transfer]) -> Bool {
  (every branch: Text {
    sent_by(moves, part, branch) <= max(excess_of(request, part, branch), 0)
      and received_by(moves, part, branch) <= max(-excess_of(request, part, branch), 0)
  })
    and ((every branch: Text {
      received_by(moves, part, branch) == max(-excess_of(request, part, branch), 0)
    })
      or (every branch: Text {
        sent_by(moves, part, branch) == max(excess_of(request, part, branch), 0)
      }))
}
