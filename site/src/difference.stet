// Where two parses of one expression part ways, under different tables.
import ./rules/script
import ./rules/steps
import ./run { Run }
import ./yard { Move, Yard }

// Step 0 is the start, so a move's step is one more than its position.
pub fn differing_step(one: Run, other: Run) -> Size? {
  proved require identical(one.tokens, other.tokens)
  claim is_first(result, one, other)
  claim if one.outcome is :parsed(_) or other.outcome is :parsed(_) {
    (result is none) == (one.outcome == other.outcome)
  }

  proof {
    script.is_followed(one)
    script.is_followed(other)
  }

  found = first_difference(one.moves, other.moves)
  proof same_moves_same_place(one, other, found else one.moves.size)
  (try found) + 1
}

// The runs make the same moves up to this step, or all the way if there's none.
pub spec fn is_first(found: Size?, one: Run, other: Run) -> Bool {
  step = found else return one.moves == other.moves
  1 <= step <= min(one.moves.size, other.moves.size)
    and one.moves[..step - 1] == other.moves[..step - 1]
    and is_decided_otherwise(one, other, step - 1)
}

// Both moves weigh the same two operators. One pops and one pushes, because the tables disagree.
spec fn is_decided_otherwise(one: Run, other: Run, at: Int) -> Bool {
  match (one.moves.get(at), other.moves.get(at)) {
    (some(:pop(_, waiting, some(incoming))), some(pushed))
        | (some(pushed), some(:pop(_, waiting, some(incoming)))) => {
      ruling = one.priorities.goes_first(waiting, incoming)
      other_ruling = other.priorities.goes_first(waiting, incoming)
      pushed == :push(incoming, some(waiting)) and ruling != other_ruling
    }
    else => false
  }
}

// The first position at which the lists have different moves, or only one of them has a move.
fn first_difference(one: [Move], other: [Move]) -> Size? {
  claim (result is none) == (one == other)
  claim if result is some(at) {
    at <= min(one.size, other.size) and one[..at] == other[..at] and one.get(at) != other.get(at)
  }

  shared = min(one.size, other.size)
  for at in 0..shared {
    if one[at] != other[at] { return at }
  }

  if one.size == other.size { none } else { shared }
}

spec fn are_alike(one: Yard, other: Yard) -> Bool {
  identical(one.tokens, other.tokens)
    and one.position == other.position
    and one.stack == other.stack
    and one.value == other.value
}

proof fn same_moves_same_place(one: Run, other: Run, made: Size) {
  require identical(one.tokens, other.tokens)
  require made <= min(one.moves.size, other.moves.size) and one.moves[..made] == other.moves[..made]
  claim are_alike(one.yards[made], other.yards[made])
  claim identical(one.yards[made].priorities, one.priorities)
  claim identical(other.yards[made].priorities, other.priorities)

  if made > 0 { same_moves_same_place(one, other, made - 1) }
}
